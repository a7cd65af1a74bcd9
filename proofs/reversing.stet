part of reversing

// Any word that finishes the key after the edge also finishes it from this place, by the edge.
spec fn is_step(edge: Edge, place: Place, shaper: Shaper, key: [u8], places: [Place]) -> Bool {
  places.get(edge.target) is some(next) and every rest: List<Char> {
    if finishes(rest, next, shaper, key) { finishes([edge.char] + rest, place, shaper, key) }
  }
}

spec fn finishes(word: [Char], place: Place, shaper: Shaper, key: [u8]) -> Bool {
  place.written <= key.size and shaper.key_from(place.progress, word) == key[place.written..]
}

// The state has only real steps, and has the first step of every word that finishes the key.
spec fn stands_for(state: State, place: Place, shaper: Shaper, key: [u8], places: [Place]) -> Bool {
  place.written <= key.size
    and state.is_final == (shaper.key_from(place.progress, []) == key[place.written..])
    and are_in_order(state.edges)
    and (every edge in state.edges { is_step(edge, place, shaper, key, places) })
    and every word: List<Char> {
      if word.size > 0 and shaper.key_from(place.progress, word) == key[place.written..] {
        has_edge_for(state.edges, word, shaper, key, places)
      }
    }
}

// One of the edges has the word's first character, and the rest of it finishes the key from there.
spec fn has_edge_for(
  edges: [Edge],
  word: [Char],
  shaper: Shaper,
  key: [u8],
  places: [Place],
) -> Bool {
  word.size > 0 and any edge in edges {
    edge.char == word[0]
      and places.get(edge.target) is some(next)
      and finishes(word[1..], next, shaper, key)
  }
}

proof fn accepts_spellings(
  automaton: Automaton,
  number: Int,
  word: List<Char>,
  shaper: Shaper,
  key: [u8],
  places: [Place],
) {
  require automaton.states.size == places.size
    and 0 <= number < places.size
    and word.size <= 1 << 48
  require every each, state in automaton.states {
    stands_for(state, places[each], shaper, key, places)
  }

  decreases word.size

  spec place = places[number]

  claim automaton.accepts_from(number, word)
    == (shaper.key_from(place.progress, word) == key[place.written..])

  state = automaton.states[number]
  if word.size > 0 {
    prove [word[0]] + word[1..] == word
    prove every edge in state.edges {
      edge.target < places.size
        and automaton.accepts_from(edge.target, word[1..])
          == finishes(word[1..], places[edge.target], shaper, key)
    } by {
      accepts_spellings(automaton, edge.target, word[1..], shaper, key, places)
    }
  }
}

// ---- There are only so many places ----

spec fn are_possible(places: [Place], shaper: Shaper, key: [u8]) -> Bool {
  every place in places {
    place.written <= key.size and shaper.can_hold(place.progress)
  }
}

proof fn are_few(places: Places, shaper: Shaper, key: [u8]) {
  require are_possible(places.all, shaper, key)

  claim places.all.size <= (key.size + 1) * shaper.state_count()

  findings = lists_of([false, true], shaper.earlier.all.size)
  promises = lists_of([none, some(false), some(true)], shaper.later.all.size)
  states = pairs(pairs(shaper.all_pending(), findings), promises)
  prove every place in places.all { states.has(parts_of(place.progress)) } by {
    shaping.is_in_all_pending(shaper, place.progress)
    is_in_lists([false, true], place.progress.earlier)
    is_in_lists([none, some(false), some(true)], place.progress.promises)
  }

  possible = pairs(range_list(0, key.size + 1), states)
  prove every place in places.all {
    possible.has((Int(place.written), parts_of(place.progress)))
  } by {
    prove range_list(0, key.size + 1)[place.written] == place.written
  }

  pigeonhole(places.all, place => (Int(place.written), parts_of(place.progress)), possible)
}

spec fn parts_of(progress: Progress) -> ((Pending?, List<Bool>), List<Bool?>) {
  ((progress.pending, progress.earlier), progress.promises)
}

// Pairs each of the first with each of the second.
spec fn pairs<A: Exact, B: Exact>(first: [A], second: [B]) -> [(A, B)] {
  claim result.size == first.size * second.size
  claim every a in first {
    every b in second { result.has((a, b)) }
  }

  last = first.last() else return []
  pairs(first[..first.size - 1], second) + second.map(b => (last, b))
}

// Every list of `count` of these items.
spec fn lists_of<T: Exact>(items: [T], count: Int) -> [List<T>] {
  claim if count >= 0 { result.size == items.size.power(count) }

  if count <= 0 { return [[]] }
  pairs(items, lists_of(items, count - 1)).map(pair => [pair.0] + pair.1)
}

proof fn is_in_lists<T: Exact>(items: [T], list: [T]) {
  require every item in list { items.has(item) }

  claim lists_of(items, list.size).has(list)

  if list.size > 0 {
    is_in_lists(items, list[1..])
    prove pairs(items, lists_of(items, list.size - 1)).has((list[0], list[1..]))
  }
}
