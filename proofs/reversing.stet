part of reversing

// Any word that finishes the key after the edge also finishes it from this place, by the edge.
spec fn is_step(edge: Edge, place: Place, shaper: Shaper, key: [u8], places: [Place]) -> Bool {
  places.get(edge.target) is some(next) and every rest: List<Char> {
    if finishes(rest, next, shaper, key) { finishes([edge.char] + rest, place, shaper, key) }
  }
}

spec fn finishes(word: [Char], place: Place, shaper: Shaper, key: [u8]) -> Bool {
  place.written <= key.size and shaper.key_from(place.progress, word) == key[place.written..]
}

// The state has only real steps, and has the first step of every word that finishes the key.
spec fn stands_for(state: State, place: Place, shaper: Shaper, key: [u8], places: [Place]) -> Bool {
  place.written <= key.size
    and state.is_final == (shaper.key_from(place.progress, []) == key[place.written..])
    and are_in_order(state.edges)
    and (every edge in state.edges { is_step(edge, place, shaper, key, places) })
    and every word: List<Char> {
      if word.size > 0 and shaper.key_from(place.progress, word) == key[place.written..] {
        any edge in state.edges {
          edge.char == word[0]
            and places.get(edge.target) is some(next)
            and finishes(word[1..], next, shaper, key)
        }
      }
    }
}

proof fn accepts_spellings(
  automaton: Automaton,
  number: Int,
  word: List<Char>,
  shaper: Shaper,
  key: [u8],
  places: [Place],
) {
  require automaton.states.size == places.size
    and 0 <= number < places.size
    and word.size <= 1 << 48
  require every each, state in automaton.states {
    stands_for(state, places[each], shaper, key, places)
  }

  decreases word.size

  spec place = places[number]

  claim automaton.accepts_from(number, word)
    == (shaper.key_from(place.progress, word) == key[place.written..])

  state = automaton.states[number]
  if word.size > 0 and state.edges.first_where(each => each.char == word[0]) is some(edge) {
    accepts_spellings(automaton, edge.target, word[1..], shaper, key, places)
  }
}

// ---- There are only so many places ----

spec fn are_possible(places: [Place], shaper: Shaper, key: [u8]) -> Bool {
  every place in places {
    place.written <= key.size and shaper.can_hold(place.progress)
  }
}

proof fn are_few(places: Places, shaper: Shaper, key: [u8]) {
  require are_possible(places.all, shaper, key)

  claim places.all.size <= (key.size + 1) * shaper.state_count()

  prove every place in places.all { shaper.all_pending().has(place.progress.pending) } by {
    shaping.is_in_all_pending(shaper, place.progress)
  }

  pigeonhole(
    places.all,
    place => (place.progress.pending, Int(place.written)),
    pairs(shaper.all_pending(), key.size + 1),
  )
}

// Pairs each of these with each number below `count`.
spec fn pairs(all: [Pending?], count: Int) -> [(Pending?, Int)] {
  claim if count >= 0 { result.size == count * all.size }
  claim every pending in all {
    every number in 0..count { result.has((pending, number)) }
  }

  if count <= 0 {
    []
  } else {
    pairs(all, count - 1) + all.map(pending => (pending, count - 1))
  }
}
