part of reversing

// Any word that finishes the key after the edge also finishes it from this place, by the edge.
spec fn is_real_edge(edge: Edge, place: Place, shaper: Shaper, key: [u8], places: [Place]) -> Bool {
  places.get(edge.target) is some(next) and every rest: List<Char> {
    if finishes(rest, next, shaper, key) { finishes([edge.char] + rest, place, shaper, key) }
  }
}

spec fn finishes(word: [Char], place: Place, shaper: Shaper, key: [u8]) -> Bool {
  place.written <= key.size and shaper.key_from(place.progress, word) == key[place.written..]
}

// The state has only real steps, and has the first step of every word that finishes the key.
spec fn is_state_of(
  state: State,
  place: Place,
  shaper: Shaper,
  key: [u8],
  places: [Place],
) -> Bool {
  place.written <= key.size
    and state.is_final == (shaper.key_from(place.progress, []) == key[place.written..])
    and are_in_order(state.edges)
    and (every edge in state.edges { is_real_edge(edge, place, shaper, key, places) })
    and every word: List<Char> {
      if word.size > 0 and shaper.key_from(place.progress, word) == key[place.written..] {
        has_edge_for(state.edges, word, shaper, key, places)
      }
    }
}

// One of the edges has the word's first character, and the rest of it finishes the key from there.
spec fn has_edge_for(
  edges: [Edge],
  word: [Char],
  shaper: Shaper,
  key: [u8],
  places: [Place],
) -> Bool {
  word.size > 0 and any edge in edges {
    edge.char == word[0]
      and places.get(edge.target) is some(next)
      and finishes(word[1..], next, shaper, key)
  }
}

proof fn accepts_spellings(
  automaton: Automaton,
  number: Int,
  word: List<Char>,
  shaper: Shaper,
  key: [u8],
  places: [Place],
) {
  require automaton.states.size == places.size
    and 0 <= number < places.size
    and word.size <= 1 << 48
  require every each, state in automaton.states {
    is_state_of(state, places[each], shaper, key, places)
  }

  decreases word.size

  spec place = places[number]

  claim automaton.accepts_from(number, word)
    == (shaper.key_from(place.progress, word) == key[place.written..])

  state = automaton.states[number]
  if word.size > 0 {
    prove [word[0]] + word[1..] == word
    prove every edge in state.edges {
      edge.target < places.size
        and automaton.accepts_from(edge.target, word[1..])
          == finishes(word[1..], places[edge.target], shaper, key)
    } by {
      accepts_spellings(automaton, edge.target, word[1..], shaper, key, places)
    }
  }
}
