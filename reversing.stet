// Runs the rules backward, from a key to the words that have it.
//
// It tries characters on the machine that writes keys, and keeps the steps whose piece comes next
// in this key. Prefixes that leave the machine in the same place share a state, so the automaton
// grows with the key's length, and not with the number of spellings.

import ./automaton { Automaton, Edge, State }
import ./shaping { Pending, Shaper }

// The machine's state, and how many bytes of the key it has written.
type Place { pending: Pending?, written: Size }

// Returns an automaton that accepts exactly the words that have this key.
pub fn spellings_of(shaper: Shaper, key: [u8]) -> Automaton {
  start = Place { pending: none, written: 0 }
  var places: List<Place> = [start], numbers = Map<Place, Size>(), states = List<State>()
  while states.size < places.size {
    place = places[states.size]
    rest = key[place.written..]
    var edges = List<Edge>()
    for char in shaper.candidates(place.pending, rest) {
      step = shaper.step(place.pending, char) catch _ { continue }
      if not rest.starts_with(step.piece) { continue }

      next = Place { pending: step.pending, written: place.written + step.piece.size }
      target = numbers.get_or_insert(next, places.size)
      if target == places.size { places.push(next) }
      edges.push(Edge { char, target })
    }

    states.push(State { is_final: ends_with(shaper, place.pending, rest), edges })
  }

  Automaton { states }
}

// Says whether ending the word here writes exactly `rest`.
fn ends_with(shaper: Shaper, pending: Pending?, rest: [u8]) -> Bool {
  piece = shaper.finish(pending) catch _ { return false }
  piece.bytes == rest
}
