// Runs the rules backward, from a key to the words that have it.
//
// It tries characters on the machine that writes keys, and keeps the steps whose piece comes next
// in this key. Prefixes that leave the machine in the same place share a state, so the automaton
// grows with the key's length, and not with the number of spellings.

import ./automaton { Automaton, Edge, State, are_in_order }
import ./numbering { Numbering }
import ./shaping { Pending, Progress, Shaper, Step, or_none }

part proofs/counting, proofs/reversing

// The machine's state, and how many bytes of the key it has written.
type Place { progress: Progress, written: Size }

// The places that have been reached. Each one's number is that of its state.
type Places = Numbering<Place>

// Returns an automaton that accepts exactly the words that have this key.
pub fn spellings_of(shaper: Shaper, key: [u8]) -> Automaton {
  claim result.is_valid() and result.states.size <= (key.size + 1) * state_count(shaper)
  claim every word: List<Char> {
    result.accepts(word) == (shaper.key_from(shaper.start(), word) == key)
  }

  var places = Places(), states = List<State>()
  _ = places.number_of(Place { progress: shaper.start(), written: 0 })
  while states.size < places.all.size {
    invariant states.size <= places.all.size
      and places.all.first() == Place { progress: shaper.start(), written: 0 }

    // Each state so far does what the machine does at its place.
    invariant every number, state in states {
      is_state_of(state, places.all[number], shaper, key, places.all)
    }

    // No place is reached twice, and the table and the key allow only so many.
    invariant are_possible(places.all, shaper, key)
    decreases (key.size + 1) * state_count(shaper) - states.size

    proof are_few(places, shaper, key)
    states.push(state_for(places.all[states.size], shaper, key, edit places))
  }

  automaton = Automaton { states }
  prove every word: List<Char> {
    automaton.accepts(word) == (shaper.key_from(shaper.start(), word) == key)
  } by {
    accepts_spellings(automaton, 0, word, shaper, key, places.all)
  }

  automaton
}

// Works out a place's state, and adds the places that it leads to.
fn state_for(place: Place, shaper: Shaper, key: [u8], edit places: Places) -> State {
  proved require places.all.has(place) and are_possible(places.all, shaper, key)

  claim (old places.all).is_prefix_of(places.all)
  claim are_possible(places.all, shaper, key)
  claim is_state_of(result, place, shaper, key, places.all)

  key_left = key[place.written..]
  candidates = shaper.candidates(place.progress, key_left)
  var edges = List<Edge>(), steps = List<Step>()
  for at, char in candidates {
    invariant are_in_order(edges)
      and every edge in edges { at > 0 and edge.char <= candidates[at - 1] }
    invariant every word: List<Char> {
      if word.size > 0 and finishes(word, place, shaper, key) and candidates[..at].has(word[0]) {
        has_edge_for(edges, word, shaper, key, places.all)
      }
    }

    shaper.find_steps(edit steps, place.progress, char, key_left)
    while steps.pop() is some(step) {
      invariant (old places.all).is_prefix_of(places.all) and are_possible(places.all, shaper, key)
      invariant every edge in edges { is_real_edge(edge, place, shaper, key, places.all) }
      invariant shaper.are_steps(steps, place.progress, char, key_left)
      invariant every word: List<Char> {
        if word.size > 0
            and finishes(word, place, shaper, key)
            and candidates[..at + 1].has(word[0]) {
          has_edge_for(edges, word, shaper, key, places.all)
            or word[0] == char and shaper.one_goes_on(steps, word[1..])
        }
      }

      next = Place { progress: step.progress, written: place.written + step.length }
      edges.push(Edge { char, target: places.number_of(next) })
    }
  }

  State { is_final: shaper.ends_with(place.progress, key_left), edges }
}
