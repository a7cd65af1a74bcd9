// Lists the words that a finite automaton accepts, shortest first.
//
// There may be exponentially many, or no end of them. So the search first finds how far each state
// is from the end of a word, and then only takes an edge that leads to a word that's short enough.

// A word starts at state 0.
pub data Automaton { states: List<State> }

// The edges have different characters, in code point order.
pub data State { is_final: Bool, edges: List<Edge> }
pub data Edge { char: Char, target: Size }

// `is_shortened` says that there are more words than these.
pub data Listing { words: List<List<Char>>, is_shortened: Bool }

// An edge that the search has yet to take, after the first `depth` characters of its current word.
type Branch { depth: Size, edge: Edge }

// Lists at most `limit` words other than `skipped`. Those of one length are in code point order.
pub fn Automaton.list(self, limit: u64, skipped: [Char]) -> Listing {
  distances = @distances()
  var listing = Listing { words: [], is_shortened: false }, next_length = distances[0]
  while next_length is some(length) and not listing.is_shortened {
    next_length = @list_length(edit listing, length, distances, limit, skipped)
  }

  listing
}

// Adds the words of one length. If they all fit, it returns the next length that any word has.
fn Automaton.list_length(
  self,
  edit listing: Listing,
  length: Size,
  distances: [Size?],
  limit: u64,
  skipped: [Char],
) -> Size? {
  var word = List<Char>(), state: Size = 0, branches = List<Branch>(), next_length: Size? = none
  loop {
    if @states[state].is_final and word.size == length and word != skipped {
      if u64(listing.words.size) == limit {
        listing.is_shortened = true
        return none
      }

      listing.words.push(word)
    }

    for edge in reverse @states[state].edges {
      distance = distances[edge.target] else continue
      shortest = word.size + 1 + distance
      if shortest <= length {
        branches.push(Branch { depth: word.size, edge })
      } else if is_less(shortest, next_length) {
        next_length = shortest
      }
    }

    branch = branches.pop() else return next_length
    word.truncate(branch.depth)
    word.push(branch.edge.char)
    state = branch.edge.target
  }
}

// Returns the fewest characters that finish a word from each state, or none if nothing does.
fn Automaton.distances(self) -> List<Size?> {
  sources = @sources()
  var distances = List<Size?>.filled(@states.size, none), queue = Deque<Size>()
  for number, state in @states {
    if state.is_final {
      distances[number] = 0
      queue.push_back(number)
    }
  }

  while queue.pop_front() is some(target) {
    distance = distances[target] else panic("a state has a distance before it's queued")
    for source in sources[target] {
      if is_less(distance + 1, distances[source]) {
        distances[source] = distance + 1
        queue.push_back(source)
      }
    }
  }

  distances
}

// Returns, for each state, the states that have an edge to it.
fn Automaton.sources(self) -> List<List<Size>> {
  var sources = List.filled(@states.size, List<Size>())
  for number, state in @states {
    for edge in state.edges { sources[edge.target].push(number) }
  }

  sources
}

// Compares a length with a bound, where none is no bound at all.
fn is_less(length: Int, bound: Size?) -> Bool { not (bound is some(known) and known <= length) }
