// Lists the words that a finite automaton accepts, shortest first.
//
// There may be exponentially many, or no end of them. So the search first finds how far each state
// is from the end of a word, and then only takes an edge that leads to a word that's short enough.
//
// A character may lead to several states, and the search follows them together. Making a state for
// each such set beforehand could take far more than the list does.

part proofs/automaton

// A word starts at state 0.
pub data Automaton { states: List<State> }

// The edges are in code point order, and several may have the same character.
pub data State { is_final: Bool, edges: List<Edge> }
pub data Edge { char: Char, target: Size }

// `is_shortened` says that there are more words than these.
pub data Listing { words: List<List<Char>>, is_shortened: Bool }

// An edge that the search has yet to take, after the first `depth` characters of its current word.
type Branch { depth: Size, edge: Edge }

// Lists at most `limit` words other than `skipped`. Those of one length are in code point order.
pub fn Automaton.list(self, limit: u64, skipped: [Char]) -> Listing {
  proved require @is_valid()

  claim result.words.size <= limit
  claim if result.is_shortened {
    result.words.size == limit and @misses_one(result.words, skipped)
  }

  claim are_ascending(result.words) and @are_earliest(result.words, skipped)
  claim every word in result.words { @accepts(word) and word != skipped }
  claim if not result.is_shortened {
    every word: List<Char> {
      if @accepts(word) and word != skipped { result.words.has(word) }
    }
  }

  distances = @distances()
  var listing = Listing { words: [], is_shortened: false }, next_length = distances[0]
  prove every word: List<Char> {
    if @accepts(word) { not is_below(word.size, next_length) }
  } by {
    distance_is_least(self, distances, 0, word)
  }

  while next_length is some(length) and not listing.is_shortened {
    invariant if not listing.is_shortened { @has_all_below(listing.words, next_length, skipped) }

    // Some word really has the next length.
    invariant @is_length(next_length)

    // Each pass finds a word, and so lists it, skips it or ends the search.
    decreases limit
      - listing.words.size
      + Int(not is_below(skipped.size, next_length))
      + Int(not listing.is_shortened)

    next_length = @list_length(edit listing, length, distances, limit, skipped)
  }

  listing
}

// Adds the words of one length. If they all fit, it returns the next length that any word has.
fn Automaton.list_length(
  self,
  edit listing: Listing,
  length: Size,
  distances: [Size?],
  limit: u64,
  skipped: [Char],
) -> Size? {
  proved require @is_valid() and @are_distances(distances)
  proved require listing.words.size <= limit and not listing.is_shortened
  proved require every word in listing.words { @accepts(word) and word != skipped }
  proved require @has_all_below(listing.words, length, skipped)
  proved require are_ascending(listing.words) and @are_earliest(listing.words, skipped)
  proved require every word in listing.words { word.size < length }
  proved require @is_length(length)

  claim listing.words.size <= limit
  claim if listing.is_shortened {
    listing.words.size == limit and @misses_one(listing.words, skipped)
  }

  claim listing.words.size >= old listing.words.size and @is_length(result)
  claim listing.words.size > old listing.words.size
    or listing.is_shortened
    or length == skipped.size
  claim is_below(length, result)
  claim are_ascending(listing.words) and @are_earliest(listing.words, skipped)
  claim every word in listing.words { is_below(word.size, result) }
  claim every word in listing.words { @accepts(word) and word != skipped }
  claim if not listing.is_shortened { @has_all_below(listing.words, result, skipped) }

  var word = List<Char>(), states: List<Size> = [0], edges = List<Edge>()
  var branches = List<Branch>(), next_length: Size? = none
  loop {
    invariant word.size <= length and @reaches_all(word, states)
    invariant are_ascending(listing.words) and @are_earliest(listing.words, skipped)

    // The stack holds real edges, and they lead to later and later words from the top down.
    invariant @are_branches(branches, word, length) and are_ahead(branches, word)

    // The search has passed each listed word.
    invariant every listed in listing.words {
      listed.size < length or (listed.size == length and sorts_before(listed, word))
    }

    // Every other word is listed already, or the search has yet to come to it.
    invariant every other: List<Char> {
      if @accepts(other) and other != skipped {
        listing.words.has(other)
          or other.size >= length
            and (@goes_on(other, word, states) or @is_awaited(other, word, branches, next_length))
      }
    }

    // A word of this length has been found, or is still to come.
    invariant listing.words.size >= old listing.words.size and @is_length(next_length)
    invariant listing.words.size > old listing.words.size
      or length == skipped.size
      or @one_ends_in(states, length - word.size)
      or @leads_to_word(branches, length)

    // Each step visits one node of a tree that's at most `length` deep.
    decreases most_steps(length - word.size) + steps_for(branches, length)

    spec old_branches = branches
    spec old_next = next_length
    if word.size == length and states.any(state => @states[state].is_final) and word != skipped {
      prove @accepts(word) by {
        if states.first_where(state => @states[state].is_final) is some(end) {
          walks_join(self, word, end, [])
        }
      }

      if u64(listing.words.size) == limit {
        listing.is_shortened = true
        return none
      }

      prove every other: List<Char> {
        if @accepts(other) and other != skipped and other != word and not listing.words.has(other) {
          comes_before(word, other)
        }
      } by {
        if @is_on_branch(other, word, branches) { branch_is_later(self, word, branches, other) }
      }

      listing.words.push(word)
    }

    @gather_edges(edit edges, states)
    add_branches(edit branches, edit next_length, edges, word.size, length, distances)
    proof steps_are_added(old_branches, branches, edges, word.size, length)
    prove if word.size < length and @one_ends_in(states, length - word.size) {
      @leads_to_word(branches, length)
    } by {
      some_branch_leads_on(self, distances, states, edges, word.size, length, branches, next_length)
    }

    prove @is_length(next_length) by {
      if next_length != old_next {
        needed_is_length(self, distances, word, states, edges, next_length)
      }
    }

    prove every other: List<Char> {
      if @accepts(other) and other != skipped {
        listing.words.has(other)
          or other.size >= length and @is_awaited(other, word, branches, next_length)
      }
    } by {
      if @goes_on(other, word, states) and word.size < other.size {
        longer_word_is_awaited(self, distances, word, states, edges, other, branches, next_length)
      }
    }

    spec before = word
    spec waiting = branches
    branch = branches.last() else return next_length
    take_branches(edit branches, edit states, branch)
    word.truncate(branch.depth)
    word.push(branch.edge.char)
    proof branches_are_taken(self, waiting, branches, states, before, length)
    prove word == path(before, branch)
    prove every listed in listing.words {
      if listed.size == length { sorts_before(listed, word) }
    } by {
      stays_passed(listed, before, branch)
    }
  }
}

// Replaces `edges` with those that leave any of these states.
fn Automaton.gather_edges(self, edit edges: List<Edge>, states: [Size]) {
  proved require @is_valid() and every state in states { state < @states.size }

  claim are_in_order(edges) and @are_edges_from(edges, states)

  edges.clear()
  for state in states { edges.extend(@states[state].edges) }
  if states.size > 1 {
    edges.sort_by(edge => (edge.char, edge.target))

    // Paths that meet go on as one, or their number could double at each step.
    edges.dedup()
  }
}

// Takes the top branch and any others that add the same character there, and replaces `states` with
// their targets.
fn take_branches(edit branches: List<Branch>, edit states: List<Size>, top: Branch) {
  proved require branches.last() == top

  claim are_taken(old branches, branches, states)

  states.clear()
  while branches.last() is some(branch)
      and branch.depth == top.depth
      and branch.edge.char == top.edge.char {
    states.push(branch.edge.target)
    branches.truncate(branches.size - 1)
  }
}

// Stacks the edges that can finish a word within `length`, with the first on top. The others lower
// `next_length` to the length that they need.
fn add_branches(
  edit branches: List<Branch>,
  edit next_length: Size?,
  edges: [Edge],
  depth: Size,
  length: Size,
  distances: [Size?],
) {
  proved require are_in_order(edges) and every edge in edges { edge.target < distances.size }
  proved require is_below(length, next_length) and depth <= 1 << 48 and are_short(distances)

  claim are_added(old branches, branches, edges, depth, length)
  claim branches.size <= old branches.size + edges.size
  claim next_length == old next_length or is_needed(next_length, edges, depth, distances)
  claim is_lowered(old next_length, next_length) and is_below(length, next_length)
  claim every edge in edges { is_handled(edge, depth, distances, branches, next_length) }

  for edge in reverse edges {
    distance = distances[edge.target] else continue
    shortest = depth + 1 + distance
    if shortest <= length {
      branches.push(Branch { depth, edge })
    } else if is_less(shortest, next_length) {
      next_length = Size.of(shortest) else panic("a word that fits in memory has a Size")
    }
  }
}

// Returns the fewest characters that finish a word from each state, or none if nothing does.
fn Automaton.distances(self) -> List<Size?> {
  proved require @is_valid()

  claim @are_distances(result)

  sources = @sources()
  var distances = List<Size?>.filled(@states.size, none), queue = Deque<Size>()
  for number, state in @states {
    invariant distances.size == @states.size and are_known(queue.items(), distances)
    invariant every each in distances { each is none or each == 0 }
    invariant @are_reached(distances)

    if state.is_final {
      distances[number] = 0
      queue.push_back(number)
    }
  }

  while queue.pop_front() is some(target) {
    invariant are_known(queue.items(), distances) and are_short(distances)
    invariant every each in 0..@states.size {
      if @states[each].is_final { distances[each] == 0 }
    }

    invariant every each in 0..@states.size {
      queue.items().has(each) or is_settled(each, sources, distances)
    }

    invariant @are_reached(distances)

    // A state is only queued when its distance falls.
    decreases total(distances) + queue.size

    spec left = total(distances) + queue.size
    distance = distances[target] else panic("a state has a distance before it's queued")
    for at, source in sources[target] {
      invariant distances.size == @states.size and distances[target] == distance
      invariant @are_reached(distances) and total(distances) + queue.size <= left
      invariant are_known(queue.items(), distances) and are_short(distances)
      invariant every each in 0..@states.size {
        each == target or queue.items().has(each) or is_settled(each, sources, distances)
      }

      invariant every done in sources[target][..at] { not is_below(distance + 1, distances[done]) }

      if is_less(distance + 1, distances[source]) {
        distances[source] = Size.of(distance + 1) else panic("a shortest path repeats no state")
        queue.push_back(source)
      }
    }
  }

  distances
}

// Returns, for each state, the states that have an edge to it.
fn Automaton.sources(self) -> List<List<Size>> {
  proved require @is_valid()

  claim result.size == @states.size
  claim every list in result {
    every source in list { source < @states.size }
  }

  claim every number, state in @states {
    every edge in state.edges { result[edge.target].has(number) }
  }

  claim every target, list in result {
    every source in list { @has_edge(source, target) }
  }

  var sources = List.filled(@states.size, List<Size>())
  for number, state in @states {
    for edge in state.edges { sources[edge.target].push(number) }
  }

  sources
}

// Compares a length with a bound, where none is no bound at all.
fn is_less(length: Int, bound: Size?) -> Bool { not (bound is some(known) and known <= length) }

pub spec fn Automaton.accepts(self, word: [Char]) -> Bool { @accepts_from(0, word) }

pub spec fn Automaton.accepts_from(self, state: Int, word: [Char]) -> Bool {
  decreases word.size

  if not 0 <= state < @states.size { return false }
  if word.size == 0 { return @states[state].is_final }
  any edge in @states[state].edges {
    edge.char == word[0] and @accepts_from(edge.target, word[1..])
  }
}

pub spec fn Automaton.misses_one(self, words: [List<Char>], skipped: [Char]) -> Bool {
  any word: List<Char> { @accepts(word) and word != skipped and not words.has(word) }
}

// Each word that's left out comes after all of these.
pub spec fn Automaton.are_earliest(self, words: [List<Char>], skipped: [Char]) -> Bool {
  every other: List<Char> {
    if @accepts(other) and other != skipped and not words.has(other) {
      every word in words { comes_before(word, other) }
    }
  }
}

pub spec fn are_ascending(words: [List<Char>]) -> Bool {
  every i in 0..words.size {
    every j in 0..i { comes_before(words[j], words[i]) }
  }
}

// Shorter words come first, and equally long ones are in code point order.
pub spec fn comes_before(a: [Char], b: [Char]) -> Bool {
  a.size < b.size or (a.size == b.size and sorts_before(a, b))
}

// Where the words first differ, `a` has the lower character.
pub spec fn sorts_before(a: [Char], b: [Char]) -> Bool {
  any at in 0..min(a.size, b.size) { a[..at] == b[..at] and a[at] < b[at] }
}

pub spec fn Automaton.is_valid(self) -> Bool {
  @states.size > 0 and every state in @states {
    are_in_order(state.edges) and every edge in state.edges { edge.target < @states.size }
  }
}

pub spec fn are_in_order(edges: [Edge]) -> Bool {
  every i in 0..edges.size {
    every j in 0..i { edges[j].char <= edges[i].char }
  }
}
