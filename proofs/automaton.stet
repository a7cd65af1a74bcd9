part of automaton

// The spec's own `is_less`.
spec fn is_below(length: Int, bound: Int?) -> Bool {
  not (bound is some(known) and known <= length)
}

spec fn is_lowered(before: Int?, after: Int?) -> Bool {
  if before is some(known) { not is_below(known, after) } else { true }
}

// ---- Distances ----

// Each state's distance is the fewest characters that finish a word from it.
spec fn Automaton.are_distances(self, distances: [Size?]) -> Bool {
  distances.size == @states.size
    and are_short(distances)
    and @are_reached(distances)
    and every number, state in @states {
      (not state.is_final or distances[number] == 0) and every edge in state.edges {
        if distances[edge.target] is some(distance) {
          not is_below(distance + 1, distances[number])
        }
      }
    }
}

// A shortest path repeats no state, so it's shorter than the number of states that have a distance.
spec fn are_short(distances: [Size?]) -> Bool {
  every each in distances {
    if each is some(distance) { distance < distances.count(other => other is not none) }
  }
}

spec fn are_known(states: [Size], distances: [Size?]) -> Bool {
  every state in states { state < distances.size and distances[state] is not none }
}

// The state's distance has been passed on to its sources.
spec fn is_settled(state: Int, sources: [List<Size>], distances: [Size?]) -> Bool {
  if distances.get(state) is some(some(distance)) and sources.get(state) is some(list) {
    every source in list {
      source < distances.size and not is_below(distance + 1, distances[source])
    }
  } else {
    true
  }
}

proof fn distance_is_least(automaton: Automaton, distances: [Size?], state: Int, word: [Char]) {
  require automaton.is_valid() and automaton.are_distances(distances)
  require automaton.accepts_from(state, word)

  claim 0 <= state < distances.size and not is_below(word.size, distances[state])

  if word.size > 0
      and automaton.states[state].edges.first_where(
        each => each.char == word[0] and automaton.accepts_from(each.target, word[1..])
      ) is some(edge) {
    distance_is_least(automaton, distances, edge.target, word[1..])
  }
}

// ---- Walks ----

// Some path from state 0 spells the word, and ends at this state.
spec fn Automaton.reaches(self, word: [Char], state: Int) -> Bool {
  decreases word.size

  if not 0 <= state < @states.size { return false }
  char = word.last() else return state == 0
  any source in 0..@states.size {
    @reaches(word[..word.size - 1], source)
      and any edge in @states[source].edges { edge.char == char and edge.target == state }
  }
}

spec fn Automaton.reaches_all(self, word: [Char], states: [Size]) -> Bool {
  every state in states { state < @states.size and @reaches(word, state) }
}

spec fn Automaton.are_edges_from(self, edges: [Edge], states: [Size]) -> Bool {
  every edge: Edge {
    edges.has(edge)
      == any state in states { state < @states.size and @states[state].edges.has(edge) }
  }
}

proof fn walks_join(automaton: Automaton, start: [Char], middle: Int, rest: [Char]) {
  require automaton.reaches(start, middle) and automaton.accepts_from(middle, rest)
  decreases start.size

  claim automaton.accepts(start + rest)

  if start.last() is some(char) {
    prove every source in 0..automaton.states.size {
      if automaton.reaches(start[..start.size - 1], source)
          and automaton.accepts_from(source, [char] + rest) {
        automaton.accepts(start + rest)
      }
    } by {
      walks_join(automaton, start[..start.size - 1], source, [char] + rest)
    }
  }
}

// ---- The search ----

spec fn Automaton.has_all_below(self, words: [List<Char>], bound: Int?, skipped: [Char]) -> Bool {
  every word: List<Char> {
    if @accepts(word) and word != skipped and is_below(word.size, bound) { words.has(word) }
  }
}

// The word that taking a branch gives.
spec fn path(word: [Char], branch: Branch) -> [Char] {
  word[..min(branch.depth, word.size)] + [branch.edge.char]
}

// Each branch leaves the current word by a real edge, and the deepest are on top.
spec fn Automaton.are_branches(self, branches: [Branch], word: [Char], length: Int) -> Bool {
  every i, branch in branches {
    branch.depth <= word.size
      and branch.depth < length
      and @reaches(path(word, branch), branch.edge.target)
      and every j in 0..i { branches[j].depth <= branch.depth }
  }
}

// The search will come to `other` by a branch, or with a later length.
spec fn Automaton.is_awaited(
  self,
  other: [Char],
  word: [Char],
  branches: [Branch],
  next_length: Int?,
) -> Bool {
  not is_below(other.size, next_length) or @is_on_branch(other, word, branches)
}

spec fn Automaton.is_on_branch(self, other: [Char], word: [Char], branches: [Branch]) -> Bool {
  any branch in branches { @finishes(other, path(word, branch), branch.edge.target) }
}

spec fn Automaton.goes_on(self, other: [Char], word: [Char], states: [Size]) -> Bool {
  any state in states { @finishes(other, word, state) }
}

// `other` begins with `start`, and the rest of it is accepted from this state.
spec fn Automaton.finishes(self, other: [Char], start: [Char], state: Int) -> Bool {
  start.is_prefix_of(other) and @accepts_from(state, other[start.size..])
}

spec fn are_added(
  before: [Branch],
  after: [Branch],
  edges: [Edge],
  depth: Int,
  length: Int,
) -> Bool {
  before.is_prefix_of(after) and every i in before.size..after.size {
    after[i].depth == depth
      and depth < length
      and edges.has(after[i].edge)
      and every j in before.size..i { after[j].edge.char >= after[i].edge.char }
  }
}

spec fn is_handled(
  edge: Edge,
  depth: Size,
  distances: [Size?],
  branches: [Branch],
  next_length: Int?,
) -> Bool {
  if distances.get(edge.target) is some(some(distance)) {
    branches.has(Branch { depth, edge }) or not is_below(depth + 1 + distance, next_length)
  } else {
    true
  }
}

proof fn longer_word_is_awaited(
  automaton: Automaton,
  distances: [Size?],
  word: List<Char>,
  states: [Size],
  edges: [Edge],
  other: [Char],
  branches: [Branch],
  next_length: Int?,
) {
  require automaton.is_valid() and automaton.are_distances(distances)
  require automaton.are_edges_from(edges, states) and automaton.goes_on(other, word, states)
  require word.size < other.size and word.size <= 1 << 56
  require every edge in edges {
    is_handled(edge, word.size, distances, branches, next_length)
  }

  claim automaton.is_awaited(other, word, branches, next_length)

  rest = other[word.size..]
  if states.first_where(each => automaton.accepts_from(each, rest)) is some(state)
      and automaton.states[state].edges.first_where(
        each => each.char == rest[0] and automaton.accepts_from(each.target, rest[1..])
      ) is some(edge) {
    prove edges.has(edge)
    distance_is_least(automaton, distances, edge.target, rest[1..])
  }
}

// The branches that add the top one's character are gone, and `states` has their targets.
spec fn are_taken(before: [Branch], after: [Branch], states: [Size]) -> Bool {
  top = before.last() else return false
  after.is_prefix_of(before)
    and states.size == before.size - after.size
    and states.size > 0
    and not (after.last() is some(next)
      and next.depth == top.depth
      and next.edge.char == top.edge.char)
    and every i in after.size..before.size {
      before[i].depth == top.depth
        and before[i].edge.char == top.edge.char
        and before[i].edge.target == states[before.size - 1 - i]
    }
}

// Taking the top branches leaves the paths of the others as they were.
proof fn branches_are_taken(
  automaton: Automaton,
  before: [Branch],
  after: [Branch],
  states: [Size],
  word: [Char],
  length: Int,
) {
  require are_taken(before, after, states) and automaton.are_branches(before, word, length)

  spec taken = path(word, before[before.size - 1])

  claim every branch in after { path(taken, branch) == path(word, branch) }
  claim automaton.are_branches(after, taken, length) and automaton.reaches_all(taken, states)
}

// ---- The order of the words ----

// Each branch leads to words that sort after the current one, and not before those of the
// branches above.
spec fn are_ahead(branches: [Branch], word: [Char]) -> Bool {
  every i, branch in branches {
    branch.depth < word.size and word[branch.depth] < branch.edge.char and every j in 0..i {
      branches[j].depth != branch.depth or branches[j].edge.char >= branch.edge.char
    }
  }
}

proof fn branch_is_later(automaton: Automaton, word: [Char], branches: [Branch], other: [Char]) {
  require are_ahead(branches, word) and automaton.is_on_branch(other, word, branches)

  claim sorts_before(word, other)
}

// A word that the search has reached or passed sorts before the next branch's.
proof fn stays_passed(listed: [Char], word: [Char], branch: Branch) {
  require branch.depth == word.size
    or (branch.depth < word.size and word[branch.depth] < branch.edge.char)
  require sorts_before(listed, word) or (listed == word and branch.depth < word.size)

  claim sorts_before(listed, path(word, branch))
}

// ---- The search ends ----

// Some word is finished by exactly `count` more characters.
spec fn Automaton.ends_in(self, state: Int, count: Int) -> Bool {
  decreases count

  if not 0 <= state < @states.size or count < 0 { return false }
  if count == 0 { return @states[state].is_final }
  any edge in @states[state].edges { @ends_in(edge.target, count - 1) }
}

spec fn Automaton.one_ends_in(self, states: [Size], count: Int) -> Bool {
  any state in states { @ends_in(state, count) }
}

spec fn Automaton.is_length(self, length: Int?) -> Bool {
  if length is some(count) { @ends_in(0, count) } else { true }
}

spec fn Automaton.has_edge(self, source: Int, target: Int) -> Bool {
  0 <= source < @states.size and any edge in @states[source].edges { edge.target == target }
}

spec fn Automaton.are_reached(self, distances: [Size?]) -> Bool {
  every state, each in distances {
    if each is some(distance) { @ends_in(state, distance) }
  }
}

// No distance at all counts as more than any Size.
spec fn total(distances: [Size?]) -> Int {
  claim result >= 0

  distances.sum(each => if each is some(distance) { Int(distance) } else { 1 << 57 })
}

// Some branch leads to a word of this length.
spec fn Automaton.leads_to_word(self, branches: [Branch], length: Int) -> Bool {
  any branch in branches { @ends_in(branch.edge.target, length - branch.depth - 1) }
}

// This is the length of the shortest word that goes on by one of these edges.
spec fn is_needed(length: Int?, edges: [Edge], depth: Int, distances: [Size?]) -> Bool {
  any edge in edges {
    distances.get(edge.target) is some(some(distance)) and length == depth + 1 + distance
  }
}

// The most steps that a search of this depth can take, since a state's edges have a Size.
spec fn most_steps(depth: Int) -> Int {
  claim result >= 1

  if depth <= 0 { 1 } else { 1 + (1 << 56) * most_steps(depth - 1) }
}

spec fn steps_for(branches: [Branch], length: Int) -> Int {
  claim result >= 0

  branches.sum(branch => most_steps(length - branch.depth - 1))
}

proof fn steps_are_added(
  before: [Branch],
  after: [Branch],
  edges: [Edge],
  depth: Int,
  length: Int,
) {
  require are_added(before, after, edges, depth, length) and after.size <= before.size + (1 << 56)

  claim steps_for(after, length) < steps_for(before, length) + most_steps(length - depth)

  added = after[before.size..]
  if added.size > 0 {
    prove steps_for(added, length) <= added.size * most_steps(length - depth - 1)
  }
}

proof fn distance_is_at_most(automaton: Automaton, distances: [Size?], state: Int, count: Int) {
  require automaton.is_valid() and automaton.are_distances(distances)
  require automaton.ends_in(state, count)
  decreases count

  claim 0 <= state < distances.size and not is_below(count, distances[state])

  if count > 0
      and automaton.states[state].edges.first_where(
        each => automaton.ends_in(each.target, count - 1)
      ) is some(edge) {
    distance_is_at_most(automaton, distances, edge.target, count - 1)
  }
}

proof fn some_branch_leads_on(
  automaton: Automaton,
  distances: [Size?],
  states: [Size],
  edges: [Edge],
  depth: Size,
  length: Int,
  branches: [Branch],
  next_length: Int?,
) {
  require automaton.is_valid() and automaton.are_distances(distances)
  require depth < length
    and automaton.one_ends_in(states, length - depth)
    and is_below(length, next_length)
  require automaton.are_edges_from(edges, states)
  require every edge in edges { is_handled(edge, depth, distances, branches, next_length) }

  claim automaton.leads_to_word(branches, length)

  if edges.first_where(each => automaton.ends_in(each.target, length - depth - 1)) is some(edge) {
    distance_is_at_most(automaton, distances, edge.target, length - depth - 1)
  }
}

proof fn needed_is_length(
  automaton: Automaton,
  distances: [Size?],
  word: [Char],
  states: [Size],
  edges: [Edge],
  length: Int?,
) {
  require automaton.is_valid() and automaton.are_distances(distances)
  require automaton.reaches_all(word, states) and automaton.are_edges_from(edges, states)
  require is_needed(length, edges, word.size, distances)

  claim automaton.is_length(length)

  if length is some(count)
      and states.first_where(each => automaton.ends_in(each, count - word.size)) is some(state) {
    walk_then_end(automaton, word, state, count - word.size)
  }
}

proof fn walk_then_end(automaton: Automaton, word: [Char], middle: Int, count: Int) {
  require automaton.reaches(word, middle) and automaton.ends_in(middle, count)
  decreases word.size

  claim automaton.ends_in(0, word.size + count)

  if word.size > 0 {
    prove every source in 0..automaton.states.size {
      if automaton.reaches(word[..word.size - 1], source) and automaton.ends_in(source, count + 1) {
        automaton.ends_in(0, word.size + count)
      }
    } by {
      walk_then_end(automaton, word[..word.size - 1], source, count + 1)
    }
  }
}
