part of shaping

// Reading a word one character at a time writes the key of the shapes that the rules give it.
pub proof fn machine_follows_rules(shaper: Shaper, word: [Char]) {
  claim shaper.key_after(none, shaper.earlier.findings([]), word)
    == key_of(shaper.rules.shapes_of(word))

  if word.size > 0 and not shaper.marks.has(word[0]) {
    pending = Pending { previous: none, letter: word[0], mark: none }
    pending_follows_rules(shaper, pending, [], word[1..])
  }
}

spec fn key_of(shapes: List<rules.Shape>?) -> [u8]? { written(try shapes) }

spec fn typed(pending: Pending) -> [Char] {
  if pending.mark is some(mark) { [pending.letter, mark] } else { [pending.letter] }
}

proof fn pending_follows_rules(shaper: Shaper, pending: Pending, before: [Char], rest: [Char]) {
  require not shaper.marks.has(pending.letter) and pending.previous == before.first()
  require if pending.mark is some(mark) { shaper.marks.has(mark) }
  decreases rest.size

  claim shaper.key_after(pending, shaper.earlier.findings(before), rest)
    == key_of(shaper.rules.shapes_after(before, typed(pending) + rest))

  word = typed(pending) + rest
  behind = [pending.letter] + before
  if rest.size == 0 { return }
  char = rest[0]
  if not shaper.marks.has(char) {
    next = Pending { previous: pending.letter, letter: char, mark: none }
    pending_follows_rules(shaper, next, behind, rest[1..])
    prove typed(next) + rest[1..] == rest
    prove word[typed(pending).size..] == rest
    if not shaper.by_letter.has(char) { unknown_has_no_shapes(shaper, behind, rest) }
  } else if pending.mark is none {
    marked = Pending { ..pending, mark: char }
    pending_follows_rules(shaper, marked, before, rest[1..])
    prove typed(marked) + rest[1..] == word
  } else {
    prove word[2..] == rest
    prove shaper.rules.shapes_after(behind, rest) is none
  }
}

proof fn unknown_has_no_shapes(shaper: Shaper, before: [Char], word: [Char]) {
  require word.size > 0 and not shaper.by_letter.has(word[0])

  claim shaper.rules.shapes_after(before, word) is none
}

// ---- Candidates ----

spec fn Shaper.may_begin(self, key: [u8], letter: Char) -> Bool {
  shape = key[..key.find_where(byte => byte == rules.shape_end) else key.size]
  is_listed(@by_first_shape, [], letter)
    or is_listed(@by_first_shape, shape, letter)
      and any each in @rules_for(letter) { each.piece.bytes.is_prefix_of(key) }
}

// If this rule shapes the pending letter, `char` might come next.
spec fn Shaper.suggests(self, each: Compiled, last: Pending, rest: [u8], char: Char) -> Bool {
  each.piece.bytes.is_prefix_of(rest)
    and ((last.mark is none and each.rule.marks.has(char))
      or (each.rule.marks.has(last.mark) and @may_begin(rest[each.piece.size..], char)))
}

proof fn next_is_candidate(
  shaper: Shaper,
  pending: Pending?,
  earlier: [Bool],
  word: [Char],
  key: [u8],
) {
  require word.size > 0 and shaper.key_after(pending, earlier, word) == key

  claim if pending is some(last) {
    any each in shaper.rules_for(last.letter) { shaper.suggests(each, last, key, word[0]) }
  } else {
    shaper.may_begin(key, word[0])
  }

  if shaper.read(pending, word[0]) returns next {
    if shaper.marks.has(word[0]) {
      some_rule_writes_next(shaper, next, earlier, word[1..], key)
    } else if pending is some(last)
        and shaper.piece_of(last, earlier, without(shaper.marks, word)) is some(piece) {
      found = shaper.earlier.with_nearest(earlier, last.letter)
      letter_may_begin(shaper, next, found, word[1..], key[piece.size..])
    } else {
      letter_may_begin(shaper, next, earlier, word[1..], key)
    }
  }
}

proof fn some_rule_writes_next(
  shaper: Shaper,
  pending: Pending,
  earlier: [Bool],
  word: [Char],
  key: [u8],
) {
  require shaper.key_after(pending, earlier, word) == key
  decreases word.size

  claim any each in shaper.rules_for(pending.letter) {
    each.piece.bytes.is_prefix_of(key)
      and (pending.mark is none or each.rule.marks.has(pending.mark))
  }

  if word.size > 0 and shaper.marks.has(word[0]) {
    some_rule_writes_next(shaper, Pending { ..pending, mark: word[0] }, earlier, word[1..], key)
  }
}

proof fn letter_may_begin(
  shaper: Shaper,
  pending: Pending,
  earlier: [Bool],
  word: [Char],
  key: [u8],
) {
  require shaper.key_after(pending, earlier, word) == key

  claim shaper.may_begin(key, pending.letter)

  some_rule_writes_next(shaper, pending, earlier, word, key)
  if shaper.rules_for(pending.letter).first_where(each => each.piece.bytes.is_prefix_of(key))
      is some(each) {
    prove is_listed(shaper.by_first_shape, first_shape(each.piece), pending.letter)
    if each.rule.shapes.size > 0 { rules.first_is_written_first(each.rule.shapes) }
  }
}

// ---- The machine's states ----

pub proof fn is_in_all_pending(shaper: Shaper, progress: Progress) {
  require shaper.can_hold(progress)

  claim shaper.all_pending().has(progress.pending)

  pending = progress.pending
  if pending is some(last) {
    prove shaper.letters().has(last.letter)
    prove with_marks(last.previous, last.letter, or_none(shaper.marks)).has(pending)
    prove or_none(shaper.letters())
      .flat_map(previous => with_marks(previous, last.letter, or_none(shaper.marks)))
      .has(pending)
  }
}
