part of shaping

// Reading a word one character at a time writes the key of the shapes that the rules give it.
pub proof fn machine_follows_rules(shaper: Shaper, word: [Char]) {
  claim shaper.key_from(none, word) == key_of(shaper.rules.shapes_of(word))

  if word.size > 0 and not shaper.marks.has(word[0]) {
    pending = Pending { previous: none, letter: word[0], mark: none }
    pending_follows_rules(shaper, pending, word[1..])
    prove typed(pending) + word[1..] == word
    if not shaper.by_letter.has(word[0]) { unknown_has_no_shapes(shaper, none, word) }
  }
}

spec fn key_of(shapes: List<rules.Shape>?) -> [u8]? { written(try shapes) }

spec fn typed(pending: Pending) -> [Char] {
  if pending.mark is some(mark) { [pending.letter, mark] } else { [pending.letter] }
}

proof fn pending_follows_rules(shaper: Shaper, pending: Pending, rest: [Char]) {
  require not shaper.marks.has(pending.letter)
  require if pending.mark is some(mark) { shaper.marks.has(mark) }
  decreases rest.size

  claim shaper.key_from(pending, rest)
    == key_of(shaper.rules.shapes_after(pending.previous, typed(pending) + rest))

  word = typed(pending) + rest
  if rest.size == 0 { return }
  char = rest[0]
  if not shaper.marks.has(char) {
    next = Pending { previous: pending.letter, letter: char, mark: none }
    pending_follows_rules(shaper, next, rest[1..])
    prove typed(next) + rest[1..] == rest
    prove word[typed(pending).size..] == rest
    if not shaper.by_letter.has(char) { unknown_has_no_shapes(shaper, pending.letter, rest) }
  } else if pending.mark is none {
    marked = Pending { ..pending, mark: char }
    pending_follows_rules(shaper, marked, rest[1..])
    prove typed(marked) + rest[1..] == word
  } else {
    prove word[2..] == rest
    prove shaper.rules.shapes_after(pending.letter, rest) is none
  }
}

proof fn unknown_has_no_shapes(shaper: Shaper, previous: Char?, word: [Char]) {
  require word.size > 0 and not shaper.by_letter.has(word[0])

  claim shaper.rules.shapes_after(previous, word) is none
}
