// Tests of a word's alternatives. looks.tests and ignore.tests have those that need such a table.

import ../lookalike { Alternatives, Table }
import ./helpers { sample, typed }

test "a word's alternatives are all the other ways to type it" {
  var expected = List<Text>()
  for start in ["o", "u", "e o", "e u", "e oe", "e ue", "n fvs1 o", "n fvs1 u"] {
    for flap in ["t", "d"] {
      for end in ["o", "u", "oe", "ue"] { expected.push(typed("{start} r {flap} {end}")) }
    }
  }

  word = typed("o r d u")
  expect sample().alternatives(word, 63)
    == Alternatives { spellings: expected.filter(other => other != word), is_shortened: false }
}

test "an alternative may be shorter or longer than the word, and the shorter come first" {
  expect sample().alternatives(typed("e n d e"), 1)
    == Alternatives { spellings: [typed("a t a")], is_shortened: true }

  expect sample().alternatives(typed("a d a"), 100).spellings.has(typed("e n d e"))
}

test "a word may have no look-alikes" {
  expect sample().alternatives(typed("m"), 0) == Alternatives { spellings: [], is_shortened: false }
}

test "an invisible letter gives a list with no end" {
  joiner = Table.compile("letter a a\nletter z z\nshapes tooth\nrule a -> tooth\nrule z -> none")
  expect joiner.alternatives("a", 4)
    == Alternatives { spellings: ["az", "za", "azz", "zaz"], is_shortened: true }
}

test "the search doesn't try the 2^200 beginnings that can't be finished" {
  dead_ends = Table.compile("""
    letter a a
    letter o o
    letter u u
    shapes loop tail
    rule o u before o u -> loop
    rule a before a -> loop
    rule a at final -> tail
    """)

  expect dead_ends.alternatives("a".repeat(201), 9)
    == Alternatives { spellings: [], is_shortened: false }
}
