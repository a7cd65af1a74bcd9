// Tests of which words are refused, and why. Those of a table's refusals are in table_file.tests.

import ../bad_word { BadWord }
import ../lookalike { Table, bad_word_message }
import ./helpers { sample, sample_ignoring, small_table, typed }

fn key_or_refusal(compiled: Table, word: [u8]) -> Text {
  compiled.key(word) catch failure { bad_word_message(failure) }
}

test "a word that has no key is refused with the reason" {
  expect key_or_refusal(sample(), "") == "the word is empty"
  expect key_or_refusal(sample(), [0xe1, 0xa0]) == "the word isn't UTF-8"
  expect key_or_refusal(sample(), "x") == "the table has no rule for U+0078"
  expect key_or_refusal(sample(), typed("fvs1 a")) == "the mark U+180B doesn't follow a letter"
  expect key_or_refusal(sample(), typed("ng")) == "no rule fits U+1829 at isolated"
  expect key_or_refusal(sample(), typed("a b fvs1 e"))
    == "no rule fits U+182A at medial after U+1820 before U+1821 with U+180B"
}

test "a word that can't be shaped is refused" {
  only_a = small_table("mark n ?\nrule a -> x")
  expect only_a.key("") fails BadWord.empty
  expect only_a.key("ax") fails BadWord.unknown_character('x')
  expect only_a.key("!a") fails BadWord.stray_mark('!')
  expect only_a.key("a!?") fails BadWord.stray_mark('?')
}

test "a word with two faults is refused for the one that's met first" {
  final_a = small_table("rule a at final -> x\nrule b -> x")
  expect key_or_refusal(final_a, "ab!!") == "no rule fits U+0061 at initial before U+0062"
  expect key_or_refusal(final_a, "a!!b") == "the mark U+0021 doesn't follow a letter"
  expect key_or_refusal(final_a, ['7', 0xff]) == "the word isn't UTF-8"
}

test "a table of no bytes refuses every word" {
  empty = Table.compile("")
  expect key_or_refusal(empty, "a") == "the table has no rule for U+0061"
  expect key_or_refusal(empty, "") == "the word is empty"
}

test "a word that has no key has no alternatives" {
  expect sample().alternatives(typed("ng"), 9) fails BadWord.no_rule(_)
}

test "a stray mark, or a letter that no rule fits unmarked, is refused as without `ignore`" {
  (marks, names) = each(
    ("fvs1 fvs2", "fvs1 a"),
    ("fvs1 fvs2", "n o m fvs1 fvs1"),
    ("fvs1 fvs2", "ng fvs1 a"),
    ("fvs1", "n o m fvs2"),
  )

  _ = sample_ignoring(marks).key(typed(names)) catch BadWord(failure) {
    expect sample().key(typed(names)) fails failure
    return
  }

  panic("the word was accepted")
}

// ---- Unknown characters ----

test "a word isn't trimmed or normalized" {
  accents = Table.compile("letter e U+00E9\nshapes tooth\nrule e -> tooth")
  expect accents.key("\u{e9}") == "tooth."
  expect accents.key("e\u{301}") fails BadWord.unknown_character('e')
  expect accents.key("\u{e9} ") fails BadWord.unknown_character(' ')
  expect accents.key("\u{feff}\u{e9}") fails BadWord.unknown_character('\u{feff}')
}

test "a letter that has no rules is refused like one that isn't declared" {
  expect Table.compile("letter a a").key("a") fails BadWord.unknown_character('a')
}

test "a character that isn't declared is blamed, and not the letter whose look it stops" {
  fallback = each("", "rule a b -> y")
  looking = small_table("rule a b later c past a b -> x\nrule c -> y\n{fallback}")
  expect looking.key(each("aa?c", "ab?c")) fails BadWord.unknown_character('?')
}

test "a word is refused for its first unknown character, whatever else is wrong" {
  // The letter b has no rules.
  partial = small_table("rule a later c past a -> x\nrule c -> x")
  expect key_or_refusal(partial, "aa7c") == "the table has no rule for U+0037"
  expect key_or_refusal(partial, "aa78") == "the table has no rule for U+0037"
  expect key_or_refusal(partial, "!c7") == "the table has no rule for U+0037"
  expect key_or_refusal(partial, "aabc") == "the table has no rule for U+0062"
  expect key_or_refusal(partial, "aac") == "x.x.x."
  expect key_or_refusal(partial, "aa") == "no rule fits U+0061 at initial before U+0061"
  expect key_or_refusal(partial, "!c") == "the mark U+0021 doesn't follow a letter"
}
