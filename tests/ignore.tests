// Tests of what an `ignore` line does to keys and lists.

import ../lookalike { Alternatives }
import ./helpers { sample_ignoring, small_table, typed }

fn lenient_key_of(names: Str) -> Text { sample_ignoring("fvs1 fvs2").key(typed(names)) }

test lenient_key_of {
  "n o m"                => "crown.dot.loop.m."
  "n o m fvs1"           => "crown.dot.loop.m."
  "n fvs2 o fvs1 m fvs2" => "crown.dot.loop.m."
  "n fvs1 o m"           => "crown.loop.m."
  "b a g fvs1"           => "b.tooth.tooth.tail."
  "b a g fvs2"           => "b.tooth.bow_tail."
  "b i ch i g fvs1"      => "b.shin.ch.shin.bow_tail."
  "j a r l i g fvs1"     => "shin.tooth.r.l.shin.tooth.tail."
  "j i g fvs1 s a"       => "shin.shin.tooth.tooth.s.tail."
  "q a r mvs fvs1 a"     => "horns.tooth.r.gap.swash."
}

// An a looks like two of b or c, and only a c has a variant.
const one_variant = "rule a -> x x\nrule b c -> x\nrule c with m -> y"

test "a mark is ignored unless a rule fits with it, even one below the unmarked rule" {
  marks = each("m", "m m")
  lenient = small_table("ignore {marks}\n{one_variant}")
  expect lenient.key("a!") == "x.x."
  expect lenient.key("b!c!") == "x.y."
}

test "a word with an ignored mark has its spelling without the mark as an alternative" {
  spellings = ["s a r a", "s a r e", "s a r n"].map(names => typed(names))
  expect sample_ignoring("fvs1 fvs2").alternatives(typed("s fvs1 a r a"), 3)
    == Alternatives { spellings, is_shortened: true }
}

test "a spelling with an ignored mark takes no room in a list" {
  marks = each("m", "m m")
  lenient = small_table("ignore {marks}\n{one_variant}")
  expect lenient.alternatives("a", 2)
    == Alternatives { spellings: ["bb", "bc"], is_shortened: true }
  expect lenient.alternatives("a!", 2)
    == Alternatives { spellings: ["a", "bb"], is_shortened: true }
  expect lenient.alternatives("c!", 2) == Alternatives { spellings: [], is_shortened: false }
}

test "a list that leaves out only spellings with an ignored mark says that it's shortened" {
  expect small_table("ignore m\n{one_variant}").alternatives("a", each(4, 5, u64.max_value()))
    == Alternatives { spellings: ["bb", "bc", "cb", "cc"], is_shortened: true }
}

test "a word's own ignored mark doesn't shorten its list" {
  lenient = small_table("ignore m\n{one_variant}")
  expect lenient.alternatives("b!", 2)
    == Alternatives { spellings: ["b", "c"], is_shortened: false }
  expect lenient.alternatives("b", 2) == Alternatives { spellings: ["c"], is_shortened: true }
}

test "a mark that a rule fits is listed, even if it changes no shape" {
  same = small_table("rule a with none m -> x\nignore m")
  expect same.alternatives("a", 9) == Alternatives { spellings: ["a!"], is_shortened: false }
}

test "a word's last letter can decide whether an earlier mark is ignored" {
  far = small_table("ignore m\nrule b with m later c past b -> x\n{one_variant}")
  expect far.alternatives("bb", 9).spellings == ["a", "bc", "cb", "cc", "b!c"]

  longer = far.alternatives("bbb", 99).spellings
  expect longer.has("b!bc") and not longer.has("b!bb")
}

test "the search doesn't try the 2^2000 spellings that have an ignored mark" {
  only_a = small_table("rule a -> x\nignore m")
  expect only_a.alternatives("a!".repeat(2000), u64.max_value())
    == Alternatives { spellings: ["a".repeat(2000)], is_shortened: true }
}
