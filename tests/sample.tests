// Tests of what the sample table says about Mongolian.

import ../lookalike { Alternatives, Table }
import ../table_file { BadTable }
import ./helpers { sample, sample_source, typed }

fn key_of(names: Str) -> Text { sample().key(typed(names)) }

test key_of {
  "o r d u"          => "crown.loop.r.flap.round."
  "q a r mvs a"      => "horns.tooth.r.gap.swash."
  "g e r nnbsp ue n" => "bow.tooth.r.space.loop.tail."
}

test "well-known look-alikes share a key" {
  expect key_of("o r d u") == key_of("u r t u")    // Palace, and long.
  expect key_of("a d a") == key_of("e n d e")      // Demon, and here.
  expect key_of("g e r") == key_of("q e r")        // House, and how.
  expect key_of("s a i n") == key_of("s a y i n")  // Two ways to type "good".
  expect key_of("m o ng g o l") == key_of("m u n g fvs2 g u l")
}

test "words that look different have different keys" {
  expect key_of("q a l") != key_of("g a l")
  expect key_of("q a r a") != key_of("q a r mvs a")
  expect key_of("a n a") != key_of("a n fvs1 a")
}

test "ö and ü look alike, and have their extra stroke in the first syllable" {
  vowel = each("oe", "ue")
  expect key_of("t {vowel} r {vowel}") == "drop.loop.shin.r.round."
  expect key_of("t o r o") == "drop.loop.r.round."
  expect key_of("{vowel} n d {vowel} r") == "crown.loop.shin.tooth.flap.loop.r."
  expect key_of("g e r nnbsp t {vowel} r") == "bow.tooth.r.space.drop.loop.r."
  expect key_of("s t {vowel} r") == "s.flap.loop.shin.r."
  expect key_of("i r {vowel} l") == "crown.shin.r.loop.l."
  expect key_of("i r {vowel} fvs1 l") == "crown.shin.r.loop.shin.l."
  expect key_of("l mvs t {vowel} r") == "l.gap.drop.loop.r."
}

test "a word's alternatives exchange ö and ü" {
  spellings = ["q oe g e", "q ue q e", "q ue g e"].map(names => typed(names))
  expect sample().alternatives(typed("q oe q e"), 3)
    == Alternatives { spellings, is_shortened: true }

  all = sample().alternatives(typed("q oe q e"), 100)
  expect all.spellings.size == 55 and not all.is_shortened
}

test "a g after i follows the nearest earlier vowel" {
  expect key_of("b i ch i g") == "b.shin.ch.shin.bow_tail."
  expect key_of("b i ch i g fvs2") == "b.shin.ch.shin.bow_tail."
  expect key_of("j a r l i g") == "shin.tooth.r.l.shin.tooth.tail."
  expect key_of("j a r l i q") == "shin.tooth.r.l.shin.tooth.tail."
  expect key_of("e r i g l a") == "crown.r.shin.bow.l.tail."
  expect key_of("a r i g l e") == "crown.tooth.r.shin.tooth.tooth.l.tail."
  expect key_of("a l e r i g") == "crown.tooth.l.tooth.r.shin.bow_tail."
  expect key_of("a l mvs l i g") == "crown.tooth.l.gap.l.shin.tooth.tail."
  expect key_of("a l nnbsp l i g") == "crown.tooth.l.space.l.shin.bow_tail."
}

test "a g after i follows the nearest later vowel if there's no earlier one" {
  expect key_of("j i g s a g a l") == "shin.shin.tooth.tooth.s.tooth.tooth.tooth.dots.tooth.l."
  expect key_of("j i g l mvs a") == "shin.shin.tooth.tooth.l.gap.swash."
  expect key_of("ch i g l nnbsp a") == "ch.shin.bow.l.space.crown.tail."
  expect key_of("ch i g nnbsp a") == "ch.shin.bow_tail.space.crown.tail."
  expect key_of("ch i g l e l") == "ch.shin.bow.l.tooth.l."
  expect key_of("ch i g l e l a") == "ch.shin.bow.l.tooth.l.tail."

  found = sample().alternatives(typed("ch i g l e l"), 100)
  expect found.spellings.size == 12 and not found.is_shortened
  expect found.spellings.has(typed("ch i g fvs2 l a l"))
  expect not found.spellings.has(typed("ch i g l a l"))
}

test "harmony doesn't reach a g that's before a vowel or the vowel separator" {
  expect key_of("e r i g a") == "crown.r.shin.tooth.tooth.dots.tail."
  expect key_of("a r i g e") == "crown.tooth.r.shin.bow.swash."
  expect key_of("e r i g mvs e") == "crown.r.shin.tooth.tail.dots.gap.swash."
}

test "the sample table may be saved with CR LF, but not with only CR" {
  expect Table.compile(sample_source.replace("\n", "\r\n")).key(typed("o r d u"))
    == "crown.loop.r.flap.round."
  expect Table.compile(sample_source.replace("\n", "\r")) fails BadTable { line: 1, .. }
}
