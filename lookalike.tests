import ./tests/helpers { sample, sample_ignoring, sample_source, small_table, typed }

fn key_of(names: Str) -> Text { sample().key(typed(names)) }

test key_of {
  "o r d u"          => "crown.loop.r.flap.round."
  "q a r mvs a"      => "horns.tooth.r.gap.swash."
  "g e r nnbsp ue n" => "bow.tooth.r.space.loop.tail."
}

test "well-known look-alikes share a key" {
  expect key_of("o r d u") == key_of("u r t u")    // Palace, and long.
  expect key_of("a d a") == key_of("e n d e")      // Demon, and here.
  expect key_of("g e r") == key_of("q e r")        // House, and how.
  expect key_of("s a i n") == key_of("s a y i n")  // Two ways to type "good".
  expect key_of("m o ng g o l") == key_of("m u n g fvs2 g u l")
}

test "words that look different have different keys" {
  expect key_of("q a l") != key_of("g a l")
  expect key_of("q a r a") != key_of("q a r mvs a")
  expect key_of("a n a") != key_of("a n fvs1 a")
}

test "ö and ü look alike, and have their extra stroke in the first syllable" {
  vowel = each("oe", "ue")
  expect key_of("t {vowel} r {vowel}") == "drop.loop.shin.r.round."
  expect key_of("t o r o") == "drop.loop.r.round."
  expect key_of("{vowel} n d {vowel} r") == "crown.loop.shin.tooth.flap.loop.r."
  expect key_of("g e r nnbsp t {vowel} r") == "bow.tooth.r.space.drop.loop.r."
  expect key_of("s t {vowel} r") == "s.flap.loop.shin.r."
  expect key_of("i r {vowel} l") == "crown.shin.r.loop.l."
  expect key_of("i r {vowel} fvs1 l") == "crown.shin.r.loop.shin.l."
  expect key_of("l mvs t {vowel} r") == "l.gap.drop.loop.r."
}

test "a word's alternatives exchange ö and ü" {
  spellings = ["q oe g e", "q ue q e", "q ue g e"].map(names => typed(names))
  expect sample().alternatives(typed("q oe q e"), 3)
    == Alternatives { spellings, is_shortened: true }

  all = sample().alternatives(typed("q oe q e"), 100)
  expect all.spellings.size == 55 and not all.is_shortened
}

test "a g after i follows the nearest earlier vowel" {
  expect key_of("b i ch i g") == "b.shin.ch.shin.bow_tail."
  expect key_of("b i ch i g fvs2") == "b.shin.ch.shin.bow_tail."
  expect key_of("j a r l i g") == "shin.tooth.r.l.shin.tooth.tail."
  expect key_of("j a r l i q") == "shin.tooth.r.l.shin.tooth.tail."
  expect key_of("e r i g l a") == "crown.r.shin.bow.l.tail."
  expect key_of("a r i g l e") == "crown.tooth.r.shin.tooth.tooth.l.tail."
  expect key_of("a l e r i g") == "crown.tooth.l.tooth.r.shin.bow_tail."
  expect key_of("a l mvs l i g") == "crown.tooth.l.gap.l.shin.tooth.tail."
  expect key_of("a l nnbsp l i g") == "crown.tooth.l.space.l.shin.bow_tail."
}

test "a g after i follows the nearest later vowel if there's no earlier one" {
  expect key_of("j i g s a g a l") == "shin.shin.tooth.tooth.s.tooth.tooth.tooth.dots.tooth.l."
  expect key_of("j i g l mvs a") == "shin.shin.tooth.tooth.l.gap.swash."
  expect key_of("ch i g l nnbsp a") == "ch.shin.bow.l.space.crown.tail."
  expect key_of("ch i g nnbsp a") == "ch.shin.bow_tail.space.crown.tail."
  expect key_of("ch i g l e l") == "ch.shin.bow.l.tooth.l."
  expect key_of("ch i g l e l a") == "ch.shin.bow.l.tooth.l.tail."

  found = sample().alternatives(typed("ch i g l e l"), 100)
  expect found.spellings.size == 12 and not found.is_shortened
  expect found.spellings.has(typed("ch i g fvs2 l a l"))
  expect not found.spellings.has(typed("ch i g l a l"))
}

test "harmony doesn't reach a g that's before a vowel or the vowel separator" {
  expect key_of("e r i g a") == "crown.r.shin.tooth.tooth.dots.tail."
  expect key_of("a r i g e") == "crown.tooth.r.shin.bow.swash."
  expect key_of("e r i g mvs e") == "crown.r.shin.tooth.tail.dots.gap.swash."
}

test "the sample table may be saved with CR LF, but not with only CR" {
  expect Table.compile(sample_source.replace("\n", "\r\n")).key(typed("o r d u"))
    == "crown.loop.r.flap.round."
  expect Table.compile(sample_source.replace("\n", "\r")) fails BadTable { line: 1, .. }
}

test "a word's alternatives are all the other ways to type it" {
  var expected = List<Text>()
  for start in ["o", "u", "e o", "e u", "e oe", "e ue", "n fvs1 o", "n fvs1 u"] {
    for flap in ["t", "d"] {
      for end in ["o", "u", "oe", "ue"] { expected.push(typed("{start} r {flap} {end}")) }
    }
  }

  word = typed("o r d u")
  expect sample().alternatives(word, 63)
    == Alternatives { spellings: expected.filter(other => other != word), is_shortened: false }
}

test "an alternative may be shorter or longer than the word, and the shorter come first" {
  expect sample().alternatives(typed("e n d e"), 1)
    == Alternatives { spellings: [typed("a t a")], is_shortened: true }

  expect sample().alternatives(typed("a d a"), 100).spellings.has(typed("e n d e"))
}

test "a word may have no look-alikes" {
  expect sample().alternatives(typed("m"), 0) == Alternatives { spellings: [], is_shortened: false }
}

test "an invisible letter gives a list with no end" {
  joiner = Table.compile("letter a a\nletter z z\nshapes tooth\nrule a -> tooth\nrule z -> none")
  expect joiner.alternatives("a", 4)
    == Alternatives { spellings: ["az", "za", "azz", "zaz"], is_shortened: true }
}

test "the search doesn't try the 2^200 beginnings that can't be finished" {
  dead_ends = Table.compile("""
    letter a a
    letter o o
    letter u u
    shapes loop tail
    rule o u before o u -> loop
    rule a before a -> loop
    rule a at final -> tail
    """)

  expect dead_ends.alternatives("a".repeat(201), 9)
    == Alternatives { spellings: [], is_shortened: false }
}

// A last rule, which makes a y of any letter that the others don't fit.
const or_else_y = "rule a b c s with none m -> y"

test "`earlier` looks past marks, and past only the letters and separators that it names" {
  narrow = small_table("rule a earlier c past b -> x\n{or_else_y}")
  expect narrow.key("ca") == "y.x."
  expect narrow.key("cb!ba") == "y.y.y.x."
  expect narrow.key("caa") == "y.x.y."
  expect narrow.key("cb-a") == "y.y.y.y."

  wide = small_table("rule a earlier c past a b c s -> x\n{or_else_y}")
  expect wide.key("caa") == "y.x.x."
  expect wide.key("cb-a") == "y.y.y.x."
}

test "a rule may look both ways for the word's edges, around another condition" {
  middle = small_table("rule a later none past b at medial earlier none past b -> x\n{or_else_y}")
  expect middle.key("bbab") == "y.y.x.y."
  expect middle.key("baab") == "y.y.y.y."
  expect middle.key("ab") == "y.y."
  expect middle.alternatives("bab", 2)
    == Alternatives { spellings: ["b!ab", "bab!"], is_shortened: true }
}

test "an invisible letter is only passed if it's named" {
  start = "letter a a\nletter z z\nshapes x y\nrule z -> none"
  (keyword, word) = each(("earlier", "za"), ("later", "az"))
  expect Table.compile("{start}\nrule a {keyword} none past z -> x\nrule a -> y").key(word) == "x."
  expect Table.compile("{start}\nrule a {keyword} none past a -> x\nrule a -> y").key(word) == "y."
}

// An a or a b only has a shape if a c is still to come.
fn needs_c() -> Table {
  small_table("""
    rule a b later c past a b e -> x
    rule e -> x
    rule c -> y
    rule d -> z
    """)
}

test "a word's last letter can decide whether its first has a shape" {
  expect needs_c().key("ac") == "x.y."
  expect needs_c().alternatives("ac", 2)
    == Alternatives { spellings: ["bc", "ec"], is_shortened: false }

  expect needs_c().key("ad") fails BadWord.no_rule(_)
  expect needs_c().alternatives("ad", 2) fails BadWord.no_rule(_)
}

test "a look finds its letter at any distance, in time that grows with the word" {
  far = "a".repeat(300_000)
  expect needs_c().key("{far}c") == "x.".repeat(300_000) + "y."
  expect small_table("rule a earlier c past a -> x\n{or_else_y}").key("c{far}")
    == "y." + "x.".repeat(300_000)
}

test "the search doesn't try the 3^60 beginnings that a last letter allows, or rules out" {
  start = "a".repeat(59)
  expect needs_c().alternatives("{start}ac", 2)
    == Alternatives { spellings: ["{start}bc", "{start}ec"], is_shortened: true }

  expect needs_c().alternatives("e".repeat(60) + "d", 0)
    == Alternatives { spellings: [], is_shortened: false }
}

test "the search stays small when the last letter decides how much of the key a beginning has" {
  uneven = small_table("""
    rule a later c past a b -> x x
    rule b later d past a b -> x x
    rule a b -> x
    rule c d -> y
    """)

  start = "a".repeat(2000)
  expect uneven.alternatives("{start}c", 2)
    == Alternatives { spellings: ["b".repeat(2000) + "d", start[1..] + "bbc"], is_shortened: true }
}

test "a table may have any number of different looks" {
  letters = List.filled_by(100, at => Char.of(u32(0x100 + at)) else panic("these are characters"))
  (keyword, start, end) = each(("earlier", "", "ab"), ("later", "ab", ""))
  var source = "letter a a\nletter b b\n"
  for at, letter in letters {
    source.add("letter l{at} {letter}\nshapes near{at} far{at}\nrule l{at} -> far{at}\n")
    source.add("rule a b {keyword} l{at} past a b -> near{at}\n")
  }

  many = Table.compile(source)
  for at, letter in letters {
    word = "{start}{letter}{end}"
    near = "near{at}.near{at}."
    expect many.key(word) == if start == "" { "far{at}.{near}" } else { "{near}far{at}." }

    spellings = ["aa", "ba", "bb"].map(pair => word.replace("ab", pair))
    expect many.alternatives(word, 3) == Alternatives { spellings, is_shortened: false }
  }
}

fn lenient_key_of(names: Str) -> Text { sample_ignoring("fvs1 fvs2").key(typed(names)) }

test lenient_key_of {
  "n o m"                => "crown.dot.loop.m."
  "n o m fvs1"           => "crown.dot.loop.m."
  "n fvs2 o fvs1 m fvs2" => "crown.dot.loop.m."
  "n fvs1 o m"           => "crown.loop.m."
  "b a g fvs1"           => "b.tooth.tooth.tail."
  "b a g fvs2"           => "b.tooth.bow_tail."
  "b i ch i g fvs1"      => "b.shin.ch.shin.bow_tail."
  "j a r l i g fvs1"     => "shin.tooth.r.l.shin.tooth.tail."
  "j i g fvs1 s a"       => "shin.shin.tooth.tooth.s.tail."
  "q a r mvs fvs1 a"     => "horns.tooth.r.gap.swash."
}

// An a looks like two of b or c, and only a c has a variant.
const one_variant = "rule a -> x x\nrule b c -> x\nrule c with m -> y"

test "a mark is ignored unless a rule fits with it, even one below the unmarked rule" {
  marks = each("m", "m m")
  lenient = small_table("ignore {marks}\n{one_variant}")
  expect lenient.key("a!") == "x.x."
  expect lenient.key("b!c!") == "x.y."
}

test "a word with an ignored mark has its spelling without the mark as an alternative" {
  spellings = ["s a r a", "s a r e", "s a r n"].map(names => typed(names))
  expect sample_ignoring("fvs1 fvs2").alternatives(typed("s fvs1 a r a"), 3)
    == Alternatives { spellings, is_shortened: true }
}

test "a spelling with an ignored mark takes no room in a list" {
  marks = each("m", "m m")
  lenient = small_table("ignore {marks}\n{one_variant}")
  expect lenient.alternatives("a", 2)
    == Alternatives { spellings: ["bb", "bc"], is_shortened: true }
  expect lenient.alternatives("a!", 2)
    == Alternatives { spellings: ["a", "bb"], is_shortened: true }
  expect lenient.alternatives("c!", 2) == Alternatives { spellings: [], is_shortened: false }
}

test "a list that leaves out only spellings with an ignored mark says that it's shortened" {
  expect small_table("ignore m\n{one_variant}").alternatives("a", each(4, 5, u64.max_value()))
    == Alternatives { spellings: ["bb", "bc", "cb", "cc"], is_shortened: true }
}

test "a word's own ignored mark doesn't shorten its list" {
  lenient = small_table("ignore m\n{one_variant}")
  expect lenient.alternatives("b!", 2)
    == Alternatives { spellings: ["b", "c"], is_shortened: false }
  expect lenient.alternatives("b", 2) == Alternatives { spellings: ["c"], is_shortened: true }
}

test "a mark that a rule fits is listed, even if it changes no shape" {
  same = small_table("rule a with none m -> x\nignore m")
  expect same.alternatives("a", 9) == Alternatives { spellings: ["a!"], is_shortened: false }
}

test "a word's last letter can decide whether an earlier mark is ignored" {
  far = small_table("ignore m\nrule b with m later c past b -> x\n{one_variant}")
  expect far.alternatives("bb", 9).spellings == ["a", "bc", "cb", "cc", "b!c"]

  longer = far.alternatives("bbb", 99).spellings
  expect longer.has("b!bc") and not longer.has("b!bb")
}

test "the search doesn't try the 2^2000 spellings that have an ignored mark" {
  only_a = small_table("rule a -> x\nignore m")
  expect only_a.alternatives("a!".repeat(2000), u64.max_value())
    == Alternatives { spellings: ["a".repeat(2000)], is_shortened: true }
}
