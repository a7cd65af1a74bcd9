const sample_source: [u8] = embed "sample/mongolian.table"

fn sample() -> Table { Table.compile(sample_source) }

// The names of U+1820 and the letters that follow it.
const letter_names = "a e i o u oe ue ee n ng b p q g m l s sh t d ch j y r"

// Spells a word from its characters' names, since look-alikes can't be told apart in this file.
fn typed(names: Str) -> Text { Text.from_chars(names.words().map(character_named)) }

fn character_named(name: Str) -> Char {
  match name {
    "fvs1" => '\u{180b}'
    "fvs2" => '\u{180c}'
    "mvs" => '\u{180e}'
    "nnbsp" => '\u{202f}'
    else => {
      index = letter_names.words().list().find(name) else panic("no letter is named {name}")
      Char.of(u32(0x1820 + index)) else panic("the letters are characters")
    }
  }
}

fn key_of(names: Str) -> Text { sample().key(typed(names)) }

test key_of {
  "o r d u"          => "crown.loop.r.flap.round."
  "q a r mvs a"      => "horns.tooth.r.gap.swash."
  "g e r nnbsp ue n" => "bow.tooth.r.space.loop.tail."
}

test "well-known look-alikes share a key" {
  expect key_of("o r d u") == key_of("u r t u")    // Palace, and long.
  expect key_of("a d a") == key_of("e n d e")      // Demon, and here.
  expect key_of("g e r") == key_of("q e r")        // House, and how.
  expect key_of("s a i n") == key_of("s a y i n")  // Two ways to type "good".
  expect key_of("m o ng g o l") == key_of("m u n g fvs2 g u l")
}

test "words that look different have different keys" {
  expect key_of("q a l") != key_of("g a l")
  expect key_of("q a r a") != key_of("q a r mvs a")
  expect key_of("a n a") != key_of("a n fvs1 a")
}

test "ö and ü look alike, and have their extra stroke in the first syllable" {
  vowel = each("oe", "ue")
  expect key_of("t {vowel} r {vowel}") == "drop.loop.shin.r.round."
  expect key_of("t o r o") == "drop.loop.r.round."
  expect key_of("{vowel} n d {vowel} r") == "crown.loop.shin.tooth.flap.loop.r."
  expect key_of("g e r nnbsp t {vowel} r") == "bow.tooth.r.space.drop.loop.r."
  expect key_of("s t {vowel} r") == "s.flap.loop.shin.r."
  expect key_of("i r {vowel} l") == "crown.shin.r.loop.l."
  expect key_of("i r {vowel} fvs1 l") == "crown.shin.r.loop.shin.l."
  expect key_of("l mvs t {vowel} r") == "l.gap.drop.loop.r."
}

test "a word's alternatives exchange ö and ü" {
  spellings = ["q oe g e", "q ue q e", "q ue g e"].map(names => typed(names))
  expect sample().alternatives(typed("q oe q e"), 3)
    == Alternatives { spellings, is_shortened: true }

  all = sample().alternatives(typed("q oe q e"), 100)
  expect all.spellings.size == 55 and not all.is_shortened
}

test "a g after i follows the nearest earlier vowel" {
  expect key_of("b i ch i g") == "b.shin.ch.shin.bow_tail."
  expect key_of("b i ch i g fvs2") == "b.shin.ch.shin.bow_tail."
  expect key_of("j a r l i g") == "shin.tooth.r.l.shin.tooth.tail."
  expect key_of("j a r l i q") == "shin.tooth.r.l.shin.tooth.tail."
  expect key_of("e r i g l a") == "crown.r.shin.bow.l.tail."
  expect key_of("a r i g l e") == "crown.tooth.r.shin.tooth.tooth.l.tail."
  expect key_of("a l e r i g") == "crown.tooth.l.tooth.r.shin.bow_tail."
  expect key_of("a l mvs l i g") == "crown.tooth.l.gap.l.shin.tooth.tail."
  expect key_of("a l nnbsp l i g") == "crown.tooth.l.space.l.shin.bow_tail."
}

test "a g after i follows the nearest later vowel if there's no earlier one" {
  expect key_of("j i g s a g a l") == "shin.shin.tooth.tooth.s.tooth.tooth.tooth.dots.tooth.l."
  expect key_of("j i g l mvs a") == "shin.shin.tooth.tooth.l.gap.swash."
  expect key_of("ch i g l nnbsp a") == "ch.shin.bow.l.space.crown.tail."
  expect key_of("ch i g nnbsp a") == "ch.shin.bow_tail.space.crown.tail."
  expect key_of("ch i g l e l") == "ch.shin.bow.l.tooth.l."
  expect key_of("ch i g l e l a") == "ch.shin.bow.l.tooth.l.tail."

  found = sample().alternatives(typed("ch i g l e l"), 100)
  expect found.spellings.size == 12 and not found.is_shortened
  expect found.spellings.has(typed("ch i g fvs2 l a l"))
  expect not found.spellings.has(typed("ch i g l a l"))
}

test "harmony doesn't reach a g that's before a vowel or the vowel separator" {
  expect key_of("e r i g a") == "crown.r.shin.tooth.tooth.dots.tail."
  expect key_of("a r i g e") == "crown.tooth.r.shin.bow.swash."
  expect key_of("e r i g mvs e") == "crown.r.shin.tooth.tail.dots.gap.swash."
}

fn refusal(word: [u8]) -> Text {
  _ = sample().key(word) catch BadWord(failure) { return bad_word_message(failure) }
  "accepted"
}

test "a word that has no key is refused with the reason" {
  expect refusal("") == "the word is empty"
  expect refusal([0xe1, 0xa0]) == "the word isn't UTF-8"
  expect refusal("x") == "the table has no rule for U+0078"
  expect refusal(typed("fvs1 a")) == "the mark U+180B doesn't follow a letter"
  expect refusal(typed("ng")) == "no rule fits U+1829 at isolated"
  expect refusal(typed("a b fvs1 e"))
    == "no rule fits U+182A at medial after U+1820 before U+1821 with U+180B"
}

test "a word isn't trimmed or normalized" {
  accents = Table.compile("letter e U+00E9\nshapes tooth\nrule e -> tooth")
  expect accents.key("\u{e9}") == "tooth."
  expect accents.key("e\u{301}") fails BadWord.unknown_character('e')
  expect accents.key("\u{e9} ") fails BadWord.unknown_character(' ')
  expect accents.key("\u{feff}\u{e9}") fails BadWord.unknown_character('\u{feff}')
}

test "a letter that has no rules is refused like one that isn't declared" {
  expect Table.compile("letter a a").key("a") fails BadWord.unknown_character('a')
}

test "the sample table may be saved with CR LF, but not with only CR" {
  expect Table.compile(sample_source.replace("\n", "\r\n")).key(typed("o r d u"))
    == "crown.loop.r.flap.round."
  expect Table.compile(sample_source.replace("\n", "\r")) fails BadTable { line: 1, .. }
}

test "a word's alternatives are all the other ways to type it" {
  var expected = List<Text>()
  for start in ["o", "u", "e o", "e u", "e oe", "e ue", "n fvs1 o", "n fvs1 u"] {
    for flap in ["t", "d"] {
      for end in ["o", "u", "oe", "ue"] { expected.push(typed("{start} r {flap} {end}")) }
    }
  }

  word = typed("o r d u")
  expect sample().alternatives(word, 63)
    == Alternatives { spellings: expected.filter(other => other != word), is_shortened: false }
}

test "an alternative may be shorter or longer than the word, and the shorter come first" {
  expect sample().alternatives(typed("e n d e"), 1)
    == Alternatives { spellings: [typed("a t a")], is_shortened: true }

  expect sample().alternatives(typed("a d a"), 100).spellings.has(typed("e n d e"))
}

test "a word may have no look-alikes" {
  expect sample().alternatives(typed("m"), 0) == Alternatives { spellings: [], is_shortened: false }
}

test "a word that has no key has no alternatives" {
  expect sample().alternatives(typed("ng"), 9) fails BadWord.no_rule(_)
}

test "an invisible letter gives a list with no end" {
  joiner = Table.compile("letter a a\nletter z z\nshapes tooth\nrule a -> tooth\nrule z -> none")
  expect joiner.alternatives("a", 4)
    == Alternatives { spellings: ["az", "za", "azz", "zaz"], is_shortened: true }
}

test "the search doesn't try the 2^200 beginnings that can't be finished" {
  dead_ends = Table.compile("""
    letter a a
    letter o o
    letter u u
    shapes loop tail
    rule o u before o u -> loop
    rule a before a -> loop
    rule a at final -> tail
    """)

  expect dead_ends.alternatives("a".repeat(201), 9)
    == Alternatives { spellings: [], is_shortened: false }
}

// Line 7 is `rule`, and a letter that it doesn't fit is a y.
fn with_rule(rule: Str) -> Table {
  Table.compile("""
    letter a a
    letter b b
    letter c c
    separator s -
    mark m !
    shapes x y
    {rule}
    rule a b c s with none m -> y
    """)
}

test "`earlier` looks past marks, and past only the letters and separators that it names" {
  narrow = with_rule("rule a earlier c past b -> x")
  expect narrow.key("ca") == "y.x."
  expect narrow.key("cb!ba") == "y.y.y.x."
  expect narrow.key("caa") == "y.x.y."
  expect narrow.key("cb-a") == "y.y.y.y."

  wide = with_rule("rule a earlier c past a b c s -> x")
  expect wide.key("caa") == "y.x.x."
  expect wide.key("cb-a") == "y.y.y.x."
}

test "a rule may look both ways for the word's edges, around another condition" {
  middle = with_rule("rule a later none past b at medial earlier none past b -> x")
  expect middle.key("bbab") == "y.y.x.y."
  expect middle.key("baab") == "y.y.y.y."
  expect middle.key("ab") == "y.y."
  expect middle.alternatives("bab", 2)
    == Alternatives { spellings: ["b!ab", "bab!"], is_shortened: true }
}

test "an invisible letter is only passed if it's named" {
  start = "letter a a\nletter z z\nshapes x y\nrule z -> none"
  (keyword, word) = each(("earlier", "za"), ("later", "az"))
  expect Table.compile("{start}\nrule a {keyword} none past z -> x\nrule a -> y").key(word) == "x."
  expect Table.compile("{start}\nrule a {keyword} none past a -> x\nrule a -> y").key(word) == "y."
}

// An a or a b only has a shape if a c is still to come.
fn needs_c() -> Table {
  Table.compile("""
    letter a a
    letter b b
    letter c c
    letter d d
    letter e e
    shapes x y z
    rule a b later c past a b e -> x
    rule e -> x
    rule c -> y
    rule d -> z
    """)
}

test "a word's last letter can decide whether its first has a shape" {
  expect needs_c().key("ac") == "x.y."
  expect needs_c().alternatives("ac", 2)
    == Alternatives { spellings: ["bc", "ec"], is_shortened: false }

  expect needs_c().key("ad") fails BadWord.no_rule(_)
  expect needs_c().alternatives("ad", 2) fails BadWord.no_rule(_)
}

test "a look finds its letter at any distance, in time that grows with the word" {
  far = "a".repeat(300_000)
  expect needs_c().key("{far}c") == "x.".repeat(300_000) + "y."
  expect with_rule("rule a earlier c past a -> x").key("c{far}") == "y." + "x.".repeat(300_000)
}

test "the search doesn't try the 3^60 beginnings that a last letter allows, or rules out" {
  start = "a".repeat(59)
  expect needs_c().alternatives("{start}ac", 2)
    == Alternatives { spellings: ["{start}bc", "{start}ec"], is_shortened: true }

  expect needs_c().alternatives("e".repeat(60) + "d", 0)
    == Alternatives { spellings: [], is_shortened: false }
}

test "the search stays small when the last letter decides how much of the key a beginning has" {
  uneven = Table.compile("""
    letter a a
    letter b b
    letter c c
    letter d d
    shapes x y
    rule a later c past a b -> x x
    rule b later d past a b -> x x
    rule a b -> x
    rule c d -> y
    """)

  start = "a".repeat(2000)
  expect uneven.alternatives("{start}c", 2)
    == Alternatives { spellings: ["b".repeat(2000) + "d", start[1..] + "bbc"], is_shortened: true }
}

test "a table may have any number of different looks" {
  letters = List.filled_by(100, at => Char.of(u32(0x100 + at)) else panic("these are characters"))
  (keyword, start, end) = each(("earlier", "", "ab"), ("later", "ab", ""))
  var source = "letter a a\nletter b b\n"
  for at, letter in letters {
    source.add("letter l{at} {letter}\nshapes near{at} far{at}\nrule l{at} -> far{at}\n")
    source.add("rule a b {keyword} l{at} past a b -> near{at}\n")
  }

  many = Table.compile(source)
  for at, letter in letters {
    word = "{start}{letter}{end}"
    near = "near{at}.near{at}."
    expect many.key(word) == if start == "" { "far{at}.{near}" } else { "{near}far{at}." }

    spellings = ["aa", "ba", "bb"].map(pair => word.replace("ab", pair))
    expect many.alternatives(word, 3) == Alternatives { spellings, is_shortened: false }
  }
}

test "a character that isn't declared is blamed, and not the letter whose look it stops" {
  expect needs_c().key("aa?c") fails BadWord.unknown_character('?')
  expect with_rule("rule a later c past b -> x").key("ab?c") fails BadWord.unknown_character('?')
}

// The letter b has no rules.
fn key_or_refusal(word: Str) -> Text {
  partial = Table.compile("""
    letter a a
    letter b b
    letter c c
    mark m !
    shapes x
    rule a later c past a -> x
    rule c -> x
    """)

  partial.key(word) catch failure { bad_word_message(failure) }
}

test key_or_refusal {
  "aa7c" => "the table has no rule for U+0037"
  "aa78" => "the table has no rule for U+0037"
  "!c7"  => "the table has no rule for U+0037"
  "aabc" => "the table has no rule for U+0062"
  "aac"  => "x.x.x."
  "aa"   => "no rule fits U+0061 at initial before U+0061"
  "!c"   => "the mark U+0021 doesn't follow a letter"
}

fn sample_ignoring(marks: Str) -> Table { Table.compile(concat([sample_source, "ignore {marks}"])) }

fn lenient_key_of(names: Str) -> Text { sample_ignoring("fvs1 fvs2").key(typed(names)) }

test lenient_key_of {
  "n o m"                => "crown.dot.loop.m."
  "n o m fvs1"           => "crown.dot.loop.m."
  "n fvs2 o fvs1 m fvs2" => "crown.dot.loop.m."
  "n fvs1 o m"           => "crown.loop.m."
  "b a g fvs1"           => "b.tooth.tooth.tail."
  "b a g fvs2"           => "b.tooth.bow_tail."
  "b i ch i g fvs1"      => "b.shin.ch.shin.bow_tail."
  "j a r l i g fvs1"     => "shin.tooth.r.l.shin.tooth.tail."
  "j i g fvs1 s a"       => "shin.shin.tooth.tooth.s.tail."
  "q a r mvs fvs1 a"     => "horns.tooth.r.gap.swash."
}

test "a stray mark, or a letter that no rule fits unmarked, is refused as without `ignore`" {
  (marks, names) = each(
    ("fvs1 fvs2", "fvs1 a"),
    ("fvs1 fvs2", "n o m fvs1 fvs1"),
    ("fvs1 fvs2", "ng fvs1 a"),
    ("fvs1", "n o m fvs2"),
  )

  _ = sample_ignoring(marks).key(typed(names)) catch BadWord(failure) {
    expect sample().key(typed(names)) fails failure
    return
  }

  panic("the word was accepted")
}

// Line 7 is `line`. An a looks like two of b or c, and only a c has a variant.
fn with_ignore(line: Str) -> Table {
  Table.compile("""
    letter a a
    letter b b
    letter c c
    mark m !
    group g m none
    shapes x y
    {line}
    rule a -> x x
    rule b c -> x
    rule c with m -> y
    """)
}

test "a mark is ignored unless a rule fits with it, even one below the unmarked rule" {
  lenient = with_ignore(each("ignore m", "ignore m m"))
  expect lenient.key("a!") == "x.x."
  expect lenient.key("b!c!") == "x.y."
}

test "a word with an ignored mark has its spelling without the mark as an alternative" {
  spellings = ["s a r a", "s a r e", "s a r n"].map(names => typed(names))
  expect sample_ignoring("fvs1 fvs2").alternatives(typed("s fvs1 a r a"), 3)
    == Alternatives { spellings, is_shortened: true }
}

test "a spelling with an ignored mark takes no room in a list" {
  lenient = with_ignore(each("ignore m", "ignore m m"))
  expect lenient.alternatives("a", 2)
    == Alternatives { spellings: ["bb", "bc"], is_shortened: true }
  expect lenient.alternatives("a!", 2)
    == Alternatives { spellings: ["a", "bb"], is_shortened: true }
  expect lenient.alternatives("c!", 2) == Alternatives { spellings: [], is_shortened: false }
}

test "a list that leaves out only spellings with an ignored mark says that it's shortened" {
  expect with_ignore("ignore m").alternatives("a", each(4, 5, u64.max_value()))
    == Alternatives { spellings: ["bb", "bc", "cb", "cc"], is_shortened: true }
}

test "a word's own ignored mark doesn't shorten its list" {
  lenient = with_ignore("ignore m")
  expect lenient.alternatives("b!", 2)
    == Alternatives { spellings: ["b", "c"], is_shortened: false }
  expect lenient.alternatives("b", 2) == Alternatives { spellings: ["c"], is_shortened: true }
}

test "a mark that a rule fits is listed, even if it changes no shape" {
  same = Table.compile("letter a a\nmark m !\nshapes x\nrule a with none m -> x\nignore m")
  expect same.alternatives("a", 9) == Alternatives { spellings: ["a!"], is_shortened: false }
}

test "a word's last letter can decide whether an earlier mark is ignored" {
  far = with_ignore("ignore m\nrule b with m later c past b -> x")
  expect far.alternatives("bb", 9).spellings == ["a", "bc", "cb", "cc", "b!c"]

  longer = far.alternatives("bbb", 99).spellings
  expect longer.has("b!bc") and not longer.has("b!bb")
}

test "the search doesn't try the 2^2000 spellings that have an ignored mark" {
  only_a = Table.compile("letter a a\nmark m !\nshapes x\nrule a -> x\nignore m")
  expect only_a.alternatives("a!".repeat(2000), u64.max_value())
    == Alternatives { spellings: ["a".repeat(2000)], is_shortened: true }
}
