// Tests of what `earlier` and `later` do to keys and lists.

import ../bad_word { BadWord }
import ../lookalike { Alternatives, Table }
import ./helpers { small_table }

// A last rule, which makes a y of any letter that the others don't fit.
const or_else_y = "rule a b c s with none m -> y"

test "`earlier` looks past marks, and past only the letters and separators that it names" {
  narrow = small_table("rule a earlier c past b -> x\n{or_else_y}")
  expect narrow.key("ca") == "y.x."
  expect narrow.key("cb!ba") == "y.y.y.x."
  expect narrow.key("caa") == "y.x.y."
  expect narrow.key("cb-a") == "y.y.y.y."

  wide = small_table("rule a earlier c past a b c s -> x\n{or_else_y}")
  expect wide.key("caa") == "y.x.x."
  expect wide.key("cb-a") == "y.y.y.x."
}

test "a rule may look both ways for the word's edges, around another condition" {
  middle = small_table("rule a later none past b at medial earlier none past b -> x\n{or_else_y}")
  expect middle.key("bbab") == "y.y.x.y."
  expect middle.key("baab") == "y.y.y.y."
  expect middle.key("ab") == "y.y."
  expect middle.alternatives("bab", 2)
    == Alternatives { spellings: ["b!ab", "bab!"], is_shortened: true }
}

test "an invisible letter is only passed if it's named" {
  start = "letter a a\nletter z z\nshapes x y\nrule z -> none"
  (keyword, word) = each(("earlier", "za"), ("later", "az"))
  expect Table.compile("{start}\nrule a {keyword} none past z -> x\nrule a -> y").key(word) == "x."
  expect Table.compile("{start}\nrule a {keyword} none past a -> x\nrule a -> y").key(word) == "y."
}

// An a or a b only has a shape if a c is still to come.
fn needs_c() -> Table {
  small_table("""
    rule a b later c past a b e -> x
    rule e -> x
    rule c -> y
    rule d -> z
    """)
}

test "a word's last letter can decide whether its first has a shape" {
  expect needs_c().key("ac") == "x.y."
  expect needs_c().alternatives("ac", 2)
    == Alternatives { spellings: ["bc", "ec"], is_shortened: false }

  expect needs_c().key("ad") fails BadWord.no_rule(_)
  expect needs_c().alternatives("ad", 2) fails BadWord.no_rule(_)
}

test "a look finds its letter at any distance, in time that grows with the word" {
  far = "a".repeat(300_000)
  expect needs_c().key("{far}c") == "x.".repeat(300_000) + "y."
  expect small_table("rule a earlier c past a -> x\n{or_else_y}").key("c{far}")
    == "y." + "x.".repeat(300_000)
}

test "the search doesn't try the 3^60 beginnings that a last letter allows, or rules out" {
  start = "a".repeat(59)
  expect needs_c().alternatives("{start}ac", 2)
    == Alternatives { spellings: ["{start}bc", "{start}ec"], is_shortened: true }

  expect needs_c().alternatives("e".repeat(60) + "d", 0)
    == Alternatives { spellings: [], is_shortened: false }
}

test "the search stays small when the last letter decides how much of the key a beginning has" {
  uneven = small_table("""
    rule a later c past a b -> x x
    rule b later d past a b -> x x
    rule a b -> x
    rule c d -> y
    """)

  start = "a".repeat(2000)
  expect uneven.alternatives("{start}c", 2)
    == Alternatives { spellings: ["b".repeat(2000) + "d", start[1..] + "bbc"], is_shortened: true }
}

test "the first rule that fits wins, however many above it don't fit" {
  // letter_rules.stet tries 16 rules in turn, and looks the others up.
  unfitting = "rule a after c before c -> z\n".repeat(each(0, 15, 16, 40))
  lines = """
    {unfitting}
    rule a after b later c past b -> y
    rule a before b c -> x
    rule a after b before b -> z
    rule a -> y
    rule b c -> x
    """

  strict = small_table(lines)
  expect strict.key("babc") == "x.y.x.x."
  expect strict.key("babb") == "x.x.x.x."
  expect strict.key("ba") == "x.y."
  expect strict.alternatives("babc", 9) == Alternatives {
    spellings: ["baab", "baac", "bacb", "bacc", "caab", "caac"],
    is_shortened: false,
  }

  lenient = small_table("{lines}\nignore m")
  expect lenient.key("ba!bc") == "x.y.x.x."
  expect lenient.alternatives("ba!bc", 9) == Alternatives {
    spellings: ["baab", "baac", "babc", "bacb", "bacc", "caab", "caac"],
    is_shortened: true,
  }
}

test "a table may have any number of different looks" {
  letters = List.filled_by(100, at => Char.of(u32(0x100 + at)) else panic("these are characters"))
  (keyword, start, end) = each(("earlier", "", "ab"), ("later", "ab", ""))
  var source = "letter a a\nletter b b\n"
  for at, letter in letters {
    source.add("letter l{at} {letter}\nshapes near{at} far{at}\nrule l{at} -> far{at}\n")
    source.add("rule a b {keyword} l{at} past a b -> near{at}\n")
  }

  many = Table.compile(source)
  for at, letter in letters {
    word = "{start}{letter}{end}"
    near = "near{at}.near{at}."
    expect many.key(word) == if start == "" { "far{at}.{near}" } else { "{near}far{at}." }

    spellings = ["aa", "ba", "bb"].map(pair => word.replace("ab", pair))
    expect many.alternatives(word, 3) == Alternatives { spellings, is_shortened: false }
  }
}
