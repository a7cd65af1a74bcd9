// Tests of the table's format: what's read from a text, and how a bad one is refused.

import ./lookalike { Table, bad_table_message }

const declarations = """
  letter a a
  letter n U+1828
  separator gap -
  mark one 1
  group letters a n
  shapes tooth dot
  """

fn rules_from(line: Str) -> List<Rule> { parse("{declarations}\n{line}").in_order }

fn message_for(source: [u8]) -> Text {
  _ = Table.compile(source) catch failure { return bad_table_message(failure) }
  "accepted"
}

// Returns the message for a line that follows the declarations.
fn refusal(line: Str) -> Text {
  message_for("{declarations}\n{line}").trim_prefix("line 7: ")
}

// ---- Which line is refused ----

test "a damaged table is refused with the line and the reason" {
  expect message_for("letter o o\nrule o -> lop")
    == "line 2: expected a declared shape, but found `lop`"
  expect message_for(concat(["\n", [0xff], declarations])) == "line 2: this isn't UTF-8"
}

test "a table is refused at its first bad line" {
  expect parse(concat(["# A table\n\nshapes\nrule\n", [0xff]])) fails BadTable { line: 3, .. }
  expect parse(concat(["# ", [0xff], "\nshapes"])) fails BadTable { line: 1, problem: :not_utf8 }
}

test "a line that isn't UTF-8 is named" {
  expect parse(concat(["\n\nletter a ", [0xe1, 0xa0]])) fails BadTable {
    line: 3,
    problem: :not_utf8,
  }
}

const vocabulary: List<Text> = [
  "\nletter", "\nseparator", "\nmark", "\ngroup", "\nshapes", "\nrule", "\nignore", "at", "after",
  "before", "with", "earlier", "later", "past", "->", "none", "medial", "a", "b", "gap", "one",
  "letters", "tooth", "U+", "#",
]

test "a jumble of the format's words is read, or refused at one of its lines" (choices: List<u8>) {
  jumble = choices.map(choice => vocabulary[Int(choice) % vocabulary.size]).join(" ")
  _ = rules_from("rule {jumble}") catch problem {
    expect 7 <= problem.line <= 7 + jumble.count("\n")
  }
}

// ---- Comments ----

test "comments, blank lines, CR LF and a byte order mark are ignored" {
  expect parse("\u{feff}# A table\r\n\r\nletter a a\r\n\trule a -> none # unseen\r\n").in_order
    == [Rule { letter: 'a', shapes: [] }]
}

test "a comment may follow any white space, or the table's byte order mark" {
  start = each("", " ", "\u{feff}", "\u{feff}\t")
  space = each(" ", "\t", "\u{c}")
  expect parse("{start}#a#b\nmark m 1{space}##").marks == ['1']
}

test "a comment runs to the next LF, through whatever else an editor might end a line at" {
  ending = each("\u{b}", "\u{c}", "\u{85}", "\u{2028}", "\u{2029}")
  expect parse("# A comment{ending}mark one 1\nmark two 2").marks == ['2']
}

test "a comment may have `#` anywhere, but can't be joined to a word" {
  rest = "shapes loop\nrule o -> loop"
  expect parse("#one#two\nletter o o #round#2\n{rest}").in_order
    == [Rule { letter: 'o', shapes: ["loop"] }]
  expect parse("#one#two\nletter o o# round\n{rest}") fails BadTable { line: 2, .. }
}

test "a `#` that's joined to any part of a line is refused, and the word is named" {
  start = each("", "letter b ", "mark ", "group some a ", "shapes ", "rule a after ", "rule a -> ")
  stem = each("dot", "ᠨ", "U+23", "\u{b}", "dot\u{a0}", "\u{202f}", "\u{feff}")
  word = stem + each("#", "#2", "##")
  rest = each("", " x#1", " # A comment")
  expect refusal("{start}{word}{rest}")
    == "expected a word with no `#` in it, or a space before a comment, but found `{word}`"
}

test "shapes whose names differ only after a `#` don't become one" {
  source = "letter t t\nletter d d\nshapes t#1 t#2\nrule t -> t#1\nrule d -> t#2"
  expect parse(source) fails BadTable { line: 3, .. }
}

// ---- Line endings ----

test "a lone CR is the reason, wherever it stands in its line" {
  line = each(
    "\rshapes b",
    "shapes\rb",
    "shapes b\r\r\n",
    "shapes b\r \n",
    "shapes b\r# c",
    "shapes b#\rc",
  )
  expect refusal(line) == "expected a line feed (LF) after the carriage return (CR)"
}

test "a rule doesn't vanish into a comment that ends in a lone CR" {
  rest = "rule a at final -> dot\nrule a -> tooth"
  expect rules_from("# At the end\r\n{rest}") == [
    Rule { letter: 'a', positions: [:final], shapes: ["dot"] },
    Rule { letter: 'a', shapes: ["tooth"] },
  ]

  expect rules_from("# At the end\r{rest}") fails BadTable { line: 7, .. }
}

test "a CR at the table's end is refused, unless an earlier line is bad" {
  expect parse("letter o o\nshape loop\nrule o -> loop\r") fails BadTable { line: 2, .. }
  expect parse("letter o o\nshapes loop\nrule o -> loop\r") fails BadTable { line: 3, .. }
}

table Content    | typed: Str           | has_rule: Bool {
  blank          | ""                   | false
  comment        | "# rule a -> tooth"  | false
  rule           | "rule a -> dot"      | true
  commented_rule | "rule a -> dot #a#b" | true
}

type Ending = lf | cr_lf | cr

test "every rule that an editor shows is read, or the first lone CR is refused" (
  lines: List<(Content, Ending)>,
  last: Content,
) {
  var text = "{declarations}\n"
  for (content, ending) in lines {
    text.add(content.typed)
    text.add(match ending {
      :lf => "\n"
      :cr_lf => "\r\n"
      :cr => "\r"
    })
  }

  text.add(last.typed)
  if text.replace("\r\n", "\n").cut('\r') is (before, some(_)) {
    problem = unexpected("a line feed (LF) after the carriage return (CR)", "")
    expect parse(text) fails BadTable { line: before.count("\n") + 1, problem }
  } else {
    shown = lines.count(line => line.0.has_rule) + Int(last.has_rule)
    expect parse(text).in_order == List.filled(shown, Rule { letter: 'a', shapes: ["dot"] })
  }
}

// ---- Declarations ----

test "marks and separators are declared" {
  expect parse(declarations) == Rules { marks: ['1'], separators: ['-'], in_order: [] }
}

test "a group may hold marks, and `none`" {
  expect rules_from("group marks none one\nrule a with marks -> dot")
    == [Rule { letter: 'a', marks: [none, '1'], shapes: ["dot"] }]
}

test "a code may be that of any character" {
  expect parse("mark low U+0\nmark hash U+0023\nmark birga U+11660\nmark high U+10ffff").marks
    == ['\0', '#', '\u{11660}', '\u{10ffff}']
}

test "a code may have any number of digits" {
  expect Table.compile("letter a U+0000000061\nshapes x\nrule a -> x").key("a") == "x."
}

test "`#` and CR can be declared by code" {
  compiled = Table.compile("letter h U+23\nletter c U+0D\nshapes loop\nrule h c -> loop")
  expect compiled.key("#\r") == "loop.loop."
}

test "a shape may share a letter's name" {
  expect rules_from("shapes a\nrule a -> a") == [Rule { letter: 'a', shapes: ["a"] }]
}

test "no reserved word can be a name" {
  word = each("at", "after", "before", "with", "earlier", "later", "past", "none", "->")
  line = each(
    "letter {word} b",
    "separator {word} b",
    "mark {word} b",
    "group {word} a",
    "shapes {word}",
  )

  expect refusal(line) == "expected a name that isn't a reserved word, but found `{word}`"
}

test refusal {
  "lettre b b"            => "expected `letter`, `separator`, `mark`, `group`, `shapes`, `rule` or `ignore`, but found `lettre`"
  "letter b"              => "expected a name and one character, but found `b`"
  "letter b bb"           => "expected one character, or U+ and its code, but found `bb`"
  "letter b U+D800"       => "expected one character, or U+ and its code, but found `U+D800`"
  "letter b U+100000062"  => "expected one character, or U+ and its code, but found `U+100000062`"
  "letter b U+110000"     => "expected one character, or U+ and its code, but found `U+110000`"
  "letter b U+"           => "expected one character, or U+ and its code, but found `U+`"
  "letter b b c"          => "expected a name and one character, but found `b b c`"
  "group letters a"       => "`letters` is already declared"
  "shapes loop loop"      => "`loop` is already declared"
  "letter a b"            => "`a` is already declared"
  "mark two U+0061"       => "`U+0061` is already declared"
  "letter none b"         => "expected a name that isn't a reserved word, but found `none`"
  "group vowels"          => "expected a name and the group's members, but found `vowels`"
  "group vowels a vowels" => "expected a declared name, but found `vowels`"
  "shapes"                => "expected a shape's name"
  "shapes dot"            => "`dot` is already declared"
  "shapes with"           => "expected a name that isn't a reserved word, but found `with`"
  "shapes tooth.dot"      => "expected a name with no `.` in it, but found `tooth.dot`"
}

// ---- Rules ----

test "a rule has its conditions, in any order" {
  expected = Rule {
    letter: 'ᠨ',
    marks: [none, '1'],
    positions: [:medial, :final],
    previous: :among(Set<Char?>.of(['a', 'ᠨ'])),
    next: :among(Set<Char?>.of(['-', none])),
    shapes: ["dot", "tooth"],
  }

  expect rules_from(
    "rule n at medial final after letters before gap none with none one -> dot tooth"
  ) == [expected]
  expect rules_from("rule n with none one before gap none after a n at medial final -> dot tooth")
    == [expected]
}

test "a rule for several letters is a rule for each" {
  expect rules_from("rule letters a -> tooth\nrule gap -> none") == [
    Rule { letter: 'a', shapes: ["tooth"] },
    Rule { letter: 'ᠨ', shapes: ["tooth"] },
    Rule { letter: '-', shapes: [] },
  ]
}

test "each part of a rule takes only its own kinds of name, alone or in a group" {
  name = each("a", "gap", "one", "none", "tooth", "undeclared")
  (part, usual, allowed): (Str, Str, List<Text>) = each(
    ("rule", "n", ["a", "gap"]),
    ("rule n after", "n", ["a", "gap", "none"]),
    ("rule n before", "n", ["a", "gap", "none"]),
    ("rule n with", "one", ["one", "none"]),
    ("rule n earlier a past", "n", ["a", "gap"]),
    ("rule n later a past", "n", ["a", "gap"]),
  )

  lines = each(
    "{part} {name} -> dot",
    "{part} {usual} {name} -> dot",
    "group some {usual} {name}\n{part} some -> dot",
    "group inner {name}\ngroup outer inner {usual}\n{part} outer -> dot",
  )

  expect (refusal(lines) == "accepted") == allowed.has(name)
}

test refusal {
  "rule a tooth"                    => "expected `->` and the rule's shapes"
  "rule a ->"                       => "expected a declared shape, or `none`"
  "rule a -> toth"                  => "expected a declared shape, but found `toth`"
  "rule a -> none tooth"            => "expected a declared shape, but found `none`"
  "rule -> tooth"                   => "expected a letter"
  "rule none -> tooth"              => "expected a letter, but found `none`"
  "rule one -> tooth"               => "expected a letter, but found `one`"
  "rule a at -> tooth"              => "expected `isolated`, `initial`, `medial` or `final`"
  "rule a at end -> tooth"          => "expected `isolated`, `initial`, `medial` or `final`, but found `end`"
  "rule a after one -> tooth"       => "expected a letter, but found `one`"
  "rule a before -> tooth"          => "expected a letter"
  "rule a with letters -> tooth"    => "expected a mark, but found `letters`"
  "rule a after a after n -> tooth" => "the rule has `after` twice"
}

test "a rule's faults are named in a fixed order" {
  no_none = "expected a letter, but found `none`"
  no_end = "expected `isolated`, `initial`, `medial` or `final`, but found `end`"
  (line, reason) = each(
    ("rule g -> x", no_none),
    ("rule none at end -> x", no_none),
    ("rule a none at end -> x", no_end),
    ("rule g at end -> x", no_end),
    ("rule a before p after q -> x", "expected a letter, but found `p`"),
    ("rule p -> y", "expected a declared shape, but found `y`"),
  )

  expect message_for("letter a a\ngroup g a none\nshapes x\n{line}") == "line 4: {reason}"
}

// ---- `earlier` and `later` ----

test "a look may seek a letter, a separator or `none`, alone or in a group" {
  name = each("a", "gap", "one", "none", "tooth", "undeclared")
  keyword = each("earlier", "later")
  lines = each(
    "rule n {keyword} {name} past a -> dot",
    "rule n {keyword} n {name} past a -> dot",
    "group inner {name}\ngroup outer inner n\nrule n {keyword} outer past a -> dot",
  )

  expect (refusal(lines) == "accepted") == (name is "a" | "gap" | "none")
}

test "a look is the same however its names are written" {
  look = Look { sought: [none, 'a'], passed: ['-', 'a', 'ᠨ'] }
  words = each("none a past letters gap", "a none a past gap n a")
  expect rules_from("rule a earlier {words} -> dot")
    == [Rule { letter: 'a', earlier: look, shapes: ["dot"] }]
}

test "a look that's written wrongly is refused with what to correct" {
  keyword = each("earlier", "later")
  no_past = "expected `past` and the letters to pass, straight after the names of `{keyword}`"
  no_none = "expected a letter after `past`, or a group with no `none` in it, but found"
  (words, reason) = each(
    ("a", no_past),
    ("a at final past n", no_past),
    ("past n", "expected a letter or `none` after `{keyword}`"),
    ("one past n", "expected a letter or `none` after `{keyword}`, but found `one`"),
    ("a past", "expected a letter after `past`"),
    ("a past n one", "expected a letter after `past`, but found `one`"),
    ("a past none", "{no_none} `none`"),
    ("a past n none", "{no_none} `none`"),
    ("a past n edge", "{no_none} `edge`"),
    ("a past n {keyword} n past a", "the rule has `{keyword}` twice"),
  )

  expect refusal("group edge gap none\nrule a {keyword} {words} -> dot") == "line 8: {reason}"
}

test "a stray `past` is refused with where it belongs" {
  line = each(
    "rule a past n -> dot",
    "rule a after a past n -> dot",
    "rule a at final past n -> dot",
    "rule a with one past n -> dot",
    "rule a earlier a past n past a -> dot",
    "rule a later a past n at final past a -> dot",
    "rule a -> dot past n",
    "group some a past n",
  )

  expect rules_from(line) fails BadTable { line: 7, .. }
  expect refusal(line).ends_with(
    " (`past` goes once, straight after the names of `earlier` or `later`), but found `past`"
  )
}

// ---- `ignore` ----

test "`ignore` lines add up, and may name a mark twice" {
  marks = "mark one 1\nmark two 2\nmark three 3"
  lines = each(
    "ignore one two",
    "ignore one\nignore two",
    "ignore one one\nignore two one",
    "group inner two\ngroup outer one inner\nignore outer",
  )

  expect parse("{marks}\n{lines}").ignored == ['1', '2']
}

test "`ignore` takes only marks that are declared above, and a refusal says what to correct" {
  only_marks = "expected a declared mark after `ignore`, or a group of only marks"
  no_none = "expected a mark after `ignore`, or a group with no `none` in it"
  expect refusal("ignore") == only_marks
  expect refusal("ignore tooth") == "{only_marks}, but found `tooth`"
  expect refusal("ignore two\nmark two 2") == "{only_marks}, but found `two`"

  (name, reason) = each(("a", only_marks), ("gap", only_marks), ("none", no_none))
  expect refusal("ignore {name}") == "{reason}, but found `{name}`"
  expect refusal("ignore one {name}") == "{reason}, but found `{name}`"
  expect refusal("group some one {name}\nignore some") == "line 8: {reason}, but found `some`"
  expect refusal("group inner {name}\ngroup outer one inner\nignore outer")
    == "line 9: {reason}, but found `outer`"
}

test "`ignore` can be a name" {
  expect parse("mark ignore 1\nignore ignore").ignored == ['1']
  expect rules_from("letter ignore i\nshapes ignore\nrule ignore -> ignore")
    == [Rule { letter: 'i', shapes: ["ignore"] }]
}
