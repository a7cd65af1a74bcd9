// Compares the library with a slow model, on generated tables and on every short word. The model is
// written from SPEC.md and README.md, and calls nothing of the library's.

import ../lookalike { Table }

// The cases are in code point order. One mark sorts before the letters, and one between them.
table Symbol | char: Char {
  gap        | '-'
  low_mark   | '1'
  a          | 'a'
  high_mark  | 'b'
  c          | 'c'
}

table Letter | symbol: Symbol {
  gap        | :gap
  a          | :a
  c          | :c
}

type Mark = low_mark | high_mark
type Place = isolated | initial | medial | final

// One name begins with the other, so keys that ran names together would clash.
type Stroke = x | xx

// A condition that's empty is left out of the table.
data Row {
  letter: Letter,
  places: List<Place> = [],
  previous: List<Letter?> = [],
  next: List<Letter?> = [],
  marks: List<Mark?> = [],
  first: Stroke?,
  second: Stroke? = none,
}

fn Row.strokes(self) -> List<Stroke> { [@first, @second].filter_map(stroke => stroke) }

fn table_text(rows: [Row]) -> Text {
  var text =
    "separator gap -\nletter a a\nletter c c\nmark low_mark 1\nmark high_mark b\nshapes x xx"
  for row in rows {
    text.add("\nrule {row.letter.name}")
    text.add(condition("at", row.places.map(place => "{place.name}")))
    text.add(condition("after", row.previous.map(letter => "{letter?.name else "none"}")))
    text.add(condition("before", row.next.map(letter => "{letter?.name else "none"}")))
    text.add(condition("with", row.marks.map(mark => "{mark?.name else "none"}")))
    strokes = row.strokes().map(stroke => "{stroke.name}")
    text.add(if strokes.is_empty() { " -> none" } else { condition("->", strokes) })
  }

  text
}

fn condition(keyword: Str, names: [Text]) -> Text {
  if names.is_empty() { "" } else { " {keyword} {names.join(" ")}" }
}

// Returns each letter with its mark, or none if that isn't a word.
fn letters_of(word: Str) -> List<(Letter, Mark?)>? {
  var letters = List<(Letter, Mark?)>()
  for char in word.chars {
    symbol = try Symbol.all.first_where(each => each.char == char)
    if Letter.from_name(symbol.name) is some(letter) {
      letters.push((letter, none))
    } else {
      (letter, mark) = try letters.pop()
      if mark is not none { return none }
      letters.push((letter, Mark.from_name(symbol.name)))
    }
  }

  if letters.is_empty() { none } else { letters }
}

fn strokes_of(rows: [Row], word: Str) -> List<Stroke>? {
  letters = try letters_of(word)
  var strokes = List<Stroke>()
  for at, (letter, mark) in letters {
    previous = letters.get(at - 1).map(pair => pair.0)
    next = letters.get(at + 1).map(pair => pair.0)
    begins = letter == :gap or previous is none or previous == :gap
    ends = letter == :gap or next is none or next == :gap
    place: Place = if begins and ends {
      :isolated
    } else if begins {
      :initial
    } else if ends {
      :final
    } else {
      :medial
    }

    row = try rows.first_where(each => {
      each.letter == letter
        and (each.places.is_empty() or each.places.has(place))
        and (each.previous.is_empty() or each.previous.has(previous))
        and (each.next.is_empty() or each.next.has(next))
        and (if each.marks.is_empty() { mark is none } else { each.marks.has(mark) })
    })

    strokes.append(row.strokes())
  }

  strokes
}

const longest = 4

// Every string of up to `longest` symbols, shortest first and then in code point order.
const short_strings: List<Text> = strings_up_to(longest)

fn strings_up_to(length: Int) -> List<Text> {
  var all: List<Text> = [""], row: List<Text> = [""]
  for _ in 0..length {
    row = row.flat_map(start => Symbol.all.map(symbol => "{start}{symbol.char}"))
    all.extend(row)
  }

  all
}

// Most words would have no key if a table had only generated rows, so a letter may get a catch-all.
fn with_defaults(rows: [Row], defaults: [Stroke?; 3]) -> List<Row> {
  var all = copy rows
  for index, letter in Letter.all {
    if defaults[index] is some(first) { all.push(Row { letter, first }) }
  }

  all
}

// Returns the short words that have each sequence of strokes.
fn look_alike_groups(rows: [Row]) -> Map<List<Stroke>, List<Text>> {
  var groups = Map<List<Stroke>, List<Text>>()
  for word in short_strings {
    if strokes_of(rows, word) is some(strokes) { groups.get_or_insert(strokes, []).push(word) }
  }

  groups
}

test "words share a key exactly when they share their shapes" (
  rows: List<Row>,
  defaults: [Stroke?; 3],
) {
  all_rows = with_defaults(rows, defaults)
  compiled = Table.compile(table_text(all_rows))
  var by_key = Map<Text, List<Text>>()
  for word in short_strings {
    key = compiled.key(word) catch _ { continue }
    by_key.get_or_insert(key, []).push(word)
  }

  expect by_key.values() == look_alike_groups(all_rows).values()
}

test "the alternatives are those that trying every word finds" (
  rows: List<Row>,
  defaults: [Stroke?; 3],
  choice: u8,
) {
  all_rows = with_defaults(rows, defaults)
  compiled = Table.compile(table_text(all_rows))
  for strokes, group in look_alike_groups(all_rows) {
    word = group[Int(choice) % group.size]
    expected = group.filter(other => other != word)

    // With room for one more than the model knows of, any such word is too long for the model.
    roomy = compiled.alternatives(word, u64(expected.size + 1))
    expect roomy.spellings.first_items(expected.size) == expected
    if roomy.spellings.get(expected.size) is some(extra) {
      expect extra.size > longest and strokes_of(all_rows, extra) == strokes
    } else {
      expect not roomy.is_shortened
    }

    for limit in [0, expected.size / 2, expected.size] {
      found = compiled.alternatives(word, u64(limit))
      expect found.spellings == expected[..limit]
      expect found.is_shortened == (roomy.spellings.size > limit)
    }
  }
}
