// Compares the library with a slow model, on generated tables, every short word and some longer
// ones. The model is written from SPEC.md and README.md, and calls nothing of the library's.

import ../lookalike { Table }

// The cases are in code point order. One mark sorts before the letters, and one between them. They
// take one to four bytes, and UTF-16 would sort the last two the other way around.
table Symbol | char: Char {
  gap        | '-'
  low_mark   | '\u{b4}'
  a          | '\u{1820}'
  high_mark  | '\u{fe00}'
  c          | '\u{11660}'
}

table Letter | symbol: Symbol {
  gap        | :gap
  a          | :a
  c          | :c
}

table Mark  | symbol: Symbol {
  low_mark  | :low_mark
  high_mark | :high_mark
}

type Place = isolated | initial | medial | final

// One name begins with the other, so keys that ran names together would clash.
type Stroke = x | xx

// A condition that looks along the word. Each of its lists has at least one member.
data Search {
  sought: Letter?,
  more_sought: List<Letter?>,
  passed: Letter,
  more_passed: List<Letter>,
  naming: [Naming; 2],
}

// A condition that's empty is left out of the table.
data Row {
  letter: Letter,
  more_letters: List<Letter> = [],
  places: List<Place> = [],
  previous: List<Letter?> = [],
  next: List<Letter?> = [],
  marks: List<Mark?> = [],
  earlier: Search? = none,
  later: Search? = none,
  first: Stroke?,
  second: Stroke? = none,
  // These change how the row is written, and not what it means.
  naming: [Naming; 4] = [:listed; 4],
  order: [u8; 6] = [0; 6],
  layout: Layout = :plain,
}

// An `ignore` line.
data Ignore {
  mark: Mark,
  more_marks: List<Mark>,
  // These change how it's written, and which row it's above.
  naming: Naming,
  place: u8,
}

// All that a table says.
data Model { rows: List<Row>, ignores: List<Ignore> }

// How a list of letters or marks is written: in the rule, as a group, or as groups inside a group.
type Naming = listed | grouped | nested

type Notation = itself | code | lowercase_code

table Layout | space: Str | ending: Str {
  plain      | " "        | "\n"
  windows    | "\t "      | "\r\n\r\n"
  commented  | "  "       | " #rule a -> xx# x\n"
}

fn Row.strokes(self) -> List<Stroke> { [@first, @second].filter_map(stroke => stroke) }

fn table_text(model: Model, notations: [Notation; 5]) -> Text {
  var text = "shapes x xx\n"
  for at, symbol in Symbol.all {
    kind = match symbol {
      :gap => "separator"
      :a | :c => "letter"
      :low_mark | :high_mark => "mark"
    }

    written = match notations[at] {
      :itself => "{symbol.char}"
      :code => "U+{Int(symbol.char).hex(4).upper_ascii()}"
      :lowercase_code => "U+{Int(symbol.char).hex(1)}"
    }

    text.add("{kind} {symbol.name} {written}\n")
  }

  for at in 0..=model.rows.size {
    for line in model.ignores {
      if Int(line.place) % (model.rows.size + 1) == at { add_ignore(edit text, line) }
    }

    if model.rows.get(at) is some(row) { add_row(edit text, row) }
  }

  text
}

fn add_ignore(edit text: Text, line: Ignore) {
  marks = ([line.mark] + line.more_marks).map(mark => "{mark.name}")
  names = names_for(marks, line.naming, edit text)
  text.add("ignore {names.join(" ")}\n")
}

fn add_row(edit text: Text, row: Row) {
  letters = ([row.letter] + row.more_letters).map(letter => "{letter.name}")
  previous = row.previous.map(letter => "{letter?.name else "none"}")
  next = row.next.map(letter => "{letter?.name else "none"}")
  marks = row.marks.map(mark => "{mark?.name else "none"}")
  subjects = names_for(letters, row.naming[0], edit text)
  conditions: List<(u8, List<Text>)> = [
    (row.order[0], condition("at", row.places.map(place => "{place.name}"))),
    (row.order[1], condition("after", names_for(previous, row.naming[1], edit text))),
    (row.order[2], condition("before", names_for(next, row.naming[2], edit text))),
    (row.order[3], condition("with", names_for(marks, row.naming[3], edit text))),
    (row.order[4], condition("earlier", words_for(row.earlier, edit text))),
    (row.order[5], condition("later", words_for(row.later, edit text))),
  ]

  strokes = row.strokes().map(stroke => "{stroke.name}")
  var words = condition("rule", subjects)
  for (_, each) in conditions.sorted_by(pair => pair.0) { words.extend(each) }
  words.extend(condition("->", if strokes.is_empty() { ["none"] } else { strokes }))
  text.add(words.join(row.layout.space) + row.layout.ending)
}

fn words_for(condition: Search?, edit text: Text) -> List<Text> {
  search = condition else return []
  sought = ([search.sought] + search.more_sought).map(letter => "{letter?.name else "none"}")
  passed = ([search.passed] + search.more_passed).map(letter => "{letter.name}")
  var words = names_for(sought, search.naming[0], edit text)
  words.push("past")
  words + names_for(passed, search.naming[1], edit text)
}

// Returns the names that a rule uses for these members, and declares any groups among them.
fn names_for(members: [Text], naming: Naming, edit text: Text) -> List<Text> {
  if members.is_empty() or naming == :listed { return copy members }

  inner = if naming == :nested { names_for(members[1..], :nested, edit text) } else { members[1..] }
  name = "group{text.size}"
  text.add("group {name} {members[0]} {inner.join(" ")}\n")
  [name]
}

fn condition(keyword: Text, names: [Text]) -> List<Text> {
  if names.is_empty() { [] } else { [keyword] + names }
}

// Returns each letter with its mark, or none if that isn't a word.
fn letters_of(word: Str) -> List<(Letter, Mark?)>? {
  var letters = List<(Letter, Mark?)>()
  for char in word.chars {
    symbol = try Symbol.all.first_where(each => each.char == char)
    if Letter.from_name(symbol.name) is some(letter) {
      letters.push((letter, none))
    } else {
      (letter, mark) = try letters.pop()
      if mark is not none { return none }
      letters.push((letter, Mark.from_name(symbol.name)))
    }
  }

  if letters.is_empty() { none } else { letters }
}

// Tries every place on one side of `at`, as far as the word's edge. `side` is -1 or 1.
fn is_met(condition: Search?, letters: [(Letter, Mark?)], at: Int, side: Int) -> Bool {
  search = condition else return true
  for place in -1..=letters.size {
    if (place - at) * side <= 0 { continue }
    there = letters.get(place).map(pair => pair.0)
    between = letters[min(place, at) + 1..max(place, at)]
    if (there == search.sought or search.more_sought.has(there))
        and between.all(pair => pair.0 == search.passed or search.more_passed.has(pair.0)) {
      return true
    }
  }

  false
}

fn strokes_of(model: Model, word: Str) -> List<Stroke>? {
  letters = try letters_of(word)
  strokes_of_first(letters.size, model, letters)
}

fn strokes_of_first(count: Int, model: Model, letters: [(Letter, Mark?)]) -> List<Stroke>? {
  var strokes = List<Stroke>()
  for at, (_, mark) in letters[..count] {
    kept = if is_ignored(model, letters, at) { none } else { mark }
    strokes.append(try strokes_at(at, kept, model.rows, letters))
  }

  strokes
}

// Says whether the letter has a mark that an `ignore` line names, and no row fits it with that.
fn is_ignored(model: Model, letters: [(Letter, Mark?)], at: Int) -> Bool {
  letters[at].1 is some(mark)
    and model.ignores.any(line => line.mark == mark or line.more_marks.has(mark))
    and strokes_at(at, mark, model.rows, letters) is none
}

fn has_ignored_mark(model: Model, word: Str) -> Bool {
  letters = letters_of(word) else return false
  for at in 0..letters.size {
    if is_ignored(model, letters, at) { return true }
  }

  false
}

// Returns the strokes of the first row that would fit a letter if it had this mark.
fn strokes_at(at: Int, mark: Mark?, rows: [Row], letters: [(Letter, Mark?)]) -> List<Stroke>? {
  letter = letters[at].0
  previous = letters.get(at - 1).map(pair => pair.0)
  next = letters.get(at + 1).map(pair => pair.0)
  begins = letter == :gap or previous is none or previous == :gap
  ends = letter == :gap or next is none or next == :gap
  place: Place = if begins and ends {
    :isolated
  } else if begins {
    :initial
  } else if ends {
    :final
  } else {
    :medial
  }

  row = try rows.first_where(each => {
    (each.letter == letter or each.more_letters.has(letter))
      and (each.places.is_empty() or each.places.has(place))
      and (each.previous.is_empty() or each.previous.has(previous))
      and (each.next.is_empty() or each.next.has(next))
      and (if each.marks.is_empty() { mark is none } else { each.marks.has(mark) })
      and is_met(each.earlier, letters, at, -1)
      and is_met(each.later, letters, at, 1)
  })

  row.strokes()
}

const longest = 4

// Every string of up to `longest` symbols, shortest first and then in code point order.
const short_strings: List<Text> = strings_up_to(longest)

fn strings_up_to(length: Int) -> List<Text> {
  var all: List<Text> = [""], row: List<Text> = [""]
  for _ in 0..length {
    row = one_longer(row)
    all.extend(row)
  }

  all
}

fn one_longer(starts: [Text]) -> List<Text> {
  starts.flat_map(start => Symbol.all.map(symbol => "{start}{symbol.char}"))
}

// Most words would have no key if a table had only generated rows, so a letter may get a catch-all.
fn with_defaults(rows: [Row], defaults: [Stroke?; 3]) -> List<Row> {
  var all = copy rows
  for index, letter in Letter.all {
    if defaults[index] is some(first) { all.push(Row { letter, first }) }
  }

  all
}

// Returns the short words that have each sequence of strokes.
fn look_alike_groups(model: Model) -> Map<List<Stroke>, List<Text>> {
  var groups = Map<List<Stroke>, List<Text>>()
  for word in short_strings {
    if strokes_of(model, word) is some(strokes) { groups.get_or_insert(strokes, []).push(word) }
  }

  groups
}

test "words share a key exactly when they share their shapes" (
  rows: List<Row>,
  ignores: List<Ignore>,
  defaults: [Stroke?; 3],
  notations: [Notation; 5],
) {
  model = Model { rows: with_defaults(rows, defaults), ignores: each([], ignores) }
  compiled = Table.compile(table_text(model, notations))
  var by_key = Map<Text, List<Text>>()
  for word in short_strings {
    key = compiled.key(word) catch _ { continue }
    by_key.get_or_insert(key, []).push(word)
  }

  expect by_key.values() == look_alike_groups(model).values()
}

test "the alternatives are those that trying every word finds" (
  rows: List<Row>,
  ignores: List<Ignore>,
  defaults: [Stroke?; 3],
  notations: [Notation; 5],
  choice: u8,
) {
  set_time_limit(120s)

  model = Model { rows: with_defaults(rows, defaults), ignores: each([], ignores) }
  compiled = Table.compile(table_text(model, notations))
  for strokes, group in look_alike_groups(model) {
    word = group[Int(choice) % group.size]
    expected = group.filter(other => other != word and not has_ignored_mark(model, other))

    // With room for one more than the model knows of, any such word is too long for the model.
    roomy = compiled.alternatives(word, u64(expected.size + 1))
    expect roomy.spellings.first_items(expected.size) == expected
    if roomy.spellings.get(expected.size) is some(extra) {
      expect extra.char_count() > longest and strokes_of(model, extra) == strokes
      expect not has_ignored_mark(model, extra)
    } else {
      // If any spelling is left out, so is one that has at most one more mark than a short one.
      nearby = group + group.flat_map(with_another_mark)
      expect roomy.is_shortened == nearby.any(other => {
        other != word and has_ignored_mark(model, other) and strokes_of(model, other) == strokes
      })
    }

    for limit in [0, expected.size / 2, expected.size] {
      found = compiled.alternatives(word, u64(limit))
      expect found.spellings == expected[..limit]
      expect found.is_shortened == (roomy.spellings.size > limit or roomy.is_shortened)
    }
  }
}

// Returns each way to put one more mark in a word.
fn with_another_mark(word: Str) -> List<Text> {
  chars = word.char_list()
  var marked = List<Text>()
  for at in 1..=chars.size {
    for mark in Mark.all {
      marked.push(Text.from_chars(chars[..at] + [mark.symbol.char] + chars[at..]))
    }
  }

  marked
}

// Returns the words of up to `length` symbols that have these strokes, in the library's order.
fn spellings_of(model: Model, strokes: [Stroke], length: Int) -> List<Text> {
  var spellings = List<Text>(), starts: List<Text> = [""]
  for _ in 0..length {
    starts = one_longer(starts).filter(start => might_begin(model, start, strokes))
    spellings.extend(starts.filter(word => strokes_of(model, word) == strokes))
  }

  spellings
}

// Every way to go on that repeats no letter. A look that has passed a letter would pass it again,
// so any other way gives the letters before it the same strokes as one of these.
const endings: List<List<(Letter, Mark?)>> = endings_from(Letter.all)

fn endings_from(unused: [Letter]) -> List<List<(Letter, Mark?)>> {
  var all: List<List<(Letter, Mark?)>> = [[]]
  for letter in unused {
    for rest in endings_from(unused.filter(other => other != letter)) {
      var ending: List<(Letter, Mark?)> = [(letter, none)]
      all.push(ending + rest)
    }
  }

  all
}

// The last letter is left out, since it may yet get a mark.
fn might_begin(model: Model, start: Str, strokes: [Stroke]) -> Bool {
  letters = letters_of(start) else return false
  endings.any(ending => {
    strokes_of_first(letters.size - 1, model, letters + ending) is some(settled)
      and strokes.first_items(settled.size) == settled
  })
}

test "a longer word keeps its shortest alternatives, in order" (
  rows: List<Row>,
  ignores: List<Ignore>,
  defaults: [Stroke; 3],
  notations: [Notation; 5],
  letters: [(Letter, Mark?); 5],
  limit: u8,
) {
  set_time_limit(120s)

  // These rows fit any letter, and any mark that can't be ignored, so that the word has a key.
  var model = Model { rows, ignores: each([], ignores) }, word = ""
  var marks: List<Mark?> = [none, :low_mark, :high_mark]
  marks.retain(mark => not model.ignores.any(line => line.mark == mark))
  for index, letter in Letter.all {
    model.rows.push(Row { letter, marks, first: defaults[index] })
  }

  for at, (letter, mark) in letters {
    word.push_char(letter.symbol.char)
    if at == 2 and mark is some(known) { word.push_char(known.symbol.char) }
  }

  strokes = strokes_of(model, word) else panic("every letter has a row")
  compiled = Table.compile(table_text(model, notations))
  expect compiled.key(word) == strokes.map(stroke => "{stroke.name}.").join("")

  expected = spellings_of(model, strokes, 7)
    .filter(other => other != word and not has_ignored_mark(model, other))
  for room in [min(Int(limit), expected.size), expected.size] {
    found = compiled.alternatives(word, u64(room))
    expect found.spellings == expected[..room]
    if room < expected.size { expect found.is_shortened }
  }
}
