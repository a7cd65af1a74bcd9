// Reads the text of an archive's table. README.md describes the format, and table_format.stet
// states it for claims.

import ./rules { Context, Look, Neighbors, Position, Rule, Rules, Shape }
import ./table_format as format { Line, Word }

part proofs/table_file

// Why a table was refused. Lines count from 1.
pub data BadTable { line: Int, problem: TableProblem }

pub type TableProblem =
  | not_utf8
  // The line should have had something else here. `found` is empty if it had nothing.
  | unexpected(Mismatch)
  | declared_twice(Text)
  | repeated_condition(Text)

pub data Mismatch { expected: Text, found: Text }

BadTable is Shown {
  fn text(self) -> Text {
    reason = match @problem {
      :not_utf8 => "this isn't UTF-8"
      :unexpected(Mismatch { expected, found: "" }) => "expected {expected}"
      :unexpected(Mismatch { expected, found }) => "expected {expected}, but found `{found}`"
      :declared_twice(name) => "`{name}` is already declared"
      :repeated_condition(word) => "the rule has `{word}` twice"
    }

    "line {@line}: {reason}"
  }
}

const byte_order_mark = "\u{feff}"

type Kind = letter | separator | mark
type Condition = at | after | before | with_mark | earlier | later

// A separator may stand wherever a rule takes a letter.
const letter_kinds: [Kind; 2] = [:letter, :separator]

// What the lines so far have said.
type Reader {
  kinds: Map<Char, Kind> = Map(),
  // What each name of a character or a group stands for.
  names: Map<Text, Set<Char?>> = Map.of_pairs([("none", Set<Char?>.of([none]))]),
  shapes: Map<Text, Shape> = Map(),
  rules: Rules = Rules { in_order: [] },
  // The words of those lines, for claims.
  above: ProofOnly<List<Line>> = proof_only([]),
}
  claim every _, members in @names { members.size > 0 }
  claim every _, members in @names {
    every char: Char {
      if members.has(char) { @kinds.has(char) }
    }
  }

pub fn parse(source: [u8]) -> Rules fails BadTable {
  claim succeeds == format.is_good_table(source)
  claim if fails BadTable(refusal) { format.is_first_bad_line(source, refusal.line) }
  claim if succeeds { format.describes(format.lines_of(source), result) }

  spec lines = format.lines_of(source)
  var reader = Reader {}
  unmarked = source.strip_prefix(byte_order_mark) else source
  raw_lines = unmarked.split('\n').list()
  for index, bytes in raw_lines {
    invariant reader.above == lines[..index] and reader.knows(reader.above)
    invariant format.is_good_up_to(source, index)

    line = bytes.utf8() else fail BadTable { line: index + 1, problem: :not_utf8 }
    {
      check_line_end(line, is_last: index == raw_lines.size - 1)
      words = words_before_comment(line)
      prove bytes_of(words) == lines[index]
      reader.read(words)
    } catch problem {
      fail BadTable { line: index + 1, problem }
    }

    reader.above = proof_only(lines[..index + 1])
  }

  reader.rules
}

// Refuses a CR with no LF after it. An editor starts a new line there, which a comment would hide.
fn check_line_end(line: Str, is_last: Bool) fails TableProblem {
  claim fails == format.has_lone_cr(line, is_last)

  if line.find('\r') is some(at) and (is_last or at < line.size - 1) {
    fail unexpected("a line feed (LF) after the carriage return (CR)", "")
  }
}

// Refuses a `#` that's joined to a word, since cutting there would make `t#1` and `t#2` one name.
fn words_before_comment(line: Str) -> List<Text> fails TableProblem {
  claim fails == format.has_joined_hash(line)
  claim if succeeds { bytes_of(result) == format.words_of(line) }

  proof joined_hash_is_inside_word(line)
  (content, comment) = line.cut('#')
  if comment is not none
      and line.words().first_where(word => word.has('#')) is some(word)
      and word[0] != '#' {
    fail unexpected("a word with no `#` in it, or a space before a comment", word)
  }

  content.words().map(word => copy word)
}

fn Reader.read(edit self, words: [Text]) fails TableProblem {
  proved require @knows(@above)

  claim succeeds == format.is_good_line(old @above, bytes_of(words))
  claim if succeeds { @knows(old @above + [bytes_of(words)]) }

  first = words.first() else return
  rest = words[1..]
  match first {
    "letter" => @declare_character(:letter, rest)
    "separator" => @declare_character(:separator, rest)
    "mark" => @declare_character(:mark, rest)
    "group" => @declare_group(rest)
    "shapes" => @declare_shapes(rest)
    "rule" => @add_rule(rest)
    "ignore" => @ignore_marks(rest)
    else =>
      fail unexpected("`letter`, `separator`, `mark`, `group`, `shapes`, `rule` or `ignore`", first)
  }
}

fn Reader.declare_character(edit self, kind: Kind, words: [Text]) fails TableProblem {
  proved require @knows(@above)

  claim succeeds == format.is_good_character(old @above, bytes_of(words))
  claim if succeeds { @knows(old @above + [[kind.keyword()] + bytes_of(words)]) }

  [name, written] = words else fail unexpected("a name and one character", words.join(" "))
  char = parse_character(written) else fail unexpected("one character, or U+ and its code", written)
  if @kinds.has(char) { fail :declared_twice(written) }

  @check_new_name(name)
  @kinds[char] = kind
  @names[name] = Set<Char?>.of([char])
  match kind {
    :letter => {}
    :separator => @rules.separators.push(char)
    :mark => @rules.marks.push(char)
  }
}

fn parse_character(written: Str) -> Char? {
  claim result == format.character_of(written)

  if written.strip_prefix("U+") is some(digits) {
    return Char.of(try u32.of(try digits.parse_digits(16)))
  }

  [char] = written.char_list() else return none
  char
}

fn Reader.declare_group(edit self, words: [Text]) fails TableProblem {
  proved require @knows(@above)

  claim succeeds == format.is_good_group(old @above, bytes_of(words))
  claim if succeeds { @knows(old @above + [["group".bytes] + bytes_of(words)]) }

  if words.size < 2 {
    fail unexpected("a name and the group's members", words.join(" "))
  }

  members = @members(words[1..], Kind.all, "a declared name")
  @check_new_name(words[0])
  @names[words[0]] = members
}

fn Reader.check_new_name(self, name: Str) fails TableProblem {
  if is_reserved(name) { fail unexpected("a name that isn't a reserved word", name) }
  if @names.has(name) { fail :declared_twice(name) }
}

// Shapes are declared, since a misspelled one would silently give look-alikes different keys.
fn Reader.declare_shapes(edit self, names: [Text]) fails TableProblem {
  proved require @knows(@above)

  claim succeeds == format.are_new_shapes(old @above, bytes_of(names))
  claim if succeeds { @knows(old @above + [["shapes".bytes] + bytes_of(names)]) }

  if names.is_empty() { fail unexpected("a shape's name", "") }
  for at, name in names {
    invariant every other: Text {
      @shapes.has(other) == ((old @shapes).has(other) or names[..at].has(other))
    }

    invariant every other, shape in @shapes { shape == other }
    invariant at == 0 or format.are_new_shapes(@above, bytes_of(names[..at]))

    if is_reserved(name) { fail unexpected("a name that isn't a reserved word", name) }
    if @shapes.has(name) { fail :declared_twice(name) }
    @shapes[name] = Shape.of(name) else fail unexpected("a name with no `.` in it", name)
  }
}

fn Reader.ignore_marks(edit self, names: [Text]) fails TableProblem {
  proved require @knows(@above)

  claim succeeds == format.is_good_ignore(old @above, bytes_of(names))
  claim if succeeds { @knows(old @above + [["ignore".bytes] + bytes_of(names)]) }

  members = @members(names, [:mark], "a declared mark after `ignore`, or a group of only marks")
  marks = only_characters(members) else fail @unexpected_none("a mark after `ignore`", names)
  for at, mark in marks {
    invariant every char: Char {
      @rules.ignored.has(char) == ((old @rules.ignored).has(char) or marks[..at].has(char))
    }

    @rules.ignored.push_unique(mark)
  }
}

fn Reader.add_rule(edit self, words: [Text]) fails TableProblem {
  proved require @knows(@above)

  claim succeeds == format.is_good_rule(old @above, bytes_of(words))
  claim if succeeds { @knows(old @above + [["rule".bytes] + bytes_of(words)]) }

  arrow = words.find("->") else fail unexpected("`->` and the rule's shapes", "")
  shapes = @shapes_named(words[arrow + 1..])
  (subjects, conditions) = split_conditions(words[..arrow])

  spec head = bytes_of(words)[..arrow]
  prove bytes_of(words).find_where(word => word == "->") == arrow
  prove bytes_of(words[..arrow]) == head
    and bytes_of(words[arrow + 1..]) == bytes_of(words)[arrow + 1..]
  proof conditions_are_good(@above, head, subjects, conditions)

  members = @members(subjects, letter_kinds, "a letter")
  letters = only_characters(members) else {
    // A bad condition is the reason instead, unless `none` is the rule's first letter.
    if members.key_at(0) is some(first) { _ = @rule_for(first, conditions, shapes) }
    fail unexpected("a letter", "none")
  }

  // The steps keep this proof from needing a long search.
  prove every char: Char {
    letters.has(char) == format.includes(@above, format.up_to_condition(head), char)
  } by {
    prove bytes_of(subjects) == format.up_to_condition(head)
    prove letters.has(char) == format.includes(@above, bytes_of(subjects), char)
  }

  for at, letter in letters {
    invariant at == 0 or are_good(conditions, @above)
    invariant are_added(old @rules.in_order, @rules.in_order, letters[..at], shapes, @above, head)

    rule = @rule_for(letter, conditions, shapes)
    proof fits_head(rule, @above, head, subjects, conditions)
    @rules.in_order.push(rule)
  }

  proof rule_is_described(
    old @rules.in_order,
    @rules.in_order,
    letters,
    shapes,
    @above,
    bytes_of(words),
    arrow,
  )
}

fn Reader.rule_for(
  self,
  letter: Char,
  conditions: Map<Condition, List<Text>>,
  shapes: [Shape],
) -> Rule fails TableProblem {
  proved require has_kinds(@kinds, @above) and has_names(@names, @above)

  claim succeeds == are_good(conditions, @above)
  claim if succeeds {
    result.letter == letter and result.shapes == shapes and every condition: Condition {
      has_condition(result, condition, conditions.get(condition), @above)
    }
  }

  var rule = Rule { letter, shapes }
  for condition, names in conditions {
    invariant rule.letter == letter and rule.shapes == shapes
    invariant every each: Condition {
      has_condition(rule, each, if _rest.has(each) { none } else { conditions.get(each) }, @above)
    }

    match condition {
      :at => rule.positions = positions_named(names)
      :after => rule.previous = @neighbors(names)
      :before => rule.next = @neighbors(names)
      :with_mark => rule.marks = @members(names, [:mark], "a mark").keys()
      :earlier => rule.earlier = @look("earlier", names)
      :later => rule.later = @look("later", names)
    }
  }

  rule
}

// Returns the words before the first condition, and those that follow each condition's keyword.
fn split_conditions(words: [Text]) -> (List<Text>, Map<Condition, List<Text>>) fails TableProblem {
  claim succeeds == format.has_no_condition_twice(bytes_of(words))
  claim if succeeds { are_split(bytes_of(words), result.0, result.1) }

  var subjects = List<Text>(), conditions = Map<Condition, List<Text>>(), current: Condition? = none
  for at, word in words {
    invariant format.has_no_condition_twice(bytes_of(words[..at]))
    invariant are_split(bytes_of(words[..at]), subjects, conditions)
    invariant is_open(bytes_of(words[..at]), current)

    prove bytes_of(words[..at + 1]) == bytes_of(words[..at]) + [word.bytes]
    proof word_is_added(bytes_of(words[..at]), word, current)
    if condition_named(word) is some(condition) {
      prove word.bytes == condition.keyword()
      proof keyword_is_repeated(bytes_of(words), at, condition)
      prove bytes_of(words[..at]) == bytes_of(words)[..at]
      if conditions.has(condition) { fail :repeated_condition(word) }
      conditions[condition] = []
      current = condition
    } else if current is some(condition) {
      conditions.get_or_insert(condition, []).push(word)
    } else {
      subjects.push(word)
    }
  }

  (subjects, conditions)
}

fn Reader.neighbors(self, names: [Text]) -> Neighbors fails TableProblem {
  proved require has_kinds(@kinds, @above) and has_names(@names, @above)

  claim succeeds == format.are_letters(@above, bytes_of(names))
  claim if succeeds {
    result is :among(letters) and is_set_of(letters, @above, names)
  }

  :among(@members(names, letter_kinds, "a letter"))
}

// Reads the words that follow `keyword`: what's sought, `past`, and what may be passed.
fn Reader.look(self, keyword: Str, words: [Text]) -> Look fails TableProblem {
  proved require has_kinds(@kinds, @above) and has_names(@names, @above)

  claim succeeds == format.is_look(@above, bytes_of(words))
  claim if succeeds { is_look_of(result, @above, words) }

  past = words.find("past") else fail unexpected(
    "`past` and the letters to pass, straight after the names of `{keyword}`",
    "",
  )

  sought = @members(words[..past], letter_kinds, "a letter or `none` after `{keyword}`")
  names = words[past + 1..]
  members = @members(names, letter_kinds, "a letter after `past`")
  var passed = only_characters(members) else fail @unexpected_none("a letter after `past`", names)
  passed.sort()
  Look { sought: sorted(sought), passed }
}

fn sorted(members: Set<Char?>) -> List<Char?> {
  claim every member: Char? { result.has(member) == members.has(member) }

  members.keys().sorted_by(member => if member is some(char) { Int(char) } else { -1 })
}

// Returns all that the names stand for. Each character has to be of one of these kinds.
fn Reader.members(self, names: [Text], kinds: [Kind], expected: Str) -> Set<Char?>
    fails TableProblem {
  proved require has_names(@names, @above)

  claim succeeds == @are_of(bytes_of(names), kinds)
  claim if succeeds { is_set_of(result, @above, names) }

  claim if succeeds {
    result.size > 0 and every char: Char {
      if result.has(char) { @kinds.has(char) }
    }
  }

  if names.is_empty() { fail unexpected(expected, "") }

  var all = Set<Char?>()
  for at, name in names {
    invariant at == 0 or (all.size > 0 and @are_of(bytes_of(names[..at]), kinds))
    invariant is_set_of(all, @above, names[..at])

    invariant every char: Char {
      if all.has(char) { @kinds.has(char) }
    }

    members = @names.get(name) else fail unknown_name(expected, name)
    if members.any(member => member is some(char) and not kinds.has(@kind_of(char))) {
      fail unexpected(expected, name)
    }

    all.add_all(members)
  }

  all
}

// Returns the members as characters, unless `none` is one of them.
fn only_characters(members: Set<Char?>) -> List<Char>? {
  claim (result is none) == members.has(none)
  claim if result is some(chars) {
    chars.size == members.size and every char: Char { chars.has(char) == members.has(char) }
  }

  var chars = List<Char>()
  chars.reserve(members.size)
  for member in members { chars.push(try member) }
  chars
}

// Blames the first name that is `none`, or is a group that has it.
fn Reader.unexpected_none(self, expected: Str, names: [Text]) -> TableProblem {
  proved require names.any(name => @has_none(name))

  found = names.first_where(name => @has_none(name)) else panic("one of the names has `none`")
  unexpected("{expected}, or a group with no `none` in it", found)
}

fn Reader.has_none(self, name: Str) -> Bool {
  @names.get(name) is some(members) and members.has(none)
}

fn Reader.kind_of(self, char: Char) -> Kind {
  proved require @kinds.has(char)

  @kinds.get(char) else panic("a name stands only for declared characters")
}

fn positions_named(names: [Text]) -> List<Position> fails TableProblem {
  claim succeeds == format.are_positions(bytes_of(names))
  claim if succeeds { are_named(result, names) }

  expected = "`isolated`, `initial`, `medial` or `final`"
  if names.is_empty() { fail unexpected(expected, "") }
  names.map(name => Position.from_name(name) else fail unknown_name(expected, name))
}

fn Reader.shapes_named(self, names: [Text]) -> List<Shape> fails TableProblem {
  proved require has_shapes(@shapes, @above)

  claim succeeds == format.are_shapes(@above, bytes_of(names))
  claim if succeeds { names_of(result) == format.shapes_listed(bytes_of(names)) }

  if names.is_empty() { fail unexpected("a declared shape, or `none`", "") }
  if names is ["none"] { return [] }
  names.map(name => @shapes.get(name) else fail unknown_name("a declared shape", name))
}

table condition_named(word: Str) -> Condition? {
  "at"      => :at
  "after"   => :after
  "before"  => :before
  "with"    => :with_mark
  "earlier" => :earlier
  "later"   => :later
  else      => none
}

fn is_reserved(word: Str) -> Bool {
  word is "past" | "none" | "->" or condition_named(word) is not none
}

// A stray `past` isn't a misspelled name, so its refusal says where it belongs.
fn unknown_name(expected: Str, found: Str) -> TableProblem {
  if found != "past" { return unexpected(expected, found) }
  unexpected(
    "{expected} (`past` goes once, straight after the names of `earlier` or `later`)",
    found,
  )
}

fn unexpected(expected: Str, found: Str) -> TableProblem {
  :unexpected(Mismatch { expected, found })
}
