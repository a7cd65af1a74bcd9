// Reads the text of an archive's table. README.md describes the format.

import ./rules { Neighbors, Position, Rule, Rules, Shape }

// Why a table was refused. Lines count from 1.
pub data BadTable { line: Int, problem: TableProblem }

pub type TableProblem =
  | not_utf8
  // The line should have had something else here. `found` is empty if it had nothing.
  | unexpected(Mismatch)
  | declared_twice(Text)
  | repeated_condition(Text)

pub data Mismatch { expected: Text, found: Text }

BadTable is Shown {
  fn text(self) -> Text {
    reason = match @problem {
      :not_utf8 => "this isn't UTF-8"
      :unexpected(Mismatch { expected, found: "" }) => "expected {expected}"
      :unexpected(Mismatch { expected, found }) => "expected {expected}, but found `{found}`"
      :declared_twice(name) => "`{name}` is already declared"
      :repeated_condition(word) => "the rule has `{word}` twice"
    }

    "line {@line}: {reason}"
  }
}

const byte_order_mark = "\u{feff}"

type Kind = letter | separator | mark
type Condition = at | after | before | with_mark

// What the lines so far have said.
type Reader {
  kinds: Map<Char, Kind> = Map(),
  // What each name of a character or a group stands for.
  names: Map<Text, Set<Char?>> = Map.of_pairs([("none", Set<Char?>.of([none]))]),
  shapes: Map<Text, Shape> = Map(),
  rules: Rules = Rules { in_order: [] },
}
  claim every _, members in @names {
    every char: Char {
      if members.has(char) { @kinds.has(char) }
    }
  }

pub fn parse(source: [u8]) -> Rules fails BadTable {
  var reader = Reader {}
  unmarked = source.strip_prefix(byte_order_mark) else source
  for index, bytes in unmarked.split('\n').list() {
    line = bytes.utf8() else fail BadTable { line: index + 1, problem: :not_utf8 }
    (content, _) = line.cut('#')
    reader.read(content.words().map(word => copy word)) catch problem {
      fail BadTable { line: index + 1, problem }
    }
  }

  reader.rules
}

fn Reader.read(edit self, words: [Text]) fails TableProblem {
  first = words.first() else return
  rest = words[1..]
  match first {
    "letter" => @declare_character(:letter, rest)
    "separator" => @declare_character(:separator, rest)
    "mark" => @declare_character(:mark, rest)
    "group" => @declare_group(rest)
    "shapes" => @declare_shapes(rest)
    "rule" => @add_rule(rest)
    else => fail unexpected("`letter`, `separator`, `mark`, `group`, `shapes` or `rule`", first)
  }
}

fn Reader.declare_character(edit self, kind: Kind, words: [Text]) fails TableProblem {
  [name, written] = words else fail unexpected("a name and one character", words.join(" "))
  char = parse_character(written) else fail unexpected("one character, or U+ and its code", written)
  if @kinds.has(char) { fail :declared_twice(written) }

  @check_new_name(name)
  @kinds[char] = kind
  @names[name] = Set<Char?>.of([char])
  match kind {
    :letter => {}
    :separator => @rules.separators.push(char)
    :mark => @rules.marks.push(char)
  }
}

fn parse_character(written: Str) -> Char? {
  if written.strip_prefix("U+") is some(digits) {
    return Char.of(try u32.of(try digits.parse_digits(16)))
  }

  [char] = written.char_list() else return none
  char
}

fn Reader.declare_group(edit self, words: [Text]) fails TableProblem {
  if words.size < 2 {
    fail unexpected("a name and the group's members", words.join(" "))
  }

  members = @members(words[1..], Kind.all, "a declared name")
  @check_new_name(words[0])
  @names[words[0]] = members
}

fn Reader.check_new_name(self, name: Str) fails TableProblem {
  if is_reserved(name) { fail unexpected("a name that isn't a reserved word", name) }
  if @names.has(name) { fail :declared_twice(name) }
}

// Shapes are declared, since a misspelled one would silently give look-alikes different keys.
fn Reader.declare_shapes(edit self, names: [Text]) fails TableProblem {
  if names.is_empty() { fail unexpected("a shape's name", "") }
  for name in names {
    if is_reserved(name) { fail unexpected("a name that isn't a reserved word", name) }
    if @shapes.has(name) { fail :declared_twice(name) }
    @shapes[name] = Shape.of(name) else fail unexpected("a name with no `.` in it", name)
  }
}

fn Reader.add_rule(edit self, words: [Text]) fails TableProblem {
  arrow = words.find("->") else fail unexpected("`->` and the rule's shapes", "")
  shapes = @shapes_named(words[arrow + 1..])
  (subjects, conditions) = split_conditions(words[..arrow])

  for subject in @members(subjects, [:letter, :separator], "a letter") {
    letter = subject else fail unexpected("a letter", "none")
    var rule = Rule { letter, shapes }
    for condition, names in conditions {
      match condition {
        :at => rule.positions = positions_named(names)
        :after => rule.previous = @neighbors(names)
        :before => rule.next = @neighbors(names)
        :with_mark => rule.marks = @members(names, [:mark], "a mark").keys()
      }
    }

    @rules.in_order.push(rule)
  }
}

// Returns the words before the first condition, and those that follow each condition's keyword.
fn split_conditions(words: [Text]) -> (List<Text>, Map<Condition, List<Text>>) fails TableProblem {
  var subjects = List<Text>(), conditions = Map<Condition, List<Text>>(), current: Condition? = none
  for word in words {
    if condition_named(word) is some(condition) {
      if conditions.has(condition) { fail :repeated_condition(word) }
      conditions[condition] = []
      current = condition
    } else if current is some(condition) {
      conditions.get_or_insert(condition, []).push(word)
    } else {
      subjects.push(word)
    }
  }

  (subjects, conditions)
}

fn Reader.neighbors(self, names: [Text]) -> Neighbors fails TableProblem {
  :among(@members(names, [:letter, :separator], "a letter"))
}

// Returns all that the names stand for. Each character has to be of one of these kinds.
fn Reader.members(self, names: [Text], kinds: [Kind], expected: Str) -> Set<Char?>
    fails TableProblem {
  claim if succeeds {
    every char: Char {
      if result.has(char) { @kinds.has(char) }
    }
  }

  if names.is_empty() { fail unexpected(expected, "") }

  var all = Set<Char?>()
  for name in names {
    invariant every char: Char {
      if all.has(char) { @kinds.has(char) }
    }

    members = @names.get(name) else fail unexpected(expected, name)
    if members.any(member => member is some(char) and not kinds.has(@kind_of(char))) {
      fail unexpected(expected, name)
    }

    all.add_all(members)
  }

  all
}

fn Reader.kind_of(self, char: Char) -> Kind {
  proved require @kinds.has(char)

  @kinds.get(char) else panic("a name stands only for declared characters")
}

fn positions_named(names: [Text]) -> List<Position> fails TableProblem {
  expected = "`isolated`, `initial`, `medial` or `final`"
  if names.is_empty() { fail unexpected(expected, "") }
  names.map(name => Position.from_name(name) else fail unexpected(expected, name))
}

fn Reader.shapes_named(self, names: [Text]) -> List<Shape> fails TableProblem {
  if names.is_empty() { fail unexpected("a declared shape, or `none`", "") }
  if names is ["none"] { return [] }
  names.map(name => @shapes.get(name) else fail unexpected("a declared shape", name))
}

table condition_named(word: Str) -> Condition? {
  "at"     => :at
  "after"  => :after
  "before" => :before
  "with"   => :with_mark
  else     => none
}

fn is_reserved(word: Str) -> Bool { word is "none" | "->" or condition_named(word) is not none }

fn unexpected(expected: Str, found: Str) -> TableProblem {
  :unexpected(Mismatch { expected, found })
}
