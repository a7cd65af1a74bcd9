part of table_file

spec fn bytes_of(words: [Text]) -> [Word] { words.map(word => word.bytes) }

spec fn Kind.keyword(self) -> [u8] {
  match self {
    :letter => "letter"
    :separator => "separator"
    :mark => "mark"
  }
}

spec fn Condition.keyword(self) -> [u8] {
  match self {
    :at => "at"
    :after => "after"
    :before => "before"
    :with_mark => "with"
    :earlier => "earlier"
    :later => "later"
  }
}

// A line's first `#` is joined to a word exactly when the first word that has one doesn't begin
// with it.
proof fn joined_hash_is_inside_word(raw: [u8]) {
  decreases raw.size

  claim format.has_joined_hash(raw)
    == (raw.word_list().first_where(word => word.has('#')) is some(found) and found.first() != '#')

  start = raw.word_start(0)
  if start < raw.size {
    end = raw.word_end(start + 1)
    hash = raw.find_or_end('#')
    if hash >= end { joined_hash_is_inside_word(raw[end..]) }
  }
}

// ---- What the reader keeps is what the lines declare ----

spec fn Reader.knows(self, lines: [Line]) -> Bool {
  has_kinds(@kinds, lines)
    and has_names(@names, lines)
    and has_shapes(@shapes, lines)
    and format.describes(lines, @rules)
}

spec fn has_kinds(kinds: Map<Char, Kind>, lines: [Line]) -> Bool {
  every char: Char {
    (kinds.get(char) == Kind.letter) == format.is_declared(lines, "letter", char)
      and (kinds.get(char) == Kind.separator) == format.is_declared(lines, "separator", char)
      and (kinds.get(char) == Kind.mark) == format.is_declared(lines, "mark", char)
  }
}

spec fn has_names(names: Map<Text, Set<Char?>>, lines: [Line]) -> Bool {
  (every name: Text { names.has(name) == format.is_name(lines, name) })
    and every name, members in names {
      every member: Char? {
        members.has(member) == format.stands_for(lines, name, member)
      }
    }
}

spec fn has_shapes(shapes: Map<Text, Shape>, lines: [Line]) -> Bool {
  (every name: Text { shapes.has(name) == format.is_shape(lines, name) })
    and every name, shape in shapes { shape == name }
}

// The names are declared, and stand for no character of another kind.
spec fn Reader.are_of(self, names: [Word], kinds: [Kind]) -> Bool {
  format.are_names(@above, names) and every char: Char {
    if format.includes(@above, names, char) { @kinds.get(char) is some(kind) and kinds.has(kind) }
  }
}

// ---- A rule's conditions ----

spec fn are_split(head: [Word], subjects: [Text], conditions: Map<Condition, List<Text>>) -> Bool {
  bytes_of(subjects) == format.up_to_condition(head) and every condition: Condition {
    if conditions.get(condition) is some(names) {
      format.condition(head, condition.keyword()) == bytes_of(names)
    } else {
      format.condition(head, condition.keyword()) is none
    }
  }
}

// `current` is the last condition so far, which the next name would belong to.
spec fn is_open(head: [Word], current: Condition?) -> Bool {
  if current is some(condition) {
    any at, word in head {
      word == condition.keyword()
        and every later in head[at + 1..] { not format.is_condition(later) }
    }
  } else {
    every word in head { not format.is_condition(word) }
  }
}

// A keyword opens its condition, and any other word joins the one that's open, or the subjects.
proof fn word_is_added(head: [Word], word: Word, current: Condition?) {
  require is_open(head, current) and format.has_no_condition_twice(head)

  spec is_name = not format.is_condition(word)

  claim format.up_to_condition(head + [word])
    == if is_name and current is none {
      format.up_to_condition(head) + [word]
    } else {
      format.up_to_condition(head)
    }

  claim if current is some(open) { format.condition(head, open.keyword()) is not none }
  claim every each: Condition {
    if format.condition(head, each.keyword()) is some(names) {
      format.condition(head + [word], each.keyword())
        == if is_name and current == each { names + [word] } else { names }
    } else if word == each.keyword() {
      format.condition(head + [word], each.keyword()) is some(names) and names.size == 0
    } else {
      format.condition(head + [word], each.keyword()) is none
    }
  }
}

proof fn keyword_is_repeated(head: [Word], at: Int, condition: Condition) {
  require 0 <= at < head.size and head[at] == condition.keyword()

  claim (format.condition(head[..at], condition.keyword()) is not none) == head[..at].has(head[at])
  claim if head[..at].has(head[at]) { not format.has_no_condition_twice(head) }
}

spec fn are_good(conditions: Map<Condition, List<Text>>, above: [Line]) -> Bool {
  every condition, names in conditions {
    match condition {
      :at => format.are_positions(bytes_of(names))
      :after | :before => format.are_letters(above, bytes_of(names))
      :with_mark => format.are_marks(above, bytes_of(names))
      :earlier | :later => format.is_look(above, bytes_of(names))
    }
  }
}

proof fn conditions_are_good(
  above: [Line],
  head: [Word],
  subjects: [Text],
  conditions: Map<Condition, List<Text>>,
) {
  require are_split(head, subjects, conditions)

  claim are_good(conditions, above) == format.are_good_conditions(above, head)
}

// ---- A rule's line and the rules that it adds ----

spec fn names_of(shapes: [Shape]) -> [Word] { shapes.map(shape => shape.bytes) }

spec fn is_set_of(members: Set<Char?>, above: [Line], names: [Text]) -> Bool {
  every member: Char? {
    members.has(member) == format.includes(above, bytes_of(names), member)
  }
}

spec fn is_look_of(look: Look, above: [Line], words: [Text]) -> Bool {
  past = bytes_of(words).find_where(word => word == "past") else return false
  every member: Char? {
    look.sought.has(member) == format.includes(above, bytes_of(words)[..past], member)
      and (member is some(char) and look.passed.has(char))
        == format.includes(above, bytes_of(words)[past + 1..], member)
  }
}

spec fn are_named(positions: [Position], names: [Text]) -> Bool {
  every position: Position {
    positions.has(position) == bytes_of(names).has(format.word_for(position))
  }
}

// The rule allows what these names do, or what a condition that's left out does.
spec fn has_condition(
  rule: Rule,
  condition: Condition,
  listed: List<Text>?,
  above: [Line],
) -> Bool {
  names = listed else return match condition {
    :at => every position: Position { rule.positions.has(position) }
    :after => rule.previous is :any
    :before => rule.next is :any
    :with_mark => rule.marks.size == 1 and rule.marks[0] is none
    :earlier => rule.earlier is none
    :later => rule.later is none
  }

  match condition {
    :at => are_named(rule.positions, names)
    :after => rule.previous is :among(letters) and is_set_of(letters, above, names)
    :before => rule.next is :among(letters) and is_set_of(letters, above, names)
    :with_mark => every mark: Char? {
      rule.marks.has(mark) == format.includes(above, bytes_of(names), mark)
    }
    :earlier => rule.earlier is some(look) and is_look_of(look, above, names)
    :later => rule.later is some(look) and is_look_of(look, above, names)
  }
}

spec fn follows_head(rule: Rule, above: [Line], head: [Word]) -> Bool {
  every context: Context {
    rule.fits(context)
      == (rule.letter == context.setting.letter and format.conditions_hold(above, head, context))
  }
}

proof fn fits_head(
  rule: Rule,
  above: [Line],
  head: [Word],
  subjects: [Text],
  conditions: Map<Condition, List<Text>>,
) {
  require are_split(head, subjects, conditions)
  require every condition: Condition {
    has_condition(rule, condition, conditions.get(condition), above)
  }

  claim follows_head(rule, above, head)
}

// The earlier rules are as they were, and each of these letters has one more.
spec fn are_added(
  before: [Rule],
  after: [Rule],
  letters: [Char],
  shapes: [Shape],
  above: [Line],
  head: [Word],
) -> Bool {
  after.size == before.size + letters.size
    and identical(after[..before.size], before)
    and every at, letter in letters {
      rule = after[before.size + at]
      letter == rule.letter and rule.shapes == shapes and follows_head(rule, above, head)
    }
}

proof fn rule_is_described(
  before: [Rule],
  after: [Rule],
  letters: [Char],
  shapes: [Shape],
  above: [Line],
  words: [Word],
  arrow: Int,
) {
  require words.find_where(word => word == "->") == arrow
  require are_added(before, after, letters, shapes, above, words[..arrow])
  require every char: Char {
    letters.has(char) == format.includes(above, format.up_to_condition(words[..arrow]), char)
  }

  require names_of(shapes) == format.shapes_listed(words[arrow + 1..])
  require every context: Context {
    format.shapes_by(before, context) == format.shapes_for(above, context)
  }

  claim every context: Context {
    format.shapes_by(after, context) == format.shapes_for(above + [["rule".bytes] + words], context)
  } by {
    first_fit_is_kept(before, after, letters, shapes, above, words[..arrow], context)
  }
}

proof fn first_fit_is_kept(
  before: [Rule],
  after: [Rule],
  letters: [Char],
  shapes: [Shape],
  above: [Line],
  head: [Word],
  context: Context,
) {
  require are_added(before, after, letters, shapes, above, head)

  claim if format.shapes_by(before, context) is some(earlier) {
    format.shapes_by(after, context) == earlier
  } else if letters.has(context.setting.letter) and format.conditions_hold(above, head, context) {
    format.shapes_by(after, context) == names_of(shapes)
  } else {
    format.shapes_by(after, context) is none
  }
}
