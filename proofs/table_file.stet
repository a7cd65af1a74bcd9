part of table_file

spec fn bytes_of(words: [Text]) -> [Word] { words.map(word => word.bytes) }

spec fn Kind.keyword(self) -> [u8] {
  match self {
    :letter => "letter"
    :separator => "separator"
    :mark => "mark"
  }
}

spec fn Condition.keyword(self) -> [u8] {
  match self {
    :at => "at"
    :after => "after"
    :before => "before"
    :with_mark => "with"
  }
}

// ---- What the reader keeps is what the lines declare ----

spec fn Reader.knows(self, lines: [Line]) -> Bool {
  has_kinds(@kinds, lines) and has_names(@names, lines) and has_shapes(@shapes, lines)
}

spec fn has_kinds(kinds: Map<Char, Kind>, lines: [Line]) -> Bool {
  every char: Char {
    (kinds.get(char) == Kind.letter) == format.is_declared(lines, "letter", char)
      and (kinds.get(char) == Kind.separator) == format.is_declared(lines, "separator", char)
      and (kinds.get(char) == Kind.mark) == format.is_declared(lines, "mark", char)
  }
}

spec fn has_names(names: Map<Text, Set<Char?>>, lines: [Line]) -> Bool {
  (every name: Text { names.has(name) == format.is_name(lines, name) })
    and every name, members in names {
      every member: Char? {
        members.has(member) == format.stands_for(lines, name, member)
      }
    }
}

spec fn has_shapes(shapes: Map<Text, Shape>, lines: [Line]) -> Bool {
  (every name: Text { shapes.has(name) == format.is_shape(lines, name) })
    and every name, shape in shapes { shape == name }
}

// The names are declared, and stand for no character of another kind.
spec fn Reader.are_of(self, names: [Word], kinds: [Kind]) -> Bool {
  format.are_names(@above, names) and every char: Char {
    if format.includes(@above, names, char) { @kinds.get(char) is some(kind) and kinds.has(kind) }
  }
}

// ---- A rule's conditions ----

spec fn are_split(head: [Word], subjects: [Text], conditions: Map<Condition, List<Text>>) -> Bool {
  bytes_of(subjects) == format.up_to_condition(head) and every condition: Condition {
    if conditions.get(condition) is some(names) {
      format.condition(head, condition.keyword()) == bytes_of(names)
    } else {
      format.condition(head, condition.keyword()) is none
    }
  }
}

// `current` is the last condition so far, which the next name would belong to.
spec fn is_open(head: [Word], current: Condition?) -> Bool {
  if current is some(condition) {
    any at, word in head {
      word == condition.keyword()
        and every later in head[at + 1..] { not format.is_condition(later) }
    }
  } else {
    every word in head { not format.is_condition(word) }
  }
}

spec fn are_good(conditions: Map<Condition, List<Text>>, above: [Line]) -> Bool {
  every condition, names in conditions {
    match condition {
      :at => format.are_positions(bytes_of(names))
      :after | :before => format.are_letters(above, bytes_of(names))
      :with_mark => format.are_marks(above, bytes_of(names))
    }
  }
}

proof fn conditions_are_good(
  above: [Line],
  head: [Word],
  subjects: [Text],
  conditions: Map<Condition, List<Text>>,
) {
  require are_split(head, subjects, conditions)

  claim are_good(conditions, above) == format.are_good_conditions(above, head)

  prove conditions.has(:at) == (format.condition(head, "at") is not none)
  prove conditions.has(:after) == (format.condition(head, "after") is not none)
  prove conditions.has(:before) == (format.condition(head, "before") is not none)
  prove conditions.has(:with_mark) == (format.condition(head, "with") is not none)
}
