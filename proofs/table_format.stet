part of table_format

// The rules are the same, except that `after` may ignore more marks.
pub spec fn only_ignores_more(before: Rules, after: Rules) -> Bool {
  (every char: Char { before.marks.has(char) == after.marks.has(char) })
    and (every char: Char { before.separators.has(char) == after.separators.has(char) })
    and (every char in before.ignored { after.ignored.has(char) })
    and every context: Context {
      shapes_by(before.in_order, context) == shapes_by(after.in_order, context)
    }
}

pub proof fn ignore_line_only_ignores(lines: [Line], at: Int, before: Rules, after: Rules) {
  require 0 <= at < lines.size and is_ignore_line(lines[at])
  require describes(lines[..at] + lines[at + 1..], before) and describes(lines, after)

  claim only_ignores_more(before, after)

  other_lines_keep_meaning(lines, at)
}

// The names and rules of `lines` mean what those of `others` do, and it ignores all that they do.
spec fn keeps_meaning(lines: [Line], others: [Line]) -> Bool {
  (every name: Word {
    every member: Char? {
      stands_for(lines, name, member) == stands_for(others, name, member)
    }
  })
    and (every mark: Char {
      if is_ignored(others, mark) { is_ignored(lines, mark) }
    })
    and every context: Context { shapes_for(lines, context) == shapes_for(others, context) }
}

proof fn other_lines_keep_meaning(lines: [Line], at: Int) {
  require 0 <= at < lines.size and is_ignore_line(lines[at])
  decreases lines.size

  spec others = lines[..at] + lines[at + 1..]

  claim keeps_meaning(lines, others)

  above = lines[..lines.size - 1]
  if at < above.size {
    other_lines_keep_meaning(above, at)
    next_line_keeps_meaning(above, above[..at] + above[at + 1..], lines[above.size])

    // Both tables end in the same line.
    prove others == above[..at] + above[at + 1..] + [lines[above.size]]
      and lines == above + [lines[above.size]]
  }
}

proof fn next_line_keeps_meaning(lines: [Line], others: [Line], line: Line) {
  require keeps_meaning(lines, others)

  claim keeps_meaning(lines + [line], others + [line])

  prove (lines + [line])[..lines.size] == lines and (others + [line])[..others.size] == others
  prove every names: List<Word> {
    every member: Char? {
      includes(lines, names, member) == includes(others, names, member)
    }
  }

  prove every name: Word {
    every member: Char? {
      stands_for(lines + [line], name, member) == stands_for(others + [line], name, member)
    }
  } by {
    last_line_names(lines, line, name, member)
    last_line_names(others, line, name, member)
  }

  prove every head: List<Word> {
    every context: Context {
      conditions_hold(lines, head, context) == conditions_hold(others, head, context)
    }
  }
}

proof fn last_line_names(above: [Line], line: Line, name: Word, member: Char?) {
  claim stands_for(above + [line], name, member)
    == if not gives_name(line, name) {
      stands_for(above, name, member)
    } else if line[0] == "group" {
      includes(above, line[2..], member)
    } else {
      member is not none and member == character_of(line[2])
    }
}

pub proof fn shapes_are_kept(before: Rules, after: Rules, earlier: [Char], word: [Char]) {
  require only_ignores_more(before, after) and before.shapes_after(earlier, word) is not none
  decreases word.size

  claim after.shapes_after(earlier, word) == before.shapes_after(earlier, word)

  if word.size == 0 { return }
  used = if word.size > 1 and before.marks.has(word[1]) { 2 } else { 1 }
  shapes_are_kept(before, after, [word[0]] + earlier, word[used..])
  later = without(before.marks, word[used..])
  same_letters_are_seen(before.marks, after.marks, word[used..])
  same_shapes_fit(before, after, earlier, word[0], none, later)
  if used == 2 {
    same_shapes_fit(before, after, earlier, word[0], word[1], later)
  }
}

proof fn same_letters_are_seen(marks: [Char], same: [Char], word: [Char]) {
  require every char: Char { marks.has(char) == same.has(char) }

  claim without(marks, word) == without(same, word)
}

proof fn same_shapes_fit(
  before: Rules,
  after: Rules,
  earlier: [Char],
  letter: Char,
  mark: Char?,
  later: [Char],
) {
  require only_ignores_more(before, after)

  claim shapes_in(before.fitting_rule(earlier, letter, mark, later))
    == shapes_in(after.fitting_rule(earlier, letter, mark, later))
}
