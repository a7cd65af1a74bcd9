// What a table's text means, for claims. It follows "Writing a table" in README.md.
//
// Nothing here runs, and it shares no code with the reader in table_file.stet. Where the reader
// keeps what's been declared, this asks the lines above.

import ./rules { Context, Position, Rule, Rules, first_fit, shapes_in, without }

part proofs/table_format

pub type Word = List<u8>
pub type Line = List<Word>

// The bytes of each line, without the byte order mark that may begin the table.
pub spec fn raw_lines(source: [u8]) -> [List<u8>] {
  has_order_mark = source.size >= 3 and source[..3] == [0xef, 0xbb, 0xbf]
  (if has_order_mark { source[3..] } else { source }).parts('\n')
}

// The words of each line, up to any comment.
pub spec fn lines_of(source: [u8]) -> [Line] { raw_lines(source).map(raw => words_of(raw)) }

pub spec fn words_of(raw: [u8]) -> Line { raw.cut('#').0.word_list() }

// A CR may only stand just before the LF that ends its line. The table's last line has no LF.
pub spec fn has_lone_cr(raw: [u8], is_last: Bool) -> Bool {
  any at, byte in raw { byte == '\r' and (is_last or at < raw.size - 1) }
}

// A line's first `#` begins its comment, so it has to start the line or follow white space.
pub spec fn has_joined_hash(raw: [u8]) -> Bool {
  raw.find('#') is some(at) and at > 0 and not raw[at - 1].is_space()
}

// Says whether the table's first `count` lines are there, and have nothing wrong with them.
pub spec fn is_good_up_to(source: [u8], count: Int) -> Bool {
  count <= raw_lines(source).size and every at in 0..count { is_good_at(source, at) }
}

pub spec fn is_good_table(source: [u8]) -> Bool { is_good_up_to(source, raw_lines(source).size) }

// Lines count from 1 here, as they do in a refusal.
pub spec fn is_first_bad_line(source: [u8], number: Int) -> Bool {
  1 <= number <= raw_lines(source).size
    and is_good_up_to(source, number - 1)
    and not is_good_at(source, number - 1)
}

pub spec fn is_good_at(source: [u8], at: Int) -> Bool {
  0 <= at < raw_lines(source).size
    and is_utf8(raw_lines(source)[at])
    and not has_lone_cr(raw_lines(source)[at], at == raw_lines(source).size - 1)
    and not has_joined_hash(raw_lines(source)[at])
    and is_good_line(lines_of(source)[..at], lines_of(source)[at])
}

pub spec fn is_good_line(above: [Line], line: [Word]) -> Bool {
  if line.size == 0 { return true }
  if is_character_keyword(line[0]) { return is_good_character(above, line[1..]) }
  if line[0] == "group" { return is_good_group(above, line[1..]) }
  if line[0] == "shapes" { return are_new_shapes(above, line[1..]) }
  if line[0] == "ignore" { return is_good_ignore(above, line[1..]) }
  line[0] == "rule" and is_good_rule(above, line[1..])
}

// ---- Declarations ----

pub spec fn is_good_character(above: [Line], words: [Word]) -> Bool {
  words.size == 2
    and is_new_name(above, words[0])
    and character_of(words[1]) is some(char)
    and not is_letter(above, char)
    and not is_declared(above, "mark", char)
}

pub spec fn is_good_group(above: [Line], words: [Word]) -> Bool {
  words.size >= 2 and is_new_name(above, words[0]) and are_names(above, words[1..])
}

pub spec fn are_new_shapes(above: [Line], names: [Word]) -> Bool {
  names.size > 0 and every at, name in names {
    not is_reserved(name)
      and not name.has('.')
      and not is_shape(above, name)
      and not names[..at].has(name)
  }
}

pub spec fn is_new_name(above: [Line], name: [u8]) -> Bool {
  not is_reserved(name) and not is_name(above, name)
}

// The character that a word is, or that it gives the code of.
pub spec fn character_of(word: [u8]) -> Char? {
  code = if word.size >= 2 and word[..2] == "U+" {
    try word[2..].parse_digits(16)
  } else {
    if utf8_chars(word).size != 1 { return none }
    utf8_chars(word)[0]
  }

  if 0 <= code <= 0x10ffff { Char.of(u32(code)) } else { none }
}

// Says whether a line that begins with this keyword declares the character.
pub spec fn is_declared(lines: [Line], keyword: [u8], char: Char) -> Bool {
  any line in lines {
    line.size == 3 and line[0] == keyword and character_of(line[2]) == char
  }
}

// A separator is a letter too.
pub spec fn is_letter(lines: [Line], char: Char) -> Bool {
  is_declared(lines, "letter", char) or is_declared(lines, "separator", char)
}

pub spec fn is_shape(lines: [Line], name: [u8]) -> Bool {
  any line in lines {
    line.size > 0 and line[0] == "shapes" and line[1..].has(name)
  }
}

pub spec fn is_name(lines: [Line], name: [u8]) -> Bool {
  name == "none" or any line in lines { gives_name(line, name) }
}

pub spec fn are_names(lines: [Line], names: [Word]) -> Bool {
  names.size > 0 and every name in names { is_name(lines, name) }
}

pub spec fn gives_name(line: [Word], name: [u8]) -> Bool {
  line.size >= 3 and (is_character_keyword(line[0]) or line[0] == "group") and line[1] == name
}

// Says whether a name stands for a character, or for none, by itself or as a group.
pub spec fn stands_for(lines: [Line], name: [u8], member: Char?) -> Bool {
  decreases lines.size

  line = lines.last() else return name == "none" and member is none
  above = lines[..lines.size - 1]
  if not gives_name(line, name) { return stands_for(above, name, member) }
  if line[0] != "group" {
    return member is not none and member == character_of(line[2])
  }

  any each in line[2..] { stands_for(above, each, member) }
}

pub spec fn includes(lines: [Line], names: [Word], member: Char?) -> Bool {
  any name in names { stands_for(lines, name, member) }
}

// ---- Rules ----

pub spec fn is_good_rule(above: [Line], words: [Word]) -> Bool {
  arrow = words.find_where(word => word == "->") else return false
  head = words[..arrow]
  are_shapes(above, words[arrow + 1..])
    and has_no_condition_twice(head)
    and are_letters(above, up_to_condition(head))
    and not includes(above, up_to_condition(head), none)
    and are_good_conditions(above, head)
}

pub spec fn are_good_conditions(above: [Line], head: [Word]) -> Bool {
  (if condition(head, "at") is some(names) { are_positions(names) } else { true })
    and (if condition(head, "after") is some(names) { are_letters(above, names) } else { true })
    and (if condition(head, "before") is some(names) { are_letters(above, names) } else { true })
    and (if condition(head, "with") is some(names) { are_marks(above, names) } else { true })
    and (if condition(head, "earlier") is some(words) { is_look(above, words) } else { true })
    and (if condition(head, "later") is some(words) { is_look(above, words) } else { true })
}

// The words after `earlier` or `later` are what's sought, then `past`, and then what may be passed.
pub spec fn is_look(above: [Line], words: [Word]) -> Bool {
  past = words.find_where(word => word == "past") else return false
  are_letters(above, words[..past])
    and are_letters(above, words[past + 1..])
    and not includes(above, words[past + 1..], none)
}

// The names that a condition lists, or none if it's left out.
pub spec fn condition(head: [Word], keyword: [u8]) -> [Word]? {
  at = try head.find_where(word => word == keyword)
  up_to_condition(head[at + 1..])
}

pub spec fn up_to_condition(words: [Word]) -> [Word] {
  words[..words.find_where(word => is_condition(word)) else words.size]
}

pub spec fn has_no_condition_twice(head: [Word]) -> Bool {
  every at, word in head { not (is_condition(word) and head[..at].has(word)) }
}

// These two allow `none` as well.
pub spec fn are_letters(above: [Line], names: [Word]) -> Bool {
  are_names(above, names) and every char: Char {
    if includes(above, names, char) { is_letter(above, char) }
  }
}

pub spec fn are_marks(above: [Line], names: [Word]) -> Bool {
  are_names(above, names) and every char: Char {
    if includes(above, names, char) { is_declared(above, "mark", char) }
  }
}

pub spec fn are_positions(names: [Word]) -> Bool {
  names.size > 0 and every name in names {
    name == "isolated" or name == "initial" or name == "medial" or name == "final"
  }
}

pub spec fn are_shapes(above: [Line], names: [Word]) -> Bool {
  is_invisible(names) or (names.size > 0 and every name in names { is_shape(above, name) })
}

pub spec fn is_invisible(names: [Word]) -> Bool { names.size == 1 and names[0] == "none" }

// ---- Marks to ignore ----

pub spec fn is_good_ignore(above: [Line], names: [Word]) -> Bool {
  are_marks(above, names) and not includes(above, names, none)
}

// Says whether any `ignore` line names the mark, by itself or in a group.
pub spec fn is_ignored(lines: [Line], mark: Char) -> Bool {
  decreases lines.size

  line = lines.last() else return false
  above = lines[..lines.size - 1]
  is_ignored(above, mark) or (is_ignore_line(line) and includes(above, line[1..], mark))
}

pub spec fn is_ignore_line(line: [Word]) -> Bool { line.size > 0 and line[0] == "ignore" }

// ---- What a good table says ----

// The rules have the table's marks, marks to ignore and separators, and the first of them to fit a
// letter gives it the table's shapes in every context.
pub spec fn describes(lines: [Line], rules: Rules) -> Bool {
  (every char: Char { rules.marks.has(char) == is_declared(lines, "mark", char) })
    and (every char: Char { rules.ignored.has(char) == is_ignored(lines, char) })
    and (every char: Char {
      rules.separators.has(char) == is_declared(lines, "separator", char)
    })
    and every context: Context {
      shapes_by(rules.in_order, context) == shapes_for(lines, context)
    }
}

pub spec fn shapes_by(in_order: [Rule], context: Context) -> [Word]? {
  rule = try first_fit(in_order, context)
  some(rule.shapes.map(shape => shape.bytes))
}

// The shapes that the first rule to fit gives a letter, or none if no rule fits.
pub spec fn shapes_for(lines: [Line], context: Context) -> [Word]? {
  decreases lines.size

  line = try lines.last()
  above = lines[..lines.size - 1]
  if shapes_for(above, context) is some(shapes) { return shapes }
  if line.size == 0 or line[0] != "rule" { return none }

  words = line[1..]
  arrow = try words.find_where(word => word == "->")
  head = words[..arrow]
  if includes(above, up_to_condition(head), context.setting.letter)
      and conditions_hold(above, head, context) {
    some(shapes_listed(words[arrow + 1..]))
  } else {
    none
  }
}

// A condition that's left out allows anything, except that no `with` means no mark.
pub spec fn conditions_hold(above: [Line], head: [Word], context: Context) -> Bool {
  setting = context.setting
  (if condition(head, "at") is some(names) { names.has(word_for(setting.position)) } else { true })
    and (if condition(head, "after") is some(names) {
      includes(above, names, setting.previous)
    } else {
      true
    })
    and (if condition(head, "before") is some(names) {
      includes(above, names, setting.next)
    } else {
      true
    })
    and (if condition(head, "with") is some(names) {
      includes(above, names, setting.mark)
    } else {
      setting.mark is none
    })
    and look_holds(above, condition(head, "earlier"), context.earlier)
    and look_holds(above, condition(head, "later"), context.later)
}

// A letter that's named before `past` stands somewhere among these, or the edge beyond them is
// named there, and every nearer letter is named after `past`.
pub spec fn look_holds(above: [Line], listed: [Word]?, letters: [Char]) -> Bool {
  words = listed else return true
  past = words.find_where(word => word == "past") else return false
  any distance in 0..=letters.size {
    includes(above, words[..past], letters.get(distance))
      and every at in 0..distance { includes(above, words[past + 1..], letters[at]) }
  }
}

pub spec fn shapes_listed(names: [Word]) -> [Word] {
  if is_invisible(names) { [] } else { names }
}

// The text alone decides each word's shapes, so `describes` leaves nothing open.
pub proof fn text_decides_shapes(lines: [Line], a: Rules, b: Rules, earlier: [Char], word: [Char]) {
  require describes(lines, a) and describes(lines, b)

  claim a.shapes_after(earlier, word) == b.shapes_after(earlier, word)

  if a.shapes_after(earlier, word) is not none { shapes_are_kept(a, b, earlier, word) }
  if b.shapes_after(earlier, word) is not none { shapes_are_kept(b, a, earlier, word) }
}

// ---- A good table is read as its author sees it ----

// Each word that's read is a whole word of its line, so two names are never taken for one. Any
// words that are left over begin with a `#`.
pub spec fn is_read_whole(raw: [u8]) -> Bool {
  typed = raw.word_list()
  count = words_of(raw).size
  count <= typed.size
    and words_of(raw) == typed[..count]
    and (count == typed.size or typed[count].first() == '#')
}

pub proof fn no_word_is_cut(source: [u8]) {
  require is_good_table(source)

  claim every at, raw in raw_lines(source) { is_read_whole(raw) } by {
    prove is_good_at(source, at)
    line_is_read_whole(raw)
  }
}

proof fn line_is_read_whole(raw: [u8]) {
  require not has_joined_hash(raw)
  decreases raw.size

  claim is_read_whole(raw)

  content = raw.cut('#').0
  start = content.word_start(0)
  if start < content.size {
    end = content.word_end(start + 1)
    line_is_read_whole(raw[end..])
  }
}

// Wherever an editor would end a line at a CR, an LF ends it for the reader too.
pub spec fn has_lf_after_each_cr(source: [u8]) -> Bool {
  every at, byte in source { byte != '\r' or source.get(at + 1) == '\n' }
}

pub proof fn no_line_is_hidden(source: [u8]) {
  require is_good_table(source)

  claim has_lf_after_each_cr(source)

  // A byte order mark has no CR, and the lines are all that follows it.
  crs_end_lines(
    if source.size >= 3 and source[..3] == [0xef, 0xbb, 0xbf] { source[3..] } else { source }
  )
}

proof fn crs_end_lines(text: [u8]) {
  require every at, raw in text.parts('\n') {
    not has_lone_cr(raw, at == text.parts('\n').size - 1)
  }

  decreases text.size

  claim has_lf_after_each_cr(text)

  end = text.find_or_end('\n')
  if end < text.size { crs_end_lines(text[end + 1..]) }
}

// ---- The format's own words ----

pub spec fn word_for(position: Position) -> Word {
  match position {
    :isolated => "isolated"
    :initial => "initial"
    :medial => "medial"
    :final => "final"
  }
}

pub spec fn is_character_keyword(word: [u8]) -> Bool {
  word == "letter" or word == "separator" or word == "mark"
}

pub spec fn is_condition(word: [u8]) -> Bool {
  word == "at"
    or word == "after"
    or word == "before"
    or word == "with"
    or word == "earlier"
    or word == "later"
}

pub spec fn is_reserved(word: [u8]) -> Bool {
  is_condition(word) or word == "past" or word == "none" or word == "->"
}
