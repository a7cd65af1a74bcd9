part of lookalike

proof fn has_characters(text: Str, chars: [Char]) {
  require utf8_chars(text) == chars.map(char => Int(u32(char)))

  claim text.chars.remaining() == chars

  decoded = text.char_list()
  prove decoded.map(char => Int(u32(char))) == utf8_chars(text)
  prove decoded.size == chars.size
  prove every at in 0..chars.size { decoded[at] == chars[at] } by {
    prove utf8_chars(text)[at] == Int(u32(chars[at]))
    prove utf8_chars(text)[at] == Int(u32(decoded[at]))
  }
}

proof fn same_characters(a: Str, b: Str) {
  claim (a.chars.remaining() == b.chars.remaining()) == (a == b)

  utf8_back(a, b)
}

proof fn is_read_as(table: Table, other: Str, word: [u8]) {
  claim table.shapes_of(other) == table.shaper.rules.shapes_of(other.chars.remaining())
  claim if word.utf8() is some(text) {
    (other.bytes == word) == (other.chars.remaining() == text.chars.remaining())
  }

  if word.utf8() is some(text) { same_characters(other, text) }
}
