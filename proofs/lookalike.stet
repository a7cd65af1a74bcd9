part of lookalike

proof fn has_characters(text: Str, chars: [Char]) {
  require utf8_chars(text) == chars.map(char => Int(u32(char)))

  claim text.chars.remaining() == chars

  decoded = text.char_list()
  prove decoded.map(char => Int(u32(char))) == utf8_chars(text)
  prove decoded.size == chars.size
  prove every at in 0..chars.size { decoded[at] == chars[at] } by {
    prove utf8_chars(text)[at] == Int(u32(chars[at]))
    prove utf8_chars(text)[at] == Int(u32(decoded[at]))
  }
}

proof fn same_characters(a: Str, b: Str) {
  claim (a.chars.remaining() == b.chars.remaining()) == (a == b)

  utf8_back(a, b)
}

proof fn is_read_as(table: Table, other: Str, word: [u8]) {
  claim table.shapes_of(other) == table.for_keys.rules.shapes_of(other.chars.remaining())
  claim if word.utf8() is some(text) {
    (other.bytes == word) == (other.chars.remaining() == text.chars.remaining())
  }

  if word.utf8() is some(text) { same_characters(other, text) }
}

spec fn has_key(described: Rules, word: [Char], key: [u8]) -> Bool {
  described.shapes_of(word) is some(shapes) and written(shapes) == key
}

// The words that have a word's key are those that have its shapes.
proof fn key_decides_shapes(described: Rules, original: [Char], key: [u8]) {
  require has_key(described, original, key)

  claim every other: List<Char> {
    has_key(described, other, key) == (described.shapes_of(other) == described.shapes_of(original))
  } by {
    if described.shapes_of(other) is some(a) and described.shapes_of(original) is some(b) {
      rules.keys_differ(a, b)
    }
  }
}

// The strict rules give a key to the same words, apart from those that have an ignored mark.
proof fn strict_keeps_other_keys(described: Rules, key: [u8]) {
  claim every word: List<Char> {
    has_key(described.strict(), word, key)
      == (has_key(described, word, key) and not described.has_ignored_mark([], word))
  } by {
    rules.strict_refuses_ignored_marks(described, [], word)
  }
}

// What `Table.alternatives` claims, for lists of characters.
spec fn is_listing(listing: Listing, described: Rules, original: [Char], limit: u64) -> Bool {
  words = listing.words
  words.size <= limit
    and are_ascending(words)
    and (every word in words {
      is_other(described, word, original) and not described.has_ignored_mark([], word)
    })
    and (not listing.is_shortened or words.size == limit or described.ignored.size > 0)
    and (not listing.is_shortened or any other: List<Char> {
      is_other(described, other, original) and not words.has(other)
    })
    and every other: List<Char> {
      if is_other(described, other, original) and not words.has(other) {
        listing.is_shortened
          and (described.has_ignored_mark([], other)
            or words.size == limit and every word in words { comes_before(word, other) })
      }
    }
}

spec fn is_other(described: Rules, other: [Char], original: [Char]) -> Bool {
  other != original and described.shapes_of(other) == described.shapes_of(original)
}

// A list that has all the words of another, and is no longer, has no others.
proof fn as_many_are_the_same(a: [List<Char>], b: [List<Char>]) {
  require are_ascending(a)

  claim if b.size <= a.size and (every word in a { b.has(word) }) {
    every word in b { a.has(word) }
  }

  if every word in a { b.has(word) } { pigeonhole(a, word => word, b) }
}
