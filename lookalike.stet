// Finds differently typed Mongolian words that look the same on the page.
//
// Tables and words come in as bytes, so that damaged text is a failure that the caller can handle,
// and doesn't stop the process.

import ./reversing
import ./rules { Shape, written }
import ./shaping { BadWord, Shaper }
import ./table_file { BadTable }

// A compiled table. No call changes it, so threads can share one.
pub type Table { shaper: Shaper }

// Other ways to type a word. `is_shortened` says that there are more than these.
pub data Alternatives { spellings: List<Text>, is_shortened: Bool }

// Compiles the UTF-8 text of a table. The result doesn't refer to `source`.
export fn Table.compile(source: [u8]) -> Table fails BadTable {
  claim if table_file.parse(source) returns parsed {
    succeeds and identical(result.shaper.rules, parsed)
  }

  Table { shaper: Shaper(table_file.parse(source)) }
}

// Returns the key of a UTF-8 word, which is the name of each of its shapes followed by a period.
export fn Table.key(self, word: [u8]) -> Text fails BadWord {
  // **No guessing.**
  claim succeeds == (@shapes_of(word) is not none)
  claim if succeeds {
    @shapes_of(word) is some(shapes) and result.bytes == written(shapes)
  }

  @shaper.key(characters_of(word))
}

// Lists at most `limit` other spellings that have the same key as a UTF-8 word. Those with the
// fewest characters come first, and equally long ones are in code point order.
export fn Table.alternatives(self, word: [u8], limit: u64) -> Alternatives fails BadWord {
  original = characters_of(word)
  listing = reversing.spellings_of(@shaper, @shaper.key(original)).list(limit, original)
  spellings = listing.words.map(spelling => Text.from_chars(spelling))
  Alternatives { spellings, is_shortened: listing.is_shortened }
}

// Says in English why a table was refused.
export fn bad_table_message(failure: BadTable) -> Text { "{failure}" }

// Says in English why a word has no key.
export fn bad_word_message(failure: BadWord) -> Text { "{failure}" }

fn characters_of(word: [u8]) -> List<Char> fails BadWord {
  text = word.utf8() else fail :not_utf8
  text.char_list()
}

// The shapes that the table gives a word, or none if it isn't text that the table can shape.
pub spec fn Table.shapes_of(self, word: [u8]) -> List<Shape>? {
  text = try word.utf8()
  @shaper.rules.shapes_of(text.chars.remaining())
}

// **Same look, same key.**
pub proof fn same_look_same_key(table: Table, a: [u8], b: [u8]) {
  require table.shapes_of(a) is not none and table.shapes_of(b) is not none

  claim (table.key(a) == table.key(b)) == (table.shapes_of(a) == table.shapes_of(b))

  if table.shapes_of(a) is some(first) and table.shapes_of(b) is some(second) {
    rules.keys_differ(first, second)
  }
}
