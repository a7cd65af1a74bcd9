// Finds differently typed Mongolian words that look the same on the page.
//
// Tables and words come in as bytes, so that damaged text is a failure that the caller can handle,
// and doesn't stop the process.

// A panic would stop the process that called the library, and an endless search would hang it.
must not panic
must terminate

import ./automaton { Listing, comes_before }
import ./reversing
import ./rules { Shape, written }
import ./shaping { BadWord, Shaper }
import ./table_file { BadTable }
import ./table_format

part proofs/lookalike

// A compiled table. No call changes it, so threads can share one.
pub type Table {
  shaper: Shaper,
  // Refuses the marks that `shaper` ignores. It's none if the table ignores no mark.
  strict: Shaper?,
}

// Other ways to type a word. `is_shortened` says that there are more than these, even if only with
// an ignored mark.
pub data Alternatives { spellings: List<Text>, is_shortened: Bool }

// Compiles the UTF-8 text of a table. The result doesn't refer to `source`.
export fn Table.compile(source: [u8]) -> Table fails BadTable {
  claim if table_file.parse(source) returns parsed {
    succeeds and identical(result.shaper.rules, parsed)
  }

  // The rules, which the other calls' claims start from, say just what the text does.
  claim if succeeds {
    table_format.describes(table_format.lines_of(source), result.shaper.rules)
  }

  // **A table isn't misread.**
  claim if succeeds {
    every raw in table_format.raw_lines(source) { table_format.is_read_whole(raw) }
  } by {
    table_format.no_word_is_cut(source)
  }

  claim if succeeds { table_format.has_lf_after_each_cr(source) } by {
    table_format.no_line_is_hidden(source)
  }

  // **Bad input doesn't stop my indexer.**
  claim succeeds == table_format.is_good_table(source)
  claim if fails BadTable(refusal) { table_format.is_first_bad_line(source, refusal.line) }
  claim if table_file.parse(source) fails problem { fails problem }

  described = table_file.parse(source)
  strict = if described.ignored.is_empty() { none } else { some(Shaper(described.strict())) }
  Table { shaper: Shaper(described), strict }
}

// Returns the key of a UTF-8 word, which is the name of each of its shapes followed by a period.
export fn Table.key(self, word: [u8]) -> Text fails BadWord {
  // **No guessing.**
  claim succeeds == (@shapes_of(word) is not none)
  claim if succeeds {
    @shapes_of(word) is some(shapes) and result.bytes == written(shapes)
  }

  @shaper.key(characters_of(word))
}

// Lists at most `limit` other spellings that have the same key as a UTF-8 word, and no ignored
// mark. Those with the fewest characters come first, and equally long ones are in code point order.
export fn Table.alternatives(self, word: [u8], limit: u64) -> Alternatives fails BadWord {
  claim succeeds == (@shapes_of(word) is not none)

  // **Only true look-alikes,** and **my spelling is never replaced.**
  claim if succeeds {
    every spelling in result.spellings { @is_look_alike(spelling, word) }
  }

  // **Nothing is left out silently.**
  claim if succeeds { result.spellings.size <= limit }
  claim if succeeds {
    every i, spelling in result.spellings { not result.spellings[..i].has(spelling) }
  }

  claim if succeeds and result.is_shortened {
    result.spellings.size == limit and @has_another(result.spellings, word)
  }

  claim if succeeds and not result.is_shortened {
    every other: Text {
      if @is_look_alike(other, word) { result.spellings.has(other) }
    }
  }

  // The list is in order, and any spelling that it leaves out would have come after all of it.
  claim if succeeds {
    every i, later in result.spellings {
      every earlier in result.spellings[..i] { is_listed_before(earlier, later) }
    }
  }

  claim if succeeds {
    every other: Text {
      if @is_look_alike(other, word) and not result.spellings.has(other) {
        every spelling in result.spellings { is_listed_before(spelling, other) }
      }
    }
  }

  original = characters_of(word)
  key = @shaper.key(original)
  listing = search(if @strict is some(strict) { strict } else { @shaper }, key, original, limit)

  // A spelling with an ignored mark isn't listed, but it isn't left out silently.
  is_shortened = listing.is_shortened
    or (@strict is not none
      and search(@shaper, key, original, u64(listing.words.size)).is_shortened)

  spellings = listing.words.map(spelling => Text.from_chars(spelling))
  prove every at, spelling in spellings { spelling.chars.remaining() == listing.words[at] } by {
    has_characters(spelling, listing.words[at])
  }

  prove every other: Text {
    if @is_look_alike(other, word) and not spellings.has(other) {
      listing.is_shortened and every spelling in spellings { is_listed_before(spelling, other) }
    }
  } by {
    is_read_as(self, other, word)
    if listing.words.find(other.chars.remaining()) is some(at) {
      same_characters(spellings[at], other)
    }
  }

  Alternatives { spellings, is_shortened }
}

// Lists the words other than `original` that the machine gives this key.
fn search(shaper: Shaper, key: [u8], original: [Char], limit: u64) -> Listing {
  reversing.spellings_of(shaper, key).list(limit, original)
}

// Says in English why a table was refused.
export fn bad_table_message(failure: BadTable) -> Text { "{failure}" }

// Says in English why a word has no key.
export fn bad_word_message(failure: BadWord) -> Text { "{failure}" }

fn characters_of(word: [u8]) -> List<Char> fails BadWord {
  text = word.utf8() else fail :not_utf8
  text.char_list()
}

// The shapes that the table gives a word, or none if it isn't text that the table can shape.
pub spec fn Table.shapes_of(self, word: [u8]) -> List<Shape>? {
  text = try word.utf8()
  @shaper.rules.shapes_of(text.chars.remaining())
}

// Says whether `other` is typed differently from `word`, and has the same shapes.
pub spec fn Table.is_look_alike(self, other: Str, word: [u8]) -> Bool {
  other.bytes != word and @shapes_of(other) == @shapes_of(word)
}

// Says whether some spelling with the shapes of `word` is neither that nor one of `spellings`.
pub spec fn Table.has_another(self, spellings: [Text], word: [u8]) -> Bool {
  word.utf8() is some(text) and any other: List<Char> {
    @shaper.rules.shapes_of(other) == @shapes_of(word)
      and other != text.chars.remaining()
      and every spelling in spellings { spelling.chars.remaining() != other }
  }
}

// Says whether `a` has fewer characters than `b`, or as many and is first in code point order.
pub spec fn is_listed_before(a: Str, b: Str) -> Bool {
  comes_before(a.chars.remaining(), b.chars.remaining())
}

// **Same look, same key.**
pub proof fn same_look_same_key(table: Table, a: [u8], b: [u8]) {
  require table.shapes_of(a) is not none and table.shapes_of(b) is not none

  claim (table.key(a) == table.key(b)) == (table.shapes_of(a) == table.shapes_of(b))

  if table.shapes_of(a) is some(first) and table.shapes_of(b) is some(second) {
    rules.keys_differ(first, second)
  }
}
