// Finds differently typed Mongolian words that look the same on the page.
//
// Tables and words come in as bytes, so that damaged text is a failure that the caller can handle,
// and doesn't stop the process.

// A panic would stop the process that called the library, and an endless search would hang it.
must not panic
must terminate

import ./automaton { Listing, are_ascending, comes_before }
import ./bad_word { BadWord }
import ./reversing
import ./rules { Rules, Shape, written }
import ./shaping { Shaper }
import ./table_file { BadTable }
import ./table_format { Line }

part proofs/lookalike

// A compiled table. No call changes it, so threads can share one.
pub type Table {
  for_keys: Shaper,
  // A list has no spelling with an ignored mark, so this refuses the marks that `for_keys` ignores.
  // It's none if the table ignores no mark, and `for_keys` then makes the lists too.
  for_lists: Shaper?,
}
  claim if @for_lists is some(strict) {
    identical(strict.rules, @for_keys.rules.strict()) and @for_keys.rules.ignored.size > 0
  } else {
    @for_keys.rules.ignored.size == 0
  }

// Other ways to type a word. `is_shortened` says that there are more than these, even if only with
// an ignored mark.
pub data Alternatives { spellings: List<Text>, is_shortened: Bool }

// Compiles the UTF-8 text of a table. The result doesn't refer to `source`.
export fn Table.compile(source: [u8]) -> Table fails BadTable {
  claim if table_file.parse(source) returns parsed {
    succeeds and identical(result.for_keys.rules, parsed)
  }

  // The rules, which the other calls' claims start from, say just what the text does.
  claim if succeeds {
    table_format.describes(table_format.lines_of(source), result.for_keys.rules)
  }

  // **A table isn't misread.**
  claim if succeeds {
    every raw in table_format.raw_lines(source) { table_format.is_read_whole(raw) }
  } by {
    table_format.no_word_is_cut(source)
  }

  claim if succeeds { table_format.has_lf_after_each_cr(source) } by {
    table_format.no_line_is_hidden(source)
  }

  // **Bad input doesn't stop my indexer.**
  claim succeeds == table_format.is_good_table(source)
  claim if fails BadTable(refusal) { table_format.is_first_bad_line(source, refusal.line) }
  claim if table_file.parse(source) fails problem { fails problem }

  described = table_file.parse(source)
  for_lists = if described.ignored.is_empty() { none } else { some(Shaper(described.strict())) }
  Table { for_keys: Shaper(described), for_lists }
}

// Returns the key of a UTF-8 word, which is the name of each of its shapes followed by a period.
export fn Table.key(self, word: [u8]) -> Text fails BadWord {
  // The proofs that compare two keys rely on these.
  claim never panics
  claim terminates

  // **No guessing.**
  claim succeeds == (@shapes_of(word) is not none)
  claim if succeeds {
    @shapes_of(word) is some(shapes) and result.bytes == written(shapes)
  }

  // **A refusal names the character to correct.**
  claim if @first_unknown(word) is some(char) { fails BadWord.unknown_character(char) }

  @for_keys.key(characters_of(word))
}

// Lists at most `limit` other spellings that have the same key as a UTF-8 word, and no ignored
// mark. Those with the fewest characters come first, and equally long ones are in code point order.
export fn Table.alternatives(self, word: [u8], limit: u64) -> Alternatives fails BadWord {
  claim succeeds == (@shapes_of(word) is not none)
  claim if @first_unknown(word) is some(char) { fails BadWord.unknown_character(char) }

  // **Only true look-alikes,** and **my spelling is never replaced.**
  claim if succeeds {
    every spelling in result.spellings { @is_look_alike(spelling, word) }
  }

  claim if succeeds {
    every spelling in result.spellings { not @has_ignored_mark(spelling) }
  }

  // **Nothing is left out silently.**
  claim if succeeds { result.spellings.size <= limit }
  claim if succeeds {
    every i, spelling in result.spellings { not result.spellings[..i].has(spelling) }
  }

  claim if succeeds and result.is_shortened {
    @has_another(result.spellings, word)
      and (result.spellings.size == limit or @for_keys.rules.ignored.size > 0)
  }

  claim if succeeds and not result.is_shortened {
    every other: Text {
      if @is_look_alike(other, word) { result.spellings.has(other) }
    }
  }

  // The list is in order.
  claim if succeeds {
    every i, later in result.spellings {
      every earlier in result.spellings[..i] { is_listed_before(earlier, later) }
    }
  }

  // A spelling with no ignored mark is only left out of a full list, and would have come after it.
  claim if succeeds {
    every other: Text {
      if @is_look_alike(other, word)
          and not @has_ignored_mark(other)
          and not result.spellings.has(other) {
        result.spellings.size == limit
          and every spelling in result.spellings { is_listed_before(spelling, other) }
      }
    }
  }

  listing = @look_alikes(characters_of(word), limit)
  spellings = listing.words.map(spelling => Text.from_chars(spelling))
  prove every at, spelling in spellings { spelling.chars.remaining() == listing.words[at] } by {
    has_characters(spelling, listing.words[at])
  }

  prove every other: Text {
    if @is_look_alike(other, word) and not spellings.has(other) {
      listing.is_shortened
        and (@has_ignored_mark(other)
          or spellings.size == limit
            and every spelling in spellings { is_listed_before(spelling, other) })
    }
  } by {
    is_read_as(self, other, word)
    if listing.words.find(other.chars.remaining()) is some(at) {
      same_characters(spellings[at], other)
    }
  }

  Alternatives { spellings, is_shortened: listing.is_shortened }
}

// Says in English why a table was refused.
export fn bad_table_message(failure: BadTable) -> Text { "{failure}" }

// Says in English why a word has no key.
export fn bad_word_message(failure: BadWord) -> Text { "{failure}" }

// ---- Helpers ----

fn characters_of(word: [u8]) -> List<Char> fails BadWord {
  text = word.utf8() else fail :not_utf8
  text.char_list()
}

// Returns the alternatives of `original`, as lists of characters.
fn Table.look_alikes(self, original: [Char], limit: u64) -> Listing fails BadWord {
  claim succeeds == (@for_keys.rules.shapes_of(original) is not none)
  claim if succeeds { is_listing(result, @for_keys.rules, original, limit) }
  claim if @for_keys.rules.first_unknown(original) is some(char) {
    fails BadWord.unknown_character(char)
  }

  key = @for_keys.key(original)
  proof key_decides_shapes(@for_keys.rules, original, key)
  for_lists = @for_lists else return words_with_key(@for_keys, key, original, limit)

  proof strict_keeps_other_keys(@for_keys.rules, key)
  listing = words_with_key(for_lists, key, original, limit)
  if listing.is_shortened { return listing }

  // A spelling with an ignored mark isn't listed, but it isn't left out silently. There's one
  // exactly if the word has more spellings than these.
  lenient = words_with_key(@for_keys, key, original, u64(listing.words.size))
  proof as_many_are_the_same(listing.words, lenient.words)
  proof as_many_are_the_same(lenient.words, listing.words)
  Listing { words: listing.words, is_shortened: lenient.is_shortened }
}

// Lists the words other than `original` that the machine gives this key.
fn words_with_key(shaper: Shaper, key: [u8], original: [Char], limit: u64) -> Listing {
  claim result.words.size <= limit and are_ascending(result.words)
  claim every word in result.words { has_key(shaper.rules, word, key) and word != original }
  claim if result.is_shortened {
    result.words.size == limit and any other: List<Char> {
      has_key(shaper.rules, other, key) and other != original and not result.words.has(other)
    }
  }

  claim every other: List<Char> {
    if has_key(shaper.rules, other, key) and other != original and not result.words.has(other) {
      result.is_shortened and every word in result.words { comes_before(word, other) }
    }
  }

  spelled = reversing.spellings_of(shaper, key)
  prove every other: List<Char> { spelled.accepts(other) == has_key(shaper.rules, other, key) } by {
    shaping.machine_follows_rules(shaper, other)
  }

  spelled.list(limit, original)
}

// ---- What the calls mean, for claims ----

// The shapes that the table gives a word, or none if it isn't text that the table can shape.
pub spec fn Table.shapes_of(self, word: [u8]) -> List<Shape>? {
  text = try word.utf8()
  @for_keys.rules.shapes_of(text.chars.remaining())
}

// The first character that the table doesn't know, if the word is text and has one.
pub spec fn Table.first_unknown(self, word: [u8]) -> Char? {
  text = try word.utf8()
  @for_keys.rules.first_unknown(text.chars.remaining())
}

// Says whether `other` is typed differently from `word`, and has the same shapes.
pub spec fn Table.is_look_alike(self, other: Str, word: [u8]) -> Bool {
  other.bytes != word and @shapes_of(other) == @shapes_of(word)
}

pub spec fn Table.has_ignored_mark(self, word: Str) -> Bool {
  @for_keys.rules.has_ignored_mark([], word.chars.remaining())
}

// Says whether some spelling with the shapes of `word` is neither that nor one of `spellings`.
pub spec fn Table.has_another(self, spellings: [Text], word: [u8]) -> Bool {
  word.utf8() is some(text) and any other: List<Char> {
    @for_keys.rules.shapes_of(other) == @shapes_of(word)
      and other != text.chars.remaining()
      and every spelling in spellings { spelling.chars.remaining() != other }
  }
}

// Says whether `a` has fewer characters than `b`, or as many and is first in code point order.
pub spec fn is_listed_before(a: Str, b: Str) -> Bool {
  comes_before(a.chars.remaining(), b.chars.remaining())
}

// ---- Claims that compare two keys ----

// **Same look, same key.**
pub proof fn same_look_same_key(table: Table, a: [u8], b: [u8]) {
  require table.shapes_of(a) is not none and table.shapes_of(b) is not none

  claim (table.key(a) == table.key(b)) == (table.shapes_of(a) == table.shapes_of(b))

  if table.shapes_of(a) is some(first) and table.shapes_of(b) is some(second) {
    rules.keys_differ(first, second)
  }
}

// **`ignore` changes no key,** wherever its line is added.
pub proof fn ignore_changes_no_key(
  before: Table,
  after: Table,
  lines: [Line],
  at: Int,
  word: [u8],
) {
  require 0 <= at < lines.size and table_format.is_ignore_line(lines[at])
  require table_format.describes(lines[..at] + lines[at + 1..], before.for_keys.rules)
  require table_format.describes(lines, after.for_keys.rules)
  require before.shapes_of(word) is not none

  claim after.shapes_of(word) is not none and after.key(word) == before.key(word)

  table_format.ignore_line_only_ignores(lines, at, before.for_keys.rules, after.for_keys.rules)
  if word.utf8() is some(text) {
    table_format.shapes_are_kept(
      before.for_keys.rules,
      after.for_keys.rules,
      [],
      text.chars.remaining(),
    )
  }
}

// **An ignored mark makes no difference.**
pub proof fn ignored_mark_makes_no_difference(table: Table, marked: Str, plain: Str, at: Int) {
  spec chars = marked.chars.remaining()

  require table.shapes_of(marked) is not none
  require 0 <= at < chars.size and table.for_keys.rules.ignores_at([], chars, at)
  require plain.chars.remaining() == chars[..at] + chars[at + 1..]

  claim table.shapes_of(plain) is not none and table.key(plain) == table.key(marked)

  rules.ignored_mark_is_needless(table.for_keys.rules, [], chars, at)
}
