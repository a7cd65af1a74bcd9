const sample_source: [u8] = embed "sample/mongolian.table"

fn sample() -> Table { Table.compile(sample_source) }

// The names of U+1820 and the letters that follow it.
const letter_names = "a e i o u oe ue ee n ng b p q g m l s sh t d ch j y r"

// Spells a word from its characters' names, since look-alikes can't be told apart in this file.
fn typed(names: Str) -> Text { Text.from_chars(names.words().map(character_named)) }

fn character_named(name: Str) -> Char {
  match name {
    "fvs1" => '\u{180b}'
    "fvs2" => '\u{180c}'
    "mvs" => '\u{180e}'
    "nnbsp" => '\u{202f}'
    else => {
      index = letter_names.words().list().find(name) else panic("no letter is named {name}")
      Char.of(u32(0x1820 + index)) else panic("the letters are characters")
    }
  }
}

fn key_of(names: Str) -> Text { sample().key(typed(names)) }

test key_of {
  "o r d u"          => "crown.loop.r.flap.round."
  "q a r mvs a"      => "horns.tooth.r.gap.swash."
  "g e r nnbsp ue n" => "bow.tooth.r.space.loop.tail."
}

test "well-known look-alikes share a key" {
  expect key_of("o r d u") == key_of("u r t u")    // Palace, and long.
  expect key_of("a d a") == key_of("e n d e")      // Demon, and here.
  expect key_of("g e r") == key_of("q e r")        // House, and how.
  expect key_of("s a i n") == key_of("s a y i n")  // Two ways to type "good".
  expect key_of("m o ng g o l") == key_of("m u n g fvs2 g u l")
}

test "words that look different have different keys" {
  expect key_of("q a l") != key_of("g a l")
  expect key_of("q a r a") != key_of("q a r mvs a")
  expect key_of("a n a") != key_of("a n fvs1 a")
}

fn refusal(word: [u8]) -> Text {
  _ = sample().key(word) catch BadWord(failure) { return bad_word_message(failure) }
  "accepted"
}

test "a word that has no key is refused with the reason" {
  expect refusal("") == "the word is empty"
  expect refusal([0xe1, 0xa0]) == "the word isn't UTF-8"
  expect refusal("x") == "the table has no rule for U+0078"
  expect refusal(typed("fvs1 a")) == "the mark U+180B doesn't follow a letter"
  expect refusal(typed("ng")) == "no rule fits U+1829 at isolated"
  expect refusal(typed("a b fvs1 e"))
    == "no rule fits U+182A at medial after U+1820 before U+1821 with U+180B"
}
