// The tables and words that the tests in this folder share, apart from the model's.

import ../lookalike { Table }

pub const sample_source: [u8] = embed "../sample/mongolian.table"

pub fn sample() -> Table { Table.compile(sample_source) }

pub fn sample_ignoring(marks: Str) -> Table {
  Table.compile(concat([sample_source, "ignore {marks}"]))
}

// The names of U+1820 and the letters that follow it.
const letter_names = "a e i o u oe ue ee n ng b p q g m l s sh t d ch j y r"

// Spells a word from its characters' names, since look-alikes can't be told apart in this file.
pub fn typed(names: Str) -> Text { Text.from_chars(names.words().map(character_named)) }

fn character_named(name: Str) -> Char {
  match name {
    "fvs1" => '\u{180b}'
    "fvs2" => '\u{180c}'
    "mvs" => '\u{180e}'
    "nnbsp" => '\u{202f}'
    else => {
      index = letter_names.words().list().find(name) else panic("no letter is named {name}")
      Char.of(u32(0x1820 + index)) else panic("the letters are characters")
    }
  }
}

// Declares a few characters above these lines. A hyphen is a separator, and `!` is a mark.
pub fn small_table(lines: Str) -> Table {
  Table.compile("""
    letter a a
    letter b b
    letter c c
    letter d d
    letter e e
    separator s -
    mark m !
    shapes x y z
    {lines}
    """)
}
