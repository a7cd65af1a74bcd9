// The reasons to refuse a word, and their wording.

import ./rules { Setting }

// Why a word has no key.
pub type BadWord =
  | empty
  | not_utf8
  // The table has neither a rule for this character nor a mark by it.
  | unknown_character(Char)
  // This mark begins the word, or follows another mark.
  | stray_mark(Char)
  | no_rule(Setting)

BadWord is Shown {
  fn text(self) -> Text {
    match self {
      :empty => "the word is empty"
      :not_utf8 => "the word isn't UTF-8"
      :unknown_character(char) => "the table has no rule for {code_of(char)}"
      :stray_mark(mark) => "the mark {code_of(mark)} doesn't follow a letter"
      :no_rule(Setting { letter, mark, position, previous, next }) => {
        var text = "no rule fits {code_of(letter)} at {position.name}"
        for (word, char) in [("after", previous), ("before", next), ("with", mark)] {
          if char is some(known) { text.add(" {word} {code_of(known)}") }
        }

        text
      }
    }
  }
}

// Messages give a character's code, since it may be invisible or look just like another.
fn code_of(char: Char) -> Text { "U+{Int(char).hex(4).upper_ascii()}" }
