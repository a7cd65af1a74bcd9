// Runs the machine over a whole word, so it knows what each `later` look finds.

part of shaping

pub fn Shaper.key(self, word: [Char]) -> Text fails BadWord {
  claim succeeds == (@rules.shapes_of(word) is not none)
  claim if succeeds {
    @rules.shapes_of(word) is some(shapes) and result.bytes == written(shapes)
  }

  claim if @rules.first_unknown(word) is some(char) { fails BadWord.unknown_character(char) }

  prove every char in word {
    @by_letter.has(char) == @rules.in_order.any(rule => rule.letter == char)
  }

  @write_key(word) catch failure {
    // An unknown character stops a look, and so may be why a letter before it has no rule.
    unknown = word.first_where(char => not @marks.has(char) and not @by_letter.has(char))
    fail if unknown is some(char) { BadWord.unknown_character(char) } else { failure }
  }
}

// Fails at the first character that it can't read, or letter that it can't shape.
fn Shaper.write_key(self, word: [Char]) -> Text fails BadWord {
  claim key_of(@rules.shapes_of(word)) == if succeeds { some(result.bytes) } else { none }
  claim if succeeds {
    every char in word { @marks.has(char) or @by_letter.has(char) }
  }

  proof machine_follows_rules(self, word)
  var key = "", pending: Pending? = none
  var earlier = @earlier.at_edge(), later = @later.found_in(word, @marks)
  for at, char in word {
    invariant earlier.size == @earlier.all.size
    invariant if pending is some(last) { @by_letter.has(last.letter) }
    invariant later == @later.findings(without(@marks, word[at..]))
    invariant @key_after(none, @earlier.findings([]), word)
      == joined(key, @key_after(pending, earlier, word[at..]))

    next = @read(pending, char)
    if next.mark is none {
      if pending is some(last) {
        key.add(@piece_for(last, char, earlier, later))
        @earlier.add_nearest(edit earlier, last.letter)
      }

      @later.drop_nearest(edit later, char, word[at + 1..], @marks)
    }

    pending = next
  }

  last = pending else fail :empty
  key.add(@piece_for(last, none, earlier, later))
  key
}
