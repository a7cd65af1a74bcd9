// Runs the machine over a whole word, so it knows what each `later` look finds.

part of shaping

pub fn Shaper.key(self, word: [Char]) -> Text fails BadWord {
  claim succeeds == (@rules.shapes_of(word) is not none)
  claim if succeeds {
    @rules.shapes_of(word) is some(shapes) and result.bytes == written(shapes)
  }

  claim if @rules.first_unknown(word) is some(char) { fails BadWord.unknown_character(char) }

  proof rules.unknown_is_never_shaped(@rules, [], word)
  prove every char in word {
    @by_letter.has(char) == @rules.in_order.any(rule => rule.letter == char)
  }

  // This comes first, since an unknown character stops a look, and so may be why a letter before it
  // has no rule.
  for char in word {
    if not @knows(char) { fail :unknown_character(char) }
  }

  @write_key(word)
}

// Fails at the first stray mark, or letter that it can't shape.
fn Shaper.write_key(self, word: [Char]) -> Text fails BadWord {
  proved require every char in word { @knows(char) }

  claim key_of(@rules.shapes_of(word)) == if succeeds { some(result.bytes) } else { none }

  proof machine_follows_rules(self, word)
  var key = "", pending: Pending? = none
  var found_earlier = @earlier_looks.at_edge(), found_later = @later_looks.found_in(word, @marks)
  for at, char in word {
    invariant found_earlier.size == @earlier_looks.all.size
    invariant if pending is some(last) { @by_letter.has(last.letter) }
    invariant found_later == @later_looks.findings(without(@marks, word[at..]))
    invariant @key_after(none, @earlier_looks.findings([]), word)
      == joined(key, @key_after(pending, found_earlier, word[at..]))

    next = @read(pending, char)
    if next.mark is none {
      if pending is some(last) {
        key.add(@piece_for(last, char, found_earlier, found_later))
        @earlier_looks.add_nearest(edit found_earlier, last.letter)
      }

      @later_looks.drop_nearest(edit found_later, char, word[at + 1..], @marks)
    }

    pending = next
  }

  last = pending else fail :empty
  key.add(@piece_for(last, none, found_earlier, found_later))
  key
}
