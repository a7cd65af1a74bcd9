// Follows a table's looks along a word, one letter at a time.
//
// A look's *finding* is whether it holds from where the machine has got to. It only changes at a
// letter that the look stops at, so nothing here goes over a word again for each of its letters.
//
// A search doesn't know how its word goes on. So it makes a *promise* of what a `later` look will
// find, and checks that at the letter which the look stops at.

import ./rules { Look, without }

// The different looks that a table has in one direction. A list of findings is in the same order.
pub data Looks { all: List<Look> }

// Returns the findings when there's no letter to look at.
pub fn Looks.at_edge(self) -> List<Bool> {
  claim result == @findings([])

  @all.map(look => look.sought.has(none))
}

// Brings the findings up to date when `letter` comes into view, in front of the others.
pub fn Looks.add_nearest(self, edit found: [Bool], letter: Char) {
  proved require found.size == @all.size

  claim found == @with_nearest(old found, letter)

  for number, look in @all {
    if look.stops_at(letter) { found[number] = look.sought.has(letter) }
  }
}

// Returns the findings for a word's letters, passing over its marks.
pub fn Looks.found_in(self, word: [Char], marks: [Char]) -> List<Bool> {
  claim result == @findings(without(marks, word))

  @all.map(look => finding_of(look, word, marks))
}

// Brings the findings up to date when the nearest letter goes out of view, and leaves `rest`. Only
// a look that stopped there searches again, so over a whole word it meets each letter once.
pub fn Looks.drop_nearest(self, edit found: [Bool], letter: Char, rest: [Char], marks: [Char]) {
  proved require found == @findings([letter] + without(marks, rest))

  claim found == @findings(without(marks, rest))

  spec beyond = without(marks, rest)
  for number, look in @all {
    // These steps keep the proof from needing a long search.
    invariant every at, each in @all {
      found[at] == each.finds(if at < number { beyond } else { [letter] + beyond })
    }

    // A look that doesn't stop at the letter keeps its finding.
    proof letter_is_passed(look, letter, beyond)
    if look.stops_at(letter) { found[number] = finding_of(look, rest, marks) }
  }
}

fn finding_of(look: Look, word: [Char], marks: [Char]) -> Bool {
  claim result == look.finds(without(marks, word))

  look.sought.has(word.first_where(char => not marks.has(char) and look.stops_at(char)))
}

// Checks the promises that the next letter settles, and forgets them. Returns false if it breaks
// one.
pub fn Looks.settle(self, edit promises: [Bool?], letter: Char) -> Bool {
  proved require promises.size == @all.size

  claim every rest: List<Char> {
    @are_kept(old promises, [letter] + rest) == (result and @are_kept(promises, rest))
  }

  for number, look in @all {
    if promises[number] is some(promised) and look.stops_at(letter) {
      if promised != look.sought.has(letter) { return false }
      promises[number] = none
    }
  }

  true
}

// Says whether ending the word here keeps the promises.
pub fn Looks.may_end(self, promises: [Bool?]) -> Bool {
  proved require promises.size == @all.size

  claim result == @are_kept(promises, [])

  for number, look in @all {
    if promises[number] is some(promised) and promised != look.sought.has(none) { return false }
  }

  true
}

pub spec fn Looks.are_kept(self, promises: [Bool?], letters: [Char]) -> Bool {
  every number, look in @all {
    if promises.get(number) is some(some(promised)) {
      promised == look.finds(letters)
    } else {
      true
    }
  }
}

// Says of each look whether it holds of these letters, which have the nearest first.
pub spec fn Looks.findings(self, letters: [Char]) -> [Bool] {
  @all.map(look => look.finds(letters))
}

pub spec fn Looks.with_nearest(self, found: [Bool], letter: Char) -> [Bool] {
  range_list(0, @all.size).map(number => {
    @all.get(number) is some(look)
      and (look.sought.has(letter) or (look.passed.has(letter) and found.get(number) == true))
  })
}

pub proof fn nearest_is_added(looks: Looks, letter: Char, letters: [Char]) {
  claim looks.with_nearest(looks.findings(letters), letter) == looks.findings([letter] + letters)
}

proof fn letter_is_passed(look: Look, letter: Char, beyond: [Char]) {
  claim if not look.stops_at(letter) { look.finds([letter] + beyond) == look.finds(beyond) }
}
