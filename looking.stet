// Follows a table's looks along a word, one letter at a time.
//
// A look's *finding* is whether it holds from where the machine has got to. It only changes at a
// letter that the look stops at, so nothing here goes over a word again for each of its letters.

import ./rules { Look }

// The different looks that a table has in one direction. A list of findings is in the same order.
pub type Looks { pub readonly all: List<Look>, numbers: Map<Look, Size> }
  claim every look, number in @numbers { @all.get(number) == look }

pub fn Looks.new() -> Looks {
  claim result.all.size == 0

  Looks { all: [], numbers: Map() }
}

// Adds the look if it's new.
pub fn Looks.number_of(edit self, look: Look) -> Size {
  claim @all.get(result) == look
  claim @all == old @all or @all == old @all + [look]

  if @numbers.get(look) is some(known) { return known }
  number = @all.size
  @all.push(look)
  @numbers[look] = number
  number
}

// Returns the findings when there's no letter to look at.
pub fn Looks.at_edge(self) -> List<Bool> {
  claim result == @findings([])

  @all.map(look => look.sought.has(none))
}

// Brings the findings up to date when `letter` comes into view, in front of the others.
pub fn Looks.add_nearest(self, edit found: [Bool], letter: Char) {
  proved require found.size == @all.size

  claim found == @with_nearest(old found, letter)

  for number, look in @all {
    if look.stops_at(letter) { found[number] = look.sought.has(letter) }
  }
}

// Says of each look whether it holds of these letters, which have the nearest first.
pub spec fn Looks.findings(self, letters: [Char]) -> [Bool] {
  @all.map(look => look.finds(letters))
}

pub spec fn Looks.with_nearest(self, found: [Bool], letter: Char) -> [Bool] {
  range_list(0, @all.size).map(number => {
    @all.get(number) is some(look)
      and (look.sought.has(letter) or (look.passed.has(letter) and found.get(number) == true))
  })
}
