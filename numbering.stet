// Numbers the different values that it's given, from 0, in the order that they first come.

pub type Numbering<T: Key + Copy + Owned> {
  // Each one's position is its number.
  pub readonly all: List<T>,
  numbers: Map<T, Size>,
}
  claim every value, number in @numbers { @all.get(number) == value }
  claim every number, value in @all { @numbers.get(value) == number }

pub fn Numbering.new() -> Numbering<T> {
  claim result.all.size == 0

  Numbering { all: [], numbers: Map() }
}

// Adds the value if it's new.
pub fn Numbering.number_of(edit self, value: T) -> Size {
  claim @all.get(result) == value
  claim @all == old @all or @all == old @all + [value]

  if @numbers.get(value) is some(known) { return known }
  number = @all.size
  @all.push(value)
  @numbers[value] = number
  number
}
