// Keeps one letter's rules, and finds those that apply to a setting.
//
// A font's table may have a rule for each pair of neighbors, and a search tries many pairs. So a
// rule that allows just one neighbor on a side is filed under it, and isn't tried beside the
// others.

import ./rules { Neighbors, Rule, Setting, written }

// A rule, the piece of a key that it writes, and the numbers of its looks.
pub type Compiled {
  pub readonly rule: Rule,
  pub readonly piece: Text,
  pub readonly earlier_number: Size?,
  pub readonly later_number: Size?,
}
  claim @piece.bytes == written(@rule.shapes)

pub fn Compiled.new(take rule: Rule, earlier_number: Size?, later_number: Size?) -> Compiled {
  Compiled { piece: rules.key_for(rule.shapes), rule, earlier_number, later_number }
}

// The neighbors that a rule allows on one side.
type Side = several | only(Char?)

pub type LetterRules {
  // In the table's order. Each one's position is its number.
  pub readonly all: List<Compiled>,
  by_sides: Map<(Side, Side), List<Size>>,
}
  claim every _, numbers in @by_sides {
    numbers.is_sorted() and every number in numbers { number < @all.size }
  }

  claim every number, each in @all {
    @by_sides.get(sides_of(each.rule)) is some(numbers) and numbers.has(number)
  }

// It's quicker to try this many rules in turn than to look them up.
const few = 16

pub fn LetterRules.new() -> LetterRules { LetterRules { all: [], by_sides: Map() } }

pub fn LetterRules.add(edit self, take compiled: Compiled) {
  claim identical(@all, old @all + [old compiled])

  @by_sides.get_or_insert(sides_of(compiled.rule), []).push(@all.size)
  @all.push(compiled)
}

// Returns the number of the first rule that applies to the setting, from the number `from` on.
pub fn LetterRules.find(self, setting: Setting, from: Size) -> Size? {
  claim if result is some(found) { from <= found < @all.size and @fits_setting(found, setting) }
  claim every number in from..(result else @all.size) { not @fits_setting(number, setting) }

  for number in from..@all.size {
    if number == from + few { return @look_up(setting, number) }
    if @all[number].rule.applies_to(setting) { return number }
  }

  none
}

// Does the same, but tries only the rules that are filed where the setting's neighbors allow.
fn LetterRules.look_up(self, setting: Setting, from: Size) -> Size? {
  claim if result is some(found) { from <= found < @all.size and @fits_setting(found, setting) }
  claim every number in from..(result else @all.size) { not @fits_setting(number, setting) }

  var first: Size = @all.size
  for previous in [Side.only(setting.previous), :several] {
    for next in [Side.only(setting.next), :several] {
      numbers = @by_sides.get((previous, next)) else continue
      first = @first_among(numbers, setting, from, first)
    }
  }

  if first < @all.size { first } else { none }
}

// Returns the first of these numbers in `from..end` whose rule applies, or else `end`.
fn LetterRules.first_among(self, numbers: [Size], setting: Setting, from: Size, end: Size) -> Size {
  proved require numbers.is_sorted() and end <= @all.size

  claim result == end or (from <= result < end and @fits_setting(result, setting))
  claim every number in numbers {
    if from <= number < result { not @fits_setting(number, setting) }
  }

  for number in numbers[numbers.partition_point(each => each < from)..] {
    if number >= end { break }
    if @all[number].rule.applies_to(setting) { return number }
  }

  end
}

// Like `Rule.fits_setting`, this leaves out the rule's looks.
pub spec fn LetterRules.fits_setting(self, number: Int, setting: Setting) -> Bool {
  @all.get(number) is some(each) and each.rule.fits_setting(setting)
}

fn sides_of(rule: Rule) -> (Side, Side) { (side_of(rule.previous), side_of(rule.next)) }

fn side_of(neighbors: Neighbors) -> Side {
  if neighbors is :among(chars) and chars.size == 1 { :only(chars.key_at(0)) } else { :several }
}
