// Compiles rules into a machine that reads a word one character at a time, and writes its key.
//
// This file builds the machine, and reads and shapes one letter. shaping/keys.stet runs it over a
// whole word, and shaping/steps.stet runs it for a search.

import ./bad_word { BadWord }
import ./letter_rules { Compiled, LetterRules }
import ./looking { Looks }
import ./numbering { Numbering }
import ./pieces { Pieces }
import ./rules { Look, Position, Rule, Rules, Setting, without, written }

part shaping/keys, shaping/steps, proofs/shaping

pub type Shaper {
  pub readonly rules: ProofOnly<Rules>,
  marks: List<Char>,
  separators: List<Char>,
  by_letter: Map<Char, LetterRules>,
  pieces: Pieces,
  pub readonly earlier_looks: Looks,
  pub readonly later_looks: Looks,
}
  claim @marks == @rules.marks and @separators == @rules.separators
  claim is_grouped(@by_letter, @rules.tried())
  claim is_indexed(@pieces, @by_letter)
  claim are_numbered(@by_letter, @earlier_looks.all, @later_looks.all)

// The last letter that was read. Its shapes aren't known until the next letter is, or the word
// ends.
pub data Pending { previous: Char?, letter: Char, mark: Char? }

pub fn Shaper.new(take rules: Rules) -> Shaper {
  claim identical(result.rules, old rules)

  spec given = rules
  rules.in_order.append(rules.fallbacks())

  var by_letter = Map<Char, LetterRules>(), all_pieces = Pieces()
  var earlier_looks = Numbering<Look>(), later_looks = Numbering<Look>()
  for at, rule in rules.in_order {
    invariant is_grouped(by_letter, rules.in_order[..at])
    invariant is_indexed(all_pieces, by_letter)
    invariant are_numbered(by_letter, earlier_looks.all, later_looks.all)

    earlier_number: Size? = if rule.earlier is some(look) {
      earlier_looks.number_of(look)
    } else {
      none
    }

    later_number: Size? = if rule.later is some(look) { later_looks.number_of(look) } else { none }
    compiled = Compiled(rule, earlier_number, later_number)
    letter = compiled.rule.letter
    all_pieces.add(compiled.piece, letter, compiled.rule.marks)
    by_letter.get_or_insert(letter, LetterRules()).add(compiled)
  }

  Shaper {
    rules: proof_only(given),
    marks: rules.marks,
    separators: rules.separators,
    by_letter,
    pieces: all_pieces,
    earlier_looks: Looks { all: earlier_looks.all },
    later_looks: Looks { all: later_looks.all },
  }
}

fn Shaper.knows(self, char: Char) -> Bool { @by_letter.has(char) or @marks.has(char) }

// Returns the letter that's pending once this character is read. Fails only for a stray mark.
fn Shaper.read(self, pending: Pending?, char: Char) -> Pending fails BadWord {
  claim never panics

  if @marks.has(char) {
    last = pending else fail :stray_mark(char)
    if last.mark is not none { fail :stray_mark(char) }
    return Pending { ..last, mark: char }
  }

  Pending { previous: pending?.letter, letter: char, mark: none }
}

fn Shaper.piece_for(
  self,
  pending: Pending,
  next: Char?,
  found_earlier: [Bool],
  found_later: [Bool],
) -> Str fails BadWord {
  proved require @by_letter.has(pending.letter)
  proved require found_earlier.size == @earlier_looks.all.size
    and found_later.size == @later_looks.all.size

  claim every later_letters: List<Char> {
    if later_letters.first() == next and found_later == @later_looks.findings(later_letters) {
      @piece_of(pending, found_earlier, later_letters)
        == if succeeds { some(result.bytes) } else { none }
    }
  }

  setting = @setting_of(pending, next)
  own = @by_letter[pending.letter]
  var tried: Size = 0
  while own.find(setting, tried) is some(at) {
    invariant every number in 0..tried {
      not (own.fits_setting(number, setting)
        and is_found(own.all[number].earlier_number, found_earlier)
        and is_found(own.all[number].later_number, found_later))
    }

    decreases own.all.size - tried

    each = own.all[at]
    if is_found(each.earlier_number, found_earlier) and is_found(each.later_number, found_later) {
      return each.piece
    }

    tried = at + 1
  }

  fail :no_rule(setting)
}

// A rule that has no look needs nothing to be found.
fn is_found(look: Size?, found: [Bool]) -> Bool {
  proved require if look is some(number) { number < found.size }

  if look is some(number) { found[number] } else { true }
}

fn Shaper.setting_of(self, pending: Pending, next: Char?) -> Setting {
  Pending { previous, letter, mark } = pending
  position = position_of(@are_joined(previous, letter), @are_joined(letter, next))
  Setting { letter, mark, position, previous, next }
}

fn Shaper.are_joined(self, first: Char?, second: Char?) -> Bool {
  first is some(a) and second is some(b) and not @separators.has(a) and not @separators.has(b)
}

table position_of(joins_previous: Bool, joins_next: Bool) -> Position {
  false | false => :isolated
  false | true  => :initial
  true  | true  => :medial
  true  | false => :final
}

// ---- What the machine writes, for claims ----

spec fn Shaper.key_after(self, pending: Pending?, found_earlier: [Bool], word: [Char]) -> [u8]? {
  decreases word.size

  if word.size == 0 { return @piece_of(try pending, found_earlier, []) }
  if not @knows(word[0]) { return none }
  next = @read(pending, word[0]) catch _ { return none }
  if pending is some(last) and next.mark is none {
    piece = try @piece_of(last, found_earlier, without(@marks, word))
    joined(
      piece,
      @key_after(next, @earlier_looks.with_nearest(found_earlier, last.letter), word[1..]),
    )
  } else {
    @key_after(next, found_earlier, word[1..])
  }
}

spec fn Shaper.rules_for(self, letter: Char) -> [Compiled] {
  if @by_letter.get(letter) is some(own) { own.all } else { [] }
}

spec fn Shaper.piece_of(
  self,
  pending: Pending,
  found_earlier: [Bool],
  later_letters: [Char],
) -> [u8]? {
  first = try @rules_for(pending.letter)
    .first_where(each => @fits(each, pending, found_earlier, later_letters))
  first.piece.bytes
}

spec fn Shaper.fits(
  self,
  each: Compiled,
  pending: Pending,
  found_earlier: [Bool],
  later_letters: [Char],
) -> Bool {
  each.rule.fits_setting(@setting_of(pending, later_letters.first()))
    and (if each.earlier_number is some(number) { found_earlier.get(number) == true } else { true })
    and rules.holds(each.rule.later, later_letters)
}

pub spec fn joined(start: [u8], rest: [u8]?) -> [u8]? { start + try rest }

// ---- How it keeps the rules, for claims ----

// Each letter has its own rules, in the table's order.
spec fn is_grouped(by_letter: Map<Char, LetterRules>, rules: [Rule]) -> Bool {
  every letter: Char {
    expected = rules.filter(rule => rule.letter == letter)
    if by_letter.get(letter) is some(own) {
      expected.size > 0 and identical(own.all.map(each => each.rule), expected)
    } else {
      expected.size == 0
    }
  }
}

// Each rule has the number of its own look.
spec fn are_numbered(
  by_letter: Map<Char, LetterRules>,
  earlier_looks: [Look],
  later_looks: [Look],
) -> Bool {
  every _, own in by_letter {
    every each in own.all {
      is_number_of(each.rule.earlier, each.earlier_number, earlier_looks)
        and is_number_of(each.rule.later, each.later_number, later_looks)
    }
  }
}

spec fn is_number_of(look: Look?, number: Size?, all: [Look]) -> Bool {
  if number is some(at) { at < all.size and look == all[at] } else { look is none }
}

spec fn is_indexed(all_pieces: Pieces, by_letter: Map<Char, LetterRules>) -> Bool {
  every letter, own in by_letter {
    every each in own.all {
      every mark in each.rule.marks { all_pieces.has(each.piece, letter, mark) }
    }
  }
}
