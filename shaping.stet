// Compiles rules into a machine that reads a word one character at a time, and writes its key.
//
// Given a whole word, it knows what each `later` look finds. A search only has the word's
// beginning, so there it takes a step for each answer that might change a letter's shapes.

import ./letter_rules { Compiled, LetterRules }
import ./looking { Looks }
import ./numbering { Numbering }
import ./pieces { Pieces }
import ./rules { Look, Position, Rule, Rules, Setting, without, written }
import ./bad_word

part proofs/shaping

pub type Shaper {
  pub readonly rules: ProofOnly<Rules>,
  marks: List<Char>,
  separators: List<Char>,
  by_letter: Map<Char, LetterRules>,
  pieces: Pieces,
  pub readonly earlier: Looks,
  pub readonly later: Looks,
}
  claim @marks == @rules.marks and @separators == @rules.separators
  claim is_grouped(@by_letter, @rules.tried())
  claim is_indexed(@pieces, @by_letter)
  claim are_numbered(@by_letter, @earlier.all, @later.all)

// The last letter that was read. Its shapes aren't known until the next letter is, or the word
// ends.
pub data Pending { previous: Char?, letter: Char, mark: Char? }

// All that the machine keeps of what it has read. Nothing is pending at the start of a word.
pub data Progress {
  pending: Pending?,
  // What each `earlier` look finds from the pending letter.
  earlier: List<Bool>,
  // What each `later` look has to find in the rest of the word, if a piece so far relied on that.
  promises: List<Bool?>,
}

// How many bytes reading one character adds to the key, and the state that it leads to.
pub data Step { length: Size, progress: Progress }

pub fn Shaper.new(take rules: Rules) -> Shaper {
  claim identical(result.rules, old rules)

  spec given = rules
  rules.in_order.append(rules.fallbacks())

  var by_letter = Map<Char, LetterRules>(), all_pieces = Pieces()
  var earlier = Numbering<Look>(), later = Numbering<Look>()
  for at, rule in rules.in_order {
    invariant is_grouped(by_letter, rules.in_order[..at])
    invariant is_indexed(all_pieces, by_letter)
    invariant are_numbered(by_letter, earlier.all, later.all)

    earlier_number: Size? = if rule.earlier is some(look) { earlier.number_of(look) } else { none }
    later_number: Size? = if rule.later is some(look) { later.number_of(look) } else { none }
    compiled = Compiled(rule, earlier_number, later_number)
    letter = compiled.rule.letter
    all_pieces.add(compiled.piece, letter, compiled.rule.marks)
    by_letter.get_or_insert(letter, LetterRules()).add(compiled)
  }

  Shaper {
    rules: proof_only(given),
    marks: rules.marks,
    separators: rules.separators,
    by_letter,
    pieces: all_pieces,
    earlier: Looks { all: earlier.all },
    later: Looks { all: later.all },
  }
}

pub fn Shaper.key(self, word: [Char]) -> Text fails bad_word.BadWord {
  claim succeeds == (@rules.shapes_of(word) is not none)
  claim if succeeds {
    @rules.shapes_of(word) is some(shapes) and result.bytes == written(shapes)
  }

  claim if @rules.first_unknown(word) is some(char) {
    fails bad_word.BadWord.unknown_character(char)
  }

  prove every char in word {
    @by_letter.has(char) == @rules.in_order.any(rule => rule.letter == char)
  }

  @write_key(word) catch failure {
    // An unknown character stops a look, and so may be why a letter before it has no rule.
    unknown = word.first_where(char => not @marks.has(char) and not @by_letter.has(char))
    fail if unknown is some(char) { bad_word.BadWord.unknown_character(char) } else { failure }
  }
}

// Fails at the first character that it can't read, or letter that it can't shape.
fn Shaper.write_key(self, word: [Char]) -> Text fails bad_word.BadWord {
  claim key_of(@rules.shapes_of(word)) == if succeeds { some(result.bytes) } else { none }
  claim if succeeds {
    every char in word { @marks.has(char) or @by_letter.has(char) }
  }

  proof machine_follows_rules(self, word)
  var key = "", pending: Pending? = none
  var earlier = @earlier.at_edge(), later = @later.found_in(word, @marks)
  for at, char in word {
    invariant earlier.size == @earlier.all.size
    invariant if pending is some(last) { @by_letter.has(last.letter) }
    invariant later == @later.findings(without(@marks, word[at..]))
    invariant @key_after(none, @earlier.findings([]), word)
      == joined(key, @key_after(pending, earlier, word[at..]))

    next = @read(pending, char)
    if next.mark is none {
      if pending is some(last) {
        key.add(@piece_for(last, char, earlier, later))
        @earlier.add_nearest(edit earlier, last.letter)
      }

      @later.drop_nearest(edit later, char, word[at + 1..], @marks)
    }

    pending = next
  }

  last = pending else fail :empty
  key.add(@piece_for(last, none, earlier, later))
  key
}

// Returns the letter that's pending once this character is read.
fn Shaper.read(self, pending: Pending?, char: Char) -> Pending fails bad_word.BadWord {
  claim never panics

  if @marks.has(char) {
    last = pending else fail :stray_mark(char)
    if last.mark is not none { fail :stray_mark(char) }
    return Pending { ..last, mark: char }
  }

  if not @by_letter.has(char) { fail :unknown_character(char) }
  Pending { previous: pending?.letter, letter: char, mark: none }
}

pub fn Shaper.start(self) -> Progress {
  claim @can_hold(result)
  claim every word: List<Char> {
    @key_from(result, word) == @key_after(none, @earlier.findings([]), word)
  }

  Progress {
    pending: none,
    earlier: @earlier.at_edge(),
    promises: List.filled(@later.all.size, none),
  }
}

// Replaces `steps` with each way to read one character that writes a beginning of `rest`.
//
// A rule with a `later` look wins if that's promised to hold, and the rules below it can only win
// if it's promised not to. So however the word goes on, it keeps the promises of at most one step.
pub fn Shaper.find_steps(self, edit steps: List<Step>, from: Progress, char: Char, rest: [u8]) {
  proved require @can_hold(from)

  claim @are_steps(steps, from, char, rest)
  claim every word: List<Char> {
    if @key_from(from, [char] + word) == rest { @one_goes_on(steps, word) }
  }

  steps.clear()
  next = @read(from.pending, char) catch _ { return }
  if next.mark is not none {
    steps.push(Step { length: 0, progress: Progress { ..from, pending: next } })
    return
  }

  last = from.pending else {
    proof first_letter_writes_nothing(self, from, next)
    @add_step(edit steps, from, next, "", from.promises, rest)
    return
  }

  setting = @setting_of(last, char)
  own = @by_letter[last.letter]
  var promises = copy from.promises, tried: Size = 0
  while own.find(setting, tried) is some(at) {
    invariant promises.size == @later.all.size and @are_steps(steps, from, char, rest)

    // The promises are kept by just those words that no rule so far fits.
    invariant @rule_out(promises, from, last, char, tried)

    // Every other word has its step.
    invariant every word: List<Char> {
      if @key_from(from, [char] + word) == rest and not @keeps(char, word, promises) {
        @one_goes_on(steps, word)
      }
    }

    decreases own.all.size - tried

    proof rule_is_tried(self, from, last, next, at, promises)
    each = own.all[at]
    tried = at + 1
    if not is_found(each.earlier, from.earlier) { continue }

    if each.later is some(number) and promises[number] != true {
      if promises[number] == false { continue }
      promises[number] = true
      @add_step(edit steps, from, next, each.piece, promises, rest)
      promises[number] = false
    } else {
      @add_step(edit steps, from, next, each.piece, promises, rest)
      return
    }
  }

  prove every word: List<Char> {
    if @keeps(char, word, promises) { @key_from(from, [char] + word) is none }
  } by {
    letter_is_read(self, from, next, word)
  }
}

// Adds the step to the letter `next`, if `rest` begins with its piece and it breaks no promise.
fn Shaper.add_step(
  self,
  edit steps: List<Step>,
  from: Progress,
  next: Pending,
  piece: Str,
  promises: [Bool?],
  rest: [u8],
) {
  proved require @can_hold(from) and @can_be_pending(next) and promises.size == @later.all.size
  proved require @writes(from, next, piece, promises) and @are_steps(steps, from, next.letter, rest)

  claim (old steps).is_prefix_of(steps) and @are_steps(steps, from, next.letter, rest)
  claim every word: List<Char> {
    if @keeps(next.letter, word, promises) and @key_from(from, [next.letter] + word) == rest {
      @one_goes_on(steps, word)
    }
  }

  if not rest.starts_with(piece) { return }
  var progress = Progress { pending: next, earlier: from.earlier, promises }
  if not @later.settle(edit progress.promises, next.letter) { return }
  if from.pending is some(last) { @earlier.add_nearest(edit progress.earlier, last.letter) }
  steps.push(Step { length: piece.size, progress })
}

// Says whether ending the word here writes exactly `rest`.
pub fn Shaper.ends_with(self, progress: Progress, rest: [u8]) -> Bool {
  proved require @can_hold(progress)

  claim result == (@key_from(progress, []) == rest)

  last = progress.pending else return false
  if not @later.may_end(progress.promises) { return false }
  piece = @piece_for(last, none, progress.earlier, @later.at_edge()) catch _ { return false }
  piece.bytes == rest
}

// Returns the characters that are worth trying next, if the rest of the key has to be `rest`.
// They're in code point order, and some may lead nowhere.
pub fn Shaper.candidates(self, progress: Progress, rest: [u8]) -> List<Char> {
  claim every i in 0..result.size {
    every j in 0..i { result[j] < result[i] }
  }

  claim every word: List<Char> {
    if word.size > 0 and @key_from(progress, word) == rest { result.has(word[0]) }
  } by {
    next_is_candidate(self, progress.pending, progress.earlier, word, rest)
  }

  var chars = List<Char>()
  if progress.pending is some(last) {
    @pieces.add_followers(edit chars, rest, last.letter, last.mark)
  } else {
    @pieces.add_first_letters(edit chars, rest)
  }

  chars.sort()
  chars.dedup()
  chars
}

fn Shaper.piece_for(self, pending: Pending, next: Char?, earlier: [Bool], later: [Bool]) -> Str
    fails bad_word.BadWord {
  proved require @by_letter.has(pending.letter)
  proved require earlier.size == @earlier.all.size and later.size == @later.all.size

  claim every letters: List<Char> {
    if letters.first() == next and later == @later.findings(letters) {
      @piece_of(pending, earlier, letters) == if succeeds { some(result.bytes) } else { none }
    }
  }

  setting = @setting_of(pending, next)
  own = @by_letter[pending.letter]
  var tried: Size = 0
  while own.find(setting, tried) is some(at) {
    invariant every number in 0..tried {
      not (own.fits(number, setting)
        and is_found(own.all[number].earlier, earlier)
        and is_found(own.all[number].later, later))
    }

    decreases own.all.size - tried

    each = own.all[at]
    if is_found(each.earlier, earlier) and is_found(each.later, later) { return each.piece }
    tried = at + 1
  }

  fail :no_rule(setting)
}

// A rule that has no look needs nothing to be found.
fn is_found(look: Size?, found: [Bool]) -> Bool {
  proved require if look is some(number) { number < found.size }

  if look is some(number) { found[number] } else { true }
}

fn Shaper.setting_of(self, pending: Pending, next: Char?) -> Setting {
  Pending { previous, letter, mark } = pending
  position = position_of(@are_joined(previous, letter), @are_joined(letter, next))
  Setting { letter, mark, position, previous, next }
}

fn Shaper.are_joined(self, first: Char?, second: Char?) -> Bool {
  first is some(a) and second is some(b) and not @separators.has(a) and not @separators.has(b)
}

table position_of(joins_previous: Bool, joins_next: Bool) -> Position {
  false | false => :isolated
  false | true  => :initial
  true  | true  => :medial
  true  | false => :final
}

// What the machine writes if it goes on from here to read `rest`, or none if it fails or that
// breaks a promise.
pub spec fn Shaper.key_from(self, progress: Progress, rest: [Char]) -> [u8]? {
  if not @later.are_kept(progress.promises, without(@marks, rest)) { return none }
  @key_after(progress.pending, progress.earlier, rest)
}

// The step writes a beginning of `rest`, and so does the machine for any word that goes on from it.
pub spec fn Shaper.is_step(self, step: Step, from: Progress, char: Char, rest: [u8]) -> Bool {
  @can_hold(step.progress) and step.length <= rest.size and every word: List<Char> {
    if @key_from(step.progress, word) is some(key) {
      @key_from(from, [char] + word) == rest[..step.length] + key
    } else {
      true
    }
  }
}

pub spec fn Shaper.are_steps(self, steps: [Step], from: Progress, char: Char, rest: [u8]) -> Bool {
  every step in steps { @is_step(step, from, char, rest) }
}

pub spec fn Shaper.one_goes_on(self, steps: [Step], word: [Char]) -> Bool {
  any step in steps { @key_from(step.progress, word) is not none }
}

spec fn Shaper.key_after(self, pending: Pending?, earlier: [Bool], rest: [Char]) -> [u8]? {
  decreases rest.size

  if rest.size == 0 { return @piece_of(try pending, earlier, []) }
  next = @read(pending, rest[0]) catch _ { return none }
  if pending is some(last) and next.mark is none {
    piece = try @piece_of(last, earlier, without(@marks, rest))
    joined(piece, @key_after(next, @earlier.with_nearest(earlier, last.letter), rest[1..]))
  } else {
    @key_after(next, earlier, rest[1..])
  }
}

spec fn Shaper.rules_for(self, letter: Char) -> [Compiled] {
  if @by_letter.get(letter) is some(own) { own.all } else { [] }
}

spec fn Shaper.piece_of(self, pending: Pending, earlier: [Bool], later: [Char]) -> [u8]? {
  found = try @rules_for(pending.letter).first_where(each => @fits(each, pending, earlier, later))
  found.piece.bytes
}

spec fn Shaper.fits(
  self,
  each: Compiled,
  pending: Pending,
  earlier: [Bool],
  later: [Char],
) -> Bool {
  each.rule.fits_setting(@setting_of(pending, later.first()))
    and (if each.earlier is some(number) { earlier.get(number) == true } else { true })
    and rules.holds(each.rule.later, later)
}

// Says whether the machine could be in this state, which holds only the table's own characters, and
// a finding or a promise for each of its looks.
pub spec fn Shaper.can_hold(self, progress: Progress) -> Bool {
  progress.earlier.size == @earlier.all.size
    and progress.promises.size == @later.all.size
    and if progress.pending is some(last) { @can_be_pending(last) } else { true }
}

spec fn Shaper.can_be_pending(self, pending: Pending) -> Bool {
  @by_letter.has(pending.letter)
    and or_none(@letters()).has(pending.previous)
    and or_none(@marks).has(pending.mark)
}

pub spec fn Shaper.letters(self) -> [Char] { @by_letter.entry_list().map(entry => entry.key) }

pub spec fn or_none(chars: [Char]) -> [Char?] { [none] + chars.map(char => some(char)) }

pub spec fn joined(start: [u8], rest: [u8]?) -> [u8]? { start + try rest }

// Each letter has its own rules, in the table's order.
spec fn is_grouped(by_letter: Map<Char, LetterRules>, rules: [Rule]) -> Bool {
  every letter: Char {
    own = rules.filter(rule => rule.letter == letter)
    if by_letter.get(letter) is some(compiled) {
      own.size > 0 and identical(compiled.all.map(each => each.rule), own)
    } else {
      own.size == 0
    }
  }
}

// Each rule has the number of its own look.
spec fn are_numbered(by_letter: Map<Char, LetterRules>, earlier: [Look], later: [Look]) -> Bool {
  every _, compiled in by_letter {
    every each in compiled.all {
      is_number_of(each.rule.earlier, each.earlier, earlier)
        and is_number_of(each.rule.later, each.later, later)
    }
  }
}

spec fn is_number_of(look: Look?, number: Size?, all: [Look]) -> Bool {
  if number is some(at) { at < all.size and look == all[at] } else { look is none }
}

spec fn is_indexed(all_pieces: Pieces, by_letter: Map<Char, LetterRules>) -> Bool {
  every letter, compiled in by_letter {
    every each in compiled.all {
      every mark in each.rule.marks { all_pieces.has(each.piece, letter, mark) }
    }
  }
}
