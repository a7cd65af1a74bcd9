// Compiles rules into a machine that reads a word one character at a time, and writes its key.

import ./rules { Position, Rule, Rules, Setting, first_shape, key_for, written }

part proofs/shaping

// Why a word has no key.
pub type BadWord =
  | empty
  | not_utf8
  // The table has neither a rule for this character nor a mark by it.
  | unknown_character(Char)
  // This mark begins the word, or follows another mark.
  | stray_mark(Char)
  | no_rule(Setting)

BadWord is Shown {
  fn text(self) -> Text {
    match self {
      :empty => "the word is empty"
      :not_utf8 => "the word isn't UTF-8"
      :unknown_character(char) => "the table has no rule for {code_of(char)}"
      :stray_mark(mark) => "the mark {code_of(mark)} doesn't follow a letter"
      :no_rule(Setting { letter, mark, position, previous, next }) => {
        var text = "no rule fits {code_of(letter)} at {position.name}"
        for (word, char) in [("after", previous), ("before", next), ("with", mark)] {
          if char is some(known) { text.add(" {word} {code_of(known)}") }
        }

        text
      }
    }
  }
}

// Messages give a character's code, since it may be invisible or look just like another.
fn code_of(char: Char) -> Text { "U+{Int(char).hex(4).upper_ascii()}" }

pub type Shaper {
  pub readonly rules: ProofOnly<Rules>,
  marks: List<Char>,
  separators: List<Char>,
  by_letter: Map<Char, List<Compiled>>,
  // The letters that can begin with each shape. Those that can be invisible are under "".
  by_first_shape: Map<List<u8>, List<Char>>,
}
  claim @marks == @rules.marks and @separators == @rules.separators
  claim is_grouped(@by_letter, @rules.in_order)
  claim is_indexed(@by_first_shape, @by_letter)

// A rule, and the piece of a key that it writes.
type Compiled { rule: Rule, piece: Text }
  claim @piece.bytes == written(@rule.shapes)

// The last letter that was read. Its shapes aren't known until the next letter is, or the word
// ends.
pub data Pending { previous: Char?, letter: Char, mark: Char? }

// What reading one character adds to the key, and the state that it leads to.
pub data Step { piece: Str, pending: Pending }

pub fn Shaper.new(rules: Rules) -> Shaper {
  claim identical(result.rules, rules)

  var by_letter = Map<Char, List<Compiled>>(), by_first_shape = Map<List<u8>, List<Char>>()
  for at, rule in rules.in_order {
    invariant is_grouped(by_letter, rules.in_order[..at])
    invariant is_indexed(by_first_shape, by_letter)

    piece = key_for(rule.shapes)
    by_first_shape.get_or_insert(first_shape(piece), []).push_unique(rule.letter)
    by_letter.get_or_insert(rule.letter, []).push(Compiled { rule, piece })
  }

  Shaper {
    rules: proof_only(rules),
    marks: rules.marks,
    separators: rules.separators,
    by_letter,
    by_first_shape,
  }
}

pub fn Shaper.key(self, word: [Char]) -> Text fails BadWord {
  claim succeeds == (@rules.shapes_of(word) is not none)
  claim if succeeds {
    @rules.shapes_of(word) is some(shapes) and result.bytes == written(shapes)
  }

  proof machine_follows_rules(self, word)
  var key = "", pending: Pending? = none
  for at, char in word {
    invariant @key_from(none, word) == joined(key, @key_from(pending, word[at..]))

    step = @step(pending, char)
    key.add(step.piece)
    pending = step.pending
  }

  key.add(@finish(pending))
  key
}

// Reads one character. Nothing is pending at the start of a word.
pub fn Shaper.step(self, pending: Pending?, char: Char) -> Step fails BadWord {
  claim never panics

  if @marks.has(char) {
    last = pending else fail :stray_mark(char)
    if last.mark is not none { fail :stray_mark(char) }
    return Step { piece: "", pending: Pending { ..last, mark: char } }
  }

  if not @by_letter.has(char) { fail :unknown_character(char) }
  piece = if pending is some(last) { @piece_for(last, char) } else { "" }
  Step { piece, pending: Pending { previous: pending?.letter, letter: char, mark: none } }
}

// Ends a word, and returns the last piece of its key.
pub fn Shaper.finish(self, pending: Pending?) -> Str fails BadWord {
  claim never panics

  last = pending else fail :empty
  @piece_for(last, none)
}

// Returns the characters that are worth trying next, if the rest of the key has to be `rest`.
// They're in code point order, and some may lead nowhere.
pub fn Shaper.candidates(self, pending: Pending?, rest: [u8]) -> List<Char> {
  claim every i in 0..result.size {
    every j in 0..i { result[j] < result[i] }
  }

  claim every word: List<Char> {
    if word.size > 0 and @key_from(pending, word) == rest { result.has(word[0]) }
  } by {
    next_is_candidate(self, pending, word, rest)
  }

  var chars = List<Char>()
  if pending is some(last) {
    for at, each in @rules_for(last.letter) {
      invariant every char: Char {
        if any done in @rules_for(last.letter)[..at] { @suggests(done, last, rest, char) } {
          chars.has(char)
        }
      }

      after = rest.strip_prefix(each.piece) else continue
      if last.mark is none { chars.append(each.rule.marks.filter_map(mark => mark)) }
      if each.rule.marks.has(last.mark) { @add_first_letters(edit chars, after) }
    }
  } else {
    @add_first_letters(edit chars, rest)
  }

  chars.sort()
  chars.dedup()
  chars
}

// Adds the letters that a word with this key might begin with.
fn Shaper.add_first_letters(self, edit chars: List<Char>, key: [u8]) {
  claim every char: Char {
    chars.has(char) == ((old chars).has(char) or @may_begin(key, char))
  }

  if @by_first_shape.get(first_shape(key)) is some(letters) { chars.extend(letters) }
  if @by_first_shape.get("") is some(invisible) { chars.extend(invisible) }
}

fn Shaper.piece_for(self, pending: Pending, next: Char?) -> Str fails BadWord {
  spec deciding = @rules.deciding_rule(pending.previous, pending.letter, pending.mark, next)

  claim succeeds == (deciding is not none)
  claim if succeeds {
    deciding is some(rule) and result.bytes == written(rule.shapes)
  }

  Pending { previous, letter, mark } = pending
  position = position_of(@are_joined(previous, letter), @are_joined(letter, next))
  setting = Setting { letter, mark, position, previous, next }
  found = @rules_for(letter).first_where(each => each.rule.applies_to(setting))
    else fail :no_rule(setting)

  found.piece
}

fn Shaper.rules_for(self, letter: Char) -> [Compiled] {
  if @by_letter.get(letter) is some(compiled) { compiled } else { [] }
}

fn Shaper.are_joined(self, first: Char?, second: Char?) -> Bool {
  first is some(a) and second is some(b) and not @separators.has(a) and not @separators.has(b)
}

table position_of(joins_previous: Bool, joins_next: Bool) -> Position {
  false | false => :isolated
  false | true  => :initial
  true  | true  => :medial
  true  | false => :final
}

// What the machine writes if it goes on from `pending` to read `rest`, or none if it fails.
pub spec fn Shaper.key_from(self, pending: Pending?, rest: [Char]) -> [u8]? {
  if rest.size == 0 {
    piece = @finish(pending) catch _ { return none }
    return piece.bytes
  }

  step = @step(pending, rest[0]) catch _ { return none }
  joined(step.piece, @key_from(step.pending, rest[1..]))
}

// Says whether the machine could be in this state, which holds only the table's own characters.
pub spec fn Shaper.can_hold(self, pending: Pending?) -> Bool {
  if pending is some(last) {
    @by_letter.has(last.letter)
      and or_none(@letters()).has(last.previous)
      and or_none(@marks).has(last.mark)
  } else {
    true
  }
}

// Lists those states. How many there are depends on the table, and not on the word.
pub spec fn Shaper.all_pending(self) -> [Pending?] {
  [none] + @letters().flat_map(letter => {
    or_none(@letters()).flat_map(previous => with_marks(previous, letter, or_none(@marks)))
  })
}

spec fn with_marks(previous: Char?, letter: Char, marks: [Char?]) -> [Pending?] {
  marks.map(mark => some(Pending { previous, letter, mark }))
}

spec fn Shaper.letters(self) -> [Char] { @by_letter.entry_list().map(entry => entry.key) }

spec fn or_none(chars: [Char]) -> [Char?] { [none] + chars.map(char => some(char)) }

pub spec fn joined(start: [u8], rest: [u8]?) -> [u8]? { start + try rest }

// Each letter has its own rules, in the table's order.
spec fn is_grouped(by_letter: Map<Char, List<Compiled>>, rules: [Rule]) -> Bool {
  every letter: Char {
    own = rules.filter(rule => rule.letter == letter)
    if by_letter.get(letter) is some(compiled) {
      identical(compiled.map(each => each.rule), own)
    } else {
      own.size == 0
    }
  }
}

spec fn is_indexed(
  by_first_shape: Map<List<u8>, List<Char>>,
  by_letter: Map<Char, List<Compiled>>,
) -> Bool {
  every letter, compiled in by_letter {
    every each in compiled { is_listed(by_first_shape, first_shape(each.piece), letter) }
  }
}

spec fn is_listed(by_first_shape: Map<List<u8>, List<Char>>, shape: [u8], letter: Char) -> Bool {
  by_first_shape.get(shape) is some(letters) and letters.has(letter)
}
