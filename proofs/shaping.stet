part of shaping

// Reading a word one character at a time writes the key of the shapes that the rules give it.
pub proof fn machine_follows_rules(shaper: Shaper, word: [Char]) {
  claim shaper.key_after(none, shaper.earlier_looks.findings([]), word)
    == key_of(shaper.rules.shapes_of(word))

  if word.size > 0 and not shaper.marks.has(word[0]) {
    pending = Pending { previous: none, letter: word[0], mark: none }
    pending_follows_rules(shaper, pending, [], word[1..])
  }
}

spec fn key_of(shapes: List<rules.Shape>?) -> [u8]? { written(try shapes) }

spec fn typed(pending: Pending) -> [Char] {
  if pending.mark is some(mark) { [pending.letter, mark] } else { [pending.letter] }
}

proof fn pending_follows_rules(shaper: Shaper, pending: Pending, before: [Char], rest: [Char]) {
  require not shaper.marks.has(pending.letter) and pending.previous == before.first()
  require if pending.mark is some(mark) { shaper.marks.has(mark) }
  decreases rest.size

  claim shaper.key_after(pending, shaper.earlier_looks.findings(before), rest)
    == key_of(shaper.rules.shapes_after(before, typed(pending) + rest))

  word = typed(pending) + rest
  behind = [pending.letter] + before
  piece_follows_rules(shaper, pending, before, without(shaper.marks, rest))
  looking.nearest_is_added(shaper.earlier_looks, pending.letter, before)
  if rest.size == 0 { return }
  char = rest[0]
  if not shaper.marks.has(char) {
    next = Pending { previous: pending.letter, letter: char, mark: none }
    pending_follows_rules(shaper, next, behind, rest[1..])
    prove typed(next) + rest[1..] == rest
    prove word[typed(pending).size..] == rest
    if not shaper.by_letter.has(char) { unknown_has_no_shapes(shaper, behind, rest) }
  } else if pending.mark is none {
    marked = Pending { ..pending, mark: char }
    pending_follows_rules(shaper, marked, before, rest[1..])
    prove typed(marked) + rest[1..] == word
  } else {
    prove word[2..] == rest
    prove shaper.rules.shapes_after(behind, rest) is none
  }
}

proof fn piece_follows_rules(shaper: Shaper, pending: Pending, before: [Char], after: [Char]) {
  require pending.previous == before.first()

  claim shaper.piece_of(pending, shaper.earlier_looks.findings(before), after)
    == if shaper.rules.deciding_rule(before, pending.letter, pending.mark, after) is some(rule) {
      some(written(rule.shapes))
    } else {
      none
    }

  context = rules.Context {
    setting: shaper.setting_of(pending, after.first()),
    earlier: before,
    later: after,
  }

  prove rules.shapes_in(shaper.rules.deciding_rule(before, pending.letter, pending.mark, after))
      == rules.shapes_in(rules.first_fit(shaper.rules.tried(), context)) by {
    rules.fallbacks_ignore_marks(shaper.rules, context)
  }

  prove every each in shaper.rules_for(pending.letter) {
    shaper.fits(each, pending, shaper.earlier_looks.findings(before), after)
      == each.rule.fits(context)
  }

  own_rules_are_enough(shaper.by_letter, shaper.rules.tried(), context)
}

proof fn own_rules_are_enough(
  by_letter: Map<Char, LetterRules>,
  tried: [Rule],
  context: rules.Context,
) {
  require is_grouped(by_letter, tried)

  claim identical(
    rules.first_fit(tried, context),
    (by_letter.get(context.setting.letter)?.all else []).first_where(
      each => each.rule.fits(context)
    )?.rule,
  )
}

proof fn unknown_has_no_shapes(shaper: Shaper, before: [Char], word: [Char]) {
  require word.size > 0 and not shaper.by_letter.has(word[0])

  claim shaper.rules.shapes_after(before, word) is none
}

// ---- Steps ----

// A word that goes on with `letter` and then `word` keeps the promises.
spec fn Shaper.keeps(self, letter: Char, word: [Char], promises: [Bool?]) -> Bool {
  @later_looks.are_kept(promises, [letter] + without(@marks, word))
}

// What the machine writes for `word`, once it has gone on to the letter `next`.
spec fn Shaper.key_beyond(self, from: Progress, next: Pending, word: [Char]) -> [u8]? {
  last = from.pending else return @key_after(next, from.found_earlier, word)
  @key_after(next, @earlier_looks.with_nearest(from.found_earlier, last.letter), word)
}

// Going on to `next` writes this piece in every word that keeps these promises.
spec fn Shaper.writes(self, from: Progress, next: Pending, piece: [u8], promises: [Bool?]) -> Bool {
  every word: List<Char> {
    if @keeps(next.letter, word, promises) {
      @key_from(from, [next.letter] + word) == joined(piece, @key_beyond(from, next, word))
    }
  }
}

// These add to the promises of `from` that none of the pending letter's first `count` rules fits.
spec fn Shaper.rule_out(
  self,
  promises: [Bool?],
  from: Progress,
  last: Pending,
  letter: Char,
  count: Int,
) -> Bool {
  every word: List<Char> {
    @keeps(letter, word, promises)
      == (@keeps(letter, word, from.promises) and every at, each in @rules_for(last.letter) {
        at >= count or not @fits(each, last, from.found_earlier, [letter] + without(@marks, word))
      })
  }
}

spec fn Shaper.is_next(self, from: Progress, next: Pending) -> Bool {
  not @marks.has(next.letter)
    and @by_letter.has(next.letter)
    and next.mark is none
    and next.previous == from.pending?.letter
}

proof fn letter_is_read(shaper: Shaper, from: Progress, next: Pending, word: [Char]) {
  require shaper.is_next(from, next)

  claim shaper.key_from(from, [next.letter] + word)
    == if not shaper.keeps(next.letter, word, from.promises) {
      none
    } else if from.pending is not some(last) {
      shaper.key_beyond(from, next, word)
    } else if shaper.piece_of(last, from.found_earlier, [next.letter] + without(shaper.marks, word))
        is some(piece) {
          joined(piece, shaper.key_beyond(from, next, word))
        } else {
          none
        }
}

proof fn first_letter_writes_nothing(shaper: Shaper, from: Progress, next: Pending) {
  require shaper.is_next(from, next) and from.pending is none

  claim shaper.writes(from, next, "", from.promises)
}

// Says what follows from each thing that can be promised of the rule at `at`.
proof fn rule_is_tried(
  shaper: Shaper,
  from: Progress,
  last: Pending,
  next: Pending,
  at: Int,
  promises: [Bool?],
) {
  require from.pending == last
    and shaper.is_next(from, next)
    and promises.size == shaper.later_looks.all.size
  require 0 <= at < shaper.rules_for(last.letter).size
  require shaper.rule_out(promises, from, last, next.letter, at)

  spec each = shaper.rules_for(last.letter)[at]
  spec is_open = each.rule.fits_setting(shaper.setting_of(last, next.letter))
    and (if each.earlier_number is some(number) {
      from.found_earlier.get(number) == true
    } else {
      true
    })

  claim if not is_open
      or each.later_number is some(number) and promises.get(number) == some(some(false)) {
    shaper.rule_out(promises, from, last, next.letter, at + 1)
  } else if each.later_number is some(look) and promises.get(look) is some(none) {
    shaper.writes(from, next, each.piece, promises.with_item_at(look, true))
      and shaper.rule_out(promises.with_item_at(look, false), from, last, next.letter, at + 1)
      and every word: List<Char> {
        shaper.keeps(next.letter, word, promises)
          == (shaper.keeps(next.letter, word, promises.with_item_at(look, true))
            or shaper.keeps(next.letter, word, promises.with_item_at(look, false)))
      }
  } else {
    shaper.writes(from, next, each.piece, promises)
  }

  prove is_number_of(each.rule.later, each.later_number, shaper.later_looks.all)
  prove every word: List<Char> {
    if shaper.keeps(next.letter, word, promises)
        and shaper.fits(
          each,
          last,
          from.found_earlier,
          [next.letter] + without(shaper.marks, word),
        ) {
      shaper.key_from(from, [next.letter] + word)
        == joined(each.piece, shaper.key_beyond(from, next, word))
    }
  }

  prove every word: List<Char> {
    shaper.fits(each, last, from.found_earlier, [next.letter] + without(shaper.marks, word))
      == (is_open and rules.holds(each.rule.later, [next.letter] + without(shaper.marks, word)))
  }
}

// ---- Candidates ----

proof fn next_is_candidate(
  shaper: Shaper,
  pending: Pending?,
  found_earlier: [Bool],
  word: [Char],
  key: [u8],
) {
  require word.size > 0 and shaper.key_after(pending, found_earlier, word) == key

  claim if pending is some(last) {
    shaper.pieces.may_follow(key, last.letter, last.mark, word[0])
  } else {
    shaper.pieces.may_begin(key, word[0])
  }

  if shaper.read(pending, word[0]) returns next {
    if shaper.marks.has(word[0]) {
      letter_may_begin(shaper, next, found_earlier, word[1..], key)
    } else if pending is some(last)
        and shaper.piece_of(last, found_earlier, without(shaper.marks, word)) is some(piece) {
      found = shaper.earlier_looks.with_nearest(found_earlier, last.letter)
      letter_may_begin(shaper, next, found, word[1..], key[piece.size..])
      pieces.piece_is_found(shaper.pieces, key, piece, last.letter, last.mark)
    } else {
      letter_may_begin(shaper, next, found_earlier, word[1..], key)
    }
  }
}

proof fn letter_may_begin(
  shaper: Shaper,
  pending: Pending,
  found_earlier: [Bool],
  word: [Char],
  key: [u8],
) {
  require shaper.key_after(pending, found_earlier, word) == key
  decreases word.size

  claim shaper.pieces.may_begin(key, pending.letter)
  claim if pending.mark is some(mark) { shaper.pieces.may_follow(key, pending.letter, none, mark) }

  if word.size > 0 and shaper.marks.has(word[0]) {
    letter_may_begin(shaper, Pending { ..pending, mark: word[0] }, found_earlier, word[1..], key)
  } else if shaper.piece_of(pending, found_earlier, without(shaper.marks, word)) is some(piece) {
    pieces.piece_is_found(shaper.pieces, key, piece, pending.letter, pending.mark)
  }
}
