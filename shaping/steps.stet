// Runs the machine one step at a time, for the search in reversing.stet.
//
// A search only has a word's beginning, and can't know what a `later` look finds. So it takes a
// step for each answer that might change a letter's shapes.

part of shaping

// All that the machine keeps of what it has read. Nothing is pending at the start of a word.
pub data Progress {
  pending: Pending?,
  // What each `earlier` look finds from the pending letter.
  found_earlier: List<Bool>,
  // What each `later` look has to find in the rest of the word, if a piece so far relied on that.
  promises: List<Bool?>,
}

// How many bytes reading one character adds to the key, and the state that it leads to.
pub data Step { length: Size, progress: Progress }

pub fn Shaper.start(self) -> Progress {
  claim @can_hold(result)
  claim every word: List<Char> {
    @key_from(result, word) == @key_after(none, @earlier_looks.findings([]), word)
  }

  Progress {
    pending: none,
    found_earlier: @earlier_looks.at_edge(),
    promises: List.filled(@later_looks.all.size, none),
  }
}

// Returns the characters that are worth trying next, if the rest of the key has to be `key_left`.
// They're in code point order, and some may lead nowhere.
pub fn Shaper.candidates(self, progress: Progress, key_left: [u8]) -> List<Char> {
  claim every i in 0..result.size {
    every j in 0..i { result[j] < result[i] }
  }

  claim every word: List<Char> {
    if word.size > 0 and @key_from(progress, word) == key_left { result.has(word[0]) }
  } by {
    next_is_candidate(self, progress.pending, progress.found_earlier, word, key_left)
  }

  var chars = List<Char>()
  if progress.pending is some(last) {
    @pieces.add_followers(edit chars, key_left, last.letter, last.mark)
  } else {
    @pieces.add_first_letters(edit chars, key_left)
  }

  chars.sort()
  chars.dedup()
  chars
}

// Replaces `steps` with each way to read one character that writes a beginning of `key_left`.
//
// A rule with a `later` look wins if that's promised to hold, and the rules below it can only win
// if it's promised not to. So however the word goes on, it keeps the promises of at most one step.
pub fn Shaper.find_steps(self, edit steps: List<Step>, from: Progress, char: Char, key_left: [u8]) {
  proved require @can_hold(from)

  claim @are_steps(steps, from, char, key_left)
  claim every word: List<Char> {
    if @key_from(from, [char] + word) == key_left { @one_goes_on(steps, word) }
  }

  steps.clear()
  if not @knows(char) { return }
  next = @read(from.pending, char) catch _ { return }
  if next.mark is not none {
    steps.push(Step { length: 0, progress: Progress { ..from, pending: next } })
    return
  }

  last = from.pending else {
    proof first_letter_writes_nothing(self, from, next)
    @add_step(edit steps, from, next, "", from.promises, key_left)
    return
  }

  setting = @setting_of(last, char)
  own = @by_letter[last.letter]
  var promises = copy from.promises, tried: Size = 0
  while own.find(setting, tried) is some(at) {
    invariant promises.size == @later_looks.all.size and @are_steps(steps, from, char, key_left)

    // The promises are kept by just those words that no rule so far fits.
    invariant @rule_out(promises, from, last, char, tried)

    // Every other word has its step.
    invariant every word: List<Char> {
      if @key_from(from, [char] + word) == key_left and not @keeps(char, word, promises) {
        @one_goes_on(steps, word)
      }
    }

    decreases own.all.size - tried

    proof rule_is_tried(self, from, last, next, at, promises)
    each = own.all[at]
    tried = at + 1
    if not is_found(each.earlier_number, from.found_earlier) { continue }

    if each.later_number is some(number) and promises[number] != true {
      if promises[number] == false { continue }
      promises[number] = true
      @add_step(edit steps, from, next, each.piece, promises, key_left)
      promises[number] = false
    } else {
      @add_step(edit steps, from, next, each.piece, promises, key_left)
      return
    }
  }

  prove every word: List<Char> {
    if @keeps(char, word, promises) { @key_from(from, [char] + word) is none }
  } by {
    letter_is_read(self, from, next, word)
  }
}

// Adds the step to the letter `next`, if `key_left` begins with its piece and it breaks no promise.
fn Shaper.add_step(
  self,
  edit steps: List<Step>,
  from: Progress,
  next: Pending,
  piece: Str,
  promises: [Bool?],
  key_left: [u8],
) {
  proved require @can_hold(from)
    and @can_be_pending(next)
    and promises.size == @later_looks.all.size
  proved require @writes(from, next, piece, promises)
    and @are_steps(steps, from, next.letter, key_left)

  claim (old steps).is_prefix_of(steps) and @are_steps(steps, from, next.letter, key_left)
  claim every word: List<Char> {
    if @keeps(next.letter, word, promises) and @key_from(from, [next.letter] + word) == key_left {
      @one_goes_on(steps, word)
    }
  }

  if not key_left.starts_with(piece) { return }
  var progress = Progress { pending: next, found_earlier: from.found_earlier, promises }
  if not @later_looks.settle(edit progress.promises, next.letter) { return }
  if from.pending is some(last) {
    @earlier_looks.add_nearest(edit progress.found_earlier, last.letter)
  }

  steps.push(Step { length: piece.size, progress })
}

// Says whether ending the word here writes exactly `key_left`.
pub fn Shaper.ends_with(self, progress: Progress, key_left: [u8]) -> Bool {
  proved require @can_hold(progress)

  claim result == (@key_from(progress, []) == key_left)

  last = progress.pending else return false
  if not @later_looks.may_end(progress.promises) { return false }
  piece = @piece_for(last, none, progress.found_earlier, @later_looks.at_edge()) catch _ {
    return false
  }

  piece.bytes == key_left
}

// ---- What a step means, for claims ----

// What the machine writes if it goes on from here to read `word`, or none if it fails or that
// breaks a promise.
pub spec fn Shaper.key_from(self, progress: Progress, word: [Char]) -> [u8]? {
  if not @later_looks.are_kept(progress.promises, without(@marks, word)) { return none }
  @key_after(progress.pending, progress.found_earlier, word)
}

// The step writes a beginning of `key_left`, and so does the machine for any word that goes on from
// it.
pub spec fn Shaper.is_step(self, step: Step, from: Progress, char: Char, key_left: [u8]) -> Bool {
  @can_hold(step.progress) and step.length <= key_left.size and every word: List<Char> {
    if @key_from(step.progress, word) is some(key) {
      @key_from(from, [char] + word) == key_left[..step.length] + key
    } else {
      true
    }
  }
}

pub spec fn Shaper.are_steps(
  self,
  steps: [Step],
  from: Progress,
  char: Char,
  key_left: [u8],
) -> Bool {
  every step in steps { @is_step(step, from, char, key_left) }
}

pub spec fn Shaper.one_goes_on(self, steps: [Step], word: [Char]) -> Bool {
  any step in steps { @key_from(step.progress, word) is not none }
}

// Says whether the machine could be in this state, which holds only the table's own characters, and
// a finding or a promise for each of its looks.
pub spec fn Shaper.can_hold(self, progress: Progress) -> Bool {
  progress.found_earlier.size == @earlier_looks.all.size
    and progress.promises.size == @later_looks.all.size
    and if progress.pending is some(last) { @can_be_pending(last) } else { true }
}

spec fn Shaper.can_be_pending(self, pending: Pending) -> Bool {
  @by_letter.has(pending.letter)
    and or_none(@letters()).has(pending.previous)
    and or_none(@marks).has(pending.mark)
}

pub spec fn Shaper.letters(self) -> [Char] { @by_letter.entry_list().map(entry => entry.key) }

pub spec fn or_none(chars: [Char]) -> [Char?] { [none] + chars.map(char => some(char)) }
