// A search ends, because a table and a key allow only so many places.

part of reversing

// How many states the machine can hold.
spec fn state_count(shaper: Shaper) -> Int {
  all_pending(shaper).size * 2.power(shaper.earlier_looks.all.size)
    * 3.power(shaper.later_looks.all.size)
}

// Lists what those states can have pending. It depends on the table, and not on the word.
spec fn all_pending(shaper: Shaper) -> [Pending?] {
  [none] + shaper.letters().flat_map(letter => {
    or_none(shaper.letters())
      .flat_map(previous => with_marks(previous, letter, or_none(shaper.rules.marks)))
  })
}

spec fn with_marks(previous: Char?, letter: Char, marks: [Char?]) -> [Pending?] {
  marks.map(mark => some(Pending { previous, letter, mark }))
}

proof fn is_in_all_pending(shaper: Shaper, progress: Progress) {
  require shaper.can_hold(progress)

  claim all_pending(shaper).has(progress.pending)

  pending = progress.pending
  if pending is some(last) {
    prove shaper.letters().has(last.letter)
    prove with_marks(last.previous, last.letter, or_none(shaper.rules.marks)).has(pending)
    prove or_none(shaper.letters())
      .flat_map(previous => with_marks(previous, last.letter, or_none(shaper.rules.marks)))
      .has(pending)
  }
}

spec fn are_possible(places: [Place], shaper: Shaper, key: [u8]) -> Bool {
  every place in places {
    place.written <= key.size and shaper.can_hold(place.progress)
  }
}

proof fn are_few(places: Places, shaper: Shaper, key: [u8]) {
  require are_possible(places.all, shaper, key)

  claim places.all.size <= (key.size + 1) * state_count(shaper)

  findings = lists_of([false, true], shaper.earlier_looks.all.size)
  promises = lists_of([none, some(false), some(true)], shaper.later_looks.all.size)
  states = pairs(pairs(all_pending(shaper), findings), promises)
  prove every place in places.all { states.has(parts_of(place.progress)) } by {
    is_in_all_pending(shaper, place.progress)
    is_in_lists([false, true], place.progress.found_earlier)
    is_in_lists([none, some(false), some(true)], place.progress.promises)
  }

  possible = pairs(range_list(0, key.size + 1), states)
  prove every place in places.all {
    possible.has((Int(place.written), parts_of(place.progress)))
  } by {
    prove range_list(0, key.size + 1)[place.written] == place.written
  }

  pigeonhole(places.all, place => (Int(place.written), parts_of(place.progress)), possible)
}

spec fn parts_of(progress: Progress) -> ((Pending?, List<Bool>), List<Bool?>) {
  ((progress.pending, progress.found_earlier), progress.promises)
}

// Pairs each of the first with each of the second.
spec fn pairs<A: Exact, B: Exact>(first: [A], second: [B]) -> [(A, B)] {
  claim result.size == first.size * second.size
  claim every a in first {
    every b in second { result.has((a, b)) }
  }

  last = first.last() else return []
  pairs(first[..first.size - 1], second) + second.map(b => (last, b))
}

// Every list of `count` of these items.
spec fn lists_of<T: Exact>(items: [T], count: Int) -> [List<T>] {
  claim if count >= 0 { result.size == items.size.power(count) }

  if count <= 0 { return [[]] }
  pairs(items, lists_of(items, count - 1)).map(pair => [pair.0] + pair.1)
}

proof fn is_in_lists<T: Exact>(items: [T], list: [T]) {
  require every item in list { items.has(item) }

  claim lists_of(items, list.size).has(list)

  if list.size > 0 {
    is_in_lists(items, list[1..])
    prove pairs(items, lists_of(items, list.size - 1)).has((list[0], list[1..]))
  }
}
