// Each state is whether it's final, and every state that `a` and `b` lead to.
fn automaton(rows: [(Bool, List<Size>, List<Size>)]) -> Automaton {
  states = rows.map(((is_final, on_a, on_b)) => State {
    is_final,
    edges: on_a.map(target => Edge { char: 'a', target })
      + on_b.map(target => Edge { char: 'b', target }),
  })

  Automaton { states }
}

fn shown(listing: Listing) -> Text {
  words = listing.words.map(word => Text.from_chars(word)).join(" ")
  if listing.is_shortened { "{words} ..." } else { words }
}

test "words come shortest first, and then in order" {
  endless = automaton([(false, [1], [1]), (true, [1], [1])])
  expect shown(endless.list(7, [])) == "a b aa ab ba bb aaa ..."
}

test "a list is shortened only if a word is left out" {
  two_words = automaton([(false, [1], [1]), (true, [], [])])
  expect shown(two_words.list(0, [])) == " ..."
  expect shown(two_words.list(1, [])) == "a ..."
  expect shown(two_words.list(2, [])) == "a b"
  expect shown(two_words.list(u64.max_value(), [])) == "a b"
}

test "the skipped word takes no room, and doesn't count as left out" {
  two_words = automaton([(false, [1], [1]), (true, [], [])])
  expect shown(two_words.list(1, ['a'])) == "b"
  expect shown(two_words.list(1, ['b'])) == "a"
}

test "a cycle that never finishes a word isn't followed" {
  dead_end = automaton([(false, [1], [2]), (false, [1], [1]), (true, [], [])])
  expect shown(dead_end.list(9, [])) == "b"
  expect shown(automaton([(false, [0], [0])]).list(9, [])) == ""
}

test "lengths that have no words are passed over" {
  every_third = automaton([(false, [1], []), (true, [2], []), (false, [0], [])])
  expect shown(every_third.list(3, [])) == "a aaaa aaaaaaa ..."
}

test "words on different paths are listed in order, and once each" {
  fork = automaton([(false, [1, 2], []), (false, [], [3]), (false, [3], [3]), (true, [], [])])
  expect shown(fork.list(9, [])) == "aa ab"
}

test "the search doesn't follow each of the 2^200 paths that spell one word" {
  word = List.filled(200, 'a')
  var rows = List<(Bool, List<Size>, List<Size>)>()
  for number in 0..400 {
    rows.push((false, [number / 2 * 2 + 2, number / 2 * 2 + 3], []))
  }

  rows.extend([(true, [], []), (true, [], [])])
  expect automaton(rows).list(9, []) == Listing { words: [word], is_shortened: false }
}
