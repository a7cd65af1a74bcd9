table Neighbor | char: Char? {
  edge         | none
  a            | 'a'
  b            | 'b'
}

// An empty list allows any neighbor.
type Allowed = List<Neighbor> where it.size <= 2

fn neighbors_of(allowed: [Neighbor]) -> Neighbors {
  if allowed.is_empty() { :any } else { :among(Set.of(allowed.map(each => each.char))) }
}

test "looking a rule up finds the one that trying each in turn does" (
  rows: List<(Allowed, Allowed, rules.Position)>,
  previous: Neighbor,
  next: Neighbor,
  position: rules.Position,
) {
  var own = LetterRules()
  for (after, before, at) in rows {
    rule = Rule {
      letter: 'a',
      positions: [at],
      previous: neighbors_of(after),
      next: neighbors_of(before),
      shapes: [],
    }

    own.add(Compiled(rule, none, none))
  }

  setting = Setting { letter: 'a', mark: none, position, previous: previous.char, next: next.char }
  var expected: Size? = none
  for from, each in reverse own.all {
    if each.rule.applies_to(setting) { expected = from }
    expect own.find(setting, from) == expected and own.look_up(setting, from) == expected
  }
}
