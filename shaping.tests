// Latin letters stand in for Mongolian ones here. 1 and 2 are marks, and a hyphen is a separator.
fn key_by(in_order: [Rule], word: Str) -> Text {
  Shaper(Rules { marks: ['1', '2'], separators: ['-'], in_order }).key(word.char_list())
}

fn by_position() -> List<Rule> {
  Position.all.map(each => Rule { letter: 'a', positions: [each], shapes: [each.name] })
    + [Rule { letter: '-', shapes: ["gap"] }, Rule { letter: '+', shapes: [] }]
}

test "a letter's shape depends on its position" {
  expect key_by(by_position(), "a") == "isolated."
  expect key_by(by_position(), "aaa") == "initial.medial.final."
}

test "a separator breaks the join on both sides" {
  expect key_by(by_position(), "aa-a") == "initial.final.gap.isolated."
}

test "a letter with no shapes still joins its neighbors" {
  expect key_by(by_position(), "+a+") == "medial."
  expect key_by(by_position(), "+") == ""
}

test "the first rule that fits the neighbors wins, and a mark doesn't hide a neighbor" {
  in_order = [
    Rule { letter: 'n', next: :among(Set.of([some('a')])), shapes: ["dot", "tooth"] },
    Rule { letter: 'n', previous: :among(Set.of([some('a')])), shapes: ["tail"] },
    Rule { letter: 'n', shapes: ["tooth"] },
    Rule { letter: 'a', marks: [none, '1'], shapes: ["tooth"] },
  ]

  expect key_by(in_order, "nna") == "tooth.dot.tooth.tooth."
  expect key_by(in_order, "ana") == "tooth.dot.tooth.tooth."
  expect key_by(in_order, "a1n") == "tooth.tail."
}

test "a mark needs a rule that names it" {
  in_order = [
    Rule { letter: 'a', shapes: ["plain"] },
    Rule { letter: 'a', marks: ['1'], shapes: ["variant"] },
  ]

  expect key_by(in_order, "a1a") == "variant.plain."
  expect key_by(in_order, "aa2") fails BadWord.no_rule(Setting {
    letter: 'a',
    mark: '2',
    position: :final,
    previous: 'a',
    next: none,
  })
}

test "shapes whose names run together have different keys" {
  expect rules.key_for(["ab", "c"]) != rules.key_for(["a", "bc"])
}
