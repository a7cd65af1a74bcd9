// What an archive's table says: which shapes a letter takes in each setting.

// Follows each shape's name in a key. No name contains it, so a key can be read in only one way.
pub const shape_end: u8 = '.'

pub type Shape = Text where not it.has(shape_end)

// Which sides of a letter are joined: neither, only the next, both, or only the previous.
pub type Position = isolated | initial | medial | final

// All that a letter's shapes can depend on. A neighbor is none at the edge of the word.
pub data Setting { letter: Char, mark: Char?, position: Position, previous: Char?, next: Char? }

pub data Rule {
  letter: Char,
  // Has none if the rule is for the letter without a mark.
  marks: List<Char?> = [none],
  positions: List<Position> = Position.all,
  previous: Neighbors = :any,
  next: Neighbors = :any,
  shapes: List<Shape>,
}

pub type Neighbors = any | among(Set<Char?>)

pub data Rules {
  // Variant marks, each of which belongs to the letter before it.
  marks: List<Char> = [],
  // Letters that join neither neighbor, such as the vowel separator.
  separators: List<Char> = [],
  // Where several apply, the first one wins.
  in_order: List<Rule>,
}

pub fn Rule.applies_to(self, setting: Setting) -> Bool {
  @letter == setting.letter
    and @positions.has(setting.position)
    and @marks.has(setting.mark)
    and @previous.allows(setting.previous)
    and @next.allows(setting.next)
}

fn Neighbors.allows(self, neighbor: Char?) -> Bool {
  match self {
    :any => true
    :among(letters) => letters.has(neighbor)
  }
}

// Returns the key for a sequence of shapes, such as "crown.tooth.".
pub fn key_for(shapes: [Shape]) -> Text {
  var key = ""
  for shape in shapes {
    key.add(shape)
    key.push(shape_end)
  }

  key
}

// Returns the name of a key's first shape, which is empty if it has no shapes.
pub fn first_shape(key: [u8]) -> [u8] { key[..key.find_or_end(shape_end)] }
