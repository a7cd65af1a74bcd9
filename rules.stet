// What an archive's table says: which shapes a letter takes in each setting.

part proofs/rules

// Follows each shape's name in a key. No name contains it, so a key can be read in only one way.
pub const shape_end: u8 = '.'

pub type Shape = Text where not it.has(shape_end)

// Which sides of a letter are joined: neither, only the next, both, or only the previous.
pub type Position = isolated | initial | medial | final

// What's next to a letter, and where it stands. A neighbor is none at the edge of the word.
pub data Setting { letter: Char, mark: Char?, position: Position, previous: Char?, next: Char? }

pub data Rule {
  letter: Char,
  // Has none if the rule is for the letter without a mark.
  marks: List<Char?> = [none],
  positions: List<Position> = Position.all,
  previous: Neighbors = :any,
  next: Neighbors = :any,
  earlier: Look? = none,
  later: Look? = none,
  shapes: List<Shape>,
}

pub type Neighbors = any | among(Set<Char?>)

// A condition that looks along the word for one of `sought`, past any of `passed`. None is the
// word's edge. The lists are sorted, so looks are equal however their names were written.
pub data Look { sought: List<Char?>, passed: List<Char> }

pub data Rules {
  // Variant marks, each of which belongs to the letter before it.
  marks: List<Char> = [],
  // The marks that a letter does without, where no rule fits it with them.
  ignored: List<Char> = [],
  // Letters that join neither neighbor, such as the vowel separator.
  separators: List<Char> = [],
  // Where several apply, the first one wins.
  in_order: List<Rule>,
}

// Returns the same rules, with no mark to ignore.
pub fn Rules.strict(self) -> Rules { Rules { ..self, ignored: [] } }

// Returns the rules to try after all of the table's own, which give a letter with a mark to ignore
// the shapes that it would have unmarked.
pub fn Rules.fallbacks(self) -> List<Rule> {
  claim identical(@in_order + result, @tried())

  if @ignored.is_empty() { return [] }
  marks = @ignored.map(mark => some(mark))
  @in_order.filter(rule => rule.marks.has(none)).map(rule => Rule { ..rule, marks })
}

// This leaves out the rule's looks, which need more of the word than a setting has.
pub fn Rule.applies_to(self, setting: Setting) -> Bool {
  @letter == setting.letter
    and @positions.has(setting.position)
    and @marks.has(setting.mark)
    and @previous.allows(setting.previous)
    and @next.allows(setting.next)
}

fn Neighbors.allows(self, neighbor: Char?) -> Bool {
  match self {
    :any => true
    :among(letters) => letters.has(neighbor)
  }
}

// Says whether this letter settles the look, whatever lies beyond it.
pub fn Look.stops_at(self, letter: Char) -> Bool { @sought.has(letter) or not @passed.has(letter) }

// Returns the key for a sequence of shapes, such as "crown.tooth.".
pub fn key_for(shapes: [Shape]) -> Text {
  claim result.bytes == written(shapes)
  claim result.size == 0 or result.bytes.last() == shape_end

  var key = ""
  for shape in shapes {
    key.add(shape)
    key.push(shape_end)
  }

  key
}

// ---- What the rules mean, for claims ----

// All that a letter's shapes can depend on. The lists have the letters and separators on each side
// of it, with the nearest first.
pub spec data Context { setting: Setting, earlier: List<Char>, later: List<Char> }

// The shapes that the table gives a word, or none if it can't shape it.
pub spec fn Rules.shapes_of(self, word: [Char]) -> List<Shape>? {
  if word.size == 0 { none } else { @shapes_after([], word) }
}

// The shapes of the part of a word that follows the letters `earlier`, of which the nearest is
// first.
pub spec fn Rules.shapes_after(self, earlier: [Char], word: [Char]) -> List<Shape>? {
  decreases word.size

  if word.size == 0 { return some([]) }
  letter = word[0]
  if @marks.has(letter) { return none }

  has_mark = word.size > 1 and @marks.has(word[1])
  mark: Char? = if has_mark { word[1] } else { none }
  rest = if has_mark { word[2..] } else { word[1..] }
  rule = try @deciding_rule(earlier, letter, mark, without(@marks, rest))
  rule.shapes + try @shapes_after([letter] + earlier, rest)
}

// The word's first character that isn't a mark, and that no rule is for.
pub spec fn Rules.first_unknown(self, word: [Char]) -> Char? {
  word.first_where(char => not @marks.has(char) and not @in_order.any(rule => rule.letter == char))
}

// Says whether any of the word's marks is ignored, when it follows the letters `earlier`.
pub spec fn Rules.has_ignored_mark(self, earlier: [Char], word: [Char]) -> Bool {
  any at in 0..word.size { @ignores_at(earlier, word, at) }
}

// Says whether `word[at]` is a mark to ignore, on a letter that no rule fits with it. The word
// follows the letters `earlier`.
pub spec fn Rules.ignores_at(self, earlier: [Char], word: [Char], at: Int) -> Bool {
  decreases word.size

  if not 0 < at < word.size { return false }
  if at > 1 {
    behind = if @marks.has(word[0]) { earlier } else { [word[0]] + earlier }
    return @ignores_at(behind, word[1..], at - 1)
  }

  not @marks.has(word[0])
    and @marks.has(word[1])
    and @ignored.has(word[1])
    and @fitting_rule(earlier, word[0], word[1], without(@marks, word[2..])) is none
}

// A word's letters and separators, which are what a look sees.
pub spec fn without(marks: [Char], word: [Char]) -> [Char] {
  word.filter(char => not marks.has(char))
}

// A rule that fits with the letter's mark always wins. Failing that, the mark may be ignored.
pub spec fn Rules.deciding_rule(
  self,
  earlier: [Char],
  letter: Char,
  mark: Char?,
  later: [Char],
) -> Rule? {
  if @fitting_rule(earlier, letter, mark, later) is some(rule) { return rule }
  if @ignored.has(try mark) { @fitting_rule(earlier, letter, none, later) } else { none }
}

// The first rule whose conditions all hold.
pub spec fn Rules.fitting_rule(
  self,
  earlier: [Char],
  letter: Char,
  mark: Char?,
  later: [Char],
) -> Rule? {
  previous = earlier.first()
  next = later.first()
  stands_apart = @separators.has(letter)
  begins = stands_apart or not (previous is some(a) and not @separators.has(a))
  ends = stands_apart or not (next is some(b) and not @separators.has(b))
  position: Position = if begins and ends {
    :isolated
  } else if begins {
    :initial
  } else if ends {
    :final
  } else {
    :medial
  }

  setting = Setting { letter, mark, position, previous, next }
  first_fit(@in_order, Context { setting, earlier, later })
}

pub spec fn first_fit(in_order: [Rule], context: Context) -> Rule? {
  in_order.first_where(rule => rule.fits(context))
}

pub spec fn Rule.fits(self, context: Context) -> Bool {
  @fits_setting(context.setting)
    and holds(@earlier, context.earlier)
    and holds(@later, context.later)
}

pub spec fn Rule.fits_setting(self, setting: Setting) -> Bool {
  @letter == setting.letter
    and @marks.has(setting.mark)
    and @positions.has(setting.position)
    and not (@previous is :among(before) and not before.has(setting.previous))
    and not (@next is :among(after) and not after.has(setting.next))
}

// A look that's left out allows anything.
pub spec fn holds(condition: Look?, letters: [Char]) -> Bool {
  if condition is some(look) { look.finds(letters) } else { true }
}

// **Distance doesn't matter.** Something that's sought stands at some distance, and every letter
// that's nearer may be passed. Beyond the last letter is none, the word's edge.
pub spec fn Look.finds(self, letters: [Char]) -> Bool {
  any distance in 0..=letters.size {
    @sought.has(letters.get(distance)) and every at in 0..distance { @passed.has(letters[at]) }
  }
}

// No run of letters that a look may pass hides what lies beyond, however long it is.
pub proof fn distance_hides_nothing(look: Look, run: [Char], beyond: [Char]) {
  require every letter in run { look.passed.has(letter) }

  claim if look.finds(beyond) { look.finds(run + beyond) }

  if run.size > 0 { distance_hides_nothing(look, run[1..], beyond) }
}

// Nothing that lies beyond a letter that a look may not pass makes any difference to it.
pub proof fn no_barrier_is_crossed(look: Look, near: [Char], barrier: Char, a: [Char], b: [Char]) {
  require not look.passed.has(barrier)

  claim look.finds(near + [barrier] + a) == look.finds(near + [barrier] + b)
}

// The bytes of the key for a sequence of shapes.
pub spec fn written(shapes: [Shape]) -> [u8] { shapes.flat_map(shape => shape.bytes + [shape_end]) }

// Different sequences of shapes never have the same key.
pub proof fn keys_differ(a: [Shape], b: [Shape]) {
  claim (written(a) == written(b)) == (a == b)

  if a.size > 0 { first_is_written_first(a) }
  if b.size > 0 { first_is_written_first(b) }
  if a.size > 0 and b.size > 0 { keys_differ(a[1..], b[1..]) }
}

pub proof fn first_is_written_first(shapes: [Shape]) {
  require shapes.size > 0

  claim written(shapes) == shapes[0].bytes + [shape_end] + written(shapes[1..])
  claim written(shapes).find_where(byte => byte == shape_end) == shapes[0].size
}
