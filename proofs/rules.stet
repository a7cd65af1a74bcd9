part of rules

// A word with an unknown character has no shapes, wherever that stands.
pub proof fn unknown_is_never_shaped(rules: Rules, earlier: [Char], word: [Char]) {
  decreases word.size

  claim if rules.first_unknown(word) is not none { rules.shapes_after(earlier, word) is none }

  if word.size == 0 { return }
  used = if word.size > 1 and rules.marks.has(word[1]) { 2 } else { 1 }
  unknown_is_never_shaped(rules, [word[0]] + earlier, word[used..])
}

// ---- The fallbacks ----

// The table's own rules, and then its fallbacks.
pub spec fn Rules.tried(self) -> [Rule] {
  if @ignored.size == 0 { return @in_order }
  @in_order + remarked(@in_order, @ignored.map(mark => some(mark)))
}

spec fn remarked(in_order: [Rule], marks: List<Char?>) -> [Rule] {
  in_order.filter(rule => rule.marks.has(none)).map(rule => Rule { ..rule, marks })
}

pub spec fn shapes_in(rule: Rule?) -> List<Shape>? { (try rule).shapes }

// Trying the fallbacks last is the same as trying the table's rules again without the mark.
pub proof fn fallbacks_ignore_marks(rules: Rules, context: Context) {
  spec unmarked = Context { ..context, setting: Setting { ..context.setting, mark: none } }
  spec may_ignore = context.setting.mark is some(mark) and rules.ignored.has(mark)

  claim shapes_in(first_fit(rules.tried(), context))
    == if may_ignore and first_fit(rules.in_order, context) is none {
      shapes_in(first_fit(rules.in_order, unmarked))
    } else {
      shapes_in(first_fit(rules.in_order, context))
    }
}

// ---- The strict rules ----

// The strict rules differ only in refusing the words that have an ignored mark.
pub proof fn strict_refuses_ignored_marks(rules: Rules, earlier: [Char], word: [Char]) {
  decreases word.size

  claim rules.strict().shapes_after(earlier, word)
    == if rules.has_ignored_mark(earlier, word) { none } else { rules.shapes_after(earlier, word) }

  if word.size == 0 or rules.marks.has(word[0]) { return }
  used = if word.size > 1 and rules.marks.has(word[1]) { 2 } else { 1 }
  strict_refuses_ignored_marks(rules, [word[0]] + earlier, word[used..])
  first_letter_is_passed(rules, earlier, word, used)
}

// An ignored mark is on the first letter, which takes up `used` characters, or it's in the rest.
proof fn first_letter_is_passed(rules: Rules, earlier: [Char], word: [Char], used: Int) {
  require word.size > 0 and not rules.marks.has(word[0])
  require used == if word.size > 1 and rules.marks.has(word[1]) { 2 } else { 1 }

  spec behind = [word[0]] + earlier

  claim rules.has_ignored_mark(earlier, word)
    == (rules.ignores_at(earlier, word, 1) or rules.has_ignored_mark(behind, word[used..]))

  prove every at in used..word.size {
    rules.ignores_at(earlier, word, at) == rules.ignores_at(behind, word[used..], at - used)
  }
}

// ---- Taking out an ignored mark ----

pub proof fn ignored_mark_is_needless(rules: Rules, earlier: [Char], word: [Char], at: Int) {
  require 0 < at < word.size and rules.ignores_at(earlier, word, at)
  require rules.shapes_after(earlier, word) is not none
  decreases word.size

  spec plain = word[..at] + word[at + 1..]

  claim without(rules.marks, plain) == without(rules.marks, word)
  claim rules.shapes_after(earlier, plain) == rules.shapes_after(earlier, word)

  if at == 1 { return }

  used = if rules.marks.has(word[1]) { 2 } else { 1 }
  rest = word[used..]
  ignored_mark_is_needless(rules, [word[0]] + earlier, rest, at - used)
  prove plain[used..] == rest[..at - used] + rest[at - used + 1..]
}
