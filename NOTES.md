# Notes

## Open questions about the spec
None.

## Rules that must always hold
1. **Same look, same key.** Two words share a key exactly when the table gives them the same
   sequence of shapes.
2. **No guessing.** A word that the table can't shape gets no key, and every other word gets one.
3. **Only true look-alikes.** Every alternative that's listed has the word's key.
4. **Nothing is left out silently.** A list is never longer than my limit, and unless it says that
   it's shortened, it has every other spelling with that key.
5. **My spelling is never replaced.** The library changes no text that I give it, and doesn't offer
   a word as its own alternative.
6. **Bad input doesn't stop my indexer.** A damaged table or word is refused with a reason, and a
   table at its first bad line.
7. **A table isn't misread.** No word of a table is cut short by a `#`, and no line is hidden behind a CR.
8. **The indexer never silently misses a word that's in its text,** even one with a separator at its edge,
   or one whose report can't be written.
9. **Distance doesn't matter.** `earlier` and `later` find their letter however many they have to pass, and
   never look through one that they may not pass.
10. **`ignore` changes no key.** A word that has a key keeps that key when I add an `ignore` line.
11. **An ignored mark makes no difference.** A word with one has the same key as the word without it.
12. **A refusal names the character to correct.** A UTF-8 word with a character that isn't declared, or a letter
    or separator that has no rules, is refused for the first such character, whatever else is wrong with it.

## Other rules
These are the ones that neither SPEC.md nor README.md gives.

### Words and lists
- A word is taken as it's typed, with no Unicode normalization or trimming.
- The library has no dictionary, so most alternatives aren't real words.
- `ignore` applies to a mark on any letter, even a separator or an invisible one, and only where it gives that
  letter a rule. So a mark that a rule fits is still listed, even if it changes no shape, and the refusal of a
  letter that no rule fits either way still names its mark.

### Tables
- A table may begin with a byte order mark. Its lines are counted by LF.
- The white space between words, or before a comment, is a space, a tab or a form feed. A `#` after any other
  character, such as a no-break space or a byte order mark that doesn't begin the table, is refused.
- A `U+` code is any number of hexadecimal digits, in either case. ASCII whitespace other than a vertical tab
  can only be declared by code.
- A table is refused if it declares a character or a name twice, or gives a rule a condition twice. But a shape
  may share a letter's name, and a rule that an earlier one hides is accepted.
- `at`, `after`, `before`, `with`, `none` and `->` can't be names, of shapes either.
- A rule's letters, `after` and `before` take only letters and separators, and `with` only marks, even
  through a group. Those three conditions may also have `none`.
- A line with several faults is refused for the first of these: it isn't UTF-8, it has a CR with no LF, it has
  a `#` that's joined to a word, or its words are wrong.

### The sample table
- A medial ö or ü is `loop shin` if it has FVS1, or if it's unmarked and only consonants
  precede it in the word. Any other unmarked one is `loop`.
- An unmarked g that's straight after i, and not straight before a vowel or the vowel
  separator, looks like q only in a back-vowel word. Otherwise it's `bow`, or `bow_tail` when final. The nearest
  earlier vowel other than i decides, or failing that the nearest later one, and with neither it's a front-vowel
  word. That looks past the vowel separator, but never past the narrow space.

### The indexer
- The indexer splits a text at these characters, whatever the table says. The library splits nothing.
  - ASCII whitespace, the byte order mark, and Mongolian punctuation (U+1800 to U+1806, U+1808 and U+1809)
  - ASCII `! " ( ) , . : ; ? [ ]`
  - U+00A0, U+00AB, U+00BB, U+201C, U+201D, U+2026, U+2048 and U+2049
  - U+3000 to U+3002, U+3008 to U+3011, U+3014 and U+3015
  - U+FE10 to U+FE19, and U+FE35 to U+FE48
  - U+FF01, U+FF08, U+FF09, U+FF0C, U+FF1A, U+FF1B and U+FF1F
- Any other character stays in its word, including the narrow space before a suffix and the Sibe syllable
  boundary (U+1807), and so does damaged UTF-8. The indexer reports each word that it can't index on standard
  error, and indexes the rest.
- The indexer doesn't index stems, so a search for one doesn't find it before a narrow space and a suffix.
- The indexer doesn't cap its limit.
- The indexer refuses a query that has no key, or has a character that it splits at. That doesn't stop
  the other queries.
