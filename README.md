# lookalike

This is a library for C that finds differently typed Mongolian words that look the same on the page.

In traditional Mongolian script, *ordu* (palace) and *urtu* (long) are written alike, so a typist may
enter either. An archive gives the library a table of the shapes that each letter takes. The library
runs it forward to give a word a **key** for searching, and backward to list the word's
**alternatives**, which are the other spellings with that key. The archive keeps its own texts.

## Calling it from C
This program compiles a table in which o and u look alike. It prints a word's key, and how many alternatives
it got with a limit of 2. Save it as example.c in this folder.

```c
#include <stdio.h>
#include "lookalike.h"

#define BYTES(literal) ((lookalike_Bytes){(const uint8_t *)literal, sizeof literal - 1})

int main(void) {
  lookalike_TableOrBadTable table =
      lookalike_Table_compile(BYTES("letter o ᠣ\nletter u ᠤ\nshapes loop\nrule o u -> loop"));
  if (table.kind != lookalike_TableOrBadTable_ok) return 1;

  lookalike_TextOrBadWord key = lookalike_Table_key(&table.ok, BYTES("ᠣᠤ"));
  if (key.kind != lookalike_TextOrBadWord_ok) return 1;
  printf("%.*s\n", (int)key.ok.size, key.ok.data);

  lookalike_AlternativesOrBadWord others = lookalike_Table_alternatives(&table.ok, BYTES("ᠣᠤ"), 2);
  if (others.kind != lookalike_AlternativesOrBadWord_ok) return 1;
  printf("%zu%s\n", others.ok.spellings.size, others.ok.is_shortened ? " and more" : "");

  lookalike_drop_Alternatives(&others.ok);
  lookalike_drop_Text(&key.ok);
  lookalike_drop_Table(&table.ok);
}
```
These commands build the library, and then build and run the program.

```sh
stet release lookalike.stet --lib c -o out
cc -O2 -iquote out example.c out/liblookalike.a -pthread -o out/example
out/example
```
```text
loop.loop.
2 and more
```
- Text is UTF-8 with a size, and results have no zero byte after them. Threads can share a table.
- A refusal is in the result's `failed`. `lookalike_bad_table_message` and
  `lookalike_bad_word_message` put it in words. Free a table's with `lookalike_drop_BadTable`.
- A key is the name of each shape, followed by a period. Index again when the table changes.
- Alternatives with fewer characters come first, and equally long ones are in code point order.
- A search can use up the memory, so [cap it](#capping-a-search) if its word or its limit comes from a stranger.

## Searching a text
[The indexer](hosts/c/indexer.c) is a small caller, which finds the words of a text that look like a query.
These commands build it, and search a text for *ordu*, listing at most 2 alternatives.

```sh
stet release lookalike.stet --lib c -o out
cc -O2 -iquote out hosts/c/indexer.c out/liblookalike.a -pthread -o out/indexer
out/indexer sample/mongolian.table sample/text.txt 2 ᠣᠷᠳᠤ
```
```text
ᠣᠷᠳᠤ 1823 1837 1833 1824
  key: crown.loop.r.flap.round.
  found on line 1: ᠣᠷᠳᠤ 1823 1837 1833 1824
  found on line 2: ᠤᠷᠲᠤ 1824 1837 1832 1824
  found on line 3: ᠣᠷᠳᠣ 1823 1837 1833 1823
  also typed: ᠣᠷᠲᠣ 1823 1837 1832 1823
  also typed: ᠣᠷᠲᠤ 1823 1837 1832 1824
  (shortened: there are more spellings)
```
[The sample table](sample/mongolian.table) is only illustrative, and no Mongolist has checked it.

The indexer splits its text at white space and at the punctuation that [NOTES.md](NOTES.md) lists.
- A word that begins or ends with U+202F or U+180E is indexed two ways, whatever the table says: as typed, and
  with all of those taken off both ends. A search lists it once at most, as typed. If it has no key either way,
  it's reported for what's wrong with it as typed. Separators inside a word stay, and queries are taken as typed.
- So a suffix after a closing quote, as in `«ordu»`, U+202F, `du`, is also found as if it were a word.
- In a text, LF, CR LF and a lone CR each end one line.
- Reports go to standard error. If one can't be written, the indexer still answers the queries, and then exits with 1.

## Writing a table
A table is lines of words. Declare each name above where it's used. A `#` begins a comment at the start
of a line or after white space. One that's joined to the word before it, as in `t#1`, makes the line bad.
Lines end in LF or CR LF. Any other CR makes its line bad, even in a comment or at the table's end. To
declare `#` or CR as a character, give its code.

| Line | What it declares |
|-|-|
| `letter a U+1820` | A letter, by its code or as the character itself |
| `separator mvs U+180E` | A letter that joins neither neighbor |
| `mark fvs1 U+180B` | A variant mark. A letter can have one, typed after it |
| `group vowel a e i` | A name for several letters, marks or groups. It may include `none` |
| `shapes tooth dot` | Names of shapes, with no period in them |
| `rule n at medial before vowel -> tooth dot` | The shapes of one or more letters, when the conditions hold |
| `ignore fvs1 fvs2` | Marks to ignore where no rule fits with them |

**The first rule that fits a letter wins.** A rule can have each of these conditions, and a condition
holds if any name in it does. They may come in any order.

| Condition | What it tests | If it's left out |
|-|-|-|
| `at initial medial` | The position: `isolated`, `initial`, `medial` or `final`. It's counted between separators and the word's edges | Any position |
| `after a e` | The previous letter or separator. `none` is the start of the word | Anything |
| `before vowel none` | The next one. `none` is the end of the word | Anything |
| `with none fvs1` | The letter's own mark. `none` is no mark | **No mark** |
| `earlier none past consonant` | The letters before it, however far back. `none` is the start of the word | Anything |
| `later back past consonant i mvs` | The letters after it, however far on. `none` is the end of the word | Anything |

Words look alike when their shapes come in the same order, wherever the letters divide them. So if
one letter can look like two others, give it both of their shapes. `-> none` makes a letter invisible,
as a zero-width joiner is, and a word may then have endless alternatives.

### Ignoring a needless mark
Typists often leave a variant mark on a letter that has no such variant. That word is refused, unless the
table names the mark in a line like this. The sample table has no such line.
```text
ignore fvs1 fvs2
```
When no rule fits a letter with one of these marks, the mark is **ignored**, and the letter takes the shapes
that it would have there unmarked. If no rule fits that either, the word is refused.
- The line names one or more marks, or groups of them. It can't name a letter, a separator or `none`, even
  through a group.
- It holds for the whole table, wherever it stands. Several such lines add up, and naming a mark twice is
  fine. `ignore` can still be a name.
- A rule that fits with the mark always wins, wherever it stands. A mark that begins a word or follows another
  mark is still refused.
- A word with an ignored mark gets alternatives like any other, and its spelling without ignored marks is one
  of them. Spellings with an ignored mark are never listed.

**A list that leaves those out says that it's shortened,** since they do have the word's key. So don't raise
the limit until `is_shortened` is false, which may never happen. A list that's shorter than your limit has
every other spelling that has no ignored mark.

### Looking along the word
```text
rule oe ue at medial earlier none past consonant -> loop shin
rule g later back past consonant i mvs -> tooth tooth
```
`earlier A past B` holds when something named in A stands earlier in the word, and every letter and
separator between is named in B. There may be nothing between. `later A past B` is the same toward the
word's end, so changing a word's last letter may change the shape of its first.
- A and B each have one or more letters, separators or groups of them, and may overlap.
- A may have `none`. B may not, and neither may have a mark, even through a group.
- Marks in the word are passed over. A separator or an invisible letter is passed only if B names it.
  The rule's own letter isn't counted.
- `past` is required, straight after A, and is allowed nowhere else. `earlier`, `later` and `past` can't
  be names, of shapes either.

## What it costs
With the sample table, a six-letter word takes about 1 µs for its key and 100 µs for its alternatives.
A key's time grows in step with the word's length. A search's cost grows with the table, the word and the
limit, not with how many spellings or dead ends there are.

### Capping a search
**Cap the words and limits that come from strangers.**
- A huge limit can use up the memory, even on an ordinary word. With the sample table, a word of 20 letters can
  have over ten million alternatives, and listing that many takes 3 GB.
- So can a search with a limit of 0, if the word is very long, or the table has many different `earlier` or
  `later` conditions. Searches for words of a million letters took from 19 s and 4 GB to 2 minutes and 15 GB.

Running out of memory ends the process, unless you give the call a heap with a `limit`:

```c
lookalike_Heap heap = {.limit = 64 << 20};
lookalike_AlternativesOrBadWord others;
if (lookalike_TRY(&heap, others = lookalike_Table_alternatives(&table.ok, word, limit)) == lookalike_RETURNED) {
  // Use `others` here.
}
lookalike_free_heap(&heap);  // This frees `others`. Don't drop it as well.
```
Use a new heap for each search, and compile the table outside it, since a call that runs out of memory
loses all that its heap holds.

### Tables with many rules
A table may be written out by neighbor, as a font's shapes would be. A rule whose `after` or `before` has just one
neighbor is looked up by it, so a search's work grows no faster than the number of such rules. With 91,700,
compiling took 0.15 s and 130 MB, and searches for the sample text's 13 words took 1 ms together. A letter's other
rules are tried in turn.

### Tables with an invisible letter
A search is slower when a word's spellings come in very many lengths, since it starts again for each. With an
invisible letter that can only repeat at the start, 2,000 alternatives of a 1,000-letter word took 8 s.

### Tables with `ignore`
With `ignore fvs1 fvs2` in the sample table, compiling takes about twice as long, and keys and searches that reach
their limit cost the same. A search that runs out of spellings then looks for one with an ignored mark, and
took four to six times the time and three times the memory. In a table with many different `later` conditions,
an `ignore` line can make a search cost far more.

### Tables with many `earlier` or `later` conditions
Conditions with the same keyword, and the same letters in A and in B,
count as one, however many rules have them. The sample table has three, and there's no limit.
- A key takes a little longer per letter for each one. With 1,000, that was 5 µs per letter.
- A search has to tell apart beginnings that give the conditions different answers. At worst, each
  `earlier` doubles its time and memory, and each `later` triples them. An `earlier` only does that if
  look-alike beginnings answer it differently, and a `later` only if its rule could shape a letter of one.
- So it's costly to have many conditions that reach far and tell look-alike letters apart. With ten
  letters that all look alike, each seeking another past all ten, a search for a ten-letter word took
  1 s and 100 MB with `earlier`, and 19 s and 900 MB with `later`. With four, it took 3 ms.

## What's proved
For any bytes that are given as a table:
- It's accepted exactly when it follows the format. Otherwise the refusal names its first bad line.
- If it's accepted, no word of it was cut short by a `#`, and every CR in it has an LF after it.
- Once compiled, it has the marks and separators that its text declares.
- A letter takes the shapes of the first `rule` line that fits it. If none does, and an `ignore` line names
  its mark, it takes those of the first that fits it unmarked. Otherwise the table can't shape it.
- If you add an `ignore` line anywhere, and the table is still accepted, every word that had a key keeps it.
- `earlier` and `later` find their letter however many they have to pass, and nothing beyond a letter
  that they may not pass makes any difference to them.

For any table and any word:
- A word gets a key exactly when it's UTF-8, isn't empty, has each mark straight after a letter, and
  the table shapes every letter as above. The same words get a list of alternatives.
- A UTF-8 word with a character that isn't a mark, and that the compiled table has no rule for, is refused for
  the first such character, whatever else is wrong with it.
- Two words share a key exactly when the table gives them the same sequence of shapes.
- If a word has a key, taking out an ignored mark leaves a word with the same key.
- Every alternative has the word's shapes, and so its key. None is the word itself, has an ignored mark, or
  is listed twice.
- Alternatives with fewer characters come first, and equally long ones are in code point order. A list has
  all of them if they fit the limit. Otherwise it has the first ones, exactly as many as the limit.
- A list says that it's shortened exactly when it leaves out another spelling with the word's key. That
  includes spellings with an ignored mark, which no limit will list.

No input makes a call panic or loop forever. The library can't change the caller's text, which it only
borrows to read.

**Where the proofs stop.**
- They suppose that memory doesn't run out, and set no limit on time. See [What it costs](#what-it-costs).
- They can't tell that a table is the one you meant. One that's empty or cut short is accepted if what's
  left follows the format. A comment runs to the next LF, even if your editor starts a new line at a form
  feed or U+2028.
- [table_format.stet](table_format.stet) defines "the format", and [rules.stet](rules.stet) defines a word's
  shapes and which of its marks are ignored. That those definitions agree with this page is only tested.
- They cover the Stet code, and rely on the claims of Stet's standard library. They don't cover the
  generated code that passes values to and from C, or the indexer.

## What's only tested
- [A slow model](tests/model.tests) tests that the rules above are the intended ones. It shares nothing
  with the code or its claims, and checks keys and alternatives on generated tables that use the whole
  format. It tries every word of up to four characters, and longer words' spellings of up to seven.
- Tests check that taking all the ignored marks out of a word gives a spelling that can be listed.
- They check that the characters which a compiled table has no rule for are just those that no `rule` line is for.
- They check which reason a table is refused for, or a word with no such character, and each refusal's wording.
- They check that a key's time grows in step with the word's length, and that a search is quick, even when
  a word has a vast number of spellings or of dead ends.
- [test/speed.sh](test/speed.sh) measures a search's speed on tables that are written out by neighbor, and
  skips the test of its growth if there's no valgrind.
- The sample table, the C interface, capping a call's memory, sharing a table among threads, and the
  indexer are all only tested. That includes the indexer's line numbers, separators at a word's edge, reports
  that can't be written, and where it splits a text, which is tried at every Unicode character.
  [test/hosts.sh](test/hosts.sh) runs the C under AddressSanitizer, and needs cc and python3.

## Finding your way in the code
| File | What it does |
|-|-|
| lookalike.stet | It has the calls that C sees, and their claims. Start here. |
| table_file.stet | It reads a table's text into rules. table_format.stet states the format for its claims. |
| rules.stet | It defines the rules, and the shapes that they give a word. |
| shaping.stet | It compiles the rules into a machine, with letter_rules.stet, looking.stet and pieces.stet. |
| shaping/keys.stet | It runs that machine to write a word's key. bad_word.stet words the refusals. |
| shaping/steps.stet | It runs the machine one step at a time, for a search. |
| reversing.stet | It takes those steps to build an automaton of a key's spellings. |
| automaton.stet | It lists an automaton's words, shortest first. |
| proofs/ | It holds the lemmas that the claims need. |
| tests/ | It tests keys, lists and a word's refusals, by subject. table_file.tests tests the format. |
| hosts/c/ | It holds the indexer and the tests from C, which the scripts in test/ run. |

To check a change, run `stet prove --thorough`, and then `stet test --thorough --scripts`.
