# Reviews

## 2027-01-08, at a994ef7
**No bug found.** Everything was tried through the C interface or the indexer.

### What was tried
- A new model, written from README.md, against the library under AddressSanitizer, with no differences:
  - 3,700 generated tables that mix `ignore`, `earlier`, `later`, separators, invisible letters and odd characters
  - 460,000 lists, checked against every word of up to five characters, with limits at each edge
  - 110,000 damaged tables, each accepted or refused at the right line
- 30,000 random words on the sample table, with and without `ignore fvs1 fvs2`. The line changed no key
  and no listed spelling, and no search took more than about 1 ms.
- Keys of a million letters and more, searches for words of up to 60,000, 100,000 alternatives with an
  invisible letter, and 256 ignored marks. Time grew about in step with the word's length.
- Eight threads on one table, with 48,000 searches under random memory caps. Each gave the uncapped answer
  or stopped, and the process stayed under 7 MB.
- The indexer on stray marks, odd white space, a text of four million words, and bad files, limits and
  queries. README.md's examples print what it says.

### For the owner to decide
Each of these follows a rule or a warning that's written down, but could hurt a user. The worst is first.

1. **Should the indexer find, or report, a word that has a stray separator at its edge?** With the sample
   table, search for *ordu* (U+1823 U+1837 U+1833 U+1824) in any of these texts:
   - *ordu*, U+202F, `!`
   - *ordu*, U+202F, U+1803
   - `«`, U+202F, *ordu*, U+202F, `»`
   - *ordu*, U+180E

   Nothing is found, nothing is reported, and the exit code is 0. "Any other character stays in its word"
   asks for that. But there's no suffix here, and a reader sees just *ordu*, so it sits badly with rule 8,
   "the indexer never silently misses a word".
2. **Should spellings with an ignored mark make a list "shortened"?** This is the open question in NOTES.md.
   With `ignore fvs1 fvs2` in the sample table and a limit of 100, `n o m` lists only `n u m`, and `m` lists
   nothing, and both lists are shortened. The indexer says "there are more spellings", and no limit shows them.
3. **Is that flag worth a search that can use up the memory?** One `ignore` line can make an instant search
   exponential, though no two letters look alike. Declare the 24 letters `a` to `x`, a shape named for each,
   a shape `variant`, a mark `fvs`, and a group `all` of the letters. Give each letter two rules like these:
   ```text
   rule a with fvs later a past all -> variant
   rule a -> a
   ```
   With a limit of 0, the alternatives of `abcdefghijklmnopqrstuvwx` took 0.1 ms. With `ignore fvs` added they
   took 51 s and 12 GB, for the same empty list, now shortened. Each further letter doubles that. The table is
   contrived, and within README.md's worst case for many `later`s, but its "four to six times" for `ignore`
   holds only for the sample table.
4. **Should a refusal name the undeclared character first?** With `rule a later c past a -> x` and
   `rule c -> x`, `aa7c` is refused as "no rule fits U+0061 at initial before U+0061", which hides the `7`.

These gaps are still as described, and the owner has already accepted them:
- A table that's cut short can give other keys. Cut the sample before the `dots` of its rule for `sh`, and
  `sh a` and `s a` share a key.
- A rule after U+2028 in a comment is part of the comment.
- A search for *ordu* doesn't find it before a narrow space and a suffix.

## 2027-01-08, at 8b8afe9
**One bug, of speed. No wrong answer was found.** This review looked where the one above didn't.

### Bug: with a table that's written out by neighbor, ordinary searches take seconds each
**Input.** A table with a line for each letter and pair of neighbors, as a script that exports a font's shapes
would write it. This makes `short.table`, which is the sample with the alphabet's other 12 letters, and
`long.table`, which says the same in 91,700 rules (6 MB):
```python
import re
extra = [f"x{code:X}" for code in [0x1827, *range(0x1838, 0x1843)]]
table = "".join(f"letter {x} U+{x[1:]}\nshapes {x}\n" for x in extra)
table += open("sample/mongolian.table").read() + "".join(f"rule {x} -> {x}\n" for x in extra)
sides = ["none"] + re.findall(r"^(?:letter|separator) (\S+)", table, re.M)

def each(keyword, lines):
    for line in lines:
        if line.startswith("rule") and f" {keyword} " not in line:
            yield from (line.replace("->", f"{keyword} {side} ->") for side in sides)
        else:
            yield line

open("short.table", "w").write(table)
open("long.table", "w").write("\n".join(each("before", each("after", table.split("\n")))))
```
Then run `out/indexer long.table sample/text.txt 0 ᠮᠣᠩᠭᠣᠯ`, built as in README.md.

**What it did.** The answers are right, and the same with both tables.

| The indexer's queries | `short.table` | `long.table` |
|-|-|-|
| *mongol*, with a limit of 0 | 2 ms | 3.2 s |
| The 14 words of sample/text.txt, with a limit of 10 | 3 ms | 12 s |
| 100 made-up words of one to five syllables, with a limit of 10 | 11 ms | 131 s |

The time grows about as the square of the table's length. With like tables for 23, 48 and 88 letters
(49,000, 250,000 and 1.1 million lines), *mongol* took 0.3 s, 13 s and 129 s.

**What's right.** Those 100 words should take a few seconds at most. `long.table` compiles in 0.2 s and gives
*mongol* its key in 0.5 ms, and it has no more letters, looks or spellings than `short.table`. SPEC.md asks for
"a table of shapes by position, neighboring letters and variant marks", and sets no size. README.md says that a
search's cost "grows with the table", but warns only of long words, large limits, many looks and many lengths.
The owner once said that "the search's speed on odd tables is enough", when the known case was an invisible
letter that only repeats at the start. I took that not to cover this.

### What else was tried
- The sample table against the owner's own words on ö, ü and g, for 2.9 million words. Its lists for 160,000
  keys agreed with a search of every word of up to four characters.
- A table of 1,100 lines in the sample's style, with over 120 letters, invisible joiners and four marks, with
  and without `ignore`. Lists were in order, and agreed across limits and from a look-alike. None took over 0.3 s.
- The builds from before `ignore` and from before `earlier` and `later`, on 8,000 queries. The output was the
  same, in about the same time.
- The release build with no sanitizer: 57,000 memory caps, a failure at each of a call's allocations, results
  freed on another thread, 9,000 reloads of a table, a 16 KB stack, and read-only input beside unmapped pages.
  Nothing crashed or leaked, and a cap of 64 MB kept the process under 70 MB.
- The indexer on its own output, a repeated text, a pipe, a link, UTF-16, a text cut at each byte, and a full disk.

### For the owner to decide
The four questions above still stand. These two are smaller.
1. **Should a lone CR end a line of the indexer's text?** With each LF of sample/text.txt changed to CR, all three
   matches for *ordu* are "on line 1", with no warning. NOTES.md says how only a table's lines are counted.
2. **Should the indexer fail if it can't write its reports?** With standard error on a full disk, *ordu*`7` is
   neither indexed nor reported, and the exit code is 0. A failure to write standard output gives 1.
