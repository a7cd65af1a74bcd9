# Reviews

## 2027-01-08, at a994ef7
**No bug found.** Everything was tried through the C interface or the indexer.

### What was tried
- A new model, written from README.md, against the library under AddressSanitizer, with no differences:
  - 3,700 generated tables that mix `ignore`, `earlier`, `later`, separators, invisible letters and odd characters
  - 460,000 lists, checked against every word of up to five characters, with limits at each edge
  - 110,000 damaged tables, each accepted or refused at the right line
- 30,000 random words on the sample table, with and without `ignore fvs1 fvs2`. The line changed no key
  and no listed spelling, and no search took more than about 1 ms.
- Keys of a million letters and more, searches for words of up to 60,000, 100,000 alternatives with an
  invisible letter, and 256 ignored marks. Time grew about in step with the word's length.
- Eight threads on one table, with 48,000 searches under random memory caps. Each gave the uncapped answer
  or stopped, and the process stayed under 7 MB.
- The indexer on stray marks, odd white space, a text of four million words, and bad files, limits and
  queries. README.md's examples print what it says.

### For the owner to decide
Each of these follows a rule or a warning that's written down, but could hurt a user. The worst is first.

1. **Should the indexer find, or report, a word that has a stray separator at its edge?** With the sample
   table, search for *ordu* (U+1823 U+1837 U+1833 U+1824) in any of these texts:
   - *ordu*, U+202F, `!`
   - *ordu*, U+202F, U+1803
   - `«`, U+202F, *ordu*, U+202F, `»`
   - *ordu*, U+180E

   Nothing is found, nothing is reported, and the exit code is 0. "Any other character stays in its word"
   asks for that. But there's no suffix here, and a reader sees just *ordu*, so it sits badly with rule 8,
   "the indexer never silently misses a word".
2. **Should spellings with an ignored mark make a list "shortened"?** This is the open question in NOTES.md.
   With `ignore fvs1 fvs2` in the sample table and a limit of 100, `n o m` lists only `n u m`, and `m` lists
   nothing, and both lists are shortened. The indexer says "there are more spellings", and no limit shows them.
3. **Is that flag worth a search that can use up the memory?** One `ignore` line can make an instant search
   exponential, though no two letters look alike. Declare the 24 letters `a` to `x`, a shape named for each,
   a shape `variant`, a mark `fvs`, and a group `all` of the letters. Give each letter two rules like these:
   ```text
   rule a with fvs later a past all -> variant
   rule a -> a
   ```
   With a limit of 0, the alternatives of `abcdefghijklmnopqrstuvwx` took 0.1 ms. With `ignore fvs` added they
   took 51 s and 12 GB, for the same empty list, now shortened. Each further letter doubles that. The table is
   contrived, and within README.md's worst case for many `later`s, but its "four to six times" for `ignore`
   holds only for the sample table.
4. **Should a refusal name the undeclared character first?** With `rule a later c past a -> x` and
   `rule c -> x`, `aa7c` is refused as "no rule fits U+0061 at initial before U+0061", which hides the `7`.

These gaps are still as described, and the owner has already accepted them:
- A table that's cut short can give other keys. Cut the sample before the `dots` of its rule for `sh`, and
  `sh a` and `s a` share a key.
- A rule after U+2028 in a comment is part of the comment.
- A search for *ordu* doesn't find it before a narrow space and a suffix.
