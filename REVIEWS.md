# Reviews

## 2027-01-08, after `--numbers` (7c2caf4)
**No bug found.**

### What was tried
- 8,000 random lists of 2 to 14 pages, with facing pages, places, either flip and a loose sheet,
  against a separate full search and fold. The booklets, the preferences for blanks, ties 1 to 3, the
  cost line, the numbers in both versions, and `compare`'s counts of differences and faults all
  agreed. So did 58 refusals; 88 more, of lists over 8 pages, weren't searched. Ties 4 and 5 were
  looked at on about 3,000 tied lists.
- Titles that look like cells, instructions or comments, repeated titles, Hebrew, Persian, Japanese,
  emoji, control codes and invisible characters. Odd line ends, a byte order mark, UTF-16 and Latin-1.
- An empty list, a list twice over, no last newline, a folder, a missing file, a full disk, a closed
  output, the report piped back in, the program run through a link, and repeated or misplaced options.
- A million pages: plain, all `@left` after a center page, and all in conflict. The slowest run took
  1.4 s and 1.1 GB (`compare`). `--numbers` was never slower than the table.

### For the owner to decide
Each is as README.md or NOTES.md describes it, but could catch someone out.
1. **Should a space before `@` be an error?** `page @center B` has no place, and the title
   "@center B". The table shows that title, but `--numbers` shows nothing amiss. As the second of six
   pages, it gives `6,1,7,7,5,2,3,4` and exit 0, where `page@center B` gives `6,1,7,5,4,7,2,3`.
2. **Is it right that a long-edge printer gets no numbers?** The ticket has `--numbers` go with every
   option, but `sheets --numbers --flip long-edge samples/service.txt` exits with 2, as does any list
   with a page on the back of a sheet. So does a list that uses a loose sheet. It says why.
   This is the open question in NOTES.md.
3. **Does your print dialog keep a repeated number?** Every blank is the same number, as in
   `6,1,7,7,5,2,3,4`. A dialog that drops the repeat would shift every later page. No real dialog has
   been tried, here or before, so fold one copy before printing the rest.
4. **Should a center page near a cover bring a warning?** With `page@center` on the second of twelve
   pages, the booklet opens on four empty spreads and takes five sheets, not three. `sheets` gives the
   cost and says that it "keeps every rule". `--numbers` shows neither the cost nor the empty spreads.
5. **May half of a facing pair be loose?** `page, page, facing, page, page, page` with
   `--loose-center` puts page 3 on the loose sheet, and page 2, which it faces, on the folded one.
   Nothing warns of it, and `compare` lists that spread as the same in both versions.
6. **Is tie 5 in README.md worded as you mean it?** It has an odd blank go "straight after the
   previous facing pair". But where empty spreads end the booklet, a lone last page goes on the left,
   and the blank after it: `1 2 3 4 _ _ _ 5`, not `1 2 3 _ 4 _ _ 5`. That's README.md's own example,
   so it isn't counted as a bug.
