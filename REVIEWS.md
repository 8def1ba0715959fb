# Reviews

## 2027-01-08, after `--numbers` (7c2caf4)
**No bug found.**

### What was tried
- 8,000 random lists of 2 to 14 pages, with facing pages, places, either flip and a loose sheet,
  against a separate full search and fold. The booklets, the preferences for blanks, ties 1 to 3, the
  cost line, the numbers in both versions, and `compare`'s counts of differences and faults all
  agreed. So did 58 refusals; 88 more, of lists over 8 pages, weren't searched. Ties 4 and 5 were
  looked at on about 3,000 tied lists.
- Titles that look like cells, instructions or comments, repeated titles, Hebrew, Persian, Japanese,
  emoji, control codes and invisible characters. Odd line ends, a byte order mark, UTF-16 and Latin-1.
- An empty list, a list twice over, no last newline, a folder, a missing file, a full disk, a closed
  output, the report piped back in, the program run through a link, and repeated or misplaced options.
- A million pages: plain, all `@left` after a center page, and all in conflict. The slowest run took
  1.4 s and 1.1 GB (`compare`). `--numbers` was never slower than the table.

### For the owner to decide
Each is as README.md or NOTES.md describes it, but could catch someone out.
1. **Should a space before `@` be an error?** `page @center B` has no place, and the title
   "@center B". The table shows that title, but `--numbers` shows nothing amiss. As the second of six
   pages, it gives `6,1,7,7,5,2,3,4` and exit 0, where `page@center B` gives `6,1,7,5,4,7,2,3`.
2. **Is it right that a long-edge printer gets no numbers?** The ticket has `--numbers` go with every
   option, but `sheets --numbers --flip long-edge samples/service.txt` exits with 2, as does any list
   with a page on the back of a sheet. So does a list that uses a loose sheet. It says why.
   This is the open question in NOTES.md.
3. **Does your print dialog keep a repeated number?** Every blank is the same number, as in
   `6,1,7,7,5,2,3,4`. A dialog that drops the repeat would shift every later page. No real dialog has
   been tried, here or before, so fold one copy before printing the rest.
4. **Should a center page near a cover bring a warning?** With `page@center` on the second of twelve
   pages, the booklet opens on four empty spreads and takes five sheets, not three. `sheets` gives the
   cost and says that it "keeps every rule". `--numbers` shows neither the cost nor the empty spreads.
5. **May half of a facing pair be loose?** `page, page, facing, page, page, page` with
   `--loose-center` puts page 3 on the loose sheet, and page 2, which it faces, on the folded one.
   Nothing warns of it, and `compare` lists that spread as the same in both versions.
6. **Is tie 5 in README.md worded as you mean it?** It has an odd blank go "straight after the
   previous facing pair". But where empty spreads end the booklet, a lone last page goes on the left,
   and the blank after it: `1 2 3 4 _ _ _ 5`, not `1 2 3 _ 4 _ _ 5`. That's README.md's own example,
   so it isn't counted as a bug.

## 2027-01-08, a second look (522066c)
**One small bug found.** No booklet, table or line of numbers was wrong.

### Bug: a refusal prints `\xe2\x80\x8e` after each Hebrew or Arabic title
Give this list to `sheets`, `sheets --numbers` or `compare`:

    page Cover
    facing שלום
    page Back

- **The right answer** names page 2 by its title, with nothing visible added, as the tables do.
  SPEC.md has the conflict named, and NOTES.md says that the mark after such a title is invisible.
- **The program** rightly exits with 1, but prints twelve visible characters as if they were part of
  the title, on a terminal as well as into a file:

      booklet: refused: [2] שלום\xe2\x80\x8e can't face the front cover, [1] Cover

Arabic and Persian titles get the same, and a conflict among three such pages has it three times. The
pages' numbers are still right.

### What was tried
- 12,000 lists, made from known booklets of 10 to 90 panels, some with marks then changed, against a
  separate search. For the 7,673 that got a booklet, the rules, the four preferences for blanks, the
  cost line and the old version's faults, in their wording and order, all agreed.
- The other 4,327 were refused, and the search found no booklet either. The pages in each printed
  conflict clash by themselves, no line came twice, and unmarking the named pages always left a
  list that has a booklet.
- Empty spreads, for all 986 allowed lists of up to 15 pages without places. Tie 5, for a lone blank,
  on those and about 14,000 more, most with places: it gave way only to tie 1, as README.md says.
- The C module: its folder missing, moved or cut short, and its process killed. Each run gave the right
  answer or failed with a message. Forty runs at once agreed, and a 35-second pause changed nothing.
- A list through a link or a slow named pipe, replaced during a run, cut short, or with a second byte
  order mark. Odd file names, a closed input, and a slow reader of the output.
- Titles of up to 4 MB of accents, flags, emoji, Hebrew or spaces (0.1 s), and two million pages
  through the C module (at most 2.2 s and 1.2 GB). Titles in several scripts inside refusals.

### For the owner to decide
The first review's six questions still stand. These are new:
1. **Should `--numbers` say, on standard error, how many pages it expects in your document?** If the
   list is a page short, the blanks' number is a real page. With a `#` before "Abide with Me" in
   samples/service.txt, it prints `5,1,6,6,6,2,3,4`. Unless the hymn is deleted from the document too,
   that puts it on the back cover, and prints "With Our Thanks" three times.
2. **Should `--old --numbers` warn of faults on standard error?** For samples/service.txt it prints
   `7,1,2,7,6,3,4,5` and exits with 0, as the ticket asks. Those sheets part a facing pair and put the
   back cover inside, which only the full report tells you.
3. **Do look-alike letters matter?** As README.md warns, the title `B (upside dоwn)`, with a Cyrillic
   "о", gets no quotes, so its cell reads as an instruction to turn the page. That's unlikely to be
   typed by accident.
