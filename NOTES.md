# Notes

## Open questions
None.

## Rules that must always hold
1. Every page that I supply appears exactly once in the folded booklet, and in my order.
2. No page is upside down, whichever way my printer turns the paper over.
3. My first and last pages are the covers, and stay on the outside.
4. Pages that I mark as facing are seen together, on one spread.
5. In the folded booklet, every page that I gave a place is in that place.
6. My list is refused only if no booklet of any size could keep its places and the other rules, and
   I'm told the conflict.
7. No booklet that keeps them all, on the paper I allowed, uses less paper.
8. The comparison shows every place where a mourner would see something different, and no other.
9. The numbers that I paste are those of the very sheets that `sheets` lists for the same list and
   options.
10. A title reads the same wherever it's printed.
11. When I get numbers, I'm told every fault and cost that the table would have told me, and no other.

## Other rules
- The C module in legacy/ stands for the funeral home's own.
- A loose sheet is a half sheet: one unfolded leaf of two pages, in the middle of the folded sheets.
- A facing page may lie on the loose sheet, with no warning. `sheets` shows what's on that sheet, and
  `compare` doesn't.
- One page is no booklet. Such a list is only told that it's too short, even if that page is marked
  or has a place.
- A list is refused if:
  - a cover is marked as facing a page, or a page as facing both neighbors
  - a cover has a place
  - `inside-front` isn't on the second page, or `inside-back` on the last but one
  - the first of two facing pages is `right`, or the second is `left`
  - two `center` pages aren't neighbors, or one of the two faces a third page
  - a `center` page faces a page that's inside a cover, and the list has more than four pages
- Every conflict is named and nothing else is printed, by `compare` and `sheets --old` too. A `center`
  page that's too far from another is named with the list's first `center` page.
- A place is written in small letters, with no space on either side of its `@`.
- A title begins with `@` if that's its first visible character. A pasted direction mark or zero-width
  space before it doesn't count, since the place would be lost just the same.
- Only a list's first bad line is named. A title that begins with `@` is named only if nothing else is
  wrong with its line.
- The old version's places are judged by the paper. The inside of its back cover is the last inside
  panel, even if the page meant for that cover was printed earlier.
- The numbers in "Sheets needed" have no commas, like the sheets' numbers in the table.
- `sheets --numbers` prints no numbers if the table has a loose sheet or a page to draw upside down,
  in either version, since my print dialog can do neither. It names the option that's in the way,
  `--loose-center` first, and exits with 2, since it isn't the list that's refused. `--loose-center`
  works if no loose sheet is used, and `--flip long-edge` if every back is blank.
- The numbers' warnings come after the numbers, and not at all if that output is lost. If standard
  error can't be written, the numbers are still printed and the exit code is still 0.
- In a list without places, the blank that lines up a facing pair goes on the first left-hand page
  after the previous pair, or inside the front cover. A single blank at the end goes inside the back
  cover. Two spare blanks go on different spreads, around unmarked pages. If no two unmarked inside
  pages are neighbors, the last spread is left empty.
- `compare` counts spreads from the front, and always sets back cover beside back cover.
- Pages are told apart by their place in the list, so titles may repeat.
- A title with the words "upside down", in any capitals or spacing, is printed in quotes, since there
  they aren't an instruction. A title with nothing visible in it is printed as `""`.
- A title is printed with one space between its words, since two spaces end a cell. A tab counts as a
  space, its own direction marks are left out, and any other control character is shown as U+FFFD.
- Any of Unicode's line breaks ends a line of the list, including a form feed and a vertical tab.
- A title with Hebrew, Arabic or other right-to-left letters is followed by an invisible mark
  (U+200E), so that it's displayed in its own column.
