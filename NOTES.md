# Notes

## Open questions
None.

## Rules that must always hold
1. Every page that I supply appears exactly once in the folded booklet, and in my order.
2. No page is upside down, whichever way my printer turns the paper over.
3. My first and last pages are the covers, and stay on the outside.
4. Pages that I mark as facing are seen together, on one spread.
5. In the folded booklet, every page that I gave a place is in that place.
6. My list is refused only if no booklet of any size could keep its places and the other rules, and
   I'm told the conflict.
7. No booklet that keeps them all, on the paper I allowed, uses less paper.
8. The comparison shows every cover or spread where a mourner would see something different, and no
   other.
9. The numbers that I paste are those of the very sheets that `sheets` lists for the same list and
   options. With them I'm told every fault and cost that the table would have told me, and no other.
10. A title reads the same wherever it's printed.

## Other rules
### Reading the list
- Any of Unicode's line breaks ends a line, including a form feed and a vertical tab.
- Pages are told apart by their number in the list, so titles may repeat.
- A place is written in small letters, with no space after its `@`.
- A title begins with `@` if that's its first visible character. A pasted direction mark or zero-width
  space before it doesn't count, since the place would be lost just the same.
- Only a list's first bad line is named. A title that begins with `@` is named only if nothing else is
  wrong with its line.

### Refusals
- Besides a cover that has a place, these are the conflicts:
  - the list has fewer than two pages. That's all it's told, even if its page is marked or has a place
  - a cover is marked as facing a page, or a page as facing both neighbors
  - `inside-front` isn't on the second page, or `inside-back` on the last but one
  - the first of two facing pages is `right`, or the second is `left`
  - two `center` pages aren't neighbors. The later one is named with the list's first `center` page
  - one of two `center` pages faces a third page
  - a `center` page faces a page that's inside a cover, and the list has more than four pages
- `compare` and `sheets --old` refuse the same lists as `sheets`, in the same words.

### The reports
- A facing page may lie on the loose sheet, with no warning. Only `sheets` shows what's on that sheet.
- The old version's places are judged by the paper. The inside of its back cover is the last inside
  panel, even if the page meant for that cover was printed earlier.
- `compare` counts spreads from the front, and always sets back cover beside back cover.
- The numbers in "Sheets needed" have no commas, like the sheets' numbers in the table.
- When `--numbers` prints no numbers, it names the option that's in the way. If both are, it names
  `--loose-center`.
- If standard error can't be written, the numbers are still printed and the exit code is still 0.

### Printing a title
- A title is printed with one space between its words, since two spaces end a cell. A tab counts as a
  space, its own direction marks are left out, and any other control character is shown as U+FFFD.
- A title with the words "upside down", in any capitals or spacing, is printed in quotes, since there
  they aren't an instruction. A title with nothing visible in it is printed as `""`.
- A title with Hebrew, Arabic or other right-to-left letters is followed by an invisible mark
  (U+200E), so that it's displayed in its own column.
