# Notes

## Open questions
- **Where is the funeral home's own C module?** None came with the spec, so legacy/ was written from
  its description. If the real one differs, put it there and call it from src/old_module.c.
- **Is a "loose center sheet" a half sheet?** It's taken to be one unfolded leaf of two pages, laid
  in the middle of the folded sheets.
- **May one of two facing pages be on the loose sheet?** Today it may. They share a spread only
  while that sheet stays where it was laid, and nothing warns of it. With `--loose-center` this
  happens to 38 of the 88 lists of up to 10 pages, such as `page, page, facing, page, page`. The
  alternative is to use a whole folded sheet for those.
- **Should `compare` say which pages are on the loose sheet?** Today it shows only what is on each
  spread, though a mourner could tell that a leaf is loose.
- **Is a single page a booklet?** Today it's refused, since there has to be a page for each cover.

## Rules that must always hold
1. Every page that I supply appears exactly once in the folded booklet, and in my order.
2. No page is upside down, whichever way my printer turns the paper over.
3. My first and last pages are the covers, and stay on the outside.
4. Pages that I mark as facing are seen together, on one spread.
5. My booklet is refused only if no arrangement could keep these rules, and I'm told the conflict.
6. The comparison shows every place where a mourner would see something different, and no other.

## Other rules
- A booklet is refused if a cover is marked as facing a page, or a page as facing both neighbors.
  Every conflict is named and nothing else is printed, by `compare` and `sheets --old` too.
  A list of one page is only told that it's too short, even if that page is marked.
- The blank that lines up a facing pair goes on the first left-hand page after the previous pair, or
  inside the front cover. A single blank at the end goes inside the back cover.
- Two spare blanks go on different spreads, around unmarked pages. If no two unmarked inside pages
  are neighbors, the last spread is left empty.
- `compare` counts spreads from the front, and always sets back cover beside back cover.
- Pages are told apart by their place in the list, so titles may repeat.
- A title with the words "upside down", in any capitals or spacing, is printed in quotes, since there
  they aren't an instruction. A title with nothing visible in it is printed as `""`.
- A title is printed with one space between its words, since two spaces end a cell. A tab counts as a
  space, its own direction marks are left out, and any other control character is shown as U+FFFD.
- Any of Unicode's line breaks ends a line of the list, including a form feed and a vertical tab.
- A title with Hebrew, Arabic or other right-to-left letters is followed by an invisible mark
  (U+200E), so that it's displayed in its own column.
