# Folded Booklet Page Order

Arranges the pages of a funeral service booklet on sheets that are printed on both sides, nested and
folded. The old version, the C module in legacy/, pads the end with blanks, which pushes the back
cover inside. The new one keeps the covers outside, facing pages together, and pages in the
places that you give them. The command folds each version's sheets back into a booklet, and shows
where a mourner would see something different.

## Running it
`stet build` writes tmp/main, and needs a C compiler. Keep the folder main.foreign beside the program.

List the pages from cover to cover, as samples/service.txt does. `facing` marks a page that faces the
one before it. Empty lines and lines that start with `#` are skipped.

    page   In Loving Memory
    page   Order of Service
    page   Portrait
    facing Her Life
    page   Abide with Me
    page   With Our Thanks

`compare` reads both versions in folded order. A number in brackets is the page's place in your list.

    $ tmp/main compare samples/service.txt
      Front cover  both  [1] In Loving Memory
    * Spread 1     old   [2] Order of Service  [3] Portrait
                   new   (blank)               [2] Order of Service
    * Spread 2     old   [4] Her Life          [5] Abide with Me
                   new   [3] Portrait          [4] Her Life
    * Spread 3     old   [6] With Our Thanks   (blank)
                   new   [5] Abide with Me     (blank)
    * Back cover   old   (blank)
                   new   [6] With Our Thanks

    A mourner would see something different in 4 places, marked *.
    The old version has 2 faults:
      [4] Her Life doesn't face the page before it
      [6] With Our Thanks is a cover, but isn't on the outside
    The new version keeps every rule.

`sheets` lists what to print where. It doesn't draw the pages.

    $ tmp/main sheets samples/service.txt
    Sheet  Side   Left                 Right
    1      front  [6] With Our Thanks  [1] In Loving Memory
    1      back   (blank)              (blank)
    2      front  [5] Abide with Me    [2] Order of Service
    2      back   [3] Portrait         [4] Her Life

    Print on both sides, in landscape, flipping on the short edge.
    Fold each sheet with its front outward, and nest them with sheet 1 outermost.
    Draw a page upside down where it says so, and the flip will turn it upright.

    The folded booklet keeps every rule.

| Option | Meaning |
|-|-|
| `--loose-center` | Lets the new version lay a half sheet of two pages in the center, if that saves paper. |
| `--flip long-edge` | For a printer that turns the paper over its long edge. The default is `short-edge`. |
| `--old` | Makes `sheets` list the old version's sheets. |
| `--numbers` | Makes `sheets` print just the page numbers, to paste into a print dialog. |

A file named `-` is standard input. The exit code is 1 if the booklet is refused, 2 for bad input or
options, 3 if output was lost, and otherwise 0, even if the versions differ.

## The numbers to paste
If your pages are in one document, put one empty page at its end, and set the print dialog to two
pages on each side, on both sides, flipping on the short edge. Then paste this line as the pages to
print. It follows the table, and each blank is the number of that empty page.

    $ tmp/main sheets --numbers samples/service.txt
    6,1,7,7,5,2,3,4
    booklet: these numbers need a document of 7 pages, the last one empty

The second line goes to standard error. Check it against your document, since an extra page there
would be printed in place of the blanks. It's followed by the table's line about the cost of places,
if there is one, or with `--old`, by each fault of those sheets. The exit code is still 0.

    $ tmp/main sheets --old --numbers samples/service.txt
    7,1,2,7,6,3,4,5
    booklet: these numbers need a document of 7 pages, the last one empty
    booklet: fault: [4] Her Life doesn't face the page before it
    booklet: fault: [6] With Our Thanks is a cover, but isn't on the outside

A number can't turn a page upside down or ask for a half sheet, so pasting would spoil sheets that
need either. For those, `--numbers` prints no numbers, says why and exits with 2. That happens with
`--flip long-edge` unless every back is blank, and with `--loose-center` if a loose sheet is used.

## Saying where a page goes
`page` or `facing` may be followed at once by `@` and one place, as in `page@center Portrait`.
samples/places.txt has a whole list.

A title can't begin with `@`, whatever follows, even if the line already has a place. So
`page @center Portrait` is bad input. An `@` later in a title is just text.

| Place | The page is |
|-|-|
| `left`, `right` | a left-hand or right-hand page of a spread |
| `inside-front`, `inside-back` | printed on the inside of that cover |
| `center` | on either side of the back of the innermost folded sheet. Such a list never gets a loose sheet. |

A list whose places no booklet could keep is refused, with a line for each conflict. A cover can't
have a place. If the places take more paper, `sheets` says so after its instructions:

    Sheets needed: 2 with these places, 1.5 without.

The old version knows nothing of places, so each page that it leaves out of place is a fault.

## Where the blanks go
Of the booklets that keep the rules, the new version prefers, in this order:
1. the least paper
2. the fewest empty spreads
3. the first empty spread as late as it can be, then the second, and so on
4. the most blanks on the insides of the covers

So `page, page, facing, page, page` gives `1 2 3 4 _ _ _ 5`. Although `1 _ _ 2 3 4 _ 5` has more
blanks inside the covers, it opens on an empty spread.

Any tie that's left is settled like this:
1. If the booklet that the list would get without its places keeps them all, you get that one.
2. A center page that could go on either side goes on the right.
3. If only one cover can have a blank inside, it's the back one.
4. Other spare blanks are used two at a time, to give pages a spread to themselves. That starts with
   the last pages, and with the last in each half if there's a center page.
5. An odd blank goes as early as it can: straight after the previous facing pair or page with a place.

## What's proved
These hold for any number of pages, either flip, and with or without a loose sheet. They share three
gaps:
- They start from the pages and options that the program read. Reading them is only tested.
- They take the program's fold as what paper does. That's only tested too.
- They say that an answer is right, if there is one. That there always is one, memory allowing, is
  proved just for finding conflicts, making the new sheets and comparing two booklets.

What's proved is:
- **The booklet.** Once folded, the new version's sheets keep *the rules*: every page appears exactly
  once, upright and in order, with the covers outside, each facing pair on one spread and each page in
  its place. A center page is on the back of the innermost sheet, with no loose sheet. Only the last
  spread can be empty, unless a page is `center` or `inside-back`.
- **The paper.** The new version always has a folded sheet, and a loose one only if you allowed it.
  No other such booklet keeps the rules on less paper, counting a loose sheet as half. `sheets` has a
  line about the cost exactly if your places take more paper. What that line says is only tested.
- **The table.** `sheets` lists those very sheets. Whatever the titles, a page's cell starts with its
  number, and ends in "(upside down)" exactly if it's to be drawn so. The first instruction names your
  flip, and the report ends in "keeps every rule" exactly when the listed sheets do. The titles, the
  lining up of the cells and the other instructions are only tested.
- **The numbers.** `--numbers` prints one line, with a number for each cell of the table, in the
  table's order. It's the page's number in your list, or for a blank, the number after your last page.
  In the new version, no page shares the blanks' number. With `--old`, the numbers follow the C
  module's sheets. That it gives the same sheets on every run is only tested.
- **The warnings.** With the numbers, you're told of a document of your pages plus one. Then come the
  table's line about the cost, if it has one, and a line for each fault of those sheets. So the
  document is the only warning exactly if the sheets keep the rules and your places take no more paper.
  A run that fails gives none of these. That the faults have the table's words and order is only tested.
- **No numbers.** They're withheld exactly if the sheets have a loose one or a page upside down, and
  then the run fails. The new version's short-edge sheets always get their numbers, unless one is
  loose. The message, and that nothing else is printed for you to paste, are only tested.
- **A refusal.** A list is refused only if no booklet of any size could keep the rules, and then the
  run fails with nothing on standard output. Any other list gets its report, unless the output is lost
  or the numbers are withheld. Each conflict is found once, and each alone rules out every booklet.
  Printing the conflicts is only tested.
- **The faults.** In either version's booklet, no fault is found exactly when it keeps the rules. Each
  fault that's found is real, none is left out, and none is counted twice unless its page is there
  twice. Their order, and printing them, are only tested.
- **The comparison.** `compare` goes through both booklets' covers and spreads once, in order. The
  rows for each have what's there in each version, under the right name, and a star exactly if the
  two differ. Whether a page is loose doesn't count as a difference. The report ends in "keeps every
  rule" exactly when the new booklet does. That no row is left out in printing is only tested, as are
  labels such as "Spread 2", the count of differences and the old version's verdict.

## What's only tested or checked
- The fold is tested on sheets worked out by hand, and against a separate model that moves the paper
  about. Neither has been tried against a real printer.
- For generated lists, that model makes each version's booklet from the printed text alone. The tests
  check it against the list and its places, the faults and the cost that are printed, and all that
  `compare` prints. One script also folds the printed table for 150,002 pages, and another runs a
  million pages with places.
- For the same lists, the numbers are copied from the printed table into a model of a print dialog.
  `--numbers` has to print them exactly if that makes the table's booklet, and then to name that
  dialog's document and repeat the table's cost and faults. A script checks the numbers and those
  warnings against each version's table for a million pages. No real dialog has been tried.
- For made-up titles, with right-to-left letters, odd spaces, invisible characters and the table's own
  words, a model of the screen checks that each page is seen in its cell and the right way up. A title
  that spells "upside down" with look-alike letters from another alphabet isn't put in quotes.
- The same titles are tested to be printed in messages exactly as they are in the table.
- The printed conflicts are tested for every list of 2 to 6 pages without places, and on an example
  of each way that places can clash.
- Without places, preferences 2 and 4 for blanks are tested against a full search for every list of up
  to 16 pages, and against a quicker search for generated lists of up to 210. The same lists are
  checked to have exactly the blanks that they had before there were places.
- With places, preferences 2 to 4 and the first tie are tested against a search for every list of up
  to 6 pages with plain covers, and for generated lists of up to 50. The other ties have only examples.
- Also only tested: the wording, the C module, and which number each failure exits with.
- Each run checks that the C module, which runs in a sandbox, names no page beyond your last.
