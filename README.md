# Folded Booklet Page Order

Arranges the pages of a funeral service booklet on sheets that are printed on both sides, nested and
folded. The old version, the C module in legacy/, pads the end with blanks, which pushes the back
cover inside. The new one keeps the covers outside and facing pages together. The command folds each
version's sheets back into a booklet, and shows where a mourner would see something different.

## Running it
`stet build` writes tmp/main, and needs a C compiler. Keep the folder main.foreign beside the program.

List the pages from cover to cover, as samples/service.txt does. `facing` marks a page that faces the
one before it. Empty lines and lines that start with `#` are skipped.

    page   In Loving Memory
    page   Order of Service
    page   Portrait
    facing Her Life
    page   Abide with Me
    page   With Our Thanks

`compare` reads both versions in folded order. A number in brackets is the page's place in your list.

    $ tmp/main compare samples/service.txt
      Front cover  both  [1] In Loving Memory
    * Spread 1     old   [2] Order of Service  [3] Portrait
                   new   (blank)               [2] Order of Service
    * Spread 2     old   [4] Her Life          [5] Abide with Me
                   new   [3] Portrait          [4] Her Life
    * Spread 3     old   [6] With Our Thanks   (blank)
                   new   [5] Abide with Me     (blank)
    * Back cover   old   (blank)
                   new   [6] With Our Thanks

    A mourner would see something different in 4 places, marked *.
    The old version has 2 faults:
      [4] Her Life doesn't face the page before it
      [6] With Our Thanks is a cover, but isn't on the outside
    The new version keeps every rule.

`sheets` lists what to print where. It doesn't draw the pages.

    $ tmp/main sheets samples/service.txt
    Sheet  Side   Left                 Right
    1      front  [6] With Our Thanks  [1] In Loving Memory
    1      back   (blank)              (blank)
    2      front  [5] Abide with Me    [2] Order of Service
    2      back   [3] Portrait         [4] Her Life

    Print on both sides, in landscape, flipping on the short edge.
    Fold each sheet with its front outward, and nest them with sheet 1 outermost.
    Draw a page upside down where it says so, and the flip will turn it upright.

    The folded booklet keeps every rule.

| Option | Meaning |
|-|-|
| `--loose-center` | Lets the new version lay a half sheet of two pages in the center, if that saves paper. |
| `--flip long-edge` | For a printer that turns the paper over its long edge. The default is `short-edge`. |
| `--old` | Makes `sheets` list the old version's sheets. |

A file named `-` is standard input. The exit code is 1 if the booklet is refused, 2 for bad input or
options, 3 if output was lost, and otherwise 0, even if the versions differ.

## Where the blanks go
Of the booklets that keep the rules, the new version prefers, in this order:
1. the least paper
2. the fewest empty spreads
3. an empty spread that comes last
4. the most blanks on the insides of the covers

So `page, page, facing, page, page` gives `1 2 3 4 _ _ _ 5`. Although `1 _ _ 2 3 4 _ 5` has more
blanks inside the covers, it opens on an empty spread.

## What's proved
These hold for any number of pages, either flip, and with or without a loose sheet, whenever the code
gives an answer. Finding conflicts, making the new sheets and comparing two booklets are also proved
to give one, memory allowing.
- **The booklet.** Once folded, the new version's sheets show every page exactly once, upright and in
  order, with the covers outside and each facing pair on one spread. Only the last spread can be
  empty. The proofs take the program's fold as what paper does.
- **The paper.** There is always a folded sheet, and never a loose one unless you allowed it. Within
  that, no sheets that keep those rules use less paper. A loose sheet counts as half.
- **The table.** The rows that `sheets` prints are those very sheets, for the pages that it read.
  Whatever the titles, a page's cell starts with its number, and ends in "(upside down)" exactly if
  it's to be drawn so. The first instruction names your flip, and the report ends in "keeps every
  rule" exactly when the listed sheets do. The proof stops at the cells: lining them up, their titles
  and the other instructions are only tested.
- **A refusal.** A list is refused only if no booklet of any size could keep the rules, and then the
  exit code is 1 and no report is printed. Any other list that was read gets its report, unless the
  output is lost. Each of the list's conflicts is found once, and nothing else is. Any one of them
  rules out every booklet. Printing them is only tested.
- **The check.** It finds no fault in a folded booklet exactly when that keeps the rules. Each fault
  that it finds is real, none is left out, and none is counted twice unless its page is there twice.
  Printing them is only tested.
- **The comparison.** It visits each cover and spread once, in order. The rows for a place have what
  each booklet has there, and a star exactly if they differ. `compare` is given the two versions'
  booklets, the right way round, and ends in "keeps every rule" exactly when the new one does.
  Printing all the rows, the places' names, the count and the old version's verdict is only tested.

## What's only tested or checked
- The fold is tested on sheets worked out by hand, and against a separate model that moves the paper
  about. Neither has been tried against a real printer.
- For generated lists, that model makes each version's booklet from the printed text alone. The tests
  check it against the list, the faults that are printed, and all that `compare` prints. A script
  also folds the printed table for 150,002 pages.
- For made-up titles, with right-to-left letters, odd spaces, invisible characters and the table's own
  words, a model of the screen checks that each page is seen in its cell and the right way up. A title
  that spells "upside down" with look-alike letters from another alphabet isn't put in quotes.
- The printed conflicts are tested for every list of 2 to 6 pages.
- Preferences 2 and 4 for blanks are tested against a full search for every list of up to 16 pages,
  and against a quicker search for generated lists of up to 210.
- Also only tested: reading the list and the options, the wording, the C module, and that the rest of
  the code always gives an answer.
- Each run checks that the C module, which runs in a sandbox, names no page beyond your last.
