# Folded Booklet Page Order

This command tells a funeral home which page of a service booklet to print where, so that the sheets
read in order once they're printed on both sides, nested and folded. You give it a list of the pages,
and it adds the blanks that are needed. It keeps the covers on the outside, facing pages together and
any page in the place that you ask for. It doesn't draw or print the pages themselves.

It replaces the funeral home's older C module, for which the code in legacy/ stands in. That *old
version* puts all the blanks at the end, which pushes the back cover inside. The command can show
you where a mourner would see something different in the *new version*.

## Making a booklet
Build the program in this folder, with `stet build`. That needs a C compiler, and writes tmp/main. If
you move the program, keep the folder main.foreign beside it.

List the pages from cover to cover, one on each line. Write `facing` in place of `page` if a page has
to face the one before it, so that the two are seen together on one *spread*. Empty lines and lines
that start with `#` are skipped.

    $ cat samples/service.txt
    # The first and last pages are the covers.
    page   In Loving Memory
    page   Order of Service
    page   Portrait
    facing Her Life
    page   Abide with Me
    page   With Our Thanks

Then run `sheets`, which lists what to print on each side of each sheet. A number in brackets is the
page's number in your list.

    $ tmp/main sheets samples/service.txt
    Sheet  Side   Left                 Right
    1      front  [6] With Our Thanks  [1] In Loving Memory
    1      back   (blank)              (blank)
    2      front  [5] Abide with Me    [2] Order of Service
    2      back   [3] Portrait         [4] Her Life

    Print on both sides, in landscape, flipping on the short edge.
    Fold each sheet with its front outward, and nest them with sheet 1 outermost.
    Draw a page upside down where it says so, and the flip will turn it upright.

    The folded booklet keeps every rule.

**Print and fold one copy before you print the rest.** No real printer or print dialog has been tried.

## Comparing the two versions
`compare` folds each version's sheets back into a booklet, and goes through both from cover to cover.
It also lists each *fault*, which is a rule that a booklet breaks.

    $ tmp/main compare samples/service.txt
      Front cover  both  [1] In Loving Memory
    * Spread 1     old   [2] Order of Service  [3] Portrait
                   new   (blank)               [2] Order of Service
    * Spread 2     old   [4] Her Life          [5] Abide with Me
                   new   [3] Portrait          [4] Her Life
    * Spread 3     old   [6] With Our Thanks   (blank)
                   new   [5] Abide with Me     (blank)
    * Back cover   old   (blank)
                   new   [6] With Our Thanks

    A mourner would see something different in 4 places, marked *.
    The old version has 2 faults:
      [4] Her Life doesn't face the page before it
      [6] With Our Thanks is a cover, but isn't on the outside
    The new version keeps every rule.

## Options and exit codes
| Option | Meaning |
|-|-|
| `--loose-center` | Lets the new version lay an unfolded half sheet of two pages in the center, if that saves paper. |
| `--flip long-edge` | For a printer that turns the paper over its long edge. The default is `short-edge`. |
| `--old` | Makes `sheets` list the old version's sheets. |
| `--numbers` | Makes `sheets` print just the page numbers, to paste into a print dialog. |

A file named `-` is standard input. The exit code is 1 if the booklet is refused, 2 for bad input or
options, 3 if output was lost, and otherwise 0, even if the versions differ.

## The numbers to paste
If your pages are in one document, put one empty page at its end, and set the print dialog to two
pages on each side, on both sides, flipping on the short edge. Then paste this line as the pages to
print. It follows the table, and each blank is the number of that empty page.

    $ tmp/main sheets --numbers samples/service.txt
    6,1,7,7,5,2,3,4
    booklet: these numbers need a document of 7 pages, the last one empty

The second line goes to standard error. Check it against your document, since an extra page there
would be printed in place of the blanks. It's followed by the table's line about the cost of places,
if there is one, or with `--old`, by each fault of those sheets. The exit code is still 0.

    $ tmp/main sheets --old --numbers samples/service.txt
    7,1,2,7,6,3,4,5
    booklet: these numbers need a document of 7 pages, the last one empty
    booklet: fault: [4] Her Life doesn't face the page before it
    booklet: fault: [6] With Our Thanks is a cover, but isn't on the outside

Fold one copy first here too. Every blank has the same number, and a print dialog that drops a
repeated number would shift all the pages after it.

A number can't turn a page upside down or ask for a half sheet, so pasting would spoil sheets that
need either. For those, in either version, `--numbers` prints no numbers, says why and exits with 2.
That happens with `--flip long-edge` unless every back is blank, and with `--loose-center` if a loose
sheet is used.

## Saying where a page goes
`page` or `facing` may be followed at once by `@` and one place, as in `page@center Portrait`.
samples/places.txt has a whole list.

A title can't begin with `@`, whatever follows, even if the line already has a place. So
`page @center Portrait` is bad input. An `@` later in a title is just text.

| Place | The page is |
|-|-|
| `left`, `right` | a left-hand or right-hand page of a spread |
| `inside-front`, `inside-back` | printed on the inside of that cover |
| `center` | on either side of the back of the innermost folded sheet. Such a list never gets a loose sheet. |

If no booklet could keep a list's places and facing pages, the list is refused, with a line for each
conflict. A cover can't have a place.

If the places take more paper, `sheets` says so after its instructions:

    Sheets needed: 2 with these places, 1.5 without.

The old version knows nothing of places, so each page that it leaves out of place is a fault.

## Where the blanks go
Of the booklets that keep the rules, the new version prefers, in this order:
1. the least paper
2. the fewest empty spreads
3. the first empty spread as late as it can be, then the second, and so on
4. the most blanks on the insides of the covers

So `page, page, facing, page, page` gives `1 2 3 4 _ _ _ 5`, where `_` is a blank. Although
`1 _ _ 2 3 4 _ 5` has more blanks inside the covers, it opens on an empty spread.

Any tie that's left is settled like this:
1. If the booklet that the list would get without its places keeps them all, you get that one.
2. A center page that could go on either side goes on the right.
3. If only one cover can have a blank inside, it's the back one.
4. Other spare blanks are used two at a time, to give pages a spread to themselves. That starts with
   the last pages, and with the last in each half if there's a center page.
5. An odd blank goes as early as it can: straight after the previous facing pair or page with a place.
   The exception is the last page before the back cover. If that has no place and a spread to itself,
   it goes on the left, and the blank follows it. So in `1 2 3 4 _ _ _ 5`, the odd blank follows
   page 4, and not the facing pair.

## What's proved
Stet proves the statements below for any number of pages, either flip, and with or without a loose
sheet. In them, a booklet *keeps the rules* if every page appears exactly once, upright and in order,
with the covers outside, each facing pair on one spread and each page in its place.

The proofs start from the pages and options that the program has read, and they take the program's
own idea of folding to be what paper does. They show that an answer is right whenever there is one.
That there always is one, memory allowing, is proved just for finding conflicts, making the new sheets
and comparing two booklets.

**The booklet**
- Once folded, the new version's sheets keep the rules.
- A center page is on the back of the innermost sheet, with no loose sheet over it.
- Only the last spread can be empty, unless a page is `center` or `inside-back`.
- There is always a folded sheet, and a loose one only if you allowed it. No other such booklet keeps
  the rules on less paper, counting a loose sheet as half.

**Refusals and faults**
- A list is refused only if no booklet of any size could keep the rules. The run then fails, with
  nothing on standard output.
- Each conflict is found once, and each one alone rules out every booklet.
- Any other list gets its report, unless the output is lost or the numbers are withheld.
- In either version's booklet, a fault is found exactly if it breaks a rule. Each fault that's found
  is real, none is left out, and none is counted twice unless its page is there twice.

**The table**
- `sheets` lists the very sheets that these proofs are about, or with `--old`, the C module's.
- Whatever the titles are, a page's cell starts with its number. It ends in "(upside down)" exactly if
  the page is to be drawn that way.
- The first instruction names your flip.
- In the new version, there's a line about the cost exactly if your places take more paper.
- The report ends in "keeps every rule" exactly if the listed sheets do.

**The numbers**
- `--numbers` prints one line, with a number for each cell of the table, in the table's order. It's
  the page's number in your list, or for a blank, the number after your last page. In the new version,
  no page shares the blanks' number.
- You're told of a document that has your pages and one more. Then come the table's line about the
  cost, if it has one, and a line for each fault of those sheets. A run that fails gives none of these.
- The numbers are withheld exactly if the sheets have a loose one or a page upside down, and the run
  then fails. The new version's short-edge sheets always get their numbers, unless one is loose.

**The comparison**
- `compare` goes through both booklets' covers and spreads once, in order.
- The rows for each show what each version has there, under the right name, with a star exactly if
  the two differ. Whether a page is loose doesn't count as a difference.
- The report ends in "keeps every rule" exactly if the new booklet does.

## What's only tested
- **Reading** the list and the options is only tested, and so is the number that each failure exits
  with.
- **The fold** is tested on sheets worked out by hand, and against a separate model that moves the
  paper about. Neither has been tried against a real printer.
- **The C module** is only tested, including that it gives the same sheets on every run. It runs in a
  sandbox, and each run checks that it names no page beyond your last.
- **Preferences 2 to 4 for the blanks** are tested against slow searches. Without places, those cover
  every list of up to 16 pages, and generated lists of up to 210. With places, they cover every list
  of up to 6 pages with plain covers, and generated lists of up to 50.
- **The ties** are tested against a model for those same lists without places. With places, tie 1 is
  tested on the same lists as the preferences, and the others have only examples.
- **The rest of the table** is only tested: how the cells line up, the other instructions and what the
  line about the cost says. For generated lists, the model of the paper makes each version's booklet
  from the printed text alone, and the tests check that against the list. A script does likewise for
  150,002 pages, and another runs a million pages with places.
- **Printing the conflicts and the faults** is only tested, in both its words and its order. The tests
  try every list of 2 to 6 pages without places, an example of each way that places can clash, and the
  faults of generated lists.
- **Printing the comparison** is tested on generated lists. That covers that no row is left out, labels
  such as "Spread 2", the count of differences and the old version's verdict.
- **Pasting the numbers** is tested in a model of a print dialog, and never in a real one. That the
  warnings have the table's words and order is tested on generated lists and on a million pages. The
  message for withheld numbers, and that nothing is then printed for you to paste, are only tested too.
- **Titles** are tested with right-to-left letters, odd spaces, invisible characters and the table's
  own words. A model of the screen checks that each page is seen in its cell and the right way up, and
  messages have to print a title just as the table does. A title that spells "upside down" with
  look-alike letters from another alphabet isn't put in quotes.

## Working on the code
NOTES.md has the rules that must always hold, and the finer points that aren't given here. Before a
change lands, `stet prove --thorough` and `stet test --thorough --scripts` have to pass.

Start at src/main.stet. A list is read by `page_list` and checked for conflicts by `order`. Then
`padding` and `spacing` choose the blanks, `imposition` puts the pages on sheets, and src/report/ words
the answer. Each spec function and slow model is kept apart from the code that it checks, however
alike they look, so that one slip can't change both.

A module's own tests are beside it. src/command_tests/ tests what the command prints, with a file for
each subject, and src/padding_models/ checks the blanks. The scripts in test/ run the largest lists.
