// Examples of where the blanks go. padding_models/ checks far more lists, against slow models.
import ./notation { pages_of, panels }

fn padded(marks: Str, stock: Stock = :folded_only) -> List<Panel> {
  pad(Order(pages_of(marks)), stock)
}

test "the back cover stays outside the blanks" {
  expect padded("..") == panels("1 _ _ 2")
  expect padded("...") == panels("1 2 _ 3")
  expect padded("....") == panels("1 2 3 4")
}

test "facing pages share a spread, even if that takes another sheet" {
  expect padded(".<>.....").size == 8
  expect padded("..<>....").size == 12
  expect padded("..<>....")[3..5] == panels("3 4")
}

test "a loose center sheet saves two blanks, but can't be the covers" {
  expect padded("......", :loose_center_allowed) == panels("1 2 3 4 5 6")
  expect padded("..", :loose_center_allowed) == panels("1 _ _ 2")
}

test "blanks go inside the covers first" {
  expect padded(".......") == panels("1  2 3  4 5  6 _  7")
  expect padded("......") == panels("1  _ 2  3 4  5 _  6")
  expect padded("....<>.") == panels("1  _ 2  3 4  5 6  7")
}

test "a blank between facing pairs is on a left-hand page" {
  expect padded(".<>.<>.") == panels("1  2 3  _ 4  5 6  7")
}

test "without places, only the last spread is left empty, and only if no pages can be parted" {
  expect padded(".....") == panels("1  _ 2  3 _  4 _  5")
  expect padded(".<><>.") == panels("1  2 3  4 5  _ _  6")
}

test "an empty spread goes last, even if more blanks could have been inside the covers" {
  expect padded(".<>..") == panels("1  2 3  4 _  _ _  5")
}

fn placed(marks: Str, places: Str, stock: Stock = :folded_only) -> List<Panel> {
  pad(Order(pages_of(marks, places)), stock)
}

test "blanks put pages on their sides" {
  expect placed("....", ".rl.", :loose_center_allowed) == panels("1  _ 2  3 _  4")
  expect placed(".....", ".lll.") == panels("1  2 _  3 _  4 _  5")
  expect placed(".....", ".rrr.") == panels("1  _ 2  _ 3  _ 4  5")
}

test "a left-hand page moves on to fill the last spread" {
  expect placed(".....", "...l.") == panels("1  _ 2  3 _  4 _  5")
}

test "an empty spread comes before the pages that are held to the back cover" {
  expect placed(".<><>.", "....b.") == panels("1  2 3  _ _  4 5  6")
  expect placed(".<><>.", ".f....") == panels("1  2 3  4 5  _ _  6")
}

test "a page inside one cover leaves the blanks for the other" {
  expect placed("...", ".b.") == panels("1  _ 2  3")
  expect placed(".......", ".f.....") == panels("1  2 3  4 5  6 _  7")
  expect placed(".......", ".....b.") == panels("1  _ 2  3 4  5 6  7")
}

test "the shorter half is spread out, and its empty spreads come last" {
  expect placed(".........", ".c.......") == panels("1  _ _  _ _  _ _  2 3  4 5  6 7  8 _  9")
  expect placed("..........", "........c.") == panels("1  2 3  4 5  6 7  8 9  _ _  _ _  _ _  10")
}

test "a center page never gets a loose sheet" {
  expect placed("......", "..cc..", :loose_center_allowed) == panels("1  _ 2  3 4  5 _  6")
}

test "a place that is kept anyway changes nothing" {
  expect placed(".<>.....<>.", "....l......") == padded(".<>.....<>.")
  expect placed("...", ".c.") == padded("...")
}

test "a center page that could go on either side goes on the right" {
  expect placed(".<>.<><>.", "...c.....") == panels("1  2 3  _ _  _ 4  5 6  7 8  9")
}

test "if only one cover can have a blank inside, it's the back one" {
  expect placed(".........", "...llr...") == panels("1  2 3  4 _  5 6  _ 7  8 _  9")
}

test "an odd blank follows the last inside page, even if empty spreads come after it" {
  expect padded(".<><><>..") == panels("1  2 3  4 5  6 7  8 _  _ _  9")
  expect placed(".<><><><>..", ".......c...") == panels("1  2 3  4 5  6 7  8 9  10 _  _ _  _ _  11")
}

test "two spare blanks go among the last pages, and an odd one goes early" {
  expect placed(".........", ".f.r...b.") == panels("1  2 _  3 4  _ 5  6 7  _ 8  9")
}
