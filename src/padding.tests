import ./notation { pages_of, panels }

fn padded(marks: Str, stock: Stock = :folded_only) -> List<Panel> {
  pad(Order(pages_of(marks)), stock)
}

test "the back cover stays outside the blanks" {
  expect padded("..") == panels("1 _ _ 2")
  expect padded("...") == panels("1 2 _ 3")
  expect padded("....") == panels("1 2 3 4")
}

test "facing pages share a spread, even if that takes another sheet" {
  expect padded(".<>.....").size == 8
  expect padded("..<>....").size == 12
  expect padded("..<>....")[3..5] == panels("3 4")
}

test "a loose center sheet saves two blanks, but can't be the covers" {
  expect padded("......", :loose_center_allowed) == panels("1 2 3 4 5 6")
  expect padded("..", :loose_center_allowed) == panels("1 _ _ 2")
}
