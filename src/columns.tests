table Cell | text: Str {
  short    | "1"
  long     | "[12] Order of Service"
  accented | "Zoe\u{308}"
  wide     | "追悼"
}

test "cells are lined up as the library's tables are" (cells: List<List<Cell>>) {
  rows = cells.map(row => row.map(cell => Text(cell.text)))
  expect line_up(rows) == unicode.format_table(rows, [])
}

test "a direction mark is kept, and takes no room" {
  expect line_up([["אב\u{200e}", "x"], ["abc", "y"]]) == "אב\u{200e}   x\nabc  y\n"
}
