import ./notation { panel, panels, sheet_of }

test "the usual eight-page imposition folds into order" {
  job = PrintJob { sheets: [sheet_of("8 1 2 7"), sheet_of("6 3 4 5")] }
  expect job.fold(:short_edge) == panels("1 2 3 4 5 6 7 8")
}

test "the wrong flip swaps the inside pages and turns them upside down" {
  expect PrintJob { sheets: [sheet_of("4 1 2 3")] }.fold(:long_edge) == panels("1 3v 2v 4")
  expect PrintJob { sheets: [sheet_of("4 1 3v 2v")] }.fold(:long_edge) == panels("1 2 3 4")
}

test "a loose sheet is read at the center, and flips the other way" {
  job = PrintJob {
    sheets: [sheet_of("6 1 2 5")],
    loose_sheet: LooseSheet { front: panel("3"), back: panel("4") },
  }

  expect job.fold(:short_edge) == panels("1 2 3 4v 5 6")
  expect job.fold(:long_edge) == panels("1 5v 3 4 2v 6")
}
