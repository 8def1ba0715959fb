import ./notation { panel, sheet_of }
import ./paper { LooseSheet }

test "the numbers follow the table, and each blank is the page after the last" {
  job = PrintJob { sheets: [sheet_of("6 1 _ _"), sheet_of("5 2 3 4")] }
  expect line_to_paste(job, 6) == "6,1,7,7,5,2,3,4\n"
}

test "a large number has no commas of its own" {
  job = PrintJob { sheets: [sheet_of("1000000 1 1000 _")] }
  expect line_to_paste(job, 1_000_000) == "1000000,1,1000,1000001\n"
}

test "no number stands for a page that's upside down" {
  inner = each("5v 2 3 4", "5 2v 3 4", "5 2 3v 4", "5 2 3 4v")
  job = PrintJob { sheets: [sheet_of("6 1 _ _"), sheet_of(inner)] }
  expect line_to_paste(job, 6) fails :upside_down_page
}

test "no numbers stand for a loose sheet, even if its pages are upright" {
  loose_sheet = LooseSheet { front: panel("2"), back: panel(each("3", "3v", "_")) }
  job = PrintJob { sheets: [sheet_of("4 1 _ _")], loose_sheet }
  expect line_to_paste(job, 4) fails :loose_sheet
}
