// The page numbers to paste into a print dialog that puts two pages on each side of the paper.
import ./paper { Panel, PrintJob }

// The dialog prints every page upright and on a whole sheet, and no number can ask it for more.
pub table Obstacle | message: LogLine {
  upside_down_page | "--numbers can't turn pages upside down, as --flip long-edge needs here"
  loose_sheet      | "--numbers can't ask for the half sheet that --loose-center uses here"
}

// The document has one empty page, after its last.
fn number_of(panel: Panel, page_count: Size) -> Int {
  match panel {
    :blank => page_count + 1
    :upright(page) => page + 1
    :upside_down(_) => fail Obstacle.upside_down_page
  }
}

fn page_numbers(job: PrintJob, page_count: Size) -> List<Int> {
  if job.loose_sheet is not none { fail Obstacle.loose_sheet }

  var numbers = List<Int>()
  for sheet in job.sheets {
    numbers.push(number_of(sheet.front.left, page_count))
    numbers.push(number_of(sheet.front.right, page_count))
    numbers.push(number_of(sheet.back.left, page_count))
    numbers.push(number_of(sheet.back.right, page_count))
  }

  numbers
}

pub fn line_to_paste(job: PrintJob, page_count: Size) -> Text {
  page_numbers(job, page_count).map(number => "{number}").join(",") + "\n"
}
