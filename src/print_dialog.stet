// The page numbers to paste into a print dialog that puts two pages on each side of the paper.
import ./imposition
import ./order { Order }
import ./padding { Stock }
import ./paper { Flip, Panel, PrintJob }

// The dialog prints every page upright and on a whole sheet, and no number can ask it for more.
pub table Obstacle | message: LogLine {
  upside_down_page | "--numbers can't turn pages upside down, as --flip long-edge needs here"
  loose_sheet      | "--numbers can't ask for the half sheet that --loose-center uses here"
}

// The table's cells are counted from 0, in the order that they're read.
spec fn cell_of(job: PrintJob, cell: Int) -> Panel {
  sheet = job.sheets.get(cell / 4) else return :blank
  side = if cell % 4 < 2 { sheet.front } else { sheet.back }
  if cell % 2 == 0 { side.left } else { side.right }
}

pub spec fn can_be_pasted(job: PrintJob) -> Bool {
  job.loose_sheet is none
    and every cell in 0..4 * job.sheets.size { cell_of(job, cell) is not :upside_down(_) }
}

spec fn stands_for(number: Int, panel: Panel, page_count: Int) -> Bool {
  if panel is :upright(page) {
    number == page + 1
  } else {
    panel is :blank and number == page_count + 1
  }
}

// The document has one empty page, after its last.
fn number_of(panel: Panel, page_count: Size) -> Int {
  match panel {
    :blank => page_count + 1
    :upright(page) => page + 1
    :upside_down(_) => fail Obstacle.upside_down_page
  }
}

fn page_numbers(job: PrintJob, page_count: Size) -> List<Int> {
  claim succeeds == can_be_pasted(job)
  claim if succeeds {
    result.size == job.panel_count()
      and every cell, number in result { stands_for(number, cell_of(job, cell), page_count) }
  }

  if job.loose_sheet is not none { fail Obstacle.loose_sheet }

  var numbers = List<Int>()
  for sheet in job.sheets {
    // If this sheet fails, these are the cells that show why.
    spec at = numbers.size
    prove cell_of(job, at) == sheet.front.left and cell_of(job, at + 1) == sheet.front.right
    prove cell_of(job, at + 2) == sheet.back.left and cell_of(job, at + 3) == sheet.back.right

    numbers.push(number_of(sheet.front.left, page_count))
    numbers.push(number_of(sheet.front.right, page_count))
    numbers.push(number_of(sheet.back.left, page_count))
    numbers.push(number_of(sheet.back.right, page_count))
  }

  numbers
}

pub fn line_to_paste(job: PrintJob, page_count: Size) -> Text {
  claim succeeds == can_be_pasted(job)
  claim if succeeds {
    last page_numbers(job, page_count) returned numbers
      and result == numbers.map(number => signed_decimal(number)).join(",") + "\n"
  }

  page_numbers(job, page_count).map(number => "{number}").join(",") + "\n"
}

// Pasting spoils no copy: each number is in the document, and the dialog prints just what the table
// has there. So no page is turned, and none is mistaken for the empty one.
pub proof fn pasting_prints_the_sheets(order: Order, stock: Stock, flip: Flip, cell: Size) {
  spec job = imposition.impose(order, stock, flip)
  spec empty_page = order.pages.size + 1

  require can_be_pasted(job), cell < job.panel_count()

  spec number = page_numbers(job, order.pages.size)[cell]
  claim 1 <= number <= empty_page
  claim if number == empty_page {
    cell_of(job, cell) is :blank
  } else {
    cell_of(job, cell) is :upright(page) and page == number - 1
  }
}

// A short-edge printer always gets its numbers, unless there's a loose sheet.
pub proof fn short_edge_sheets_can_be_pasted(order: Order, stock: Stock) {
  spec job = imposition.impose(order, stock, :short_edge)
  claim can_be_pasted(job) == (job.loose_sheet is none)
}
