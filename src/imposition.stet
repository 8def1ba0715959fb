// The new version's assignment of pages to sheets.
import ./order { Order }
import ./padding { Stock }
import ./paper { Flip, LooseSheet, Panel, PrintJob, Sheet, Side }
import ./rules

// The fold has its own way to turn a panel, so that a slip in one shows against the other.
fn rotated(panel: Panel) -> Panel {
  match panel {
    :blank => :blank
    :upright(page) => :upside_down(page)
    :upside_down(page) => :upright(page)
  }
}

// The outermost sheet is at depth 0.
fn sheet_at(booklet: [Panel], depth: Size, flip: Flip) -> Sheet {
  first = 2 * depth
  last = booklet.size - 1 - first
  Sheet {
    front: Side { left: booklet[last], right: booklet[first] },
    back: match flip {
      :short_edge => Side { left: booklet[first + 1], right: booklet[last - 1] }
      :long_edge => Side { left: rotated(booklet[last - 1]), right: rotated(booklet[first + 1]) }
    },
  }
}

fn center_leaf(booklet: [Panel], flip: Flip) -> LooseSheet {
  center = booklet.size / 2
  LooseSheet {
    front: booklet[center - 1],
    back: match flip {
      :short_edge => rotated(booklet[center])
      :long_edge => booklet[center]
    },
  }
}

// Returns the sheets that fold into this booklet. Two panels left over go on a loose sheet.
fn assign(booklet: [Panel], flip: Flip) -> PrintJob {
  require booklet.size % 2 == 0

  claim result.fold(flip) == booklet
  claim result.sheets.size == booklet.size / 4
  claim (result.loose_sheet is none) == (booklet.size % 4 == 0)

  PrintJob {
    sheets: List.filled_by(booklet.size / 4, depth => sheet_at(booklet, depth, flip)),
    loose_sheet: if booklet.size % 4 == 0 { none } else { center_leaf(booklet, flip) },
  }
}

pub fn impose(order: Order, stock: Stock, flip: Flip) -> PrintJob {
  claim rules.are_kept(order.pages, result.fold(flip))
  claim rules.has_no_early_empty_spread(result.fold(flip))
    or rules.may_have_early_empty_spreads(order.pages)

  // The covers can't fall out, and nothing can unless a loose sheet was allowed.
  claim result.sheets.size >= 1
  claim if stock == :folded_only { result.loose_sheet is none }

  // An order that wasn't refused always gets its sheets.
  claim never panics
  claim terminates

  assign(padding.pad(order, stock), flip)
}

// Returns the sheets that the list would take without its places, or none if it has none.
pub fn impose_without_places(order: Order, stock: Stock, flip: Flip) -> PrintJob? {
  claim (result is none) == every page in order.pages { page.place is none }
  claim if result is some(job) { job == impose(order.without_places(), stock, flip) }

  if order.has_places() { impose(order.without_places(), stock, flip) } else { none }
}

pub spec fn half_sheets(job: PrintJob) -> Int {
  2 * job.sheets.size + Int(job.loose_sheet is not none)
}

// No paper is wasted: any other sheets that fold into a booklet that keeps the rules take as much.
pub proof fn none_uses_less_paper(order: Order, stock: Stock, flip: Flip, rival: PrintJob) {
  require rival.sheets.size >= 1, stock == :loose_center_allowed or rival.loose_sheet is none
  require rules.are_kept(order.pages, rival.fold(flip))

  claim half_sheets(impose(order, stock, flip)) <= half_sheets(rival)
}

// No join cuts a center page, and nothing lies over it. This goes by the sheets and not by the
// positions, as a check on what the rules take the center to be.
pub proof fn center_is_on_innermost_back(order: Order, stock: Stock, flip: Flip, page: Size) {
  require page < order.pages.size, order.pages[page].place == :center

  spec job = impose(order, stock, flip)
  claim job.loose_sheet is none
  claim job.sheets.last() is some(innermost)
    and (innermost.back.left.page() == page or innermost.back.right.page() == page)
}

// Likewise, a page inside a cover is printed on the back of the covers' own sheet.
pub proof fn inside_cover_is_on_outermost_back(order: Order, stock: Stock, flip: Flip, page: Size) {
  require page < order.pages.size, order.pages[page].place is some(:inside_front | :inside_back)

  claim impose(order, stock, flip).sheets.first() is some(outermost)
    and (outermost.back.left.page() == page or outermost.back.right.page() == page)
}
