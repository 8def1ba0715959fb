// The new version's padding, which decides where the blanks go.
import ./order { Order }
import ./paper { Panel }
import ./rules

// The paper that a booklet may be made of.
pub table Stock        | panel_step: Int {
  folded_only          | 4
  loose_center_allowed | 2
}

// There is always a folded sheet, since a loose one needs something to lie in.
fn Stock.can_make(self, panel_count: Int) -> Bool {
  panel_count >= 4 and panel_count % @panel_step == 0
}

// The unmarked pages in `start..end`, which have a cover or a facing pair on each side. A run has
// to fill whole spreads, so one with an odd number of pages needs a blank.
data Run { start: Size, end: Size }

fn Run.page_count(self) -> Int { @end - @start }
fn Run.needs_blank(self) -> Bool { @page_count() % 2 == 1 }
fn Run.follows_front_cover(self) -> Bool { @start == 1 }
fn Run.precedes_back_cover(self, order: Order) -> Bool { @end == order.back_cover() }

fn find_runs(order: Order) -> List<Run> {
  var runs = List<Run>(), start = 1
  for page in 1..=order.back_cover() {
    if page == order.back_cover() or order.faces_next(page) or order.pages[page].faces_previous {
      if start < page { runs.push(Run { start, end: page }) }
      start = page + 1
    }
  }

  runs
}

// If the paper has a spread to spare, returns the run that can best share out its two blanks. A run
// of one page would only be left with an empty spread.
fn run_to_stretch(runs: [Run], order: Order, stock: Stock) -> Run? {
  if stock.can_make(order.pages.size + runs.count(run => run.needs_blank())) { return none }

  candidates = runs.filter(run => run.page_count() >= 2)
  candidates.max_by(run => (covers_lined_by_stretching(run, order), run.start))
}

// Counts the covers that would gain a blank inside. A run that needs a blank has lined one already.
fn covers_lined_by_stretching(run: Run, order: Order) -> Int {
  beside = [run.follows_front_cover(), run.precedes_back_cover(order)].count(is_beside => is_beside)
  if beside > 0 and run.needs_blank() { beside - 1 } else { beside }
}

// Returns the pages that look best after a blank. This is only taste: `pad` keeps the rules
// whichever pages are chosen.
fn pages_after_blanks(order: Order, stock: Stock) -> Set<Int> {
  runs = find_runs(order)
  var chosen = Set<Int>()
  for run in runs {
    // A blank at a run's start is on a left-hand page, where readers are used to one. The last run
    // leaves its blank for the inside of the back cover.
    if run.needs_blank() and not run.precedes_back_cover(order) { chosen.add(run.start) }
  }

  // A stretched run has a blank at each end. If it has a third, that goes before its last page.
  if run_to_stretch(runs, order, stock) is some(run) {
    chosen.add(run.start)
    if run.needs_blank() { chosen.add(run.end - 1) }
  }

  chosen
}

// Returns the pages in reading order, with blanks among them.
pub fn pad(order: Order, stock: Stock) -> List<Panel> {
  claim rules.are_kept(order.pages, result)
  claim stock.can_make(result.size)

  after_blanks = pages_after_blanks(order, stock)
  var booklet: List<Panel> = [:upright(0)]
  for page in 1..order.back_cover() {
    if after_blanks.has(page) and not order.pages[page].faces_previous { booklet.push(:blank) }

    is_right_hand = booklet.size % 2 == 0
    if order.faces_next(page) and is_right_hand { booklet.push(:blank) }
    booklet.push(:upright(page))
  }

  while not stock.can_make(booklet.size + 1) { booklet.push(:blank) }
  booklet.push(:upright(order.back_cover()))
  booklet
}
