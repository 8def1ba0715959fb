// The new version's padding, which decides where the blanks go.
part least_paper

import ./order { Order, Page }
import ./paper { Panel }
import ./rules

// The paper that a booklet may be made of.
pub table Stock        | panel_step: Int {
  folded_only          | 4
  loose_center_allowed | 2
}

// There is always a folded sheet, since a loose one needs something to lie in.
fn Stock.can_make(self, panel_count: Int) -> Bool {
  panel_count >= 4 and panel_count % @panel_step == 0
}

// The unmarked pages in `start..end`, which have a cover or a facing pair on each side. A run has
// to fill whole spreads, so one with an odd number of pages needs a blank.
data Run { start: Size, end: Size }

fn Run.page_count(self) -> Int { @end - @start }
fn Run.needs_blank(self) -> Bool { @page_count() % 2 == 1 }
fn Run.follows_front_cover(self) -> Bool { @start == 1 }
fn Run.precedes_back_cover(self, order: Order) -> Bool { @end == order.back_cover() }

fn find_runs(order: Order) -> List<Run> {
  claim every run in result { run.is_between_pairs(order) }
  claim order.pages.size + result.count(run => run.needs_blank()) == panels_from(order.pages, 0)

  var runs = List<Run>(), start = 1
  for page in 1..order.pages.size {
    invariant 1 <= start <= page
    invariant every run in runs { run.is_between_pairs(order) }
    invariant every earlier in start..page {
      not order.pages[earlier].faces_previous and not order.faces_next(earlier)
    }

    invariant start == order.pages.size
      or must_be_on_right(order.pages, start - 1)
      or (start == page and order.faces_next(start - 1))
    invariant panels_from(order.pages, start) == panels_from(order.pages, page) + page - start
    invariant panels_from(order.pages, 0)
      == start - 1 + runs.count(run => run.needs_blank()) + panels_from(order.pages, start - 1)

    if page == order.back_cover() or order.faces_next(page) or order.pages[page].faces_previous {
      if start < page { runs.push(Run { start, end: page }) }
      start = page + 1
    }
  }

  runs
}

// If the paper has a spread to spare, returns the run that can best share out its two blanks. A run
// of one page would only be left with an empty spread.
fn run_to_stretch(runs: [Run], order: Order, stock: Stock) -> Run? {
  if stock.can_make(order.pages.size + runs.count(run => run.needs_blank())) { return none }

  candidates = runs.filter(run => run.page_count() >= 2)
  candidates.max_by(run => (covers_lined_by_stretching(run, order), run.start))
}

// Counts the covers that would gain a blank inside. A run that needs a blank has lined one already.
fn covers_lined_by_stretching(run: Run, order: Order) -> Int {
  beside = [run.follows_front_cover(), run.precedes_back_cover(order)].count(is_beside => is_beside)
  if beside > 0 and run.needs_blank() { beside - 1 } else { beside }
}

// Returns the pages that look best after a blank. `pad` keeps the rules whichever pages are chosen,
// but a poor choice would waste paper.
fn pages_after_blanks(order: Order, stock: Stock) -> Set<Int> {
  claim every page in result { page >= 0 and not order.faces_next(page) }
  claim any stretched: Run? { wastes_no_paper(result, stretched, order, stock) }

  runs = find_runs(order)
  var chosen = Set<Int>()
  for run in runs {
    invariant every page in chosen {
      page >= 0 and not order.faces_next(page) and needs_blank_before(order.pages, page)
    }

    // A blank at a run's start is on a left-hand page, where readers are used to one. The last run
    // leaves its blank for the inside of the back cover.
    if run.needs_blank() and not run.precedes_back_cover(order) { chosen.add(run.start) }
  }

  // A stretched run has a blank at each end. If it has a third, that goes before its last page.
  stretched = run_to_stretch(runs, order, stock)
  if stretched is some(run) {
    chosen.add(run.start)
    if run.needs_blank() { chosen.add(run.end - 1) }
  }

  prove wastes_no_paper(chosen, stretched, order, stock)
  chosen
}

spec fn keeps_rules_so_far(pages: [Page], booklet: [Panel], next_page: Size) -> Bool {
  next_page < pages.size
    and booklet.first() is some(:upright(0))
    and rules.shows_every_page(pages[..next_page], booklet)
    and rules.shows_only_upright_pages(pages[..next_page], booklet)
    and rules.is_in_reading_order(booklet)
    and rules.has_facing_pages_together(pages, booklet)
}

// Returns the pages in reading order, with blanks among them.
pub fn pad(order: Order, stock: Stock) -> List<Panel> {
  claim rules.are_kept(order.pages, result)
  claim rules.has_no_early_empty_spread(result)
  claim stock.can_make(result.size)

  // No booklet that keeps the rules on this stock is shorter.
  claim every rival: List<Panel> {
    if rules.are_kept(order.pages, rival) and stock.can_make(rival.size) {
      result.size <= rival.size
    }
  } by {
    none_is_shorter(order.pages, rival)
  }

  after_blanks = pages_after_blanks(order, stock)
  var booklet: List<Panel> = [:upright(0)]
  for page in 1..order.back_cover() {
    invariant keeps_rules_so_far(order.pages, booklet, page)
    invariant if order.pages[page].faces_previous {
      booklet.size % 2 == 0 and booklet.last() is some(:upright(last)) and last == page - 1
    }

    invariant booklet.last() != :blank
    invariant every at in 1..booklet.size { booklet[at - 1] != :blank or booklet[at] != :blank }

    // What's placed, and the least that the rest can take, fit on the least paper.
    invariant every stretched: Run? {
      if wastes_no_paper(after_blanks, stretched, order, stock) {
        booklet.size - 1 + panels_from(order.pages, page - 1)
          <= panels_from(order.pages, 0) + spare_blanks_before(page, stretched)
      }
    }

    if after_blanks.has(page) and not order.pages[page].faces_previous { booklet.push(:blank) }

    is_right_hand = booklet.size % 2 == 0
    if order.faces_next(page) and is_right_hand { booklet.push(:blank) }
    booklet.push(:upright(page))
  }

  // The last blanks only fill up the least paper that will do, and there are at most three.
  spec needed = panels_from(order.pages, 0)
  spec least = if stock.can_make(needed) { needed } else { needed + 2 }
  prove needed % 2 == 0 and stock.can_make(least)
  spec filled = booklet.size
  prove booklet.size < least
  while not stock.can_make(booklet.size + 1) {
    decreases least - booklet.size
    invariant keeps_rules_so_far(order.pages, booklet, order.back_cover())
    invariant booklet.size < least
    invariant filled <= booklet.size and booklet.size / 4 == filled / 4
    invariant booklet[filled - 1] != :blank
    invariant every at in 1..filled { booklet[at - 1] != :blank or booklet[at] != :blank }

    booklet.push(:blank)
  }

  booklet.push(:upright(order.back_cover()))
  booklet
}
