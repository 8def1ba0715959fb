// The new version's padding, which decides where the blanks go.
part least_paper

import ./order { Order }
import ./paper { Panel }
import ./rules { locate, position_of }
import ./spacing { Pin, earliest_at, follows, are_all_tied, spread_at, suits }

// The paper that a booklet may be made of.
pub table Stock        | panel_step: Int {
  folded_only          | 4
  loose_center_allowed | 2
}

// There is always a folded sheet, since a loose one needs something to lie in.
spec fn Stock.can_make(self, panel_count: Int) -> Bool {
  panel_count >= 4 and panel_count % @panel_step == 0
}

const front_cover = Pin { page: 0, position: 0 }

// A booklet of one sheet has its center spread at positions 1 and 2, and then its back cover.
const back_cover_of_one_sheet = 3

fn with_blanks(positions: [Int]) -> List<Panel> {
  proved require positions.size >= 1, is_rising(positions)
  claim shows(result, positions, positions.size)

  var booklet = List.filled(positions[positions.size - 1] + 1, Panel.blank)
  for page, position in positions { booklet[position] = :upright(page) }
  booklet
}

fn pad_without_center(order: Order, stock: Stock) -> List<Panel> {
  proved require every page in order.pages { page.place != :center }
  claim rules.are_kept(order.pages, result) and stock.can_make(result.size)
  claim rules.has_no_early_empty_spread(result) or rules.may_have_early_empty_spreads(order.pages)
  claim every rival: List<Panel> {
    if rules.are_kept(order.pages, rival) and stock.can_make(rival.size) {
      result.size <= rival.size
    }
  } by {
    none_is_tighter(order, rival, front_cover, order.back_cover())
  }

  claim never panics

  needed = spacing.earliest_position(order, front_cover, order.back_cover()) + 1
  size = max(needed, 4).round_up(stock.panel_step)

  var positions = List.filled(order.pages.size, 0)
  back_cover = Pin { page: order.back_cover(), position: size - 1 }
  spacing.space_out(order, front_cover, back_cover, edit positions)

  proof layout_rises(order, positions)
  booklet = with_blanks(positions)
  proof layout_keeps_rules(order, positions, booklet)
  prove if not rules.may_have_early_empty_spreads(order.pages) {
    rules.has_no_early_empty_spread(booklet)
  } by {
    no_spread_is_skipped(positions, booklet, order.back_cover() - 1)
  }

  booklet
}

// Uses the least paper that has the first center page on one side of the center spread. `inner` has
// the position that it would take in a booklet of one sheet, which is 1 or 2.
fn pad_around(order: Order, inner: Pin) -> List<Panel> {
  proved require is_first_center(order, inner.page),
    1 <= inner.position <= 2,
    suits(order, inner.page, inner.position)
  claim rules.are_kept(order.pages, result) and result.size >= 4 and result.size % 4 == 0
  claim every rival: List<Panel> {
    if rules.are_kept(order.pages, rival)
        and rival.size % 2 == 0
        and position_of(rival, inner.page) % 2 == inner.position % 2 {
      result.size <= rival.size
    }
  } by {
    locate(order.pages, rival, 0)

    // The halves are the same size, and each needs room for its pages.
    none_is_tighter(order, rival, front_cover, inner.page)
    none_is_tighter(order, rival, inner, order.back_cover())
  }

  claim never panics

  // Each sheet that's wrapped around that one adds two panels to either half.
  needed_before = spacing.earliest_position(order, front_cover, inner.page) - inner.position
  needed_after =
    spacing.earliest_position(order, inner, order.back_cover()) - back_cover_of_one_sheet
  added = max(needed_before, needed_after).round_up(2)

  var positions = List.filled(order.pages.size, 0)
  center = Pin { page: inner.page, position: inner.position + added }
  back_cover = Pin { page: order.back_cover(), position: back_cover_of_one_sheet + 2 * added }
  proof earliest_moves_with_pin(order, inner, center, order.back_cover())
  proof ties_mean_one_sheet(order, inner)
  spacing.space_out(order, front_cover, center, edit positions)
  spacing.space_out(order, center, back_cover, edit positions)

  proof layout_rises(order, positions)
  booklet = with_blanks(positions)
  proof layout_keeps_rules(order, positions, booklet)
  booklet
}

// The fields are README.md's four preferences, and are compared in this order. The lower is better.
data Rank {
  panel_count: Int,
  empty_spread_count: Int,
  // One for each spread, from the front. False is the lower, so a later empty spread is better.
  are_empty: List<Bool>,
  pages_inside_covers: Int,
}

Rank is Ordered

fn rank(booklet: [Panel]) -> Rank {
  inside = booklet[1..booklet.size - 1]
  are_empty =
    List.filled_by(inside.size / 2, at => inside[2 * at] == :blank and inside[2 * at + 1] == :blank)
  Rank {
    panel_count: booklet.size,
    empty_spread_count: are_empty.count(is_empty => is_empty),
    are_empty,
    pages_inside_covers: Int(inside[0] != :blank) + Int(inside[inside.size - 1] != :blank),
  }
}

fn pad_with_center(order: Order, center: Size) -> List<Panel> {
  proved require is_first_center(order, center)
  claim rules.are_kept(order.pages, result) and result.size >= 4 and result.size % 4 == 0
  claim every rival: List<Panel> {
    if rules.are_kept(order.pages, rival) and rival.size % 2 == 0 { result.size <= rival.size }
  } by {
    // The rival has the page on one of the sides that were tried.
    rival_has_page_on_its_side(order, rival, center)
  }

  claim never panics

  left = Pin { page: center, position: 1 }
  right = Pin { page: center, position: 2 }
  if order.must_be_on_left(center) { return pad_around(order, left) }

  on_right = pad_around(order, right)
  if order.must_be_on_right(center) { return on_right }

  // Tie 2: the right is preferred, since readers are used to a blank on the left.
  on_left = pad_around(order, left)
  if rank(on_left) < rank(on_right) { on_left } else { on_right }
}

fn keeps_places(order: Order, booklet: [Panel]) -> Bool {
  proved require rules.shows_only_upright_pages(order.pages, booklet)
  claim result == rules.has_pages_in_place_before(order.pages, booklet, booklet.size)

  for position, panel in booklet {
    page = panel.page() else continue
    if order.pages[page].place is some(place) and not place.includes(position, booklet.size) {
      return false
    }
  }

  true
}

// Returns the pages in reading order, with blanks among them.
pub fn pad(order: Order, stock: Stock) -> List<Panel> {
  claim rules.are_kept(order.pages, result)
  claim rules.has_no_early_empty_spread(result) or rules.may_have_early_empty_spreads(order.pages)
  claim stock.can_make(result.size)

  // No booklet that keeps the rules on this stock is shorter.
  claim every rival: List<Panel> {
    if rules.are_kept(order.pages, rival) and stock.can_make(rival.size) {
      result.size <= rival.size
    }
  }

  // Tie 1: places that the usual booklet keeps anyway don't move its blanks.
  if order.has_places() {
    usual = pad_without_center(order.without_places(), stock)
    if keeps_places(order, usual) { return usual }
  }

  if order.first_center() is some(center) { return pad_with_center(order, center) }
  pad_without_center(order, stock)
}
