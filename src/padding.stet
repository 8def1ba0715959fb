// The new version's padding, which decides where the blanks go.
import ./order { Order }
import ./paper { Panel }
import ./rules
import ./spacing { Pin }

// The paper that a booklet may be made of.
pub table Stock        | panel_step: Int {
  folded_only          | 4
  loose_center_allowed | 2
}

// There is always a folded sheet, since a loose one needs something to lie in.
spec fn Stock.can_make(self, panel_count: Int) -> Bool {
  panel_count >= 4 and panel_count % @panel_step == 0
}

const front_cover = Pin { page: 0, position: 0 }

// Returns each page's position, on the least paper, if no page is in the center.
fn find_positions(order: Order, stock: Stock) -> List<Int> {
  needed = spacing.earliest_position(order, front_cover, order.back_cover()) + 1
  size = max(needed, 4).round_up(stock.panel_step)

  var positions = List.filled(order.pages.size, 0)
  back_cover = Pin { page: order.back_cover(), position: size - 1 }
  spacing.space_out(order, front_cover, back_cover, edit positions)
  positions
}

// Returns each page's position, on the least paper that has this page on the center spread. `inner`
// has the position that it would take in a booklet of one sheet, which is 1 or 2.
fn positions_around(order: Order, inner: Pin) -> List<Int> {
  // Each sheet that's wrapped around that one adds two panels to either half.
  needed_before = spacing.earliest_position(order, front_cover, inner.page) - inner.position
  needed_after = spacing.earliest_position(order, inner, order.back_cover()) - 3
  added = max(needed_before, needed_after).round_up(2)

  var positions = List.filled(order.pages.size, 0)
  center = Pin { page: inner.page, position: inner.position + added }
  back_cover = Pin { page: order.back_cover(), position: 3 + 2 * added }
  spacing.space_out(order, front_cover, center, edit positions)
  spacing.space_out(order, center, back_cover, edit positions)
  positions
}

fn with_blanks(positions: [Int]) -> List<Panel> {
  var booklet = List.filled(positions[positions.size - 1] + 1, Panel.blank)
  for page, position in positions { booklet[position] = :upright(page) }
  booklet
}

// The lower rank has less paper, then fewer empty spreads, then later ones, and then more blanks
// inside the covers.
fn rank(booklet: [Panel]) -> (Int, Int, List<Bool>, Int) {
  inside = booklet[1..booklet.size - 1]
  are_empty =
    List.filled_by(inside.size / 2, at => inside[2 * at] == :blank and inside[2 * at + 1] == :blank)
  printed_inside_covers = Int(inside[0] != :blank) + Int(inside[inside.size - 1] != :blank)
  (booklet.size, are_empty.count(is_empty => is_empty), are_empty, printed_inside_covers)
}

fn pad_around(order: Order, center: Size) -> List<Panel> {
  left = Pin { page: center, position: 1 }
  right = Pin { page: center, position: 2 }
  if order.must_be_on_left(center) { return with_blanks(positions_around(order, left)) }

  on_right = with_blanks(positions_around(order, right))
  if order.must_be_on_right(center) { return on_right }

  // A tie goes to the right, since readers are used to a blank on the left.
  on_left = with_blanks(positions_around(order, left))
  if rank(on_left) < rank(on_right) { on_left } else { on_right }
}

fn keeps_places(order: Order, booklet: [Panel]) -> Bool {
  for position, panel in booklet {
    page = panel.page() else continue
    if order.pages[page].place is some(place) and not place.includes(position, booklet.size) {
      return false
    }
  }

  true
}

// Returns the pages in reading order, with blanks among them.
pub fn pad(order: Order, stock: Stock) -> List<Panel> {
  claim rules.are_kept(order.pages, result)
  claim rules.has_no_early_empty_spread(result) or rules.may_have_early_empty_spreads(order.pages)
  claim stock.can_make(result.size)

  // No booklet that keeps the rules on this stock is shorter.
  claim every rival: List<Panel> {
    if rules.are_kept(order.pages, rival) and stock.can_make(rival.size) {
      result.size <= rival.size
    }
  }

  // Places that the usual booklet keeps anyway don't move its blanks.
  if order.has_places() {
    usual = with_blanks(find_positions(order.without_places(), stock))
    if keeps_places(order, usual) { return usual }
  }

  if order.first_center() is some(center) { return pad_around(order, center) }
  with_blanks(find_positions(order, stock))
}
