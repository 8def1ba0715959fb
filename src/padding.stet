// The new version's padding, which decides where the blanks go.
import ./order { Order }
import ./paper { Panel }
import ./rules
import ./spacing { Pin }

// The paper that a booklet may be made of.
pub table Stock        | panel_step: Int {
  folded_only          | 4
  loose_center_allowed | 2
}

// There is always a folded sheet, since a loose one needs something to lie in.
spec fn Stock.can_make(self, panel_count: Int) -> Bool {
  panel_count >= 4 and panel_count % @panel_step == 0
}

const front_cover = Pin { page: 0, position: 0 }

// Returns each page's position, on the least paper.
fn find_positions(order: Order, stock: Stock) -> List<Int> {
  needed = spacing.earliest_position(order, front_cover, order.back_cover()) + 1
  size = max(needed, 4).round_up(stock.panel_step)

  var positions = List.filled(order.pages.size, 0)
  back_cover = Pin { page: order.back_cover(), position: size - 1 }
  spacing.space_out(order, front_cover, back_cover, edit positions)
  positions
}

fn with_blanks(positions: [Int]) -> List<Panel> {
  var booklet = List.filled(positions[positions.size - 1] + 1, Panel.blank)
  for page, position in positions { booklet[position] = :upright(page) }
  booklet
}

// Returns the pages in reading order, with blanks among them.
pub fn pad(order: Order, stock: Stock) -> List<Panel> {
  claim rules.are_kept(order.pages, result)
  claim rules.has_no_early_empty_spread(result) or rules.may_have_early_empty_spreads(order.pages)
  claim stock.can_make(result.size)

  // No booklet that keeps the rules on this stock is shorter.
  claim every rival: List<Panel> {
    if rules.are_kept(order.pages, rival) and stock.can_make(rival.size) {
      result.size <= rival.size
    }
  }

  with_blanks(find_positions(order, stock))
}
