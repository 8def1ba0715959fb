// The new version's padding, which decides where the blanks go.
import ./order { Order }
import ./paper { Panel }
import ./rules

// The paper that a booklet may be made of.
pub table Stock        | panel_step: Int {
  folded_only          | 4
  loose_center_allowed | 2
}

// There is always a folded sheet, since a loose one needs something to lie in.
fn Stock.can_make(self, panel_count: Int) -> Bool {
  panel_count >= 4 and panel_count % @panel_step == 0
}

// Returns the pages in reading order, with blanks among them.
pub fn pad(order: Order, stock: Stock) -> List<Panel> {
  claim rules.are_kept(order.pages, result)
  claim stock.can_make(result.size)

  back_cover = order.pages.size - 1
  var booklet: List<Panel> = [:upright(0)]
  for page in 1..back_cover {
    is_right_hand = booklet.size % 2 == 0
    if order.faces_next(page) and is_right_hand { booklet.push(:blank) }
    booklet.push(:upright(page))
  }

  while not stock.can_make(booklet.size + 1) { booklet.push(:blank) }
  booklet.push(:upright(back_cover))
  booklet
}
