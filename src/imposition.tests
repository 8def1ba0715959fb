import ./faults
import ./notation { pages_of, panel, panels, sheet_of }
import ./old_module

test "the middle two of six panels go on a loose sheet" {
  expect assign(panels("1 2 3 4 _ 5"), :short_edge) == PrintJob {
    sheets: [sheet_of("5 1 2 _")],
    loose_sheet: LooseSheet { front: panel("3"), back: panel("4v") },
  }

  expect assign(panels("1 2 3 4 _ 5"), :long_edge) == PrintJob {
    sheets: [sheet_of("5 1 _ 2v")],
    loose_sheet: LooseSheet { front: panel("3"), back: panel("4") },
  }
}

test "where no blank is needed, the sheets are the same as the old module's" {
  page_count = 4 * each(1..=10)
  flip = each(Flip.all)
  booklet = List.filled_by(page_count, page => Panel.upright(page))
  expect assign(booklet, flip) == old_module.impose(page_count, flip)
}

test "every order gets its sheets" (is_pair: List<Bool>, stock: Stock, flip: Flip) {
  inside = is_pair.map(pair => if pair { "<>" } else { "." }).join("")
  order = Order(pages_of(".{inside}."))
  expect faults.find(order, impose(order, stock, flip).fold(flip)) == []
}
