// Why the padding keeps the rules on the least paper, as terms and lemmas for proofs. None of this
// is built.
part of padding

// Each page has a position that suits it, after the previous page's.
spec fn is_layout(order: Order, positions: [Int]) -> Bool {
  positions.size == order.pages.size and positions[0] == 0 and every page in 1..positions.size {
    follows(order, page, positions[page - 1], positions[page])
  }
}

spec fn is_rising(positions: [Int]) -> Bool {
  every later in 0..positions.size {
    positions[later] >= 0 and every earlier in 0..later { positions[earlier] < positions[later] }
  }
}

proof fn layout_rises(order: Order, positions: [Int]) {
  require is_layout(order, positions)

  claim is_rising(positions)
}

// The booklet has the first `count` pages at their positions, and is otherwise blank.
spec fn shows(booklet: [Panel], positions: [Int], count: Int) -> Bool {
  1 <= positions.size
    and count <= positions.size
    and booklet.size == positions[positions.size - 1] + 1
    and (every page in 0..count {
      0 <= positions[page] < booklet.size
        and booklet[positions[page]] is :upright(shown)
        and shown == page
    })
    and every position, panel in booklet {
      panel is :blank or (panel is :upright(page) and page < count and positions[page] == position)
    }
}

proof fn layout_keeps_rules(order: Order, positions: [Int], booklet: [Panel]) {
  require is_layout(order, positions),
    is_rising(positions),
    shows(booklet, positions, positions.size)
  require every page in 0..positions.size {
    if order.pages[page].place == :center {
      rules.is_in_place(:center, positions[page], booklet.size)
    }
  }

  claim rules.are_kept(order.pages, booklet)
}

// If no page skips a spread, then each spread up to this page's has a page on it.
proof fn no_spread_is_skipped(positions: [Int], booklet: [Panel], page: Int) {
  require shows(booklet, positions, positions.size),
    positions[0] == 0,
    0 <= page < positions.size - 1
  require every next in 1..positions.size - 1 {
    spread_at(positions[next]) <= spread_at(positions[next - 1]) + 1
  }

  claim every spread in 1..booklet.size / 2 {
    if spread <= spread_at(positions[page]) {
      booklet[2 * spread - 1] != :blank or booklet[2 * spread] != :blank
    }
  }

  if page > 0 { no_spread_is_skipped(positions, booklet, page - 1) }
}

proof fn earliest_moves_with_pin(order: Order, from: Pin, moved: Pin, page: Size) {
  require moved.page == from.page, (moved.position - from.position) % 2 == 0

  claim earliest_at(order, moved, page) - moved.position
    == earliest_at(order, from, page) - from.position

  if page > from.page { earliest_moves_with_pin(order, from, moved, page - 1) }
}

proof fn rival_has_page_on_its_side(order: Order, rival: [Panel], page: Size) {
  require rival.size % 2 == 0, rules.are_kept(order.pages, rival), page < order.pages.size

  claim suits(order, page, position_of(rival, page))

  if page > 0 { locate(order.pages, rival, page - 1) }
}

// However its blanks are placed, a booklet that has the pinned page on the same side takes at least
// as many panels from there to this page.
proof fn none_is_tighter(order: Order, rival: [Panel], from: Pin, page: Size) {
  require rival.size % 2 == 0,
    rules.are_kept(order.pages, rival),
    from.page <= page < order.pages.size
  require (position_of(rival, from.page) - from.position) % 2 == 0

  claim position_of(rival, page) - position_of(rival, from.page)
    >= earliest_at(order, from, page) - from.position

  if page > from.page {
    none_is_tighter(order, rival, from, page - 1)
    rival_has_page_on_its_side(order, rival, page)
  }
}

spec fn is_first_center(order: Order, center: Size) -> Bool {
  center < order.pages.size
    and order.pages[center].place == :center
    and every page in 0..center { order.pages[page].place != :center }
}

// A center page that's tied all the way to a cover is in a booklet of one sheet, with no blank on
// that side. Any other such list has a conflict.
proof fn ties_mean_one_sheet(order: Order, inner: Pin) {
  require is_first_center(order, inner.page),
    1 <= inner.position <= 2,
    suits(order, inner.page, inner.position)

  spec last = order.back_cover()
  claim if are_all_tied(order, 0, inner.page) {
    inner.page == 2 and inner.position == 2 and last == 3
  }

  claim if are_all_tied(order, inner.page, last) {
    inner.page == 1 and inner.position == 1 and last == 3
  }
}
