// How little paper a list of pages needs, as terms and lemmas for proofs. None of this is built.
part of padding

// The front cover and the second page of a facing pair have to be right-hand pages.
spec fn must_be_on_right(pages: [Page], page: Int) -> Bool {
  page == 0 or (0 < page < pages.size and pages[page].faces_previous)
}

// The fewest panels that can hold this page and all that follow it. From a right-hand page to the
// end of a booklet there is an even number of panels, which may take a blank.
spec fn panels_from(pages: [Page], page: Int) -> Int {
  decreases max(pages.size - page, 0)

  if page >= pages.size - 1 { return 1 }
  rest = panels_from(pages, page + 1)
  if must_be_on_right(pages, page) and rest % 2 == 0 { rest + 2 } else { rest + 1 }
}

spec fn needs_blank_before(pages: [Page], page: Int) -> Bool {
  must_be_on_right(pages, page - 1) and panels_from(pages, page) % 2 == 0
}

// However the blanks are placed, a booklet that keeps the rules has that many panels.
proof fn none_is_shorter(pages: [Page], booklet: [Panel]) {
  require booklet.size % 2 == 0, rules.are_kept(pages, booklet)

  claim booklet.size >= panels_from(pages, 0)

  leaves_room(pages, booklet, 0, 0)
}

proof fn leaves_room(pages: [Page], booklet: [Panel], position: Int, page: Int) {
  require booklet.size % 2 == 0, rules.are_kept(pages, booklet)
  require 0 <= position < booklet.size, booklet[position] is :upright(shown) and shown == page
  decreases booklet.size - position

  claim booklet.size - position >= panels_from(pages, page)

  if page < pages.size - 1 {
    prove every later in position + 1..booklet.size {
      if booklet[later] is :upright(next) and next == page + 1 {
        booklet.size - later >= panels_from(pages, page + 1)
      }
    } by {
      leaves_room(pages, booklet, later, page + 1)
    }
  }
}

// No facing pair begins in the run.
spec fn Run.has_no_pair(self, order: Order) -> Bool {
  every page in 0..order.pages.size {
    if @start < page <= @end { not order.pages[page].faces_previous }
  }
}

// What the proof needs to know of a run that has a cover or a facing pair on each side.
spec fn Run.is_between_pairs(self, order: Order) -> Bool {
  1 <= @start < @end
    and @has_no_pair(order)
    and if @needs_blank() { needs_blank_before(order.pages, @start) }
}

// Each blank is one that the rules need, or is at an end of the run that takes up a spare spread.
spec fn wastes_no_paper(
  after_blanks: Set<Int>,
  stretched: Run?,
  order: Order,
  stock: Stock,
) -> Bool {
  if stretched is some(run) {
    not stock.can_make(panels_from(order.pages, 0))
      and run.start >= 1
      and run.page_count() >= 2
      and run.has_no_pair(order)
      and every page in after_blanks {
        needs_blank_before(order.pages, page) or page == run.start or page == run.end - 1
      }
  } else {
    every page in after_blanks { needs_blank_before(order.pages, page) }
  }
}

spec fn spare_blanks_before(page: Int, stretched: Run?) -> Int {
  if stretched is some(run) { Int(run.start < page) + Int(run.end <= page) } else { 0 }
}
