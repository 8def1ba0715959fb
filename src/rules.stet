// What the spec asks of a folded booklet, as terms for claims. None of this is built, and it is
// kept apart from the code in faults.stet so that one slip can't change both.
import ./faults { Fault }
import ./order { Conflict, Page, Place, can_be_placed, can_face, has_conflict, is_free_of_conflict }
import ./paper { Panel }

pub spec fn are_kept(pages: [Page], booklet: [Panel]) -> Bool {
  shows_every_page(pages, booklet)
    and shows_only_upright_pages(pages, booklet)
    and is_in_reading_order(booklet)
    and has_covers_outside(pages, booklet)
    and has_facing_pages_together(pages, booklet)
    and has_pages_in_place_before(pages, booklet, booklet.size)
}

pub spec fn shows_every_page(pages: [Page], booklet: [Panel]) -> Bool {
  every page in 0..pages.size {
    any panel in booklet { panel is :upright(shown) and shown == page }
  }
}

pub spec fn shows_only_upright_pages(pages: [Page], booklet: [Panel]) -> Bool {
  every panel in booklet {
    panel is :blank or (panel is :upright(page) and page < pages.size)
  }
}

// The order is strict, so this also says that no page appears twice.
pub spec fn is_in_reading_order(booklet: [Panel]) -> Bool {
  every later in 0..booklet.size {
    every earlier in 0..later {
      if booklet[earlier] is :upright(first) and booklet[later] is :upright(second) {
        first < second
      }
    }
  }
}

pub spec fn has_covers_outside(pages: [Page], booklet: [Panel]) -> Bool {
  booklet.first() is some(:upright(0))
    and booklet.last() is some(:upright(back))
    and back == pages.size - 1
}

// The front cover is alone at position 0, so each spread is an odd position and the next one.
pub spec fn has_facing_pages_together(pages: [Page], booklet: [Panel]) -> Bool {
  every position in 0..booklet.size {
    if booklet[position] is :upright(page) and page < pages.size and pages[page].faces_previous {
      position > 0
        and position % 2 == 0
        and booklet[position - 1] is :upright(left)
        and left == page - 1
    }
  }
}

// Each page in the first `end` panels is in its place, if it has one.
pub spec fn has_pages_in_place_before(pages: [Page], booklet: [Panel], end: Int) -> Bool {
  every position in 0..min(end, booklet.size) {
    if booklet[position] is :upright(page)
        and page < pages.size
        and pages[page].place is some(place) {
      is_in_place(place, position, booklet.size)
    }
  }
}

// What each place means, in a booklet of `size` panels. Unless that's a multiple of 4, a loose
// sheet lies over the center spread.
pub spec fn is_in_place(place: Place, position: Int, size: Int) -> Bool {
  0 < position < size - 1 and match place {
    :left => position % 2 == 1
    :right => position % 2 == 0
    :inside_front => position == 1
    :inside_back => position == size - 2
    :center => size % 4 == 0 and (position == size / 2 - 1 or position == size / 2)
  }
}

// Holding a page in the center or inside the back cover may leave a spread empty before it.
pub spec fn may_have_early_empty_spreads(pages: [Page]) -> Bool {
  any page in pages { page.place is some(:inside_back | :center) }
}

// Only the last spread may be empty, so that nobody closes the booklet with more to read.
pub spec fn has_no_early_empty_spread(booklet: [Panel]) -> Bool {
  every spread in 1..booklet.size / 2 - 1 {
    booklet[2 * spread - 1] != :blank or booklet[2 * spread] != :blank
  }
}

// What each fault says of a booklet.
pub spec fn has_fault(pages: [Page], booklet: [Panel], fault: Fault) -> Bool {
  page = fault.page
  match fault.kind {
    :missing => page < pages.size and not is_shown_before(booklet, booklet.size, page)
    :cover_inside => (page == 0 and not is_shown_at(booklet, 0, page))
      or (page == pages.size - 1 and not is_shown_at(booklet, booklet.size - 1, page))
    :repeated
      | :out_of_order
      | :upside_down
      | :facing_apart
      | :out_of_place(_) => any position in 0..booklet.size {
        is_fault_at(pages, booklet, position, fault)
      }
  }
}

// A page that's seen again is only called repeated, and not out of order as well.
pub spec fn is_fault_at(pages: [Page], booklet: [Panel], position: Int, fault: Fault) -> Bool {
  page = fault.page
  is_shown_at(booklet, position, page) and match fault.kind {
    :repeated => is_shown_before(booklet, position, page)
    :out_of_order => not is_shown_before(booklet, position, page) and any earlier in 0..position {
      booklet[earlier] is :upright(other) | :upside_down(other) and other > page
    }
    :upside_down => booklet[position] is :upside_down(_)
    :facing_apart => page < pages.size
      and pages[page].faces_previous
      and not (position % 2 == 0 and is_shown_at(booklet, position - 1, page - 1))
    :out_of_place(place) => page < pages.size
      and pages[page].place == place
      and not is_in_place(place, position, booklet.size)
    :missing | :cover_inside => false
  }
}

spec fn is_shown_at(booklet: [Panel], position: Int, page: Int) -> Bool {
  0 <= position < booklet.size
    and booklet[position] is :upright(shown) | :upside_down(shown)
    and shown == page
}

spec fn is_shown_before(booklet: [Panel], end: Int, page: Int) -> Bool {
  any position in 0..end { is_shown_at(booklet, position, page) }
}

pub spec fn position_of(booklet: [Panel], page: Int) -> Int {
  opaque

  booklet.find_where(panel => panel is :upright(shown) and shown == page) else -1
}

// What the rules say of one page's position.
pub proof fn locate(pages: [Page], booklet: [Panel], page: Int) {
  require are_kept(pages, booklet), 0 <= page < pages.size

  spec position = position_of(booklet, page)
  claim 0 <= position < booklet.size
  claim (position == 0) == (page == 0)
  claim (position == booklet.size - 1) == (page == pages.size - 1)
  claim every earlier in 0..page { position_of(booklet, earlier) < position }
  claim if pages[page].faces_previous {
    page > 0 and position % 2 == 0 and position_of(booklet, page - 1) == position - 1
  }

  claim if pages[page].place is some(place) { is_in_place(place, position, booklet.size) }
}

// Nobody is turned away who could have had a booklet, on any amount of paper.
pub proof fn only_the_impossible_is_refused(pages: [Page], booklet: [Panel]) {
  require booklet.size % 2 == 0, are_kept(pages, booklet)

  claim is_free_of_conflict(pages)

  prove every page in 0..pages.size { can_face(pages, page) and can_be_placed(pages, page) } by {
    page_has_no_conflict(pages, booklet, page)
  }
}

proof fn page_has_no_conflict(pages: [Page], booklet: [Panel], page: Size) {
  require booklet.size % 2 == 0, are_kept(pages, booklet), page < pages.size

  claim can_face(pages, page)
  claim can_be_placed(pages, page)

  if page >= 1 { locate(pages, booklet, page - 1) }
  prove if pages[page].place == :center {
    every earlier in 0..page - 1 { pages[earlier].place != :center }
  }
}

// Nobody is sent to change a mark for nothing: any one conflict rules out every booklet, whatever
// the other marks are.
pub proof fn each_conflict_is_fatal(pages: [Page], conflict: Conflict, booklet: [Panel]) {
  require booklet.size % 2 == 0, has_conflict(pages, conflict)

  claim not are_kept(pages, booklet)

  if are_kept(pages, booklet) { only_the_impossible_is_refused(pages, booklet) }
}
