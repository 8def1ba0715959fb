// Spaces pages out between two whose positions are settled. A position counts panels from the front
// cover, which is at 0, so each spread is an odd position and the next one.
import ./order { Order }

// A page whose position is settled.
pub data Pin { page: Size, position: Int }

// What the pages before a page leave open to it.
data Leeway {
  earliest: Int,    // where it is if they're packed tight
  latest: Int,      // the last position that leaves no spread empty
  roomy: Int,       // the first position that leaves them two blanks to spare
  can_share: Bool,  // whether the previous page can be a left-hand one
}

fn is_on_left(position: Int) -> Bool { position % 2 == 1 }

pub fn is_on_its_side(order: Order, page: Size, position: Int) -> Bool {
  not if is_on_left(position) { order.must_be_on_right(page) } else { order.must_be_on_left(page) }
}

fn earliest_after(order: Order, page: Size, previous: Int) -> Int {
  if is_on_its_side(order, page, previous + 1) { previous + 1 } else { previous + 2 }
}

fn latest_after(order: Order, page: Size, previous: Int) -> Int {
  if order.is_tied_to_next(page - 1) { return previous + 1 }

  next_left = if is_on_left(previous) { previous + 2 } else { previous + 1 }
  if order.must_be_on_left(page) { next_left } else { next_left + 1 }
}

pub fn earliest_position(order: Order, from: Pin, page: Size) -> Int {
  var position = from.position
  for passed in from.page..page { position = earliest_after(order, passed + 1, position) }
  position
}

// A blank inside the front cover moves each page along, as far as the first that has to be on one
// side. Returns that page if it would have to move too, since it then moves by a whole spread.
fn page_moved_by_front_blank(order: Order) -> Size? {
  for page in 1..order.pages.size {
    if order.must_be_on_left(page) or order.must_be_on_right(page) {
      return if page > 1 and is_on_its_side(order, page, page) { page } else { none }
    }
  }

  none
}

// Returns the leeway of each page in `from.page..end`.
fn find_leeways(order: Order, from: Pin, end: Size) -> List<Leeway> {
  moved = if from.page == 0 { page_moved_by_front_blank(order) } else { none }
  start = from.position
  var leeways: List<Leeway> = [
    Leeway { earliest: start, latest: start, roomy: start, can_share: false },
  ]
  for page in from.page + 1..end {
    previous = leeways[leeways.size - 1]
    earliest = earliest_after(order, page, previous.earliest)
    kept_for_front = if moved is some(first) and page >= first { 2 } else { 0 }
    leeways.push(Leeway {
      earliest,
      latest: latest_after(order, page, previous.latest),
      roomy: earliest + kept_for_front + 2,
      can_share: if page - 1 == from.page {
        is_on_left(start)
      } else {
        not order.must_be_on_right(page - 1)
      },
    })
  }

  leeways
}

// Chooses a page's position, given the next page's. While there are two blanks to spare, the page
// gets a spread to itself. A single blank is passed on toward the front, unless it can go inside
// the back cover.
fn choose_position(order: Order, page: Size, next: Int, leeway: Leeway) -> Int {
  if order.is_tied_to_next(page) { return next - 1 }

  parts_from_next = not is_on_left(next) and next - 1 >= leeway.roomy
  position = min(if parts_from_next { next - 2 } else { next - 1 }, leeway.latest)
  if not is_on_its_side(order, page, position) { return position - 1 }
  if is_on_left(position) or order.must_be_on_right(page) { return position }

  prefers_left = if page + 1 == order.back_cover() {
    position > leeway.earliest
  } else {
    leeway.can_share and position >= leeway.roomy
  }

  if prefers_left { position - 1 } else { position }
}

// Sets the positions of the two pins, and of the pages between. It works from the back, so that
// spare blanks come late.
pub fn space_out(order: Order, from: Pin, to: Pin, edit positions: List<Int>) {
  leeways = find_leeways(order, from, to.page)
  positions[from.page] = from.position
  positions[to.page] = to.position
  for page in reverse from.page + 1..to.page {
    positions[page] = choose_position(order, page, positions[page + 1], leeways[page - from.page])
  }
}
