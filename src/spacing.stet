// Spaces pages out between two whose positions are settled. A position counts panels from the front
// cover, which is at 0, so each spread is an odd position and the next one.
//
// README.md numbers the preferences and the ties, under "Where the blanks go". padding.stet settles
// the paper and the center page's side. The rest is chosen here, by these functions:
//   preferences 2 and 3, few empty spreads and late ones  latest_after
//   preference 4 at the front cover                       first_page_saving_for_front
//   preference 4 at the back cover, and tie 3             leaves_blank_at_back
//   tie 4, two spare blanks give pages their own spreads  parts_from_next, parts_from_previous
//   tie 5, an odd blank goes early                        choose_position
import ./order { Order, sides_agree }

// A page whose position is settled.
pub data Pin { page: Size, position: Size }

// What the pages before a page leave open to it.
data Leeway {
  // Where it is if they're packed tight.
  earliest: Int,
  // The last position that leaves no spread empty.
  latest: Int,
  // The first position that leaves them two blanks for tie 4. That's two after the earliest, or
  // four if two more are saved for the front cover.
  roomy: Int,
  previous_can_be_on_left: Bool,
}

fn is_on_left(position: Int) -> Bool { position % 2 == 1 }

fn is_on_its_side(order: Order, page: Size, position: Int) -> Bool {
  not if is_on_left(position) { order.must_be_on_right(page) } else { order.must_be_on_left(page) }
}

// The page comes after the previous one, on its own side, and with no blank between if they're
// tied.
pub spec fn follows(order: Order, page: Size, previous: Int, position: Int) -> Bool {
  1 <= page < order.pages.size
    and previous < position
    and suits(order, page, position)
    and if order.is_tied_to_next(page - 1) { position == previous + 1 }
}

// The position is on a side that the page may take.
pub spec fn suits(order: Order, page: Size, position: Int) -> Bool {
  page < order.pages.size
    and position >= 0
    and if position % 2 == 1 {
      not order.must_be_on_right(page)
    } else {
      not order.must_be_on_left(page)
    }
}

// Where the page is if those after the pin have only the blanks that their sides need.
pub spec fn earliest_at(order: Order, from: Pin, page: Size) -> Int {
  claim if page >= from.page {
    page - from.page <= result - from.position <= 2 * (page - from.page)
  }

  claim if from.page < page < order.pages.size { suits(order, page, result) }

  if page <= from.page { return from.position }
  if page < order.pages.size { proof sides_agree(order, page) }
  next = earliest_at(order, from, page - 1) + 1
  if suits(order, page, next) { next } else { next + 1 }
}

pub spec fn are_all_tied(order: Order, first: Size, last: Size) -> Bool {
  last < order.pages.size and every page in first..last { order.is_tied_to_next(page) }
}

pub spec fn spread_at(position: Int) -> Int { (position + 1) / 2 }

spec fn is_leeway(order: Order, from: Pin, page: Size, leeway: Leeway) -> Bool {
  leeway.earliest == earliest_at(order, from, page)
    and leeway.earliest <= leeway.latest <= from.position + 3 * (page - from.page)
    and (page == from.page or leeway.roomy >= leeway.earliest + 2)
    and suits(order, page, leeway.earliest)
    and suits(order, page, leeway.latest)
}

spec fn is_next_leeway(order: Order, page: Size, previous: Leeway, leeway: Leeway) -> Bool {
  follows(order, page, previous.latest, leeway.latest)
    and spread_at(leeway.latest) <= spread_at(previous.latest) + 1
}

fn earliest_after(order: Order, page: Size, previous: Int) -> Int {
  if is_on_its_side(order, page, previous + 1) { previous + 1 } else { previous + 2 }
}

// Preferences 2 and 3: a page goes no further than the spread after the previous page's. So if the
// pages can't fill all the spreads between the pins, those left empty are the last ones.
fn latest_after(order: Order, page: Size, previous: Int) -> Int {
  if order.is_tied_to_next(page - 1) { return previous + 1 }

  next_left = if is_on_left(previous) { previous + 2 } else { previous + 1 }
  if order.must_be_on_left(page) { next_left } else { next_left + 1 }
}

pub fn earliest_position(order: Order, from: Pin, page: Size) -> Int {
  proved require from.page <= page < order.pages.size
  claim result == earliest_at(order, from, page)
  claim never panics

  var position: Int = from.position
  for passed in from.page..page {
    invariant position == earliest_at(order, from, passed)

    position = earliest_after(order, passed + 1, position)
  }

  position
}

// Preference 4 wants a blank inside the front cover. That moves each page along, as far as the
// first that has to be on one side. If that one is on its side already, it has to move by a whole
// spread, which takes two blanks. Returns it, so that it and the pages after it save those two from
// tie 4.
fn first_page_saving_for_front(order: Order) -> Size? {
  for page in 1..order.pages.size {
    if order.must_be_on_left(page) or order.must_be_on_right(page) {
      return if page > 1 and is_on_its_side(order, page, page) { page } else { none }
    }
  }

  none
}

// Returns the leeway of each page in `from.page..end`.
fn find_leeways(order: Order, from: Pin, end: Size) -> List<Leeway> {
  proved require from.page < end <= order.pages.size, suits(order, from.page, from.position)
  claim result.size == end - from.page
  claim result[0].latest == from.position
  claim every page in from.page..end { is_leeway(order, from, page, result[page - from.page]) }
  claim every page in from.page + 1..end {
    is_next_leeway(order, page, result[page - from.page - 1], result[page - from.page])
  }

  claim never panics

  first_saving = if from.page == 0 { first_page_saving_for_front(order) } else { none }
  start = from.position
  var leeways: List<Leeway> = [
    Leeway { earliest: start, latest: start, roomy: start, previous_can_be_on_left: false },
  ]
  for page in from.page + 1..end {
    invariant leeways.size == page - from.page and leeways[0].latest == from.position
    invariant every done in from.page..page {
      is_leeway(order, from, done, leeways[done - from.page])
    }

    proof sides_agree(order, page - 1)
    proof sides_agree(order, page)
    previous = leeways[leeways.size - 1]
    earliest = earliest_after(order, page, previous.earliest)
    saved_for_front = if first_saving is some(first) and page >= first { 2 } else { 0 }
    leeways.push(Leeway {
      earliest,
      latest: latest_after(order, page, previous.latest),
      roomy: earliest + saved_for_front + 2,
      previous_can_be_on_left: if page - 1 == from.page {
        is_on_left(start)
      } else {
        not order.must_be_on_right(page - 1)
      },
    })
  }

  leeways
}

// Tie 4: if the next page is on the right, two spare blanks leave it that spread to itself.
fn parts_from_next(next: Int, leeway: Leeway) -> Bool {
  not is_on_left(next) and next - 1 >= leeway.roomy
}

// Tie 4 again: if the previous page would come in on this one's left, two spare blanks let this one
// take that side, and have the spread to itself.
fn parts_from_previous(position: Int, leeway: Leeway) -> Bool {
  leeway.previous_can_be_on_left and position >= leeway.roomy
}

// Preference 4: the last inside page moves to the left if there's any blank to spare. It does so
// even with a blank that was saved for the front cover, which is tie 3, and even if empty spreads
// follow, which is the exception in tie 5.
fn leaves_blank_at_back(position: Int, leeway: Leeway) -> Bool { position > leeway.earliest }

// Chooses a page's position, given the next page's. Unless there's a reason to put it earlier, the
// page goes as late as it can, so an odd blank is passed on toward the front. That's tie 5.
fn choose_position(order: Order, page: Size, next: Int, leeway: Leeway) -> Int {
  proved require page < order.back_cover(), suits(order, page + 1, next)
  proved require suits(order, page, leeway.earliest), suits(order, page, leeway.latest)
  proved require leeway.earliest < next,
    leeway.earliest <= leeway.latest,
    leeway.earliest + 2 <= leeway.roomy
  claim result >= leeway.earliest
    and suits(order, page, result)
    and follows(order, page + 1, result, next)
  claim order.is_tied_to_next(page) or result <= leeway.latest
  claim spread_at(result) >= min(spread_at(next) - 1, spread_at(leeway.latest))
  claim never panics

  if order.is_tied_to_next(page) { return next - 1 }

  before_next = if parts_from_next(next, leeway) { next - 2 } else { next - 1 }
  position = min(before_next, leeway.latest)
  if not is_on_its_side(order, page, position) { return position - 1 }
  if is_on_left(position) or order.must_be_on_right(page) { return position }

  // The page is on the right, but the rules would allow it on the left of this spread too.
  prefers_left = if page + 1 == order.back_cover() {
    leaves_blank_at_back(position, leeway)
  } else {
    parts_from_previous(position, leeway)
  }

  if prefers_left { position - 1 } else { position }
}

// Sets the positions of the two pins, and of the pages between. It works from the back, so that
// tie 4 starts with the last pages.
pub fn space_out(order: Order, from: Pin, to: Pin, edit positions: List<Int>) {
  proved require from.page < to.page < order.pages.size, positions.size == order.pages.size
  proved require suits(order, from.page, from.position), suits(order, to.page, to.position)
  proved require earliest_at(order, from, to.page) <= to.position
  proved require if are_all_tied(order, from.page, to.page) {
    to.position - from.position == to.page - from.page
  }

  claim positions.size == order.pages.size
  claim positions[from.page] == from.position and positions[to.page] == to.position
  claim every page in from.page + 1..to.page + 1 {
    follows(order, page, positions[page - 1], positions[page])
  }

  claim every page in 0..from.page { positions[page] == (old positions)[page] }

  // Unless the last two pages are tied, spreads are only left empty between them.
  claim positions[to.page - 1] >= earliest_at(order, from, to.page - 1)
  claim if not order.is_tied_to_next(to.page - 1) {
    every page in from.page + 1..to.page {
      spread_at(positions[page]) <= spread_at(positions[page - 1]) + 1
    }
  }

  claim never panics

  leeways = find_leeways(order, from, to.page)
  positions[from.page] = from.position
  positions[to.page] = to.position
  for page in reverse from.page + 1..to.page {
    invariant positions[page] >= earliest_at(order, from, page)
      and suits(order, page, positions[page])
    invariant page == to.page or positions[to.page - 1] >= earliest_at(order, from, to.page - 1)
    invariant every done in page + 1..to.page + 1 {
      follows(order, done, positions[done - 1], positions[done])
    }

    // Only a tie to the last page can hold one beyond its latest position.
    invariant (page < to.page and positions[page] <= leeways[page - from.page].latest)
      or (are_all_tied(order, page, to.page) and to.position - positions[page] == to.page - page)
    invariant if not order.is_tied_to_next(to.page - 1) {
      every done in page + 1..to.page {
        spread_at(positions[done]) <= spread_at(positions[done - 1]) + 1
      }
    }

    positions[page] = choose_position(order, page, positions[page + 1], leeways[page - from.page])
  }
}
