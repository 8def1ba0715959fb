// The pages that were supplied, and the conflicts that no arrangement of them could get past.

// Where a page can be asked to go.
pub table Place | word: Str      | phrase: Str {
  left          | "left"         | "on a left-hand page"
  right         | "right"        | "on a right-hand page"
  inside_front  | "inside-front" | "inside the front cover"
  inside_back   | "inside-back"  | "inside the back cover"
  center        | "center"       | "on the center spread"
}

// Whether this position is in the place, in a booklet of `size` panels.
pub fn Place.includes(self, position: Size, size: Size) -> Bool {
  if position == 0 or position >= size - 1 { return false }

  match self {
    :left => position % 2 == 1
    :right => position % 2 == 0
    :inside_front => position == 1
    :inside_back => position == size - 2
    :center => size % 4 == 0 and (position + 1) / 2 == size / 4
  }
}

pub data Page { title: Text, faces_previous: Bool = false, place: Place? = none }

// Each case holds the index of a page.
pub type Conflict =
  | too_few_pages
  | front_cover_faces(marked: Size)
  | back_cover_faces(cover: Size)
  | faces_both_ways(middle: Size)
  | cover_has_place(cover: Size)
  | left_faces_previous(marked: Size)
  | right_faces_next(faced: Size)
  | not_second(placed: Size)
  | not_last_but_one(placed: Size)
  | center_pages_apart(first: Size, later: Size)
  | center_pair_faces_previous(marked: Size)
  | center_pair_faces_next(faced: Size)
  | center_faces_inside_front(center: Size)
  | center_faces_inside_back(center: Size)

pub data Refusal { conflicts: List<Conflict> }

// The pages in reading order. The first and the last are the covers.
pub type Order { pub readonly pages: List<Page> }
  claim is_free_of_conflict(@pages)

pub spec fn is_free_of_conflict(pages: [Page]) -> Bool {
  pages.size >= 2
    and every page in 0..pages.size { can_face(pages, page) and can_be_placed(pages, page) }
}

pub spec fn can_face(pages: [Page], page: Int) -> Bool {
  if is_marked(pages, page) {
    2 <= page < pages.size - 1 and not is_marked(pages, page - 1)
  }
}

pub spec fn can_be_placed(pages: [Page], page: Size) -> Bool {
  if pages.get(page)?.place is some(place) {
    0 < page < pages.size - 1 and match place {
      :left => not is_marked(pages, page)
      :right => not is_marked(pages, page + 1)
      :inside_front => page == 1
      :inside_back => page == pages.size - 2
      :center => can_be_centered(pages, page)
    }
  }
}

// The center spread holds two pages. It's only inside a cover if the booklet is a single sheet.
spec fn can_be_centered(pages: [Page], page: Int) -> Bool {
  (every earlier in 0..page - 1 { not is_placed(pages, earlier, :center) })
    and not (is_marked(pages, page) and is_placed(pages, page + 1, :center))
    and not (is_marked(pages, page + 1) and is_placed(pages, page - 1, :center))
    and if pages.size > 4 {
      not (page == 2 and is_marked(pages, 2) and is_placed(pages, 1, :inside_front))
        and not (page == pages.size - 3
          and is_marked(pages, page + 1)
          and is_placed(pages, page + 1, :inside_back))
    }
}

spec fn is_marked(pages: [Page], page: Int) -> Bool {
  0 <= page < pages.size and pages[page].faces_previous
}

// A cover's place is a conflict in itself, and takes part in no other.
spec fn is_placed(pages: [Page], page: Int, place: Place) -> Bool {
  0 < page < pages.size - 1 and pages[page].place == place
}

spec fn is_first_center(pages: [Page], page: Int) -> Bool {
  is_placed(pages, page, :center)
    and every earlier in 0..page { not is_placed(pages, earlier, :center) }
}

// What each conflict says of the list. Until there are two pages, there are no covers to speak of.
pub spec fn has_conflict(pages: [Page], conflict: Conflict) -> Bool {
  match conflict {
    :too_few_pages => pages.size < 2
    :front_cover_faces(marked) => pages.size >= 2 and marked <= 1 and is_marked(pages, marked)
    :back_cover_faces(cover) =>
      pages.size >= 2 and cover == pages.size - 1 and is_marked(pages, cover)
    :faces_both_ways(middle) =>
      middle >= 1 and is_marked(pages, middle) and is_marked(pages, middle + 1)
    :cover_has_place(cover) =>
      pages.size >= 2 and (cover == 0 or cover == pages.size - 1) and pages[cover].place is not none
    :left_faces_previous(marked) => is_placed(pages, marked, :left) and is_marked(pages, marked)
    :right_faces_next(faced) => is_placed(pages, faced, :right) and is_marked(pages, faced + 1)
    :not_second(placed) => is_placed(pages, placed, :inside_front) and placed != 1
    :not_last_but_one(placed) => is_placed(pages, placed, :inside_back) and placed != pages.size - 2
    :center_pages_apart(first, later) =>
      is_first_center(pages, first) and is_placed(pages, later, :center) and later > first + 1
    :center_pair_faces_previous(marked) => is_placed(pages, marked, :center)
      and is_placed(pages, marked + 1, :center)
      and is_marked(pages, marked)
    :center_pair_faces_next(faced) => is_placed(pages, faced - 1, :center)
      and is_placed(pages, faced, :center)
      and is_marked(pages, faced + 1)
    :center_faces_inside_front(center) => pages.size > 4
      and center == 2
      and is_placed(pages, 1, :inside_front)
      and is_placed(pages, 2, :center)
      and is_marked(pages, 2)
    :center_faces_inside_back(center) => pages.size > 4
      and center == pages.size - 3
      and is_placed(pages, center, :center)
      and is_placed(pages, center + 1, :inside_back)
      and is_marked(pages, center + 1)
  }
}

// Each conflict that the list has is named once, and nothing else is.
pub spec fn are_the_conflicts(pages: [Page], named: [Conflict]) -> Bool {
  every conflict: Conflict {
    named.count_of(conflict) == Int(has_conflict(pages, conflict))
  }
}

// The page at which a search from the front names the conflict.
spec fn named_at(conflict: Conflict) -> Int {
  match conflict {
    :too_few_pages => 0
    :front_cover_faces(marked) | :back_cover_faces(marked) => marked
    :faces_both_ways(middle) => middle + 1
    :cover_has_place(page) | :left_faces_previous(page) | :right_faces_next(page) => page
    :not_second(page) | :not_last_but_one(page) | :center_pages_apart(_, page) => page
    :center_pair_faces_previous(page) | :center_pair_faces_next(page) => page
    :center_faces_inside_front(page) | :center_faces_inside_back(page) => page
  }
}

fn mark_conflicts(pages: [Page], page: Size) -> List<Conflict> {
  var conflicts = List<Conflict>()
  if not pages[page].faces_previous { return conflicts }

  if page <= 1 { conflicts.push(:front_cover_faces(page)) }
  if page >= 2 and pages[page - 1].faces_previous { conflicts.push(:faces_both_ways(page - 1)) }
  if page == pages.size - 1 { conflicts.push(:back_cover_faces(page)) }
  conflicts
}

fn is_centered(pages: [Page], page: Int) -> Bool {
  0 < page < pages.size - 1 and pages[page].place == :center
}

fn find_first_center(pages: [Page]) -> Size? {
  for page in 0..pages.size {
    if is_centered(pages, page) { return page }
  }

  none
}

fn center_conflicts(pages: [Page], page: Size, first_center: Size?) -> List<Conflict> {
  var conflicts = List<Conflict>()
  if first_center is some(first) and page > first + 1 {
    conflicts.push(:center_pages_apart(first, page))
  }

  has_more_pages = pages.size > 4
  if pages[page].faces_previous {
    if is_centered(pages, page + 1) { conflicts.push(:center_pair_faces_previous(page)) }
    if has_more_pages and page == 2 and pages[1].place == :inside_front {
      conflicts.push(:center_faces_inside_front(page))
    }
  }

  if pages[page + 1].faces_previous {
    if is_centered(pages, page - 1) { conflicts.push(:center_pair_faces_next(page)) }
    if has_more_pages and page == pages.size - 3 and pages[page + 1].place == :inside_back {
      conflicts.push(:center_faces_inside_back(page))
    }
  }

  conflicts
}

fn place_conflicts(pages: [Page], page: Size, first_center: Size?) -> List<Conflict> {
  place = pages[page].place else return []
  if page == 0 or page == pages.size - 1 { return [:cover_has_place(page)] }

  var conflicts = List<Conflict>()
  match place {
    :left => if pages[page].faces_previous { conflicts.push(:left_faces_previous(page)) }
    :right => if pages[page + 1].faces_previous { conflicts.push(:right_faces_next(page)) }
    :inside_front => if page != 1 { conflicts.push(:not_second(page)) }
    :inside_back => if page != pages.size - 2 { conflicts.push(:not_last_but_one(page)) }
    :center => conflicts = center_conflicts(pages, page, first_center)
  }

  conflicts
}

fn find_conflicts(pages: [Page]) -> List<Conflict> {
  claim result.is_empty() == is_free_of_conflict(pages)
  claim are_the_conflicts(pages, result)

  if pages.size < 2 { return [:too_few_pages] }
  first_center = find_first_center(pages)
  var conflicts = List<Conflict>()
  for page in 0..pages.size {
    invariant every conflict: Conflict {
      conflicts.count_of(conflict)
        == Int(has_conflict(pages, conflict) and named_at(conflict) < page)
    }

    conflicts.append(mark_conflicts(pages, page))
    conflicts.append(place_conflicts(pages, page, first_center))
  }

  conflicts
}

pub fn Order.new(pages: [Page]) -> Order {
  claim succeeds == is_free_of_conflict(pages)
  claim if succeeds { result.pages == pages }
  claim if fails Refusal { conflicts } {
    not conflicts.is_empty() and are_the_conflicts(pages, conflicts)
  }

  claim never panics
  claim terminates

  conflicts = find_conflicts(pages)
  if not conflicts.is_empty() { fail Refusal { conflicts } }
  Order { pages }
}

pub fn Order.back_cover(self) -> Size { @pages.size - 1 }

pub fn Order.has_places(self) -> Bool { @pages.any(page => page.place is not none) }

pub fn Order.without_places(self) -> Order {
  claim result.pages == @pages.map(page => Page { ..page, place: none })

  Order { pages: @pages.map(page => Page { ..page, place: none }) }
}

pub fn Order.first_center(self) -> Size? { find_first_center(@pages) }

// Two center pages face each other, even if they aren't marked.
fn Order.faces_next(self, page: Size) -> Bool {
  page + 1 < @pages.size
    and (@pages[page + 1].faces_previous
      or (is_centered(@pages, page) and is_centered(@pages, page + 1)))
}

// Whether the next page has to follow this one with no blank between.
pub fn Order.is_tied_to_next(self, page: Size) -> Bool {
  @faces_next(page) or @pages[page].place == :inside_back or @pages[page + 1].place == :inside_front
}

// The back cover counts as a left-hand page, and the front cover as a right-hand one.
pub fn Order.must_be_on_left(self, page: Size) -> Bool {
  page == @back_cover() or @faces_next(page) or @pages[page].place is some(:left | :inside_front)
}

pub fn Order.must_be_on_right(self, page: Size) -> Bool {
  page == 0 or @faces_next(page - 1) or @pages[page].place is some(:right | :inside_back)
}

// A page has one side at most, and pages that are tied have a side each.
pub proof fn sides_agree(order: Order, page: Size) {
  require page < order.pages.size

  claim not (order.must_be_on_left(page) and order.must_be_on_right(page))
  claim if page < order.back_cover() and order.is_tied_to_next(page) {
    (order.must_be_on_left(page) and order.must_be_on_right(page + 1))
      or (order.must_be_on_right(page) and order.must_be_on_left(page + 1))
  }
}
