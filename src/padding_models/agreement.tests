// Checks the padding against the four slow models in this folder. None shares code with the
// padding, and each covers what the others can't:
//   full_search    is the plainest, but only manages short lists without places
//   quick_search   manages long lists without places, and is checked against the full search
//   exact_blanks   settles the ties too, for lists without places
//   places_search  is the only one that knows places, and which lists have no booklet at all
import ../notation { pages_of }
import ../order { Order, Page, Place }
import ../padding { Stock, pad }
import ./blemishes { blemishes }
import ./exact_blanks { usual_booklet }
import ./full_search { smallest_booklets }
import ./places_search { best_score, least_size, score_of }
import ./quick_search { fewest_blemishes }

// Lists without places.

// Returns every way to mark this many inside pages without a conflict.
fn markings(page_count: Int) -> List<Text> {
  if page_count < 2 { return [".".repeat(page_count)] }
  markings(page_count - 1).map(rest => ".{rest}") + markings(page_count - 2).map(rest => "<>{rest}")
}

test "no arrangement of up to 16 pages uses less paper, or as little with better blanks" {
  stock = each(Stock.all)
  for inside in markings(each(0..=14)) {
    marks = ".{inside}."
    booklet = pad(Order(pages_of(marks)), stock)
    rivals = smallest_booklets(marks, stock)
    expect booklet == usual_booklet(marks, stock.panel_step)
    expect rivals.has(booklet)
    expect rivals.map(rival => blemishes(rival)).min() == blemishes(booklet)
    expect fewest_blemishes(marks, booklet.size) == blemishes(booklet)
  }
}

// Each is a number of unmarked pages, and a facing pair goes between one and the next.
type Runs = List<RunLength> where it.size <= 30
type RunLength = Int where 0 <= it <= 5

test "no arrangement of a long list has better blanks" (runs: Runs, stock: Stock) {
  marks = ".{runs.map(length => ".".repeat(length)).join("<>")}."
  booklet = pad(Order(pages_of(marks)), stock)
  expect booklet == usual_booklet(marks, stock.panel_step)
  expect fewest_blemishes(marks, booklet.size) == blemishes(booklet)
}

// Lists with places.

// The list is refused exactly if the search finds no booklet, and otherwise gets the best one.
fn expect_best_booklet(pages: [Page], stock: Stock) {
  least = least_size(pages, allows_loose: stock == :loose_center_allowed)
  order = Order(pages) catch _ {
    expect least is none
    return
  }

  booklet = pad(order, stock)
  expect least == booklet.size
  expect score_of(pages, booklet) == best_score(pages, booklet.size)

  usual = pad(order.without_places(), stock)
  if score_of(pages, usual) is not none { expect booklet == usual }
}

// Returns every list of this many pages, with any marks and places.
fn all_lists(page_count: Int) -> List<List<Page>> {
  if page_count == 0 { return [[]] }

  var lists = List<List<Page>>()
  for begun in all_lists(page_count - 1) {
    for faces_previous in [false, true] {
      page = Page { title: "", faces_previous }
      lists.push(begun + [page])
      for place in Place.all { lists.push(begun + [Page { ..page, place }]) }
    }
  }

  lists
}

const plain_page = Page { title: "" }

test "any list of up to 3 pages gets the best booklet, unless it has none" {
  stock = each(Stock.all)
  for pages in all_lists(each(2, 3)) { expect_best_booklet(pages, stock) }
}

test "any 2 to 4 pages between plain covers get the best booklet, unless they have none" {
  stock = each(Stock.all)
  for inside in all_lists(each(2..=4)) {
    expect_best_booklet([plain_page] + inside + [plain_page], stock)
  }
}

// Few places are given, or nearly every long list would be refused.
type Group = single | pair | on_left | on_right
type Groups = List<Group> where it.size <= 24

data LongList { groups: Groups, fills_front: Bool, fills_back: Bool, center: (u8, Bool)? }

fn LongList.pages(self) -> List<Page> {
  var inside = @groups.flat_map(group => match group {
    :single => pages_of(".")
    :pair => pages_of("<>")
    :on_left => pages_of(".", "l")
    :on_right => pages_of(".", "r")
  })

  if not inside.is_empty() {
    if @fills_front { inside[0].place = :inside_front }
    if @fills_back { inside[inside.size - 1].place = :inside_back }
    if @center is some((at, has_partner)) {
      first = Int(at) % inside.size
      inside[first].place = :center
      if has_partner and first + 1 < inside.size { inside[first + 1].place = :center }
    }
  }

  [plain_page] + inside + [plain_page]
}

test "a long list with places gets the best booklet" (list: LongList, stock: Stock) {
  expect_best_booklet(list.pages(), stock)
}
