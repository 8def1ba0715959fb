import ./blanks_model { usual_booklet }
import ./notation { pages_of, panels }
import ./order { Page, Place }
import ./places_model { best_score, least_size, score_of }

fn padded(marks: Str, stock: Stock = :folded_only) -> List<Panel> {
  pad(Order(pages_of(marks)), stock)
}

test "the back cover stays outside the blanks" {
  expect padded("..") == panels("1 _ _ 2")
  expect padded("...") == panels("1 2 _ 3")
  expect padded("....") == panels("1 2 3 4")
}

test "facing pages share a spread, even if that takes another sheet" {
  expect padded(".<>.....").size == 8
  expect padded("..<>....").size == 12
  expect padded("..<>....")[3..5] == panels("3 4")
}

test "a loose center sheet saves two blanks, but can't be the covers" {
  expect padded("......", :loose_center_allowed) == panels("1 2 3 4 5 6")
  expect padded("..", :loose_center_allowed) == panels("1 _ _ 2")
}

test "blanks go inside the covers first" {
  expect padded(".......") == panels("1  2 3  4 5  6 _  7")
  expect padded("......") == panels("1  _ 2  3 4  5 _  6")
  expect padded("....<>.") == panels("1  _ 2  3 4  5 6  7")
}

test "a blank between facing pairs is on a left-hand page" {
  expect padded(".<>.<>.") == panels("1  2 3  _ 4  5 6  7")
}

test "a spread is only left empty if no pages can be parted, and then it's the last" {
  expect padded(".....") == panels("1  _ 2  3 _  4 _  5")
  expect padded(".<><>.") == panels("1  2 3  4 5  _ _  6")
}

test "an empty spread goes last, even if more blanks could have been inside the covers" {
  expect padded(".<>..") == panels("1  2 3  4 _  _ _  5")
  expect blemishes(panels("1  2 3  4 _  _ _  5")) == (1, 0, 2)
  expect blemishes(panels("1  _ _  2 3  4 _  5")) == (1, 1, 1)
}

fn placed(marks: Str, places: Str, stock: Stock = :folded_only) -> List<Panel> {
  pad(Order(pages_of(marks, places)), stock)
}

test "blanks put pages on their sides" {
  expect placed("....", ".rl.", :loose_center_allowed) == panels("1  _ 2  3 _  4")
  expect placed(".....", ".lll.") == panels("1  2 _  3 _  4 _  5")
  expect placed(".....", ".rrr.") == panels("1  _ 2  _ 3  _ 4  5")
}

test "a left-hand page moves on to fill the last spread" {
  expect placed(".....", "...l.") == panels("1  _ 2  3 _  4 _  5")
}

test "an empty spread comes before the pages that are held to the back cover" {
  expect placed(".<><>.", "....b.") == panels("1  2 3  _ _  4 5  6")
  expect placed(".<><>.", ".f....") == panels("1  2 3  4 5  _ _  6")
}

test "a page inside one cover leaves the blanks for the other" {
  expect placed("...", ".b.") == panels("1  _ 2  3")
  expect placed(".......", ".f.....") == panels("1  2 3  4 5  6 _  7")
  expect placed(".......", ".....b.") == panels("1  _ 2  3 4  5 6  7")
}

test "the shorter half is spread out, and its empty spreads come last" {
  expect placed(".........", ".c.......") == panels("1  _ _  _ _  _ _  2 3  4 5  6 7  8 _  9")
  expect placed("..........", "........c.") == panels("1  2 3  4 5  6 7  8 9  _ _  _ _  _ _  10")
}

test "a center page never gets a loose sheet" {
  expect placed("......", "..cc..", :loose_center_allowed) == panels("1  _ 2  3 4  5 _  6")
}

test "a place that is kept anyway changes nothing" {
  expect placed(".<>.....<>.", "....l......") == padded(".<>.....<>.")
  expect placed("...", ".c.") == padded("...")
}

test "a center page that could go on either side goes on the right" {
  expect placed(".<>.<><>.", "...c.....") == panels("1  2 3  _ _  _ 4  5 6  7 8  9")
}

test "if only one cover can have a blank inside, it's the back one" {
  expect placed(".........", "...llr...") == panels("1  2 3  4 _  5 6  _ 7  8 _  9")
}

test "two spare blanks go among the last pages, and an odd one goes early" {
  expect placed(".........", ".f.r...b.") == panels("1  2 _  3 4  _ 5  6 7  _ 8  9")
}

// Returns every way to finish a booklet in exactly `size` panels that keeps the spec's rules.
fn completions(marks: Str, begun: List<Panel>, next_page: Size, size: Int) -> List<List<Panel>> {
  if marks.size - next_page > size - begun.size { return [] }
  if begun.size == size - 1 { return [begun + [:upright(next_page)]] }

  is_facing = marks[next_page] == '>'
  var found = List<List<Panel>>()
  if next_page < marks.size - 1 and (not is_facing or begun.size % 2 == 0) {
    found.append(completions(marks, begun + [:upright(next_page)], next_page + 1, size))
  }

  if not is_facing {
    found.append(completions(marks, begun + [:blank], next_page, size))
  }

  found
}

fn smallest_booklets(marks: Str, stock: Stock) -> List<List<Panel>> {
  var size = 4
  loop {
    found = completions(marks, [:upright(0)], 1, size)
    if not found.is_empty() { return found }
    size += if stock == :folded_only { 4 } else { 2 }
  }
}

// Counts what looks wrong, worst first: empty spreads, empty spreads that have more to read after
// them, and blanks that aren't inside a cover.
fn blemishes(booklet: [Panel]) -> (Int, Int, Int) {
  is_empty =
    booklet[1..booklet.size - 1].chunks(2).map(spread => spread.all(panel => panel is :blank))
  (
    is_empty.count(empty => empty),
    is_empty[..is_empty.size - 1].count(empty => empty),
    booklet[2..booklet.size - 2].count(panel => panel is :blank),
  )
}

// Returns every way to mark this many inside pages without a conflict.
fn markings(page_count: Int) -> List<Text> {
  if page_count < 2 { return [".".repeat(page_count)] }
  markings(page_count - 1).map(rest => ".{rest}") + markings(page_count - 2).map(rest => "<>{rest}")
}

test "no arrangement of up to 16 pages uses less paper, or as little with better blanks" {
  stock = each(Stock.all)
  for inside in markings(each(0..=14)) {
    marks = ".{inside}."
    booklet = padded(marks, stock)
    rivals = smallest_booklets(marks, stock)
    expect booklet == usual_booklet(marks, stock.panel_step)
    expect rivals.has(booklet)
    expect rivals.map(rival => blemishes(rival)).min() == blemishes(booklet)
    expect fewest_blemishes(marks, booklet.size) == blemishes(booklet)
  }
}

// Finds the best of all booklets of this size without listing them. It goes a spread at a time, and
// keeps only the best way to reach each page. The test above checks it against the full search.
fn fewest_blemishes(marks: Str, size: Int) -> (Int, Int, Int)? {
  back_cover = marks.size - 1
  last_spread = size / 2 - 1
  var best_before = Map.of_pairs([(1, (0, 0, 0))])
  for spread in 1..=last_spread {
    var reached = Map<Int, (Int, Int, Int)>()
    for page, (empty, early, stray) in best_before {
      for (left, right) in [(1, 1), (1, 0), (0, 1), (0, 0)] {
        next_page = page + left + right
        if next_page > back_cover or marks[next_page] == '>' { continue }

        is_empty = next_page == page
        cost = (
          empty + Int(is_empty),
          early + Int(is_empty and spread < last_spread),
          stray + Int(left == 0 and spread > 1) + Int(right == 0 and spread < last_spread),
        )
        if cost <= (reached.get(next_page) else cost) { reached[next_page] = cost }
      }
    }

    best_before = reached
  }

  best_before.get(back_cover)
}

// Each is a number of unmarked pages, and a facing pair goes between one and the next.
type Runs = List<RunLength> where it.size <= 30
type RunLength = Int where 0 <= it <= 5

test "no arrangement of a long list has better blanks" (runs: Runs, stock: Stock) {
  marks = ".{runs.map(length => ".".repeat(length)).join("<>")}."
  booklet = padded(marks, stock)
  expect booklet == usual_booklet(marks, stock.panel_step)
  expect fewest_blemishes(marks, booklet.size) == blemishes(booklet)
}

// The list is refused exactly if the search finds no booklet, and otherwise gets the best one.
fn expect_best_booklet(pages: [Page], stock: Stock) {
  least = least_size(pages, allows_loose: stock == :loose_center_allowed)
  order = Order(pages) catch _ {
    expect least is none
    return
  }

  booklet = pad(order, stock)
  expect least == booklet.size
  expect score_of(pages, booklet) == best_score(pages, booklet.size)

  usual = pad(order.without_places(), stock)
  if score_of(pages, usual) is not none { expect booklet == usual }
}

// Returns every list of this many pages, with any marks and places.
fn all_lists(page_count: Int) -> List<List<Page>> {
  if page_count == 0 { return [[]] }

  var lists = List<List<Page>>()
  for begun in all_lists(page_count - 1) {
    for faces_previous in [false, true] {
      page = Page { title: "", faces_previous }
      lists.push(begun + [page])
      for place in Place.all { lists.push(begun + [Page { ..page, place }]) }
    }
  }

  lists
}

const plain_page = Page { title: "" }

test "any list of up to 3 pages gets the best booklet, unless it has none" {
  stock = each(Stock.all)
  for pages in all_lists(each(2, 3)) { expect_best_booklet(pages, stock) }
}

test "any 2 to 4 pages between plain covers get the best booklet, unless they have none" {
  stock = each(Stock.all)
  for inside in all_lists(each(2..=4)) {
    expect_best_booklet([plain_page] + inside + [plain_page], stock)
  }
}

// Few places are given, or nearly every long list would be refused.
type Group = single | pair | on_left | on_right
type Groups = List<Group> where it.size <= 24

data LongList { groups: Groups, fills_front: Bool, fills_back: Bool, center: (u8, Bool)? }

fn LongList.pages(self) -> List<Page> {
  var inside = @groups.flat_map(group => match group {
    :single => pages_of(".")
    :pair => pages_of("<>")
    :on_left => pages_of(".", "l")
    :on_right => pages_of(".", "r")
  })

  if not inside.is_empty() {
    if @fills_front { inside[0].place = :inside_front }
    if @fills_back { inside[inside.size - 1].place = :inside_back }
    if @center is some((at, has_partner)) {
      first = Int(at) % inside.size
      inside[first].place = :center
      if has_partner and first + 1 < inside.size { inside[first + 1].place = :center }
    }
  }

  [plain_page] + inside + [plain_page]
}

test "a long list with places gets the best booklet" (list: LongList, stock: Stock) {
  expect_best_booklet(list.pages(), stock)
}
