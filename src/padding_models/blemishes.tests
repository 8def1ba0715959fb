// Judges the blanks of a list without places, by three counts of what a reader would notice.
//
// Counts are enough there, since only the last spread need ever be empty. They're cheap enough for
// long lists, and they aren't worked out as the program's Rank is, so they give a second opinion.
// With places, they aren't enough: see Score in places_search.tests.
import ../notation { panels }
import ../paper { Panel }

// Counts what looks wrong, worst first: empty spreads, empty spreads that have more to read after
// them, and blanks that aren't inside a cover.
pub fn blemishes(booklet: [Panel]) -> (Int, Int, Int) {
  is_empty =
    booklet[1..booklet.size - 1].chunks(2).map(spread => spread.all(panel => panel is :blank))
  (
    is_empty.count(empty => empty),
    is_empty[..is_empty.size - 1].count(empty => empty),
    booklet[2..booklet.size - 2].count(panel => panel is :blank),
  )
}

test "an empty spread that comes early is worse than a blank that isn't inside a cover" {
  expect blemishes(panels("1  2 3  4 _  _ _  5")) == (1, 0, 2)
  expect blemishes(panels("1  _ _  2 3  4 _  5")) == (1, 1, 1)
}
