// Finds the fewest blemishes that a list without places could have, even if it's too long for the
// full search.

// Returns none if no booklet has this size. It goes a spread at a time, and keeps only the best way
// to reach each page.
pub fn fewest_blemishes(marks: Str, size: Int) -> (Int, Int, Int)? {
  back_cover = marks.size - 1
  last_spread = size / 2 - 1
  var best_before = Map.of_pairs([(1, (0, 0, 0))])
  for spread in 1..=last_spread {
    var reached = Map<Int, (Int, Int, Int)>()
    for page, (empty, early, stray) in best_before {
      for (left, right) in [(1, 1), (1, 0), (0, 1), (0, 0)] {
        next_page = page + left + right
        if next_page > back_cover or marks[next_page] == '>' { continue }

        is_empty = next_page == page
        cost = (
          empty + Int(is_empty),
          early + Int(is_empty and spread < last_spread),
          stray + Int(left == 0 and spread > 1) + Int(right == 0 and spread < last_spread),
        )
        if cost <= (reached.get(next_page) else cost) { reached[next_page] = cost }
      }
    }

    best_before = reached
  }

  best_before.get(back_cover)
}
