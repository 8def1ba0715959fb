// A slow search for the best booklet, written from README.md's places and preferences. It knows
// nothing of conflicts or of how the program places its blanks, and tries every way to fill each
// spread.
import ../order { Page, Place }
import ../paper { Panel }

// Of two booklets of one size, the one with the lower score is better. It holds the number of empty
// spreads, whether each spread is empty, and the number of covers with a page inside.
//
// A center or inside-back page can force empty spreads before the last. The counts in
// blemishes.tests can't tell which of two such booklets has them later, so this keeps each spread.
pub type Score = (Int, List<Bool>, Int)

// Spreads are numbered from 1.
fn suits(page: Page, spread: Int, is_left: Bool, size: Int) -> Bool {
  place = page.place else return true
  match place {
    :left => is_left
    :right => not is_left
    :inside_front => is_left and spread == 1
    :inside_back => not is_left and spread == size / 2 - 1
    :center => spread * 4 == size
  }
}

// Whether a spread can hold these pages, given by their indexes.
fn can_hold(pages: [Page], spread: Int, left: Size?, right: Size?, size: Int) -> Bool {
  if left is some(page) {
    if pages[page].faces_previous or not suits(pages[page], spread, true, size) { return false }
  }

  if right is some(page) {
    if pages[page].faces_previous and left is none { return false }
    if not suits(pages[page], spread, false, size) { return false }
  }

  true
}

fn with_spread(score: Score, has_left: Bool, has_right: Bool, size: Int) -> Score {
  (empty_count, are_empty, printed_inside) = score
  spread = are_empty.size + 1
  is_empty = not has_left and not has_right
  (
    empty_count + Int(is_empty),
    are_empty + [is_empty],
    printed_inside + Int(has_left and spread == 1) + Int(has_right and spread == size / 2 - 1),
  )
}

// Returns none if no booklet of this size keeps the rules.
pub fn best_score(pages: [Page], size: Int) -> Score? {
  back_cover = pages.size - 1
  for cover in [pages[0], pages[back_cover]] {
    if cover.faces_previous or cover.place is not none { return none }
  }

  var best_before = Map<Int, Score>()
  best_before[1] = (0, [], 0)
  for spread in 1..size / 2 {
    var reached = Map<Int, Score>()
    for page, score in best_before {
      for (has_left, has_right) in [(true, true), (true, false), (false, true), (false, false)] {
        next_page = page + Int(has_left) + Int(has_right)
        if next_page > back_cover { continue }

        left: Size? = if has_left { page } else { none }
        right: Size? = if has_right { next_page - 1 } else { none }
        if not can_hold(pages, spread, left, right, size) { continue }

        next_score = with_spread(score, has_left, has_right, size)
        if reached.get(next_page) is some(best) and best <= next_score { continue }
        reached[next_page] = next_score
      }
    }

    best_before = reached
  }

  best_before.get(back_cover)
}

// Returns the size of the smallest booklet that keeps the rules. With a sheet for each page, each
// half of a booklet has a spread for every page, so more paper wouldn't help.
pub fn least_size(pages: [Page], allows_loose: Bool) -> Int? {
  for size in 4..=4 * pages.size by 2 {
    if size < pages.size or (size % 4 != 0 and not allows_loose) { continue }
    if best_score(pages, size) is not none { return size }
  }

  none
}

// Returns none if the booklet breaks a rule.
pub fn score_of(pages: [Page], booklet: [Panel]) -> Score? {
  in_order = List.filled_by(pages.size, page => Panel.upright(page))
  if booklet.filter(panel => panel != :blank) != in_order { return none }
  if booklet[0] == :blank or booklet[booklet.size - 1] == :blank { return none }

  var score: Score = (0, [], 0)
  for spread in 1..booklet.size / 2 {
    left = booklet[2 * spread - 1].page()
    right = booklet[2 * spread].page()
    if not can_hold(pages, spread, left, right, booklet.size) { return none }
    score = with_spread(score, left is not none, right is not none, booklet.size)
  }

  score
}
