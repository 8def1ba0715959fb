// The sentences that say why a list is refused.
import ../order { Conflict, Page, has_conflict }
import ./page_names { page_name }

fn clash(pages: [Page], page: Size, words: Str, other: Size) -> Text {
  "{page_name(pages, page)} {words} {page_name(pages, other)}"
}

pub fn describe_conflict(pages: [Page], conflict: Conflict) -> Text {
  proved require has_conflict(pages, conflict)
  claim never panics

  match conflict {
    :too_few_pages => "a booklet needs a page for each of its two covers"
    :front_cover_faces(0) => "the front cover, {page_name(pages, 0)}, has no page before it to face"
    :front_cover_faces(marked) =>
      "{page_name(pages, marked)} can't face the front cover, {page_name(pages, 0)}"
    :back_cover_faces(cover) =>
      "{page_name(pages, cover - 1)} can't face the back cover, {page_name(pages, cover)}"
    :faces_both_ways(middle) => {
      neighbors = "{page_name(pages, middle - 1)} and {page_name(pages, middle + 1)}"
      "{page_name(pages, middle)} can't face both {neighbors}"
    }
    :cover_has_place(cover) => "{page_name(pages, cover)} is a cover, so it can't be given a place"
    :left_faces_previous(marked) =>
      clash(pages, marked, "can't be on a left-hand page and face the page before it,", marked - 1)
    :right_faces_next(faced) =>
      clash(pages, faced, "can't be on a right-hand page and face the page after it,", faced + 1)
    :not_second(placed) =>
      clash(pages, placed, "can't be inside the front cover, since it comes after", placed - 1)
    :not_last_but_one(placed) =>
      clash(pages, placed, "can't be inside the back cover, since it comes before", placed + 1)
    :center_pages_apart(first, later) => clash(
      pages,
      first,
      "can't share the center spread with",
      later,
    ) + ", since they aren't neighbors"
    :center_pair_faces_previous(marked) => clash(
      pages,
      marked,
      "can't share the center spread with",
      marked + 1,
    ) + " and also face {page_name(pages, marked - 1)}"
    :center_pair_faces_next(faced) => clash(
      pages,
      faced,
      "can't share the center spread with",
      faced - 1,
    ) + " and also face {page_name(pages, faced + 1)}"
    :center_faces_inside_front(center) => clash(
      pages,
      center,
      "can't be on the center spread and face",
      center - 1,
    ) + " inside the front cover, since that leaves no room for {page_name(pages, center + 1)}"
    :center_faces_inside_back(center) => clash(
      pages,
      center,
      "can't be on the center spread and face",
      center + 1,
    ) + " inside the back cover, since that leaves no room for {page_name(pages, center - 1)}"
  }
}
