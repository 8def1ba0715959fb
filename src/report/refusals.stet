// The sentences that say why a list is refused.
import ../order { Conflict, Page, has_conflict }
import ./page_names { page_name }

pub fn describe_conflict(pages: [Page], conflict: Conflict) -> Text {
  proved require has_conflict(pages, conflict)
  claim never panics

  match conflict {
    :too_few_pages => "a booklet needs a page for each of its two covers"
    :front_cover_faces(0) => "the front cover, {page_name(pages, 0)}, has no page before it to face"
    :front_cover_faces(at) =>
      "{page_name(pages, at)} can't face the front cover, {page_name(pages, 0)}"
    :back_cover_faces(at) =>
      "{page_name(pages, at - 1)} can't face the back cover, {page_name(pages, at)}"
    :faces_both_ways(at) => {
      (previous, page, next) = names_around(pages, at)
      "{page} can't face both {previous} and {next}"
    }
    :cover_has_place(at) => "{page_name(pages, at)} is a cover, so it can't be given a place"
    :left_faces_previous(at) => {
      (page, previous) = (page_name(pages, at), page_name(pages, at - 1))
      "{page} can't be on a left-hand page and face the page before it, {previous}"
    }
    :right_faces_next(at) => {
      (page, next) = (page_name(pages, at), page_name(pages, at + 1))
      "{page} can't be on a right-hand page and face the page after it, {next}"
    }
    :not_second(at) => {
      (page, previous) = (page_name(pages, at), page_name(pages, at - 1))
      "{page} can't be inside the front cover, since it comes after {previous}"
    }
    :not_last_but_one(at) => {
      (page, next) = (page_name(pages, at), page_name(pages, at + 1))
      "{page} can't be inside the back cover, since it comes before {next}"
    }
    :center_pages_apart(first_at, later_at) => {
      (first, later) = (page_name(pages, first_at), page_name(pages, later_at))
      "{first} can't share the center spread with {later}, since they aren't neighbors"
    }
    :center_pair_faces_previous(at) => {
      (previous, page, next) = names_around(pages, at)
      "{page} can't share the center spread with {next} and also face {previous}"
    }
    :center_pair_faces_next(at) => {
      (previous, page, next) = names_around(pages, at)
      "{page} can't share the center spread with {previous} and also face {next}"
    }
    :center_faces_inside_front(at) => {
      (previous, page, next) = names_around(pages, at)
      "{page} can't be on the center spread and face {previous} inside the front cover, "
        + "since that leaves no room for {next}"
    }
    :center_faces_inside_back(at) => {
      (previous, page, next) = names_around(pages, at)
      "{page} can't be on the center spread and face {next} inside the back cover, "
        + "since that leaves no room for {previous}"
    }
  }
}

fn names_around(pages: [Page], at: Size) -> (Text, Text, Text) {
  (page_name(pages, at - 1), page_name(pages, at), page_name(pages, at + 1))
}
