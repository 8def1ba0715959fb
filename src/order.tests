import ./notation { pages_of }

expect find_conflicts(pages_of("..")) == []
expect find_conflicts(pages_of(".<><>.")) == []

test "each cover needs a page" {
  expect find_conflicts(pages_of(each("", ".", ">"))) == [:too_few_pages]
}

test "a cover can't face a page" {
  expect find_conflicts(pages_of(">...")) == [:front_cover_faces(0)]
  expect find_conflicts(pages_of("<>..")) == [:front_cover_faces(1)]
  expect find_conflicts(pages_of("..<>")) == [:back_cover_faces(3)]
}

test "a page can't face both of its neighbors" {
  expect find_conflicts(pages_of(".<>>.")) == [:faces_both_ways(2)]
}

test "one mark can be part of two conflicts" {
  expect find_conflicts(pages_of("<>")) == [:front_cover_faces(1), :back_cover_faces(1)]
  expect find_conflicts(pages_of("<>>.")) == [:front_cover_faces(1), :faces_both_ways(1)]
}

test "a refusal names every conflict" {
  expect Order(pages_of("<>.<>>")) fails Refusal {
    conflicts: [:front_cover_faces(1), :faces_both_ways(4), :back_cover_faces(5)],
  }
}

test "a cover can't have a place" {
  expect find_conflicts(pages_of("...", "r.l")) == [:cover_has_place(0), :cover_has_place(2)]
  expect find_conflicts(pages_of(".", "l")) == [:too_few_pages]
}

test "facing pages can't swap sides" {
  expect find_conflicts(pages_of(".<>.", ".lr.")) == []
  expect find_conflicts(pages_of(".<>.", ".rl.")) == [:right_faces_next(1), :left_faces_previous(2)]
}

test "only a page next to a cover can be inside it" {
  expect find_conflicts(pages_of("....", ".fb.")) == []
  expect find_conflicts(pages_of("....", ".bf.")) == [:not_last_but_one(1), :not_second(2)]
}

test "the center spread holds two neighbors at most" {
  expect find_conflicts(pages_of(".....", ".cc..")) == []
  expect find_conflicts(pages_of(".....", ".ccc.")) == [:center_pages_apart(1, 3)]
  expect find_conflicts(pages_of(".<>..", "..cc.")) == [:center_pair_faces_previous(2)]
  expect find_conflicts(pages_of("..<>.", ".cc..")) == [:center_pair_faces_next(2)]
  expect find_conflicts(pages_of("....", "c.c.")) == [:cover_has_place(0)]
}

test "the center spread is only inside a cover if there's no other page" {
  expect find_conflicts(pages_of(".<>.", each(".fc.", ".cb."))) == []
  expect find_conflicts(pages_of(".<>..", ".fc..")) == [:center_faces_inside_front(2)]
  expect find_conflicts(pages_of("..<>.", "..cb.")) == [:center_faces_inside_back(2)]
}
