fn side(left: Size, right: Size, is_rotated: Bool = false) -> OldSide {
  OldSide { left, right, is_rotated }
}

test "the old module pads the end, so the last of six pages isn't on the outer sheet" {
  expect OldModule.assign(6, is_long_edge: false) == [
    OldSheet { front: side(0, 1), back: side(2, 0) },
    OldSheet { front: side(6, 3), back: side(4, 5) },
  ]
}

test "the old module rotates the backs for a long-edge printer" {
  expect OldModule.assign(4, is_long_edge: true)
    == [OldSheet { front: side(4, 1), back: side(3, 2, is_rotated: true) }]
}

test "the old sheets fold into the pages in order, and then the blanks" {
  page_count = each(0..=40)
  flip = each(Flip.all)
  var expected = List.filled_by(page_count, page => Panel.upright(page))
  while expected.size % 4 != 0 { expected.push(:blank) }
  expect impose(page_count, flip).fold(flip) == expected
}
