import ./notation { panels }

fn differences(old_booklet: Str, new_booklet: Str) -> List<Viewpoint> {
  stops = compare(panels(old_booklet), panels(new_booklet))
  stops.filter(stop => stop.differs()).map(stop => stop.viewpoint)
}

expect differences("1  2 3  4", "1  2 3  4") == []
expect differences("1  2 3v  4", "1  2 3  4") == [:spread(1)]
expect differences("1  2 3  4 5  6 7  _", "1  2 3  4 5  6 _  7") == [:spread(3), :back_cover]

test "back covers are compared with each other, whichever booklet is thicker" {
  expect differences("1  2 3  4", "1  2 3  _ _  4") == [:spread(2)]
  expect differences("1  2 3  _ _  4", "1  2 3  4") == [:spread(2)]
}

fn View.panels(self) -> List<Panel> {
  match self {
    :cover(panel) => [panel]
    :spread(left, right) => [left, right]
    :absent => []
  }
}

type Leaves = List<(Panel, Panel)> where it.size > 0

fn bound(leaves: Leaves) -> List<Panel> { leaves.flat_map(((front, back)) => [front, back]) }

test "the stops show all of both booklets, in order" (old_leaves: Leaves, new_leaves: Leaves) {
  stops = compare(bound(old_leaves), bound(new_leaves))
  expect stops.flat_map(stop => stop.old_view.panels()) == bound(old_leaves)
  expect stops.flat_map(stop => stop.new_view.panels()) == bound(new_leaves)
}
