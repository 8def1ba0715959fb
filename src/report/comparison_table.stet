// What `compare` prints: the two booklets side by side, and a verdict on each.
import ../columns
import ../comparison { Stop, View, Viewpoint }
import ../order { Order, Page }
import ../paper { Panel }
import ../rules
import ./findings { verdict }
import ./page_names { panel_name, reads_as }

fn viewpoint_name(viewpoint: Viewpoint) -> Text {
  match viewpoint {
    :front_cover => "Front cover"
    :spread(number) => "Spread {number}"
    :back_cover => "Back cover"
  }
}

spec fn lists_view(cells: [Text], view: View) -> Bool {
  match view {
    :cover(panel) => cells.size == 1 and reads_as(cells[0], panel)
    :spread(left, right) =>
      cells.size == 2 and reads_as(cells[0], left) and reads_as(cells[1], right)
    :absent => cells == ["(no such spread)"]
  }
}

fn view_cells(pages: [Page], view: View) -> List<Text> {
  claim lists_view(result, view)

  match view {
    :cover(panel) => [panel_name(pages, panel)]
    :spread(left, right) => [panel_name(pages, left), panel_name(pages, right)]
    :absent => ["(no such spread)"]
  }
}

spec fn is_view_row(row: [Text], version: Str, view: View) -> Bool {
  row.size >= 2 and row[1] == version and lists_view(row[2..], view)
}

fn stop_rows(pages: [Page], stop: Stop) -> List<List<Text>> {
  // A stop has a star exactly if its views differ, and each view is listed under its own version.
  claim if stop.old_view == stop.new_view {
    result.size == 1
      and is_view_row(result[0], "both", stop.new_view)
      and result[0][0].starts_with(" ")
  } else {
    result.size == 2
      and is_view_row(result[0], "old", stop.old_view)
      and is_view_row(result[1], "new", stop.new_view)
      and result[0][0].starts_with("*")
  }

  label = viewpoint_name(stop.viewpoint)
  if not stop.differs() {
    return [["  {label}", "both"] + view_cells(pages, stop.new_view)]
  }

  [
    ["* {label}", "old"] + view_cells(pages, stop.old_view),
    ["", "new"] + view_cells(pages, stop.new_view),
  ]
}

fn summary(stops: [Stop]) -> Text {
  count = stops.count(stop => stop.differs())
  if count == 0 { return "A mourner would see no difference.\n" }
  "A mourner would see something different in {count.with_noun("place", "places")}, marked *.\n"
}

fn comparison_rows(pages: [Page], stops: [Stop]) -> List<List<Text>> {
  stops.flat_map(stop => stop_rows(pages, stop))
}

pub fn describe_comparison(order: Order, old_booklet: [Panel], new_booklet: [Panel]) -> Text {
  // The table is of these booklets, the right way round, and the last line judges the new one.
  claim result.starts_with(
    columns.line_up(comparison_rows(order.pages, comparison.compare(old_booklet, new_booklet)))
  )
  claim result.ends_with("keeps every rule.\n") == rules.are_kept(order.pages, new_booklet)

  stops = comparison.compare(old_booklet, new_booklet)
  rows = comparison_rows(order.pages, stops)
  verdicts =
    verdict("The old version", order, old_booklet) + verdict("The new version", order, new_booklet)
  "{columns.line_up(rows)}\n{summary(stops)}{verdicts}"
}
