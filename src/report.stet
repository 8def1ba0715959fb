// The words that the command prints.
import ./columns
import ./comparison { Place, Stop, View }
import ./faults { Fault }
import ./order { Conflict, Order, Page, has_conflict }
import ./paper { Flip, Panel, PrintJob, Side }
import ./plan { Cost, Plan }
import ./rules
import ./titles

// A page's number is its place in the list, so it's the same in both versions.
pub fn page_name(pages: [Page], page: Size) -> Text {
  claim reads_as(result, :upright(page))

  "[{page + 1}] {titles.for_print(pages[page].title)}"
}

// How a reader takes a cell: by the number at its start and the words at its end.
pub spec fn reads_as(cell: Str, panel: Panel) -> Bool {
  match panel {
    :blank => cell == "(blank)"
    :upright(page) => has_number(cell, page + 1) and not cell.ends_with("(upside down)")
    :upside_down(page) => has_number(cell, page + 1) and cell.ends_with("(upside down)")
  }
}

spec fn has_number(cell: Str, number: Int) -> Bool {
  cell.starts_with("[" + signed_decimal(number) + "] ")
}

fn panel_name(pages: [Page], panel: Panel) -> Text {
  claim reads_as(result, panel)

  match panel {
    :blank => "(blank)"
    :upright(page) => page_name(pages, page)
    :upside_down(page) => "{page_name(pages, page)} (upside down)"
  }
}

// No title can make a cell read as another page, or as the same page the other way up.
pub proof fn a_cell_reads_one_way(cell: Str, one: Panel, other: Panel) {
  require reads_as(cell, one), reads_as(cell, other)

  claim one == other
}

fn clash(pages: [Page], page: Size, words: Str, other: Size) -> Text {
  "{page_name(pages, page)} {words} {page_name(pages, other)}"
}

pub fn describe_conflict(pages: [Page], conflict: Conflict) -> Text {
  proved require has_conflict(pages, conflict)
  claim never panics

  match conflict {
    :too_few_pages => "a booklet needs a page for each of its two covers"
    :front_cover_faces(0) => "the front cover, {page_name(pages, 0)}, has no page before it to face"
    :front_cover_faces(marked) =>
      "{page_name(pages, marked)} can't face the front cover, {page_name(pages, 0)}"
    :back_cover_faces(cover) =>
      "{page_name(pages, cover - 1)} can't face the back cover, {page_name(pages, cover)}"
    :faces_both_ways(middle) => {
      neighbors = "{page_name(pages, middle - 1)} and {page_name(pages, middle + 1)}"
      "{page_name(pages, middle)} can't face both {neighbors}"
    }
    :cover_has_place(cover) => "{page_name(pages, cover)} is a cover, so it can't be given a place"
    :left_faces_previous(marked) =>
      clash(pages, marked, "can't be on a left-hand page and face the page before it,", marked - 1)
    :right_faces_next(faced) =>
      clash(pages, faced, "can't be on a right-hand page and face the page after it,", faced + 1)
    :not_second(placed) =>
      clash(pages, placed, "can't be inside the front cover, since it comes after", placed - 1)
    :not_last_but_one(placed) =>
      clash(pages, placed, "can't be inside the back cover, since it comes before", placed + 1)
    :center_pages_apart(first, later) => clash(
      pages,
      first,
      "can't share the center spread with",
      later,
    ) + ", since they aren't neighbors"
    :center_pair_faces_previous(marked) => clash(
      pages,
      marked,
      "can't share the center spread with",
      marked + 1,
    ) + " and also face {page_name(pages, marked - 1)}"
    :center_pair_faces_next(faced) => clash(
      pages,
      faced,
      "can't share the center spread with",
      faced - 1,
    ) + " and also face {page_name(pages, faced + 1)}"
    :center_faces_inside_front(center) => clash(
      pages,
      center,
      "can't be on the center spread and face",
      center - 1,
    ) + " inside the front cover, since that leaves no room for {page_name(pages, center + 1)}"
    :center_faces_inside_back(center) => clash(
      pages,
      center,
      "can't be on the center spread and face",
      center + 1,
    ) + " inside the back cover, since that leaves no room for {page_name(pages, center - 1)}"
  }
}

table edge_name(flip: Flip) -> Str {
  :short_edge => "short edge"
  :long_edge  => "long edge"
}

fn instructions(job: PrintJob, flip: Flip) -> Text {
  claim result.starts_with(match flip {
    :short_edge => "Print on both sides, in landscape, flipping on the short edge."
    :long_edge => "Print on both sides, in landscape, flipping on the long edge."
  })

  var text = "Print on both sides, in landscape, flipping on the {edge_name(flip)}.\n"
  text.add("Fold each sheet with its front outward, and nest them with sheet 1 outermost.\n")
  if job.loose_sheet is not none {
    text.add("Print the loose half sheet in portrait, also flipping on the {edge_name(flip)}.\n")
    text.add("Lay it in the center, with its front toward the front cover.\n")
  }

  text.add("Draw a page upside down where it says so, and the flip will turn it upright.\n")
  text
}

fn sheet_count(panel_count: Int) -> Text {
  if panel_count % 4 == 0 { "{panel_count / 4}" } else { "{panel_count / 4}.5" }
}

fn describe_cost(cost: Cost) -> Text {
  (with_places, without) = (sheet_count(cost.with_places), sheet_count(cost.without_places))
  "Sheets needed: {with_places} with these places, {without} without."
}

spec fn is_side_row(row: [Text], number: Int, name: Str, side: Side) -> Bool {
  row.size == 4
    and row[0] == signed_decimal(number)
    and row[1] == name
    and reads_as(row[2], side.left)
    and reads_as(row[3], side.right)
}

spec fn is_loose_row(row: [Text], name: Str, panel: Panel) -> Bool {
  row.size == 3 and row[0] == "loose" and row[1] == name and reads_as(row[2], panel)
}

// Whoever prints from these rows gets this job: each side of each sheet is there, and nothing else.
pub spec fn lists_job(rows: [List<Text>], job: PrintJob) -> Bool {
  end = 1 + 2 * job.sheets.size
  rows.size == (if job.loose_sheet is none { end } else { end + 2 })
    and rows[0] == ["Sheet", "Side", "Left", "Right"]
    and every index, sheet in job.sheets {
      is_side_row(rows[2 * index + 1], index + 1, "front", sheet.front)
        and is_side_row(rows[2 * index + 2], index + 1, "back", sheet.back)
    }
    and if job.loose_sheet is some(loose) {
      is_loose_row(rows[end], "front", loose.front)
        and is_loose_row(rows[end + 1], "back", loose.back)
    }
}

fn side_row(pages: [Page], number: Int, name: Str, side: Side) -> List<Text> {
  claim is_side_row(result, number, name, side)

  ["{number}", name, panel_name(pages, side.left), panel_name(pages, side.right)]
}

fn sheet_rows(pages: [Page], job: PrintJob) -> List<List<Text>> {
  claim lists_job(result, job)

  var rows: List<List<Text>> = [["Sheet", "Side", "Left", "Right"]]
  for index, sheet in job.sheets {
    rows.push(side_row(pages, index + 1, "front", sheet.front))
    rows.push(side_row(pages, index + 1, "back", sheet.back))
  }

  if job.loose_sheet is some(loose) {
    rows.push(["loose", "front", panel_name(pages, loose.front)])
    rows.push(["loose", "back", panel_name(pages, loose.back)])
  }

  rows
}

pub fn describe_sheets(order: Order, plan: Plan, flip: Flip) -> Text {
  // The table and the instructions are for the very job and flip that the last line judges. They're
  // followed by the cost if there is one, and otherwise by an empty line.
  claim result.starts_with(
    columns.line_up(sheet_rows(order.pages, plan.job)).bytes
      + "\n"
      + instructions(plan.job, flip).bytes
      + if plan.cost is some(cost) { describe_cost(cost).bytes + "\n" } else { "\n".bytes }
  )
  claim result.ends_with("keeps every rule.\n") == rules.are_kept(order.pages, plan.job.fold(flip))

  checked = verdict("The folded booklet", order, plan.job.fold(flip))
  listed = columns.line_up(sheet_rows(order.pages, plan.job))
  cost_line = if plan.cost is some(cost) { "{describe_cost(cost)}\n" } else { "" }
  "{listed}\n{instructions(plan.job, flip)}{cost_line}\n{checked}"
}

// What whoever pastes the numbers needs to know: the document that they're for, and the cost and
// the faults that describe_sheets gives.
pub fn warnings_for_numbers(order: Order, plan: Plan, flip: Flip) -> List<Text> {
  spec faults_in_table = faults.find(order, plan.job.fold(flip))
  spec first_fault = if plan.cost is none { 1 } else { 2 }

  claim result.size == first_fault + faults_in_table.size
  claim result[0]
    == "these numbers need a document of "
      + signed_decimal(order.pages.size + 1)
      + " pages, the last one empty"
  claim if plan.cost is some(cost) { result[1] == describe_cost(cost) }
  claim every at, fault in faults_in_table {
    result[first_fault + at] == "fault: " + describe_fault(order.pages, fault).bytes
  }

  // If you're only told of the document, the sheets keep the rules and the places waste no paper.
  claim (result.size == 1)
    == (rules.are_kept(order.pages, plan.job.fold(flip)) and plan.cost is none)

  var warnings: List<Text> = [
    "these numbers need a document of {order.pages.size + 1} pages, the last one empty",
  ]
  if plan.cost is some(cost) { warnings.push(describe_cost(cost)) }
  found = faults.find(order, plan.job.fold(flip))
  warnings + found.map(fault => "fault: {describe_fault(order.pages, fault)}")
}

fn place_name(place: Place) -> Text {
  match place {
    :front_cover => "Front cover"
    :spread(number) => "Spread {number}"
    :back_cover => "Back cover"
  }
}

spec fn lists_view(cells: [Text], view: View) -> Bool {
  match view {
    :cover(panel) => cells.size == 1 and reads_as(cells[0], panel)
    :spread(left, right) =>
      cells.size == 2 and reads_as(cells[0], left) and reads_as(cells[1], right)
    :absent => cells == ["(no such spread)"]
  }
}

fn view_cells(pages: [Page], view: View) -> List<Text> {
  claim lists_view(result, view)

  match view {
    :cover(panel) => [panel_name(pages, panel)]
    :spread(left, right) => [panel_name(pages, left), panel_name(pages, right)]
    :absent => ["(no such spread)"]
  }
}

spec fn is_view_row(row: [Text], version: Str, view: View) -> Bool {
  row.size >= 2 and row[1] == version and lists_view(row[2..], view)
}

fn stop_rows(pages: [Page], stop: Stop) -> List<List<Text>> {
  // A place has a star exactly if its views differ, and each view is listed under its own version.
  claim if stop.old_view == stop.new_view {
    result.size == 1
      and is_view_row(result[0], "both", stop.new_view)
      and result[0][0].starts_with(" ")
  } else {
    result.size == 2
      and is_view_row(result[0], "old", stop.old_view)
      and is_view_row(result[1], "new", stop.new_view)
      and result[0][0].starts_with("*")
  }

  place = place_name(stop.place)
  if not stop.differs() {
    return [["  {place}", "both"] + view_cells(pages, stop.new_view)]
  }

  [
    ["* {place}", "old"] + view_cells(pages, stop.old_view),
    ["", "new"] + view_cells(pages, stop.new_view),
  ]
}

fn summary(stops: [Stop]) -> Text {
  count = stops.count(stop => stop.differs())
  if count == 0 { return "A mourner would see no difference.\n" }
  "A mourner would see something different in {count.with_noun("place", "places")}, marked *.\n"
}

fn describe_fault(pages: [Page], fault: Fault) -> Text {
  "{page_name(pages, fault.page)} {faults.complaint(fault.kind)}"
}

fn verdict(subject: Str, order: Order, booklet: [Panel]) -> Text {
  claim result.ends_with(".\n") == rules.are_kept(order.pages, booklet)
  claim if rules.are_kept(order.pages, booklet) { result == subject.bytes + " keeps every rule.\n" }
  claim result.size >= 2

  found = faults.find(order, booklet)
  if found.is_empty() { return "{subject} keeps every rule.\n" }

  var text = "{subject} has {found.size.with_noun("fault", "faults")}:\n"
  for fault in found {
    invariant text.size >= 2 and text[text.size - 2] != '.'

    text.add("  {describe_fault(order.pages, fault)}\n")
  }

  text
}

fn comparison_rows(pages: [Page], stops: [Stop]) -> List<List<Text>> {
  stops.flat_map(stop => stop_rows(pages, stop))
}

pub fn describe_comparison(order: Order, old_booklet: [Panel], new_booklet: [Panel]) -> Text {
  // The table is of these booklets, the right way round, and the last line judges the new one.
  claim result.starts_with(
    columns.line_up(comparison_rows(order.pages, comparison.compare(old_booklet, new_booklet)))
  )
  claim result.ends_with("keeps every rule.\n") == rules.are_kept(order.pages, new_booklet)

  stops = comparison.compare(old_booklet, new_booklet)
  rows = comparison_rows(order.pages, stops)
  verdicts =
    verdict("The old version", order, old_booklet) + verdict("The new version", order, new_booklet)
  "{columns.line_up(rows)}\n{summary(stops)}{verdicts}"
}
