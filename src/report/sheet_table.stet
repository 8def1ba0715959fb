// What `sheets` prints: the table, how to print and fold it, and a verdict.
import ../columns
import ../order { Order, Page }
import ../paper { Flip, Panel, PrintJob, Side }
import ../plan { Plan }
import ../rules
import ./findings { describe_cost, verdict }
import ./page_names { panel_name, reads_as }

table edge_name(flip: Flip) -> Str {
  :short_edge => "short edge"
  :long_edge  => "long edge"
}

fn instructions(job: PrintJob, flip: Flip) -> Text {
  claim result.starts_with(match flip {
    :short_edge => "Print on both sides, in landscape, flipping on the short edge."
    :long_edge => "Print on both sides, in landscape, flipping on the long edge."
  })

  var text = "Print on both sides, in landscape, flipping on the {edge_name(flip)}.\n"
  text.add("Fold each sheet with its front outward, and nest them with sheet 1 outermost.\n")
  if job.loose_sheet is not none {
    text.add("Print the loose half sheet in portrait, also flipping on the {edge_name(flip)}.\n")
    text.add("Lay it in the center, with its front toward the front cover.\n")
  }

  text.add("Draw a page upside down where it says so, and the flip will turn it upright.\n")
  text
}

spec fn is_side_row(row: [Text], number: Int, name: Str, side: Side) -> Bool {
  row.size == 4
    and row[0] == signed_decimal(number)
    and row[1] == name
    and reads_as(row[2], side.left)
    and reads_as(row[3], side.right)
}

spec fn is_loose_row(row: [Text], name: Str, panel: Panel) -> Bool {
  row.size == 3 and row[0] == "loose" and row[1] == name and reads_as(row[2], panel)
}

// Whoever prints from these rows gets this job: each side of each sheet is there, and nothing else.
pub spec fn lists_job(rows: [List<Text>], job: PrintJob) -> Bool {
  end = 1 + 2 * job.sheets.size
  rows.size == (if job.loose_sheet is none { end } else { end + 2 })
    and rows[0] == ["Sheet", "Side", "Left", "Right"]
    and every index, sheet in job.sheets {
      is_side_row(rows[2 * index + 1], index + 1, "front", sheet.front)
        and is_side_row(rows[2 * index + 2], index + 1, "back", sheet.back)
    }
    and if job.loose_sheet is some(loose) {
      is_loose_row(rows[end], "front", loose.front)
        and is_loose_row(rows[end + 1], "back", loose.back)
    }
}

fn side_row(pages: [Page], number: Int, name: Str, side: Side) -> List<Text> {
  claim is_side_row(result, number, name, side)

  ["{number}", name, panel_name(pages, side.left), panel_name(pages, side.right)]
}

fn sheet_rows(pages: [Page], job: PrintJob) -> List<List<Text>> {
  claim lists_job(result, job)

  var rows: List<List<Text>> = [["Sheet", "Side", "Left", "Right"]]
  for index, sheet in job.sheets {
    rows.push(side_row(pages, index + 1, "front", sheet.front))
    rows.push(side_row(pages, index + 1, "back", sheet.back))
  }

  if job.loose_sheet is some(loose) {
    rows.push(["loose", "front", panel_name(pages, loose.front)])
    rows.push(["loose", "back", panel_name(pages, loose.back)])
  }

  rows
}

pub fn describe_sheets(order: Order, plan: Plan, flip: Flip) -> Text {
  // The table and the instructions are for the very job and flip that the last line judges. They're
  // followed by the cost if there is one, and otherwise by an empty line.
  claim result.starts_with(
    columns.line_up(sheet_rows(order.pages, plan.job)).bytes
      + "\n"
      + instructions(plan.job, flip).bytes
      + if plan.cost is some(cost) { describe_cost(cost).bytes + "\n" } else { "\n".bytes }
  )
  claim result.ends_with("keeps every rule.\n") == rules.are_kept(order.pages, plan.job.fold(flip))

  checked = verdict("The folded booklet", order, plan.job.fold(flip))
  listed = columns.line_up(sheet_rows(order.pages, plan.job))
  cost_line = if plan.cost is some(cost) { "{describe_cost(cost)}\n" } else { "" }
  "{listed}\n{instructions(plan.job, flip)}{cost_line}\n{checked}"
}
