// The cost of places and a booklet's faults, in the words that the reports share.
import ../faults { Fault }
import ../order { Order, Page }
import ../paper { Panel }
import ../plan { Cost }
import ../rules
import ./page_names { page_name }

fn sheet_count(panel_count: Int) -> Text {
  if panel_count % 4 == 0 { "{panel_count / 4}" } else { "{panel_count / 4}.5" }
}

pub fn describe_cost(cost: Cost) -> Text {
  (with_places, without) = (sheet_count(cost.with_places), sheet_count(cost.without_places))
  "Sheets needed: {with_places} with these places, {without} without."
}

pub fn describe_fault(pages: [Page], fault: Fault) -> Text {
  "{page_name(pages, fault.page)} {faults.complaint(fault.kind)}"
}

pub fn verdict(subject: Str, order: Order, booklet: [Panel]) -> Text {
  claim if rules.are_kept(order.pages, booklet) { result == subject.bytes + " keeps every rule.\n" }

  // A report ends in its verdict, and claims to end in "keeps every rule." only if that's true. A
  // title can have those very words, so the proof goes by the full stop: no fault ends in one.
  claim result.ends_with(".\n") == rules.are_kept(order.pages, booklet)

  // That proof also needs the report's last two bytes to be the verdict's own.
  claim result.size >= 2

  found = faults.find(order, booklet)
  if found.is_empty() { return "{subject} keeps every rule.\n" }

  var text = "{subject} has {found.size.with_noun("fault", "faults")}:\n"
  for fault in found {
    // The last line so far has no full stop before its line break.
    invariant text.size >= 2 and text[text.size - 2] != '.'

    text.add("  {describe_fault(order.pages, fault)}\n")
  }

  text
}
