// What `sheets --numbers` says on standard error.
import ../faults
import ../order { Order }
import ../paper { Flip }
import ../plan { Plan }
import ../rules
import ./findings { describe_cost, describe_fault }

// What whoever pastes the numbers needs to know: the document that they're for, and the cost and
// the faults that describe_sheets gives.
pub fn warnings_for_numbers(order: Order, plan: Plan, flip: Flip) -> List<Text> {
  spec faults_in_table = faults.find(order, plan.job.fold(flip))
  spec first_fault = if plan.cost is none { 1 } else { 2 }

  claim result.size == first_fault + faults_in_table.size
  claim result[0]
    == "these numbers need a document of "
      + signed_decimal(order.pages.size + 1)
      + " pages, the last one empty"
  claim if plan.cost is some(cost) { result[1] == describe_cost(cost) }
  claim every at, fault in faults_in_table {
    result[first_fault + at] == "fault: " + describe_fault(order.pages, fault).bytes
  }

  // If you're only told of the document, the sheets keep the rules and the places waste no paper.
  claim (result.size == 1)
    == (rules.are_kept(order.pages, plan.job.fold(flip)) and plan.cost is none)

  var warnings: List<Text> = [
    "these numbers need a document of {order.pages.size + 1} pages, the last one empty",
  ]
  if plan.cost is some(cost) { warnings.push(describe_cost(cost)) }
  found = faults.find(order, plan.job.fold(flip))
  warnings + found.map(fault => "fault: {describe_fault(order.pages, fault)}")
}
