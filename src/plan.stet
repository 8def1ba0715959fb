// What `sheets` reports on, whether as a table or as numbers.
import ./imposition { half_sheets }
import ./old_module
import ./order { Order }
import ./padding { Stock }
import ./paper { Flip, PrintJob }

// One version's sheets. There is a cost only if the places make them take more paper.
pub data Plan { job: PrintJob, cost: Cost? }

// The paper that a list takes, counted in panels.
pub data Cost { with_places: Int, without_places: Int }

// The old version knows nothing of places, so they cost it nothing.
pub fn old_plan(order: Order, flip: Flip) -> Plan {
  claim last old_module.impose(order.pages.size, flip) returned job and result.job == job
  claim result.cost is none

  Plan { job: old_module.impose(order.pages.size, flip), cost: none }
}

pub fn new_plan(order: Order, stock: Stock, flip: Flip) -> Plan {
  // These are the sheets that the proofs are about, on your stock and for your printer.
  claim result.job == imposition.impose(order, stock, flip)

  // There is a cost exactly if the places take more paper.
  claim (result.cost is not none)
    == (imposition.impose_without_places(order, stock, flip) is some(plain)
      and half_sheets(result.job) > half_sheets(plain))

  job = imposition.impose(order, stock, flip)
  plain = imposition.impose_without_places(order, stock, flip) else return Plan { job, cost: none }
  cost = Cost { with_places: job.panel_count(), without_places: plain.panel_count() }
  Plan { job, cost: if cost.with_places > cost.without_places { cost } else { none } }
}
