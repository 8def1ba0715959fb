// Checks a folded booklet, from either version, against the pages that were supplied.
import ./order { Order, Place }
import ./paper { Panel }
import ./rules

pub data Fault { page: Size, kind: FaultKind }

pub type FaultKind =
  | missing
  | repeated
  | out_of_order
  | upside_down
  | cover_inside
  | facing_apart
  | out_of_place(Place)

pub table complaint(kind: FaultKind) -> Text {
  :missing             => "is missing"
  :repeated            => "appears more than once"
  :out_of_order        => "comes after a later page"
  :upside_down         => "is upside down"
  :cover_inside        => "is a cover, but isn't on the outside"
  :facing_apart        => "doesn't face the page before it"
  :out_of_place(place) => "isn't {place.phrase}"
}

// A fault is only named twice if its page is there twice.
spec fn are_counted_once(faults: [Fault]) -> Bool {
  every fault: Fault {
    faults.count_of(fault) <= 1 or faults.has(Fault { page: fault.page, kind: :repeated })
  }
}

fn is_facing_previous(booklet: [Panel], position: Size, page: Size) -> Bool {
  position > 0
    and position % 2 == 0
    and booklet[position - 1].page() is some(left)
    and left == page - 1
}

// Every page in the booklet must be one of the order's.
pub fn find(order: Order, booklet: [Panel]) -> List<Fault> {
  claim result.is_empty() == rules.are_kept(order.pages, booklet)

  // Each fault that's named is real, and none is left out.
  claim every fault: Fault {
    result.has(fault) == rules.has_fault(order.pages, booklet, fault)
  }

  claim are_counted_once(result)

  var faults = List<Fault>()
  if booklet.first()?.page() != 0 { faults.push(Fault { page: 0, kind: :cover_inside }) }

  var is_seen = List.filled(order.pages.size, false), furthest = 0
  for position, panel in booklet {
    invariant faults.is_empty()
      == (booklet.first()?.page() == 0
        and rules.shows_only_upright_pages(order.pages, booklet[..position])
        and rules.is_in_reading_order(booklet[..position])
        and rules.has_facing_pages_together(order.pages, booklet[..position])
        and rules.has_pages_in_place_before(order.pages, booklet, position))
    invariant every fault: Fault {
      faults.has(fault)
        == ((fault == Fault { page: 0, kind: :cover_inside } and booklet.first()?.page() != 0)
          or any earlier in 0..position { rules.is_fault_at(order.pages, booklet, earlier, fault) })
    }

    invariant are_counted_once(faults)
    invariant every index in 0..order.pages.size {
      is_seen[index] == any earlier in 0..position { booklet[earlier].page() == index }
    }

    invariant every earlier in 0..position {
      if booklet[earlier].page() is some(index) { index <= furthest }
    }

    invariant furthest == 0 or (0 < furthest < is_seen.size and is_seen[furthest])

    page = panel.page() else continue
    if is_seen[page] {
      faults.push(Fault { page, kind: :repeated })
    } else if page < furthest {
      faults.push(Fault { page, kind: :out_of_order })
    }

    if panel is :upside_down(_) { faults.push(Fault { page, kind: :upside_down }) }
    if order.pages[page].faces_previous and not is_facing_previous(booklet, position, page) {
      faults.push(Fault { page, kind: :facing_apart })
    }

    if order.pages[page].place is some(place) and not place.includes(position, booklet.size) {
      faults.push(Fault { page, kind: :out_of_place(place) })
    }

    is_seen[page] = true
    furthest = max(furthest, page)
  }

  back_cover = order.back_cover()
  if booklet.last()?.page() != back_cover {
    faults.push(Fault { page: back_cover, kind: :cover_inside })
  }

  spec was_faultless = faults.is_empty()
  spec found_so_far = faults
  for page in 0..order.pages.size {
    invariant every fault: Fault {
      faults.has(fault)
        == (found_so_far.has(fault)
          or (fault.kind == :missing and fault.page < page and not is_seen[fault.page]))
    }

    invariant faults.is_empty() == (was_faultless and every index in 0..page { is_seen[index] })

    if not is_seen[page] { faults.push(Fault { page, kind: :missing }) }
  }

  faults
}
