// Leafs through two folded booklets side by side.
import ./paper { Panel }

// A cover or a spread. Spreads are numbered from 1, which is the one inside the front cover.
pub type Viewpoint = front_cover | spread(Size) | back_cover

// What a mourner sees at a viewpoint. The thinner booklet lacks the other's last spreads.
pub type View = cover(Panel) | spread(left: Panel, right: Panel) | absent

pub data Stop { viewpoint: Viewpoint, old_view: View, new_view: View }

pub fn Stop.differs(self) -> Bool { @old_view != @new_view }

// The panels between the covers that face each other at a spread, or none if there's no such
// spread.
spec fn opened_at(booklet: [Panel], number: Int) -> (Panel, Panel)? {
  if number < 1 or 2 * number >= booklet.size - 1 { return none }
  (booklet[2 * number - 1], booklet[2 * number])
}

// Whether a mourner could tell the booklets apart at this viewpoint, by a page, a blank, a page
// that's turned, or a spread that only one of them has.
pub spec fn looks_different(one: [Panel], other: [Panel], viewpoint: Viewpoint) -> Bool {
  match viewpoint {
    :front_cover => one.first() != other.first()
    :spread(number) => opened_at(one, number) != opened_at(other, number)
    :back_cover => one.last() != other.last()
  }
}

pub spec fn is_seen_at(booklet: [Panel], viewpoint: Viewpoint, view: View) -> Bool {
  match (viewpoint, view) {
    (:front_cover, :cover(panel)) => booklet.first() == panel
    (:spread(number), :spread(left, right)) => opened_at(booklet, number) == (left, right)
    (:spread(number), :absent) => opened_at(booklet, number) is none
    (:back_cover, :cover(panel)) => booklet.last() == panel
    else => false
  }
}

fn view_at(booklet: [Panel], viewpoint: Viewpoint) -> View {
  match viewpoint {
    :front_cover => :cover(booklet[0])
    :spread(number) if 2 * number < booklet.size =>
      :spread(booklet[2 * number - 1], booklet[2 * number])
    :spread(_) => :absent
    :back_cover => :cover(booklet[booklet.size - 1])
  }
}

fn viewpoint_at(index: Size, last_index: Size) -> Viewpoint {
  if index == 0 { :front_cover } else if index == last_index { :back_cover } else { :spread(index) }
}

// Returns a stop for every viewpoint. The back covers share one, even if one booklet is thicker.
pub fn compare(old_booklet: [Panel], new_booklet: [Panel]) -> List<Stop> {
  require old_booklet.size >= 2 and old_booklet.size % 2 == 0
  require new_booklet.size >= 2 and new_booklet.size % 2 == 0

  claim result.any(stop => stop.differs()) == (old_booklet != new_booklet)

  // Every viewpoint that looks different is marked, and no other.
  claim every viewpoint: Viewpoint {
    result.any(stop => stop.viewpoint == viewpoint and stop.differs())
      == looks_different(old_booklet, new_booklet, viewpoint)
  }

  // Each stop shows what each booklet really has there.
  claim every stop in result {
    is_seen_at(old_booklet, stop.viewpoint, stop.old_view)
      and is_seen_at(new_booklet, stop.viewpoint, stop.new_view)
  }

  // The stops go through the thicker booklet from cover to cover, so no viewpoint is counted twice.
  claim 2 * result.size - 2 == max(old_booklet.size, new_booklet.size)
  claim result[0].viewpoint == :front_cover and result[result.size - 1].viewpoint == :back_cover
  claim every number in 1..result.size - 1 { result[number].viewpoint == :spread(number) }

  claim never panics
  claim terminates

  last_index = max(old_booklet.size, new_booklet.size) / 2
  stops = List.filled_by(last_index + 1, index => {
    viewpoint = viewpoint_at(index, last_index)
    Stop {
      viewpoint,
      old_view: view_at(old_booklet, viewpoint),
      new_view: view_at(new_booklet, viewpoint),
    }
  })

  // The last spread shows any difference in thickness.
  prove if old_booklet.size != new_booklet.size { stops[last_index - 1].differs() }

  // Otherwise some stop shows each panel.
  prove if old_booklet.size == new_booklet.size {
    every at in 0..old_booklet.size {
      if old_booklet[at] != new_booklet[at] { stops[(at + 1) / 2].differs() }
    }
  }

  stops
}
