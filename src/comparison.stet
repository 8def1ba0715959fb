// Leafs through two folded booklets side by side.
import ./paper { Panel }

// Spreads are numbered from 1, which is the one inside the front cover.
pub type Place = front_cover | spread(Size) | back_cover

// What a mourner sees at a place. The thinner booklet lacks the other's last spreads.
pub type View = cover(Panel) | spread(left: Panel, right: Panel) | absent

pub data Stop { place: Place, old_view: View, new_view: View }

pub fn Stop.differs(self) -> Bool { @old_view != @new_view }

fn view_at(booklet: [Panel], place: Place) -> View {
  match place {
    :front_cover => :cover(booklet[0])
    :spread(number) if 2 * number < booklet.size =>
      :spread(booklet[2 * number - 1], booklet[2 * number])
    :spread(_) => :absent
    :back_cover => :cover(booklet[booklet.size - 1])
  }
}

fn place_at(index: Size, last_index: Size) -> Place {
  if index == 0 { :front_cover } else if index == last_index { :back_cover } else { :spread(index) }
}

// Returns a stop for every place. The back covers share one, even if one booklet is thicker.
pub fn compare(old_booklet: [Panel], new_booklet: [Panel]) -> List<Stop> {
  require old_booklet.size >= 2 and old_booklet.size % 2 == 0
  require new_booklet.size >= 2 and new_booklet.size % 2 == 0

  claim result.any(stop => stop.differs()) == (old_booklet != new_booklet)

  last_index = max(old_booklet.size, new_booklet.size) / 2
  stops = List.filled_by(last_index + 1, index => {
    place = place_at(index, last_index)
    Stop { place, old_view: view_at(old_booklet, place), new_view: view_at(new_booklet, place) }
  })

  // The last spread shows any difference in thickness, and some stop shows each panel.
  prove if old_booklet.size != new_booklet.size { stops[last_index - 1].differs() }
  prove if old_booklet.size == new_booklet.size {
    every at in 0..old_booklet.size {
      if old_booklet[at] != new_booklet[at] { stops[(at + 1) / 2].differs() }
    }
  }

  stops
}
