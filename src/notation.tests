// Short ways for tests to write their values.
import ./order { Page, Place }
import ./paper { Panel, Sheet, Side }

// Reads "1 _ 2v" as the first page, a blank, and the second page upside down.
pub fn panels(text: Str) -> List<Panel> { text.words().map(word => panel(word)) }

pub fn panel(word: Str) -> Panel {
  if word == "_" { return :blank }
  number = word.trim_suffix("v").to_int() else panic("expected a page number")
  if word.ends_with("v") { :upside_down(number - 1) } else { :upright(number - 1) }
}

// Reads the front's left and right panels, and then the back's.
pub fn sheet_of(text: Str) -> Sheet {
  four = panels(text)
  Sheet {
    front: Side { left: four[0], right: four[1] },
    back: Side { left: four[2], right: four[3] },
  }
}

// Reads a page from each character. A ">" faces the page before it, so ".<>." is two covers around
// a facing pair. `places` has a letter for each page that has one, as in ".l..".
pub fn pages_of(marks: Str, places: Str = "") -> List<Page> {
  List.filled_by(marks.size, at => Page {
    title: "Page {at + 1}",
    faces_previous: marks[at] == '>',
    place: if places.is_empty() { none } else { place_of(places[at]) },
  })
}

table place_of(letter: u8) -> Place? {
  'l'  => :left
  'r'  => :right
  'f'  => :inside_front
  'b'  => :inside_back
  'c'  => :center
  else => none
}
