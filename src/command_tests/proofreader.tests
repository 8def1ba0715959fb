// Judges a booklet by its printed text alone, as a person with the list in hand would. It shares no
// code with the program.
import ./made_up_lists { Request }

fn place_complaint(spreads: [List<Text>], name: Str, place: Str) -> Text? {
  match place {
    "@left" if not spreads.any(spread => spread[0] == name) => "isn't on a left-hand page"
    "@right" if not spreads.any(spread => spread[1] == name) => "isn't on a right-hand page"
    "@inside-front" if spreads[0][0] != name => "isn't inside the front cover"
    "@inside-back" if spreads[spreads.size - 1][1] != name => "isn't inside the back cover"
    "@center" if spreads.size % 2 == 0 or not spreads[spreads.size / 2].has(name) =>
      "isn't on the center spread"
    else => none
  }
}

// Returns what's wrong with the covers, the facing pairs and the places.
pub fn complaints_about(request: Request, booklet: [Text]) -> List<Text> {
  names = request.page_names()
  spreads = booklet[1..booklet.size - 1].chunks(2).map(spread => copy spread)
  var complaints = List<Text>()
  for at, (word, place, _) in request.lines() {
    if word == "facing" and not spreads.any(spread => spread == names[at - 1..at + 1]) {
      complaints.push("{names[at]} doesn't face the page before it")
    }

    if place_complaint(spreads, names[at], place) is some(complaint) {
      complaints.push("{names[at]} {complaint}")
    }
  }

  for (cover, outside) in [(0, 0), (names.size - 1, booklet.size - 1)] {
    if booklet[outside] != names[cover] {
      complaints.push("{names[cover]} is a cover, but isn't on the outside")
    }
  }

  complaints
}

pub fn expected_verdict(subject: Str, complaints: [Text]) -> Text {
  if complaints.is_empty() { return "{subject} keeps every rule.\n" }
  listed = complaints.map(complaint => "  {complaint}\n").join("")
  "{subject} has {complaints.size.with_noun("fault")}:\n{listed}"
}
