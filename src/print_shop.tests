// Makes a booklet from nothing but the text that `sheets` printed, as a person would. It shares no
// code with the program, and finds the reading order by moving the paper about.

// One page's ink, on paper that is held up in front of us.
data Ink {
  cell: Text,
  is_on_left: Bool,
  is_upright: Bool,
  faces_us: Bool,
  // The center of the booklet is at 0, and paper that is nearer to us is below that.
  distance: Int,
}

fn drawn(cell: Str, is_on_left: Bool, distance: Int) -> Ink {
  is_upright = not cell.ends_with(" (upside down)")
  Ink { cell: cell.trim_suffix(" (upside down)"), is_on_left, is_upright, faces_us: true, distance }
}

fn Ink.turned_sideways(self) -> Ink {
  Ink { ..self, is_on_left: not @is_on_left, faces_us: not @faces_us }
}

fn Ink.turned_head_over_heels(self) -> Ink {
  Ink { ..self, is_upright: not @is_upright, faces_us: not @faces_us }
}

// The left half of each sheet swings around behind the center.
fn Ink.folded(self) -> Ink {
  if @is_on_left { Ink { ..@turned_sideways(), distance: -@distance } } else { self }
}

fn Ink.as_read(self) -> Text {
  if @is_upright or @cell == "(blank)" { @cell } else { "{@cell} (upside down)" }
}

// Splits the table at the top of a report into cells.
pub fn table_of(printed: Str) -> List<List<Text>> {
  printed.cut_text("\n\n").0.lines().map(line => {
    line.split_text("  ").map(cell => Text(cell.trim())).filter(cell => not cell.is_empty())
  })
}

fn flips_on_long_edge(printed: Str, instruction: Str) -> Bool {
  line = printed.lines().first_where(line => line.starts_with(instruction))
    else panic("the instruction is missing")
  line.ends_with("flipping on the long edge.")
}

// Returns what a mourner reads on each page, from cover to cover.
pub fn make_booklet(printed: Str) -> List<Text> {
  rows = table_of(printed)
  var inks = List<Ink>()
  for row in rows[1..] {
    is_loose = row[0] == "loose"
    distance = if is_loose {
      0
    } else {
      (row[0].to_int() else panic("no sheet number")) - rows.size
    }

    // The long edge of a portrait sheet is upright, and so is the short edge of a landscape one.
    flips_sideways = if is_loose {
      flips_on_long_edge(printed, "Print the loose half sheet in portrait")
    } else {
      not flips_on_long_edge(printed, "Print on both sides, in landscape")
    }

    for column in 2..row.size {
      var ink = drawn(row[column], is_on_left: rows[0][column] == "Left", distance)
      if row[1] == "back" {
        ink = if flips_sideways { ink.turned_sideways() } else { ink.turned_head_over_heels() }
      }

      inks.push(if is_loose { ink } else { ink.folded() })
    }
  }

  inks.sorted_by(ink => (ink.distance, not ink.faces_us)).map(ink => ink.as_read())
}

// Returns the booklet that comes of pasting these numbers into a print dialog. That puts the
// document's pages upright, two on each side of a whole sheet.
pub fn paste(numbers: Str, document: [Text], is_long_edge: Bool) -> List<Text> {
  var cells =
    numbers.split(',').map(number => document[(number.to_int() else panic("not a number")) - 1])
  cells.grow_to(cells.size.round_up(4), "(blank)")

  var plan = "Sheet  Side  Left  Right\n"
  for at, side in cells.chunks(2).list() {
    plan.add("{at / 2 + 1}  {if at % 2 == 0 { "front" } else { "back" }}  {side.join("  ")}\n")
  }

  edge = if is_long_edge { "long" } else { "short" }
  make_booklet("{plan}\nPrint on both sides, in landscape, flipping on the {edge} edge.")
}

test "pasted numbers leave a long-edge printer's backs upside down, in either order" {
  document: List<Text> = ["A", "B", "C", "D"]
  expect paste("4,1,2,3", document, is_long_edge: false) == ["A", "B", "C", "D"]
  expect paste("4,1,3,2", document, is_long_edge: true)
    == ["A", "B (upside down)", "C (upside down)", "D"]
  expect paste("4,1,2,3", document, is_long_edge: true)
    == ["A", "C (upside down)", "B (upside down)", "D"]
}

test "the usual eight-page imposition is read in order, unless it's flipped the wrong way" {
  table = """
    Sheet  Side   Left  Right
    1      front  8     1
    1      back   2     7
    2      front  6     3
    2      back   4     5

    Print on both sides, in landscape, flipping on the
    """
  expect make_booklet("{table} short edge.").join(" ") == "1 2 3 4 5 6 7 8"
  expect make_booklet("{table} long edge.").join(" ").replace(" (upside down)", "v")
    == "1 7v 3 5v 4v 6 2v 8"
}
