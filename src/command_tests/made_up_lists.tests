// Lists that aren't refused, with the options to run them with, for tests to draw.
import server/scenarios { CommandResult, run_command }

pub table Title | typed: Str            | shown: Str {
  plain         | "Hymn"                | "Hymn"
  accented      | "Zoë, 1941–2026"      | "Zoë, 1941–2026"
  wide          | "追悼"                | "追悼"
  blank         | "(blank)"             | "(blank)"
  numbered      | "[1] Psalm"           | "[1] Psalm"
  turned        | "Photo (upside down)" | `"Photo (upside down)"`
  verdict       | "keeps every rule."   | "keeps every rule."
}

pub type Item = single(Title) | pair(Title, Title) | left(Title) | right(Title)
pub type Items = List<Item> where it.size <= 40

pub type Center =
  | single(Title)
  | both(Title, Title)
  | first_of_pair(Title, Title)
  | second_of_pair(Title, Title)

pub data Request {
  front: Title,
  inside_front: Title?,
  inside: Items,
  center: (Center, Items)?,  // with the items that follow it
  inside_back: Title?,
  back: Title,
  keeps_places: Bool,
  allows_loose: Bool,
  is_long_edge: Bool,
}

// A line has its first word, its place or "", and its title.
pub type Line = (Text, Text, Title)

table item_lines(item: Item) -> List<Line> {
  :single(title)     => [("page", "", title)]
  :pair(left, right) => [("page", "", left), ("facing", "", right)]
  :left(title)       => [("page", "@left", title)]
  :right(title)      => [("page", "@right", title)]
}

table center_lines(center: Center) -> List<Line> {
  :single(title)               => [("page", "@center", title)]
  :both(left, right)           => [("page", "@center", left), ("page", "@center", right)]
  :first_of_pair(left, right)  => [("page", "@center", left), ("facing", "", right)]
  :second_of_pair(left, right) => [("page", "", left), ("facing", "@center", right)]
}

pub fn Request.lines(self) -> List<Line> {
  var lines: List<Line> = [("page", "", @front)]
  if @inside_front is some(title) { lines.push(("page", "@inside-front", title)) }
  for item in @inside { lines.append(item_lines(item)) }
  if @center is some((center, after)) {
    lines.append(center_lines(center))
    for item in after { lines.append(item_lines(item)) }
  }

  if @inside_back is some(title) { lines.push(("page", "@inside-back", title)) }
  lines.push(("page", "", @back))
  if not @keeps_places {
    for edit line in lines { line.1 = "" }
  }

  lines
}

pub fn Request.page_names(self) -> List<Text> {
  lines = @lines()
  List.filled_by(lines.size, at => "[{at + 1}] {lines[at].2.shown}")
}

pub fn Request.run(self, command: Str) -> CommandResult {
  loose = if @allows_loose { "--loose-center " } else { "" }
  flip = if @is_long_edge { "long-edge" } else { "short-edge" }
  input = @lines().map(((word, place, title)) => "{word}{place} {title.typed}\n").join("")
  run_command("{command} {loose}--flip {flip} -", input: input)
}

pub fn Request.output_of(self, command: Str) -> Text {
  ran = @run(command)
  expect ran.exit_code == 0 and ran.stderr == ""
  ran.stdout
}
