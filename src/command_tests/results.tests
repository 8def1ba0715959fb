// Short ways to write all that a command should print, and its exit code.
import server/scenarios { CommandResult }

pub fn printed(text: Str) -> CommandResult { CommandResult { stdout: "{text}\n" } }

fn as_messages(messages: [Text]) -> Text {
  messages.map(message => "booklet: {message}\n").join("")
}

pub fn failed(exit_code: u8, messages: [Text]) -> CommandResult {
  CommandResult { exit_code, stderr: as_messages(messages) }
}

pub fn numbered(numbers: Str, document_pages: Int, warnings: [Text] = []) -> CommandResult {
  document = "these numbers need a document of {document_pages} pages, the last one empty"
  CommandResult { ..printed(numbers), stderr: as_messages([document] + warnings) }
}

// All that `sheets` prints with this table. An example gives only the parts that aren't as usual.
pub fn listed(
  table: Str,
  edge: Str = "short",
  has_loose_sheet: Bool = false,
  cost: Str? = none,
  verdict: Str = "The folded booklet keeps every rule.",
) -> CommandResult {
  var lines: List<Text> = [
    "Print on both sides, in landscape, flipping on the {edge} edge.",
    "Fold each sheet with its front outward, and nest them with sheet 1 outermost.",
  ]
  if has_loose_sheet {
    lines.push("Print the loose half sheet in portrait, also flipping on the {edge} edge.")
    lines.push("Lay it in the center, with its front toward the front cover.")
  }

  lines.push("Draw a page upside down where it says so, and the flip will turn it upright.")
  if cost is some(line) { lines.push(line) }
  printed("{table}\n\n{lines.join("\n")}\n\n{verdict}")
}
