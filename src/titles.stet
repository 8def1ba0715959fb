// How a title is printed. It stands among page numbers and instructions, and mustn't change how any
// of them is read.
import printf

const left_to_right_mark = "\u{200e}"

// These are the blocks that Unicode sets aside for Hebrew, Arabic and other such scripts.
fn is_right_to_left(char: Char) -> Bool {
  char is '\u{590}'..='\u{8ff}' | '\u{fb1d}'..='\u{fdff}' | '\u{fe70}'..='\u{fefc}'
    | '\u{10800}'..='\u{10fff}' | '\u{1e800}'..='\u{1efff}'
}

pub fn for_print(title: Str) -> Text {
  claim not result.ends_with("(upside down)")

  safe = printf.replace_control_chars(title)

  // The quotes show that these words aren't an instruction.
  quoted = if safe.contains("(upside down)") { "\"{safe}\"" } else { safe }

  // Without the mark, a screen would take the next cell as more of this title, and put it on the
  // left.
  if safe.chars.any(is_right_to_left) { quoted + left_to_right_mark } else { quoted }
}
