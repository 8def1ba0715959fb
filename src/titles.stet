// How a title is printed. It stands among page numbers and instructions, and mustn't change how any
// of them is read.
import printf
import unicode

const left_to_right_mark = "\u{200e}"

// These are the blocks that Unicode sets aside for Hebrew, Arabic and other such scripts.
fn is_right_to_left(char: Char) -> Bool {
  char is '\u{590}'..='\u{8ff}' | '\u{fb1d}'..='\u{fdff}' | '\u{fe70}'..='\u{fefc}'
    | '\u{10800}'..='\u{10fff}' | '\u{1e800}'..='\u{1efff}'
}

// Pasted text brings these along. They can't be seen, but could turn the rest of the row around.
fn without_direction_marks(title: Str) -> Text {
  var kept = ""
  for char in title.chars {
    is_mark = char.is_unsafe_to_print() and unicode.is_default_ignorable(char)
    if not is_mark { kept.push_char(char) }
  }

  kept
}

// Two spaces in a row would look like the end of a cell, even with something invisible between.
fn single_spaced(title: Str) -> Text {
  unicode.words(title).filter(word => not word.chars.all(unicode.is_default_ignorable)).join(" ")
}

// The exact words are what the proof is about, and their letters are what a reader goes by.
fn says_upside_down(title: Str) -> Bool {
  title.contains("(upside down)")
    or title.bytes.filter(byte => byte.is_letter()).lower_ascii().contains("upsidedown")
}

pub fn for_print(title: Str) -> Text {
  claim not result.ends_with("(upside down)")

  safe = printf.replace_control_chars(single_spaced(without_direction_marks(title)))

  // Quotes show that the words aren't an instruction, or where a title with nothing to see is.
  quoted = if says_upside_down(safe) or safe.is_empty() { "\"{safe}\"" } else { safe }

  // Without the mark, a screen would take the next cell as more of this title, and put it on the
  // left.
  if safe.chars.any(is_right_to_left) { quoted + left_to_right_mark } else { quoted }
}
