// What a person sees of printed text, in a terminal or an editor that follows Unicode's rules for
// right-to-left writing. It shares no code with the program.
import unicode

fn is_right_to_left(char: Char) -> Bool {
  unicode.script(char) is :hebrew | :arabic | :syriac | :thaana | :nko | :adlam
}

// A right-to-left letter draws in the numbers, their brackets and the other such letters that
// follow it, with whatever lies between them, until a left-to-right letter or mark comes.
fn end_of_run(chars: [Char], start: Size) -> Size {
  var end = start + 1
  for at in start..chars.size {
    char = chars[at]
    if is_right_to_left(char) or char.is_digit() or char == ']' {
      end = at + 1
    } else if unicode.is_letter(char) or char is '\u{200e}' | '\n' {
      break
    }
  }

  end
}

fn appearance(char: Char) -> Text {
  if unicode.is_default_ignorable(char) { return "" }
  if char.is_space() and char != '\n' { " " } else { "{char}" }
}

// Returns the visible characters from left to right. A real screen would also mirror a run's
// brackets and keep each number's digits in order, but that moves nothing out of its cell.
pub fn displayed(text: Str) -> Text {
  var chars = text.char_list(), at = 0
  while at < chars.size {
    end = if is_right_to_left(chars[at]) { end_of_run(chars, at) } else { at + 1 }
    chars[at..end].reverse()
    at = end
  }

  chars.map(appearance).join("")
}

// FriBidi gives these orders.
expect displayed("back [2] אב  [3] גד") == "back [2] דג ]3[  בא"
expect displayed("back [2] אב  [3] Hymn") == "back [2] ]3[  בא Hymn"
expect displayed("back [2] אב\u{200e}  [3] גד") == "back [2] בא  [3] דג"
