// Reads a list of pages, which has a line for each: `page TITLE`, or `facing TITLE` for one that
// faces the page before it. Either word may be given a place, as in `page@center TITLE`.
import unicode
import ./order { Page, Place }

pub data BadLine { line_number: Int, mistake: Mistake }

pub table Mistake | message: LogLine {
  not_utf8        | "the text isn't UTF-8"
  unknown_word    | "expected `page TITLE` or `facing TITLE`"
  unknown_place   | "expected left, right, inside-front, inside-back or center after the `@`"
  no_title        | "the page needs a title"
  at_begins_title | "a title can't begin with `@`, so join a place to its word, as in `page@center`"
}

// Word processors end lines with these. If one were missed, the page after it would be lost in a
// title or a comment. CR LF has to come before CR.
const other_line_breaks: List<Text> = [
  "\r\n",
  "\r",
  "\x0b",
  "\x0c",
  "\u{85}",
  "\u{2028}",
  "\u{2029}",
]

fn parse_place(word: Str) -> Place {
  Place.all.first_where(place => place.word == word) else fail Mistake.unknown_place
}

// Pasted text can put something invisible first, such as a direction mark.
fn begins_with_at(title: Str) -> Bool {
  title.chars.first_where(char => not char.is_space() and not unicode.is_default_ignorable(char))
    == '@'
}

// Returns none for a comment or an empty line.
fn parse_line(bytes: [u8]) -> Page? {
  text = bytes.utf8() else fail Mistake.not_utf8
  line = unicode.trim(text)
  if line.starts_with("#") { return none }

  first_word = try unicode.words(line).first()
  (word, place_word) = first_word.cut('@')
  if word is not "page" | "facing" { fail Mistake.unknown_word }
  place: Place? = if place_word is some(given) { parse_place(given) } else { none }
  title = unicode.trim(line.trim_prefix(first_word))
  if title.is_empty() { fail Mistake.no_title }
  if begins_with_at(title) { fail Mistake.at_begins_title }
  Page { title, faces_previous: word == "facing", place }
}

pub fn parse(input: [u8]) -> List<Page> {
  without_mark = input.strip_prefix("\u{feff}") else input

  var lines = copy without_mark
  for line_break in other_line_breaks { lines = lines.replace(line_break, "\n") }

  var pages = List<Page>()
  for index, line in lines.split('\n').list() {
    parsed = parse_line(line) catch mistake { fail BadLine { line_number: index + 1, mistake } }
    if parsed is some(page) { pages.push(page) }
  }

  pages
}
