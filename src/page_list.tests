expect parse("") == []
expect parse("\u{feff}page A") == [Page { title: "A" }]
expect parse("page A\r\n\r\npages B") fails BadLine { line_number: 3, mistake: :unknown_word }
expect parse("facing \u{a0}") fails BadLine { line_number: 1, mistake: :no_title }
expect parse(concat(["page Ren", [0xe9]])) fails BadLine { line_number: 1, mistake: :not_utf8 }

test "no kind of line break hides a page in a title or a comment" {
  line_break = each("\r", "\x0b", "\x0c", "\u{85}", "\u{2028}", "\u{2029}")
  expect parse(["page A", "page B", "# A note", "page C"].join(line_break)).map(page => page.title)
    == ["A", "B", "C"]
}

test "any kind of space may follow a line's first word" {
  space = each(" ", "\t", "\u{a0}", "\u{2003}", "\u{202f}", "\u{3000}")
  expect parse("page{space}A\nfacing{space}B C")
    == [Page { title: "A" }, Page { title: "B C", faces_previous: true }]
}

test "a place follows the first word at once" {
  expect parse(
    "page@left A\npage@right B\npage@inside-front C\nfacing@inside-back D\npage@center E"
  ).map(page => page.place) == [:left, :right, :inside_front, :inside_back, :center]
  expect parse("facing@center\u{a0}A")
    == [Page { title: "A", faces_previous: true, place: :center }]
  expect parse("page@center") fails BadLine { line_number: 1, mistake: :no_title }
  expect parse("pages@center A") fails BadLine { line_number: 1, mistake: :unknown_word }
}

test "anything else after that @ is bad input" {
  place =
    each("", "middle", "Left", "inside_front", "left@right", "left,center", "leftHymn", "@left")
  expect parse("# Note\npage@{place} A") fails BadLine { line_number: 2, mistake: :unknown_place }
}

test "an @ later in a title is just text" {
  expect parse("page A @left\npage@left Tea@4")
    == [Page { title: "A @left" }, Page { title: "Tea@4", place: :left }]
}

test "a title can't begin with @, whatever follows" {
  line =
    each("page @left A", "page @left", "page @", "page @ A", "facing @home", "page@left @left A")
  expect parse("# Note\n{line}") fails BadLine { line_number: 2, mistake: :at_begins_title }
}

test "any other mistake in that line is named first" {
  expect parse("pages @left A") fails BadLine { line_number: 1, mistake: :unknown_word }
  expect parse("page@ @left A") fails BadLine { line_number: 1, mistake: :unknown_place }
  expect parse(concat(["page @", [0xe9]])) fails BadLine { line_number: 1, mistake: :not_utf8 }
}

// What typing or pasting can leave in a line with nothing to see.
table Unseen | text: Str {
  space      | " "
  tab        | "\t"
  no_break   | "\u{a0}"
  wide_space | "\u{3000}"
  zero_width | "\u{200b}"
  rtl_mark   | "\u{200f}"
  embedding  | "\u{202a}"
  byte_order | "\u{feff}"
}

test "a place that is typed before the title is kept, or else the line is bad" (
  gap: List<Unseen>,
  place: Place,
) {
  word = each("page", "facing")
  joined = each("", "@right", "@center")
  line = "{word}{joined}{gap.map(unseen => unseen.text).join("")}@{place.word} Hymn"
  if joined.is_empty() and gap.is_empty() {
    expect parse(line) == [Page { title: "Hymn", faces_previous: word == "facing", place }]
  } else {
    expect parse(line) fails BadLine { line_number: 1, .. }
  }
}

test "an @ after anything that can be seen is part of the title" (gap: List<Unseen>, place: Place) {
  start = each("A", "\u{200f}קדיש", "\"", "#", "4")
  title = "{start}{gap.map(unseen => unseen.text).join("")}@{place.word}"
  expect parse("page {title}") == [Page { title }]
}

table TypedTitle | text: Str {
  plain          | "The Lord's Prayer"
  accented       | "Zoë, 1941–2026"
  numbered       | "Hymn #23"
  keyword        | "facing page"
}

table Ending | text: Str {
  unix       | "\n"
  windows    | "\r\n"
  old_mac    | "\r"
  spaced     | " \n\n\t"
  commented  | "\n# page Left out\n"
}

test "every page that is written is read back" (lines: List<(TypedTitle, Bool, Place?, Ending)>) {
  var text = "", expected = List<Page>()
  for (title, faces_previous, place, ending) in lines {
    word = if faces_previous { "facing" } else { "page" }
    suffix = if place is some(given) { "@{given.word}" } else { "" }
    text.add("{word}{suffix} {title.text}{ending.text}")
    expected.push(Page { title: title.text, faces_previous, place })
  }

  expect parse(text) == expected
}

test "any bytes are read, or refused at one of their lines" (input: List<u8>) {
  _ = parse(input) catch bad { expect 1 <= bad.line_number <= input.size }
}
