// Awkward titles, for tests to draw.

pub table Piece | text: Str {
  word          | "Hymn"
  wide          | "追悼"
  hebrew        | "קדיש"
  ligature      | "\u{fb4f}"
  arabic        | "الفاتحة"
  syriac        | "ܫܠܡܐ"
  thaana        | "ދުޢާ"
  adlam         | "\u{1e900}\u{1e923}"
  number        | " 23"
  comma         | ","
  opening       | "("
  closing       | ")"
  space         | " "
  no_break      | "\u{a0}"
  em_space      | "\u{2003}"
  tab           | "\t"
  rtl_mark      | "\u{200f}"
  ltr_mark      | "\u{200e}"
  override      | "\u{202e}"
  isolate       | "\u{2067}"
  invisible     | "\u{200b}"
  backslash     | "\\"
  cell          | " [4] "
  blank         | " (blank)"
  turned        | " (upside down)"
  capitals      | " (UPSIDE Down)"
  upside        | " (upside"
  down          | "down)"
}

pub type Pieces = List<Piece> where 1 <= it.size <= 5

pub fn title_of(pieces: Pieces) -> Text { pieces.map(piece => piece.text).join("").trim() }
