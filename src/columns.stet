// Lines up the cells of a table. unicode.format_table would leave out the mark that keeps a
// right-to-left title in its own cell.
import unicode

const gap = "  "

fn widths_of(rows: [List<Text>]) -> List<Int> {
  var widths = List<Int>()
  for row in rows {
    widths.grow_to(row.size, 0)
    for column, cell in row {
      widths[column] = max(widths[column], unicode.display_width(cell))
    }
  }

  widths
}

// The cells must be safe to print. Rows may have different numbers of them.
pub fn line_up(rows: [List<Text>]) -> Text {
  widths = widths_of(rows)
  var text = ""
  for row in rows {
    for column, cell in row {
      is_last = column == row.size - 1
      text.add(if is_last { cell } else { unicode.pad_end(cell, widths[column]) + gap })
    }

    text.add("\n")
  }

  text
}
