// Lists every booklet on the least paper, for a short list without places. `marks` has "<>" for
// each facing pair, and "." for any other page.
import ../padding { Stock }
import ../paper { Panel }

// Returns every way to finish a booklet in exactly `size` panels that keeps the spec's rules.
fn completions(marks: Str, begun: List<Panel>, next_page: Size, size: Int) -> List<List<Panel>> {
  if marks.size - next_page > size - begun.size { return [] }
  if begun.size == size - 1 { return [begun + [:upright(next_page)]] }

  is_facing = marks[next_page] == '>'
  var found = List<List<Panel>>()
  if next_page < marks.size - 1 and (not is_facing or begun.size % 2 == 0) {
    found.append(completions(marks, begun + [:upright(next_page)], next_page + 1, size))
  }

  if not is_facing {
    found.append(completions(marks, begun + [:blank], next_page, size))
  }

  found
}

pub fn smallest_booklets(marks: Str, stock: Stock) -> List<List<Panel>> {
  var size = 4
  loop {
    found = completions(marks, [:upright(0)], 1, size)
    if not found.is_empty() { return found }
    size += if stock == :folded_only { 4 } else { 2 }
  }
}
