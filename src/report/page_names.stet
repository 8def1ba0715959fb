// How a page or a blank is named, in every table and message.
import ../order { Page }
import ../paper { Panel }
import ../titles

// A page's number comes from the list, so it's the same in both versions.
pub fn page_name(pages: [Page], page: Size) -> Text {
  claim reads_as(result, :upright(page))

  "[{page + 1}] {titles.for_print(pages[page].title)}"
}

// How a reader takes a cell: by the number at its start and the words at its end.
pub spec fn reads_as(cell: Str, panel: Panel) -> Bool {
  match panel {
    :blank => cell == "(blank)"
    :upright(page) => has_number(cell, page + 1) and not cell.ends_with("(upside down)")
    :upside_down(page) => has_number(cell, page + 1) and cell.ends_with("(upside down)")
  }
}

spec fn has_number(cell: Str, number: Int) -> Bool {
  cell.starts_with("[" + signed_decimal(number) + "] ")
}

pub fn panel_name(pages: [Page], panel: Panel) -> Text {
  claim reads_as(result, panel)

  match panel {
    :blank => "(blank)"
    :upright(page) => page_name(pages, page)
    :upside_down(page) => "{page_name(pages, page)} (upside down)"
  }
}

// No title can make a cell read as another page, or as the same page the other way up.
pub proof fn a_cell_reads_one_way(cell: Str, one: Panel, other: Panel) {
  require reads_as(cell, one), reads_as(cell, other)

  claim one == other
}
