import unicode
import ./imposition
import ./made_up_titles { Pieces, title_of }
import ./notation { pages_of, panels }
import ./padding { Stock }
import ./print_shop { table_of }
import ./screen { displayed }

// Neither version makes most of these faults, so no run of the command shows their words.
test "a verdict says what is wrong with each page" {
  expected = """
    It has 6 faults:
      [3] Page 3 doesn't face the page before it
      [2] Page 2 comes after a later page
      [2] Page 2 is upside down
      [1] Page 1 appears more than once
      [5] Page 5 is a cover, but isn't on the outside
      [4] Page 4 is missing
    """
  expect verdict("It", Order(pages_of(".<>..")), panels("1 3 2v 1 5 _")) == "{expected}\n"
}

// The rest of these tests make up titles, and judge the tables as they are displayed.

// Five pages need blanks, or a loose sheet, so they give every kind of row.
data Sample { titles: [Pieces; 5], stock: Stock, flip: Flip }

fn Sample.pages(self) -> List<Page> { @titles.map(pieces => Page { title: title_of(pieces) }) }

fn Sample.with_plain_titles(self) -> Sample {
  Sample { ..self, titles: [[:word], [:word], [:word], [:word], [:word]] }
}

fn Sample.reports(self) -> List<Text> {
  order = Order(@pages())
  job = imposition.impose(order, @stock, @flip)
  [
    describe_sheets(order, job, @flip),
    describe_comparison(order, panels("1 2 3 4 5 _ _ _"), job.fold(@flip)),
  ]
}

test "no title moves anything into or out of another cell" (sample: Sample) {
  for printed in sample.reports() {
    expect table_of(displayed(printed))
      == table_of(printed).map(row => row.map(cell => displayed(cell)))
  }
}

// What a reader takes from a cell: its first word, which is the page's number, and the way up.
fn readings(printed: Str) -> List<List<(Text, Bool)>> {
  table_of(displayed(printed)).map(
    row => row.map(cell => (Text(cell.cut(' ').0), cell.lower_ascii().ends_with("(upside down)")))
  )
}

test "no title changes which page a reader finds where, or which way up" (sample: Sample) {
  expect sample.reports().map(printed => readings(printed))
    == sample.with_plain_titles().reports().map(printed => readings(printed))
}

fn visible_words(text: Str) -> List<Text> {
  visible =
    text.chars.filter(char => not unicode.is_default_ignorable(char)).map(char => "{char}").join("")
  unicode.words(visible).map(word => Text(word))
}

test "a page is named by the words that were typed, and no others" (sample: Sample) {
  pages = sample.pages()
  for index, page in pages {
    name = page_name(pages, index)
    expect visible_words(name.replace("\"", "")) == visible_words("[{index + 1}] {page.title}")
    expect not name.trim_suffix("\u{200e}").chars.any(char => char.is_unsafe_to_print())
  }
}
