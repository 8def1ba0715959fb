// How titles are printed, in the tables and in messages.
import unicode
import server/scenarios { run_command }
import ../made_up_titles { Pieces, title_of }
import ../main { with_tool }
import ../notation { panels }
import ../order { Order, Page }
import ../padding { Stock }
import ../paper { Flip }
import ../plan { new_plan }
import ../print_shop { table_of }
import ../report/comparison_table { describe_comparison }
import ../report/page_names { page_name }
import ../report/sheet_table { describe_sheets }
import ../screen { displayed }
import ./results { failed, listed, numbered }

test "an @ later in a title is printed as it is" with scenarios {
  input = "page In Loving Memory\npage@inside-back Reception @center Hall\npage With Our Thanks\n"
  table = """
    Sheet  Side   Left                 Right
    1      front  [3] With Our Thanks  [1] In Loving Memory
    1      back   (blank)              [2] Reception @center Hall
    """
  with_tool(() => {
    expect run_command("sheets -", input: input) == listed(table)
  })
}

test "a title can't send codes to the terminal" with scenarios {
  with_tool(() => {
    for input in ["page \x1b[31mA\npage B", "page \x1b[31mA\nfacing B"] {
      ran = run_command("sheets -", input: input)
      expect (ran.stdout + ran.stderr).contains("[1] \u{fffd}[31mA")
    }
  })
}

test "a title can't pass for the instruction to draw its page upside down" with scenarios {
  with_tool(() => {
    input = "page A\npage B (upside down)\npage (upside down)\npage D"
    expect run_command("sheets -", input: input).stdout.lines()[2]
      == `1      back   [2] "B (upside down)"  [3] "(upside down)"`
    expect run_command("sheets --flip long-edge -", input: input).stdout.lines()[2]
      == `1      back   [3] "(upside down)" (upside down)  [2] "B (upside down)" (upside down)`
  })
}

test "the old version's table quotes such a title too" with scenarios {
  input = "page In Loving Memory\npage Photo (upside down)\npage With Our Thanks\n"
  table = """
    Sheet  Side   Left                               Right
    1      front  (blank)                            [1] In Loving Memory
    1      back   [3] With Our Thanks (upside down)  [2] "Photo (upside down)" (upside down)
    """
  verdict = """
    The folded booklet has 1 fault:
      [3] With Our Thanks is a cover, but isn't on the outside
    """
  with_tool(() => {
    expect run_command("sheets --old --flip long-edge -", input: input)
      == listed(table, edge: "long", verdict: verdict)
  })
}

test "a title that only looks like that instruction is quoted too" with scenarios {
  title = each("B (upside\u{a0}down)", "B (upside down\u{200b})", "B (Upside Down)")
  with_tool(() => {
    plan = run_command("sheets -", input: "page A\npage {title}\npage C").stdout
    cell = table_of(displayed(plan))[2][2]
    expect cell.lower_ascii() == `[2] "b (upside down)"`
  })
}

test "spaces in a title can't make it look like two cells" with scenarios {
  with_tool(() => {
    plan = run_command("sheets -", input: "page A\npage Hymn  [4] verses\npage C").stdout
    expect table_of(plan)[2] == ["1", "back", "[2] Hymn [4] verses", "(blank)"]
  })
}

test "a pasted title isn't garbled by its tab or its direction marks" with scenarios {
  title = each("Psalm\t23", "Psalm \u{200f}23", "\u{202a}Psalm 23\u{202c}")
  with_tool(() => {
    plan = run_command("sheets -", input: "page A\npage {title}\npage C").stdout
    expect table_of(plan)[2][2] == "[2] Psalm 23"
  })
}

test "Hebrew titles are displayed on their own sides of the sheet" with scenarios {
  with_tool(() => {
    plan = run_command("sheets -", input: "page A\npage תהילים\nfacing קדיש\npage D").stdout
    expect table_of(displayed(plan))[2]
      == ["1", "back", "[2] {displayed("תהילים")}", "[3] {displayed("קדיש")}"]
  })
}

test "a refusal leaves the mark after a Hebrew or Arabic title invisible" with scenarios {
  command = each("sheets -", "sheets --old -", "sheets --numbers -", "compare -")
  with_tool(() => {
    expect run_command(command, input: "page Cover\nfacing שלום\npage Back\n")
      == failed(1, ["refused: [2] שלום\u{200e} can't face the front cover, [1] Cover"])

    input = "page Cover\npage سلام\nfacing دعاء\nfacing قرآن\npage Back\n"
    expect run_command(command, input: input) == failed(1, [
      "refused: [3] دعاء\u{200e} can't face both [2] سلام\u{200e} and [4] قرآن\u{200e}",
    ])
  })
}

test "a title reads the same wherever it's printed" (pieces: Pieces) with scenarios {
  // The ending keeps the title from being empty. A log would cut the long one short.
  title = title_of(pieces) + each(".", "\x1b[31m", ".".repeat(1001))
  with_tool(() => {
    input = "page A\npage {title}"
    name = table_of(run_command("sheets -", input: input).stdout)[1][2]
    fault = "{name} is a cover, but isn't on the outside"
    expect run_command("sheets --old -", input: input).stdout.ends_with("\n  {fault}\n")
    expect run_command("sheets --old --numbers -", input: input)
      == numbered("3,1,2,3", document_pages: 3, ["fault: {fault}"])

    compared = run_command("compare -", input: input).stdout
    expect table_of(compared).last() == ["new", name]
    expect compared.contains("\n  {fault}\n")

    expect run_command("sheets -", input: "page A\nfacing {title}\npage C")
      == failed(1, ["refused: {name} can't face the front cover, [1] A"])
  })
}

// The rest of these tests make the reports without running the command, and judge their tables as
// they are displayed.

// Five pages need blanks, or a loose sheet, so they give every kind of row.
data Sample { titles: [Pieces; 5], stock: Stock, flip: Flip }

fn Sample.pages(self) -> List<Page> { @titles.map(pieces => Page { title: title_of(pieces) }) }

fn Sample.with_plain_titles(self) -> Sample {
  Sample { ..self, titles: [[:word], [:word], [:word], [:word], [:word]] }
}

fn Sample.reports(self) -> List<Text> {
  order = Order(@pages())
  plan = new_plan(order, @stock, @flip)
  [
    describe_sheets(order, plan, @flip),
    describe_comparison(order, panels("1 2 3 4 5 _ _ _"), plan.job.fold(@flip)),
  ]
}

test "no title moves anything into or out of another cell" (sample: Sample) {
  for printed in sample.reports() {
    expect table_of(displayed(printed))
      == table_of(printed).map(row => row.map(cell => displayed(cell)))
  }
}

// What a reader takes from a cell: its first word, which is the page's number, and the way up.
fn readings(printed: Str) -> List<List<(Text, Bool)>> {
  table_of(displayed(printed)).map(
    row => row.map(cell => (Text(cell.cut(' ').0), cell.lower_ascii().ends_with("(upside down)")))
  )
}

test "no title changes which page a reader finds where, or which way up" (sample: Sample) {
  expect sample.reports().map(printed => readings(printed))
    == sample.with_plain_titles().reports().map(printed => readings(printed))
}

fn visible_words(text: Str) -> List<Text> {
  visible =
    text.chars.filter(char => not unicode.is_default_ignorable(char)).map(char => "{char}").join("")
  unicode.words(visible).map(word => Text(word))
}

test "a page is named by the words that were typed, and no others" (sample: Sample) {
  pages = sample.pages()
  for index, page in pages {
    name = page_name(pages, index)
    expect visible_words(name.replace("\"", "")) == visible_words("[{index + 1}] {page.title}")
    expect not name.trim_suffix("\u{200e}").chars.any(char => char.is_unsafe_to_print())
  }
}
