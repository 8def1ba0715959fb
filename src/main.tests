// These tests run the real main on a simulated machine.
import server/scenarios { CommandResult, run_command, start_command, write_file }
import ./command_tests/made_up_lists { Request }
import ./command_tests/proofreader { complaints_about, expected_verdict }
import ./made_up_titles { Pieces, title_of }
import ./print_shop { make_booklet, paste, table_of }
import ./screen { displayed }

const service: Str = embed "../samples/service.txt"

const old_service_faults: List<Text> = [
  "fault: [4] Her Life doesn't face the page before it",
  "fault: [6] With Our Thanks is a cover, but isn't on the outside",
]

fn with_tool(scene: fn()) {
  scenarios.run(main, autostart: false, files: [("service.txt", service)], scene)
}

fn printed(text: Str) -> CommandResult { CommandResult { stdout: "{text}\n" } }

fn as_messages(messages: [Text]) -> Text {
  messages.map(message => "booklet: {message}\n").join("")
}

fn failed(exit_code: u8, messages: [Text]) -> CommandResult {
  CommandResult { exit_code, stderr: as_messages(messages) }
}

fn numbered(numbers: Str, document_pages: Int, warnings: [Text] = []) -> CommandResult {
  document = "these numbers need a document of {document_pages} pages, the last one empty"
  CommandResult { ..printed(numbers), stderr: as_messages([document] + warnings) }
}

// All that `sheets` prints with this table. An example gives only the parts that aren't as usual.
fn listed(
  table: Str,
  edge: Str = "short",
  has_loose_sheet: Bool = false,
  cost: Str? = none,
  verdict: Str = "The folded booklet keeps every rule.",
) -> CommandResult {
  var lines: List<Text> = [
    "Print on both sides, in landscape, flipping on the {edge} edge.",
    "Fold each sheet with its front outward, and nest them with sheet 1 outermost.",
  ]
  if has_loose_sheet {
    lines.push("Print the loose half sheet in portrait, also flipping on the {edge} edge.")
    lines.push("Lay it in the center, with its front toward the front cover.")
  }

  lines.push("Draw a page upside down where it says so, and the flip will turn it upright.")
  if cost is some(line) { lines.push(line) }
  printed("{table}\n\n{lines.join("\n")}\n\n{verdict}")
}

test "sheets lists the new version's sheets" with scenarios {
  expected = """
    Sheet  Side   Left                 Right
    1      front  [6] With Our Thanks  [1] In Loving Memory
    1      back   (blank)              (blank)
    2      front  [5] Abide with Me    [2] Order of Service
    2      back   [3] Portrait         [4] Her Life

    Print on both sides, in landscape, flipping on the short edge.
    Fold each sheet with its front outward, and nest them with sheet 1 outermost.
    Draw a page upside down where it says so, and the flip will turn it upright.

    The folded booklet keeps every rule.
    """
  with_tool(() => {
    expect run_command("sheets service.txt") == printed(expected)
  })
}

test "sheets lists the old version's sheets, for a long-edge printer" with scenarios {
  table = """
    Sheet  Side   Left                 Right
    1      front  (blank)              [1] A
    1      back   [3] C (upside down)  [2] B (upside down)
    """
  verdict = """
    The folded booklet has 1 fault:
      [3] C is a cover, but isn't on the outside
    """
  with_tool(() => {
    input = "page A\npage B\npage C"
    expect run_command("sheets --old --flip long-edge -", input: input)
      == listed(table, edge: "long", verdict: verdict)
  })
}

test "sheets says how to print and place a loose sheet" with scenarios {
  expected = """
    Sheet  Side   Left                 Right
    1      front  [5] E                [1] A
    1      back   [2] B                (blank)
    loose  front  [3] C
    loose  back   [4] D (upside down)

    Print on both sides, in landscape, flipping on the short edge.
    Fold each sheet with its front outward, and nest them with sheet 1 outermost.
    Print the loose half sheet in portrait, also flipping on the short edge.
    Lay it in the center, with its front toward the front cover.
    Draw a page upside down where it says so, and the flip will turn it upright.

    The folded booklet keeps every rule.
    """
  with_tool(() => {
    input = "page A\npage B\npage C\npage D\npage E"
    expect run_command("sheets --loose-center -", input: input) == printed(expected)
  })
}

test "a refusal names each conflict, and prints no sheets" with scenarios {
  with_tool(() => {
    input = "facing A\nfacing B\npage C\nfacing D\nfacing E"
    expect run_command("sheets -", input: input) == failed(1, [
      "refused: the front cover, [1] A, has no page before it to face",
      "refused: [2] B can't face the front cover, [1] A",
      "refused: [4] D can't face both [3] C and [5] E",
      "refused: [4] D can't face the back cover, [5] E",
    ])

    expect run_command("sheets -", input: "page A")
      == failed(1, ["refused: a booklet needs a page for each of its two covers"])
  })
}

// Bit n of `marks` is set if the page at index n is marked as facing.
fn expected_refusal(page_count: Int, marks: Int) -> List<Text> {
  names = List.filled_by(page_count, at => "[{at + 1}] P")
  var lines = List<Text>()
  for at, name in names {
    if (marks >> at) % 2 == 0 { continue }
    if at == 0 {
      lines.push("the front cover, {name}, has no page before it to face")
    }

    if at == 1 { lines.push("{name} can't face the front cover, {names[0]}") }
    if at > 0 and at + 1 < page_count and (marks >> (at + 1)) % 2 == 1 {
      lines.push("{name} can't face both {names[at - 1]} and {names[at + 1]}")
    }

    if at == page_count - 1 {
      lines.push("{names[at - 1]} can't face the back cover, {name}")
    }
  }

  lines.map(line => "refused: {line}")
}

test "each command names every conflict of any list of up to 6 pages" with scenarios {
  command = each("sheets -", "sheets --old -", "compare -")
  page_count = each(2..=6)
  with_tool(() => {
    for marks in 0..1 << page_count {
      lines =
        List.filled_by(page_count, at => if (marks >> at) % 2 == 1 { "facing P" } else { "page P" })
      ran = run_command(command, input: lines.join("\n"))
      expected = expected_refusal(page_count, marks)
      if expected.is_empty() {
        expect ran.exit_code == 0 and ran.stderr == ""
      } else {
        expect ran == failed(1, expected)
      }
    }
  })
}

test "bad input exits with 2" with scenarios {
  with_tool(() => {
    expect run_command("sheets -", input: "page A\nB")
      == failed(2, ["line 2: expected `page TITLE` or `facing TITLE`"])
    expect run_command("sheets lost") == failed(2, ["\"lost\": no such file or folder"])
    expect run_command("sheets --flip sideways service.txt").exit_code == 2
  })
}

test "a title can't send codes to the terminal" with scenarios {
  with_tool(() => {
    for input in ["page \x1b[31mA\npage B", "page \x1b[31mA\nfacing B"] {
      ran = run_command("sheets -", input: input)
      expect (ran.stdout + ran.stderr).contains("[1] \u{fffd}[31mA")
    }
  })
}

test "a title can't pass for the instruction to draw its page upside down" with scenarios {
  with_tool(() => {
    input = "page A\npage B (upside down)\npage (upside down)\npage D"
    expect run_command("sheets -", input: input).stdout.lines()[2]
      == `1      back   [2] "B (upside down)"  [3] "(upside down)"`
    expect run_command("sheets --flip long-edge -", input: input).stdout.lines()[2]
      == `1      back   [3] "(upside down)" (upside down)  [2] "B (upside down)" (upside down)`
  })
}

test "a title that only looks like that instruction is quoted too" with scenarios {
  title = each("B (upside\u{a0}down)", "B (upside down\u{200b})", "B (Upside Down)")
  with_tool(() => {
    plan = run_command("sheets -", input: "page A\npage {title}\npage C").stdout
    cell = table_of(displayed(plan))[2][2]
    expect cell.lower_ascii() == `[2] "b (upside down)"`
  })
}

test "spaces in a title can't make it look like two cells" with scenarios {
  with_tool(() => {
    plan = run_command("sheets -", input: "page A\npage Hymn  [4] verses\npage C").stdout
    expect table_of(plan)[2] == ["1", "back", "[2] Hymn [4] verses", "(blank)"]
  })
}

test "a pasted title isn't garbled by its tab or its direction marks" with scenarios {
  title = each("Psalm\t23", "Psalm \u{200f}23", "\u{202a}Psalm 23\u{202c}")
  with_tool(() => {
    plan = run_command("sheets -", input: "page A\npage {title}\npage C").stdout
    expect table_of(plan)[2][2] == "[2] Psalm 23"
  })
}

test "Hebrew titles are displayed on their own sides of the sheet" with scenarios {
  with_tool(() => {
    plan = run_command("sheets -", input: "page A\npage תהילים\nfacing קדיש\npage D").stdout
    expect table_of(displayed(plan))[2]
      == ["1", "back", "[2] {displayed("תהילים")}", "[3] {displayed("קדיש")}"]
  })
}

test "a refusal leaves the mark after a Hebrew or Arabic title invisible" with scenarios {
  command = each("sheets -", "sheets --old -", "sheets --numbers -", "compare -")
  with_tool(() => {
    expect run_command(command, input: "page Cover\nfacing שלום\npage Back\n")
      == failed(1, ["refused: [2] שלום\u{200e} can't face the front cover, [1] Cover"])

    input = "page Cover\npage سلام\nfacing دعاء\nfacing قرآن\npage Back\n"
    expect run_command(command, input: input) == failed(1, [
      "refused: [3] دعاء\u{200e} can't face both [2] سلام\u{200e} and [4] قرآن\u{200e}",
    ])
  })
}

test "a title reads the same wherever it's printed" (pieces: Pieces) with scenarios {
  // The ending keeps the title from being empty. A log would cut the long one short.
  title = title_of(pieces) + each(".", "\x1b[31m", ".".repeat(1001))
  with_tool(() => {
    input = "page A\npage {title}"
    name = table_of(run_command("sheets -", input: input).stdout)[1][2]
    fault = "{name} is a cover, but isn't on the outside"
    expect run_command("sheets --old -", input: input).stdout.ends_with("\n  {fault}\n")
    expect run_command("sheets --old --numbers -", input: input)
      == numbered("3,1,2,3", document_pages: 3, ["fault: {fault}"])

    compared = run_command("compare -", input: input).stdout
    expect table_of(compared).last() == ["new", name]
    expect compared.contains("\n  {fault}\n")

    expect run_command("sheets -", input: "page A\nfacing {title}\npage C")
      == failed(1, ["refused: {name} can't face the front cover, [1] A"])
  })
}

test "lost output exits with 3" with scenarios {
  with_tool(() => {
    process = start_command("sheets service.txt")
    process.close_output()
    expect process.wait_for_exit(1m) == 3
  })
}

test "compare shows what a mourner would see, and what the old version gets wrong" with scenarios {
  expected = """
      Front cover  both  [1] In Loving Memory
    * Spread 1     old   [2] Order of Service  [3] Portrait
                   new   (blank)               [2] Order of Service
    * Spread 2     old   [4] Her Life          [5] Abide with Me
                   new   [3] Portrait          [4] Her Life
    * Spread 3     old   [6] With Our Thanks   (blank)
                   new   [5] Abide with Me     (blank)
    * Back cover   old   (blank)
                   new   [6] With Our Thanks

    A mourner would see something different in 4 places, marked *.
    The old version has 2 faults:
      [4] Her Life doesn't face the page before it
      [6] With Our Thanks is a cover, but isn't on the outside
    The new version keeps every rule.
    """
  with_tool(() => {
    expect run_command("compare service.txt") == printed(expected)
    expect run_command("compare --flip long-edge service.txt") == printed(expected)
  })
}

test "compare finds no difference where the old version was right" with scenarios {
  expected = """
      Front cover  both  [1] A
      Spread 1     both  [2] B  [3] C
      Back cover   both  [4] D

    A mourner would see no difference.
    The old version keeps every rule.
    The new version keeps every rule.
    """
  with_tool(() => {
    expect run_command("compare -", input: "page A\npage B\nfacing C\npage D") == printed(expected)
  })
}

test "compare shows the spread that a loose sheet saves" with scenarios {
  expected = """
      Front cover  both  [1] A
      Spread 1     both  [2] B             [3] C
      Spread 2     both  [4] D             [5] E
    * Spread 3     old   [6] F             (blank)
                   new   (no such spread)
    * Back cover   old   (blank)
                   new   [6] F

    A mourner would see something different in 2 places, marked *.
    The old version has 1 fault:
      [6] F is a cover, but isn't on the outside
    The new version keeps every rule.
    """
  with_tool(() => {
    input = "page A\npage B\npage C\npage D\npage E\npage F"
    expect run_command("compare --loose-center -", input: input) == printed(expected)
  })
}

test "compare lists each page that the old version leaves out of place" with scenarios {
  input = """
    page In Loving Memory
    page@right Order of Service
    page@center Portrait
    facing Her Life
    page@inside-back Directions
    page With Our Thanks
    """
  expected = """
      Front cover  both  [1] In Loving Memory
    * Spread 1     old   [2] Order of Service  [3] Portrait
                   new   (blank)               [2] Order of Service
    * Spread 2     old   [4] Her Life          [5] Directions
                   new   [3] Portrait          [4] Her Life
    * Spread 3     old   [6] With Our Thanks   (blank)
                   new   (blank)               [5] Directions
    * Back cover   old   (blank)
                   new   [6] With Our Thanks

    A mourner would see something different in 4 places, marked *.
    The old version has 5 faults:
      [2] Order of Service isn't on a right-hand page
      [3] Portrait isn't on the center spread
      [4] Her Life doesn't face the page before it
      [5] Directions isn't inside the back cover
      [6] With Our Thanks is a cover, but isn't on the outside
    The new version keeps every rule.
    """
  with_tool(() => {
    expect run_command("compare -", input: input) == printed(expected)
  })
}

test "the center pages get the back of the innermost sheet" with scenarios {
  input = """
    page In Loving Memory
    page@inside-front Psalm 23
    page@center Portrait
    facing@center Her Life
    page Abide with Me
    page The Reading
    page Directions
    page With Our Thanks
    """
  table = """
    Sheet  Side   Left                 Right
    1      front  [8] With Our Thanks  [1] In Loving Memory
    1      back   [2] Psalm 23         (blank)
    2      front  [7] Directions       (blank)
    2      back   (blank)              [6] The Reading
    3      front  [5] Abide with Me    (blank)
    3      back   [3] Portrait         [4] Her Life
    """
  with_tool(() => {
    expect run_command("sheets -", input: input) == listed(table)
  })
}

test "on one sheet, the center spread is inside the covers" with scenarios {
  input = """
    page In Loving Memory
    page@inside-front Portrait
    facing@center Her Life
    page With Our Thanks
    """
  table = """
    Sheet  Side   Left                 Right
    1      front  [4] With Our Thanks  [1] In Loving Memory
    1      back   [2] Portrait         [3] Her Life
    """
  with_tool(() => {
    expect run_command("sheets -", input: input) == listed(table)
  })
}

test "sheets says what it costs that a center page gets no loose sheet" with scenarios {
  input = """
    page In Loving Memory
    page Psalm 23
    page Order of Service
    page@center Portrait
    facing Her Life
    page With Our Thanks
    """
  table = """
    Sheet  Side   Left                        Right
    1      front  [6] With Our Thanks         [1] In Loving Memory
    1      back   (blank)                     [2] Psalm 23 (upside down)
    2      front  (blank)                     [3] Order of Service
    2      back   [5] Her Life (upside down)  [4] Portrait (upside down)
    """
  cost = "Sheets needed: 2 with these places, 1.5 without."
  with_tool(() => {
    expect run_command("sheets --loose-center --flip long-edge -", input: input)
      == listed(table, edge: "long", cost: cost)
  })
}

test "sheets says when the places take a loose sheet" with scenarios {
  input = """
    page In Loving Memory
    page@right Order of Service
    page@left Abide with Me
    page With Our Thanks
    """
  table = """
    Sheet  Side   Left                             Right
    1      front  [4] With Our Thanks              [1] In Loving Memory
    1      back   (blank)                          (blank)
    loose  front  [2] Order of Service
    loose  back   [3] Abide with Me (upside down)
    """
  cost = "Sheets needed: 1.5 with these places, 1 without."
  with_tool(() => {
    expect run_command("sheets --loose-center -", input: input)
      == listed(table, has_loose_sheet: true, cost: cost)
  })
}

test "an unknown place is bad input" with scenarios {
  with_tool(() => {
    input = "page In Loving Memory\npage@middle Portrait\npage With Our Thanks\n"
    expect run_command("sheets -", input: input) == failed(2, [
      "line 2: expected left, right, inside-front, inside-back or center after the `@`",
    ])
  })
}

test "a title that begins with @ is bad input in every command" with scenarios {
  command = each("sheets", "sheets --old", "sheets --numbers", "sheets --old --numbers", "compare")
  spaced = """
    page In Loving Memory
    page @center Portrait
    page Order of Service
    page Her Life
    page Abide with Me
    page With Our Thanks
    """
  placed = """
    page In Loving Memory
    page Portrait
    facing@right @centre Her Life
    page With Our Thanks
    """
  message = "a title can't begin with `@`, so join a place to its word, as in `page@center`"
  with_tool(() => {
    expect run_command("{command} -", input: spaced) == failed(2, ["line 2: {message}"])
    expect run_command("{command} -", input: placed) == failed(2, ["line 3: {message}"])
  })
}

test "an @ later in a title is printed as it is" with scenarios {
  input = "page In Loving Memory\npage@inside-back Reception @center Hall\npage With Our Thanks\n"
  table = """
    Sheet  Side   Left                 Right
    1      front  [3] With Our Thanks  [1] In Loving Memory
    1      back   (blank)              [2] Reception @center Hall
    """
  with_tool(() => {
    expect run_command("sheets -", input: input) == listed(table)
  })
}

test "center pages that can't share a spread are refused" with scenarios {
  input = """
    page In Loving Memory
    page@center Portrait
    page Abide with Me
    page@center Her Life
    page With Our Thanks
    """
  with_tool(() => {
    expect run_command("sheets -", input: input) == failed(1, [
      "refused: [2] Portrait can't share the center spread with [4] Her Life, since they aren't neighbors",
    ])
  })
}

test "a center spread inside the front cover leaves no room for more pages" with scenarios {
  input = """
    page In Loving Memory
    page@inside-front Portrait
    facing@center Her Life
    page Abide with Me
    page With Our Thanks
    """
  with_tool(() => {
    expect run_command("compare -", input: input) == failed(1, [
      "refused: [3] Her Life can't be on the center spread and face [2] Portrait inside the front "
        + "cover, since that leaves no room for [4] Abide with Me",
    ])
  })
}

test "each command names every place that clashes" with scenarios {
  command = each("sheets -", "sheets --old -", "compare -")
  with_tool(() => {
    sides =
      "page@right A\npage@inside-back B\npage@right C\nfacing@left D\npage@inside-front E\npage F"
    expect run_command(command, input: sides) == failed(1, [
      "refused: [1] A is a cover, so it can't be given a place",
      "refused: [2] B can't be inside the back cover, since it comes before [3] C",
      "refused: [3] C can't be on a right-hand page and face the page after it, [4] D",
      "refused: [4] D can't be on a left-hand page and face the page before it, [3] C",
      "refused: [5] E can't be inside the front cover, since it comes after [4] D",
    ])

    centers = "page A\npage B\nfacing@center C\npage@center D\nfacing@inside-back E\npage F"
    expect run_command(command, input: centers) == failed(1, [
      "refused: [3] C can't share the center spread with [4] D and also face [2] B",
      "refused: [4] D can't share the center spread with [3] C and also face [5] E",
      "refused: [4] D can't be on the center spread and face [5] E inside the back cover, since "
        + "that leaves no room for [3] C",
    ])
  })
}

test "--numbers prints the table's page numbers, and nothing else to paste" with scenarios {
  with_tool(() => {
    expect run_command("sheets --numbers -", input: service)
      == numbered("6,1,7,7,5,2,3,4", document_pages: 7)
  })
}

test "--numbers says what document it needs" with scenarios {
  input = """
    page In Loving Memory
    page Order of Service
    page Portrait
    facing Her Life
    page With Our Thanks
    """
  with_tool(() => {
    expect run_command("sheets --numbers -", input: input)
      == numbered("5,1,6,6,6,2,3,4", document_pages: 6)
  })
}

test "--old --numbers gives the faults of those sheets" with scenarios {
  with_tool(() => {
    expect run_command("sheets --old --numbers -", input: service)
      == numbered("7,1,2,7,6,3,4,5", document_pages: 7, old_service_faults)
  })
}

test "--numbers gives the cost of the places" with scenarios {
  input = """
    page In Loving Memory
    page@center Portrait
    page Welcome
    page Entrance Hymn
    page First Reading
    page Psalm 23
    page Gospel
    page Eulogy
    page Prayers
    page Commendation
    page Directions
    page With Our Thanks
    """
  with_tool(() => {
    expect run_command("sheets --numbers -", input: input)
      == numbered("12,1,13,11,10,13,13,9,8,13,13,7,6,13,13,5,4,13,2,3", document_pages: 13, [
        "Sheets needed: 5 with these places, 3 without.",
      ])
  })
}

test "--numbers counts pages, and not the list's comments or empty lines" with scenarios {
  requiem = """
    # Requiem, twelve pages
    page In Loving Memory

    page Welcome
    page Entrance Hymn
    # The readings
    page First Reading
    facing Psalm 23
    page Gospel
    page Eulogy

    page Prayers
    page Communion Hymn
    page Commendation
    page Directions
    page With Our Thanks
    """
  with_tool(() => {
    write_file("requiem.txt", requiem)
    expect run_command("sheets --numbers --flip short-edge requiem.txt")
      == numbered("12,1,2,11,10,3,4,9,8,5,6,7", document_pages: 13)
  })
}

test "--numbers keeps pages in their places" with scenarios {
  input = """
    page In Loving Memory
    page@right Order of Service
    page@inside-back Directions
    page With Our Thanks
    """
  with_tool(() => {
    expect run_command("sheets --numbers -", input: input)
      == numbered("4,1,5,3,5,2,5,5", document_pages: 5, [
        "Sheets needed: 2 with these places, 1 without.",
      ])
  })
}

test "--numbers goes with any options that need no turned page or loose sheet" with scenarios {
  with_tool(() => {
    covers = "page In Loving Memory\npage With Our Thanks\n"
    for options in ["", "--flip long-edge ", "--loose-center "] {
      expect run_command("sheets --numbers {options}-", input: covers)
        == numbered("2,1,3,3", document_pages: 3)
    }

    expect run_command("sheets --numbers --old --loose-center service.txt")
      == numbered("7,1,2,7,6,3,4,5", document_pages: 7, old_service_faults)
  })
}

test "--numbers prints nothing that would leave a page upside down" with scenarios {
  command = each("sheets", "sheets --old")
  with_tool(() => {
    expect run_command("{command} --numbers --flip long-edge service.txt") == failed(2, [
      "--numbers can't turn pages upside down, as --flip long-edge needs here, so print from the "
        + "table",
    ])
  })
}

test "--numbers prints nothing that would put a loose sheet on a whole one" with scenarios {
  flip = each("short-edge", "long-edge")
  with_tool(() => {
    // On a long-edge printer, none of the second list's pages is upside down.
    for input in [
      "page A\npage B\npage C\npage D\npage E",
      "page A\npage@right B\npage@left C\npage D",
    ] {
      expect run_command("sheets --numbers --loose-center --flip {flip} -", input: input)
        == failed(2, [
          "--numbers can't ask for the half sheet that --loose-center uses here, so print from the "
            + "table",
        ])
    }
  })
}

test "--numbers fails on a refused list or a bad line just as sheets does" with scenarios {
  options = each("-", "--old -", "--flip long-edge --loose-center -")
  with_tool(() => {
    refused = "page In Loving Memory\npage Portrait\nfacing@left Her Life\npage With Our Thanks\n"
    expect run_command("sheets --numbers {options}", input: refused) == failed(1, [
      "refused: [3] Her Life can't be on a left-hand page and face the page before it, [2] Portrait",
    ])

    expect run_command("sheets --numbers {options}", input: "page A\nB")
      == failed(2, ["line 2: expected `page TITLE` or `facing TITLE`"])
  })
}

test "numbers that are lost get no warnings" with scenarios {
  with_tool(() => {
    process = start_command("sheets --old --numbers service.txt")
    process.close_output()
    expect process.wait_for_exit(1m) == 3
    expect process.stderr().lines() is [line]
      and line.starts_with("booklet: the output is incomplete")
  })
}

test "only sheets takes --numbers, and the help shows it" with scenarios {
  with_tool(() => {
    expect run_command("compare --numbers -", input: service)
      == failed(2, ["unknown option --numbers (see --help)"])
    expect run_command("--help").stdout.contains("--numbers")
    expect run_command("sheets --help").stdout.contains("\n  --numbers ")
  })
}

// The rest of these tests judge generated lists by the printed text alone.

test "a booklet made from the printed table keeps every rule" (request: Request) with scenarios {
  with_tool(() => {
    plan = request.output_of("sheets")
    booklet = make_booklet(plan)
    expect booklet.filter(cell => cell != "(blank)") == request.page_names()
    expect complaints_about(request, booklet) == []
    expect plan.ends_with("\n\nThe folded booklet keeps every rule.\n")
    expect plan.contains("flipping on the long edge") == request.is_long_edge
    expect plan.contains("flipping on the short edge") != request.is_long_edge
    expect request.allows_loose or not plan.contains("loose")
  })
}

test "the cost is printed exactly if the places make the table longer" (request: Request)
    with scenarios {
  with_tool(() => {
    plan = request.output_of("sheets")
    sheets = F64(make_booklet(plan).size) / 4.0
    without =
      F64(make_booklet(Request { ..request, keeps_places: false }.output_of("sheets")).size) / 4.0
    cost = if sheets > without {
      "Sheets needed: {sheets} with these places, {without} without.\n"
    } else {
      ""
    }

    expect plan.ends_with("turn it upright.\n{cost}\nThe folded booklet keeps every rule.\n")
    expect not request.output_of("sheets --old").contains("Sheets needed")
  })
}

test "the old version's table has the faults that are listed under it" (request: Request)
    with scenarios {
  with_tool(() => {
    plan = request.output_of("sheets --old")
    booklet = make_booklet(plan)
    var expected = request.page_names()
    while expected.size % 4 != 0 { expected.push("(blank)") }
    expect booklet == expected
    expect plan.ends_with(
      "\n\n" + expected_verdict("The folded booklet", complaints_about(request, booklet))
    )
  })
}

// Copies the numbers out of the table, as one would by hand.
fn numbers_in(plan: Str, page_count: Int) -> Text {
  cells = table_of(plan)[1..].flat_map(row => copy row[2..])
  cells
    .map(cell => {
      if cell == "(blank)" { "{page_count + 1}" } else { Text(cell.cut(']').0.trim_prefix("[")) }
    })
    .join(",")
}

// Copies all that follows the table's instructions, apart from the verdict's first line.
fn warnings_in(plan: Str) -> List<Text> {
  rest = plan.cut_text("turn it upright.\n").1 else panic("the instructions are missing")
  rest.lines()
    .filter(line => not line.is_empty() and not line.starts_with("The folded booklet"))
    .map(line => if line.strip_prefix("  ") is some(fault) { "fault: {fault}" } else { Text(line) })
}

test "the table's numbers are printed exactly if pasting them makes the table's booklet" (
  request: Request,
) with scenarios {
  with_tool(() => {
    names = request.page_names()
    document = names + ["(blank)"]
    for command in ["sheets", "sheets --old"] {
      plan = request.output_of(command)
      numbers = numbers_in(plan, names.size)
      ran = request.run("{command} --numbers")
      if paste(numbers, document, request.is_long_edge) == make_booklet(plan) {
        expect ran == numbered(numbers, document.size, warnings_in(plan))
      } else {
        expect ran.exit_code == 2 and ran.stdout == "" and ran.stderr.lines().size == 1
        expect ran.stderr.contains(if plan.contains("loose") { "--loose-center" } else { "--flip" })
      }
    }
  })
}

// Returns the covers and the spreads of a booklet, each under its name in the comparison.
fn views_of(booklet: [Text]) -> Map<Text, List<Text>> {
  var views = Map<Text, List<Text>>()
  views["Front cover"] = [booklet[0]]
  for index, spread in booklet[1..booklet.size - 1].chunks(2).list() {
    views["Spread {index + 1}"] = copy spread
  }

  views["Back cover"] = [booklet[booklet.size - 1]]
  views
}

test "compare stars just the places where the two printed booklets differ" (request: Request)
    with scenarios {
  with_tool(() => {
    old_booklet = make_booklet(request.output_of("sheets --old"))
    old_views = views_of(old_booklet)
    new_views = views_of(make_booklet(request.output_of("sheets")))
    var rows = List<List<Text>>(), stars = 0
    for place in (if old_views.size > new_views.size { old_views } else { new_views }).keys() {
      old_view = old_views.get(place) else ["(no such spread)"]
      new_view = new_views.get(place) else ["(no such spread)"]
      if old_view == new_view {
        rows.push([place, "both"] + old_view)
      } else {
        rows.extend([["* {place}", "old"] + old_view, ["new"] + new_view])
        stars += 1
      }
    }

    summary = if stars == 0 {
      "no difference"
    } else {
      "something different in {stars.with_noun("place")}, marked *"
    }

    old_verdict = expected_verdict("The old version", complaints_about(request, old_booklet))
    compared = request.output_of("compare")
    expect table_of(compared) == rows
    expect compared.cut_text("\n\n").1
      == "A mourner would see {summary}.\n{old_verdict}The new version keeps every rule.\n"
  })
}
