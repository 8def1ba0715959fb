// These tests run the real main on a simulated machine.
import server/scenarios { run_command, start_command, write_file }
import ./command_tests/made_up_lists { Request }
import ./command_tests/proofreader { complaints_about, expected_verdict }
import ./command_tests/results { failed, listed, numbered, printed }
import ./print_shop { make_booklet, paste, table_of }

pub const service: Str = embed "../samples/service.txt"

const old_service_faults: List<Text> = [
  "fault: [4] Her Life doesn't face the page before it",
  "fault: [6] With Our Thanks is a cover, but isn't on the outside",
]

pub fn with_tool(scene: fn()) {
  scenarios.run(main, autostart: false, files: [("service.txt", service)], scene)
}

test "sheets lists the new version's sheets" with scenarios {
  expected = """
    Sheet  Side   Left                 Right
    1      front  [6] With Our Thanks  [1] In Loving Memory
    1      back   (blank)              (blank)
    2      front  [5] Abide with Me    [2] Order of Service
    2      back   [3] Portrait         [4] Her Life

    Print on both sides, in landscape, flipping on the short edge.
    Fold each sheet with its front outward, and nest them with sheet 1 outermost.
    Draw a page upside down where it says so, and the flip will turn it upright.

    The folded booklet keeps every rule.
    """
  with_tool(() => {
    expect run_command("sheets service.txt") == printed(expected)
  })
}

test "sheets lists the old version's sheets, for a long-edge printer" with scenarios {
  table = """
    Sheet  Side   Left                 Right
    1      front  (blank)              [1] A
    1      back   [3] C (upside down)  [2] B (upside down)
    """
  verdict = """
    The folded booklet has 1 fault:
      [3] C is a cover, but isn't on the outside
    """
  with_tool(() => {
    input = "page A\npage B\npage C"
    expect run_command("sheets --old --flip long-edge -", input: input)
      == listed(table, edge: "long", verdict: verdict)
  })
}

test "sheets says how to print and place a loose sheet" with scenarios {
  expected = """
    Sheet  Side   Left                 Right
    1      front  [5] E                [1] A
    1      back   [2] B                (blank)
    loose  front  [3] C
    loose  back   [4] D (upside down)

    Print on both sides, in landscape, flipping on the short edge.
    Fold each sheet with its front outward, and nest them with sheet 1 outermost.
    Print the loose half sheet in portrait, also flipping on the short edge.
    Lay it in the center, with its front toward the front cover.
    Draw a page upside down where it says so, and the flip will turn it upright.

    The folded booklet keeps every rule.
    """
  with_tool(() => {
    input = "page A\npage B\npage C\npage D\npage E"
    expect run_command("sheets --loose-center -", input: input) == printed(expected)
  })
}

test "lost output exits with 3" with scenarios {
  with_tool(() => {
    process = start_command("sheets service.txt")
    process.close_output()
    expect process.wait_for_exit(1m) == 3
  })
}

test "compare shows what a mourner would see, and what the old version gets wrong" with scenarios {
  expected = """
      Front cover  both  [1] In Loving Memory
    * Spread 1     old   [2] Order of Service  [3] Portrait
                   new   (blank)               [2] Order of Service
    * Spread 2     old   [4] Her Life          [5] Abide with Me
                   new   [3] Portrait          [4] Her Life
    * Spread 3     old   [6] With Our Thanks   (blank)
                   new   [5] Abide with Me     (blank)
    * Back cover   old   (blank)
                   new   [6] With Our Thanks

    A mourner would see something different in 4 places, marked *.
    The old version has 2 faults:
      [4] Her Life doesn't face the page before it
      [6] With Our Thanks is a cover, but isn't on the outside
    The new version keeps every rule.
    """
  with_tool(() => {
    expect run_command("compare service.txt") == printed(expected)
    expect run_command("compare --flip long-edge service.txt") == printed(expected)
  })
}

test "compare finds no difference where the old version was right" with scenarios {
  expected = """
      Front cover  both  [1] A
      Spread 1     both  [2] B  [3] C
      Back cover   both  [4] D

    A mourner would see no difference.
    The old version keeps every rule.
    The new version keeps every rule.
    """
  with_tool(() => {
    expect run_command("compare -", input: "page A\npage B\nfacing C\npage D") == printed(expected)
  })
}

test "compare shows the spread that a loose sheet saves" with scenarios {
  expected = """
      Front cover  both  [1] A
      Spread 1     both  [2] B             [3] C
      Spread 2     both  [4] D             [5] E
    * Spread 3     old   [6] F             (blank)
                   new   (no such spread)
    * Back cover   old   (blank)
                   new   [6] F

    A mourner would see something different in 2 places, marked *.
    The old version has 1 fault:
      [6] F is a cover, but isn't on the outside
    The new version keeps every rule.
    """
  with_tool(() => {
    input = "page A\npage B\npage C\npage D\npage E\npage F"
    expect run_command("compare --loose-center -", input: input) == printed(expected)
  })
}

test "compare lists each page that the old version leaves out of place" with scenarios {
  input = """
    page In Loving Memory
    page@right Order of Service
    page@center Portrait
    facing Her Life
    page@inside-back Directions
    page With Our Thanks
    """
  expected = """
      Front cover  both  [1] In Loving Memory
    * Spread 1     old   [2] Order of Service  [3] Portrait
                   new   (blank)               [2] Order of Service
    * Spread 2     old   [4] Her Life          [5] Directions
                   new   [3] Portrait          [4] Her Life
    * Spread 3     old   [6] With Our Thanks   (blank)
                   new   (blank)               [5] Directions
    * Back cover   old   (blank)
                   new   [6] With Our Thanks

    A mourner would see something different in 4 places, marked *.
    The old version has 5 faults:
      [2] Order of Service isn't on a right-hand page
      [3] Portrait isn't on the center spread
      [4] Her Life doesn't face the page before it
      [5] Directions isn't inside the back cover
      [6] With Our Thanks is a cover, but isn't on the outside
    The new version keeps every rule.
    """
  with_tool(() => {
    expect run_command("compare -", input: input) == printed(expected)
  })
}

test "the center pages get the back of the innermost sheet" with scenarios {
  input = """
    page In Loving Memory
    page@inside-front Psalm 23
    page@center Portrait
    facing@center Her Life
    page Abide with Me
    page The Reading
    page Directions
    page With Our Thanks
    """
  table = """
    Sheet  Side   Left                 Right
    1      front  [8] With Our Thanks  [1] In Loving Memory
    1      back   [2] Psalm 23         (blank)
    2      front  [7] Directions       (blank)
    2      back   (blank)              [6] The Reading
    3      front  [5] Abide with Me    (blank)
    3      back   [3] Portrait         [4] Her Life
    """
  with_tool(() => {
    expect run_command("sheets -", input: input) == listed(table)
  })
}

test "on one sheet, the center spread is inside the covers" with scenarios {
  input = """
    page In Loving Memory
    page@inside-front Portrait
    facing@center Her Life
    page With Our Thanks
    """
  table = """
    Sheet  Side   Left                 Right
    1      front  [4] With Our Thanks  [1] In Loving Memory
    1      back   [2] Portrait         [3] Her Life
    """
  with_tool(() => {
    expect run_command("sheets -", input: input) == listed(table)
  })
}

test "sheets says what it costs that a center page gets no loose sheet" with scenarios {
  input = """
    page In Loving Memory
    page Psalm 23
    page Order of Service
    page@center Portrait
    facing Her Life
    page With Our Thanks
    """
  table = """
    Sheet  Side   Left                        Right
    1      front  [6] With Our Thanks         [1] In Loving Memory
    1      back   (blank)                     [2] Psalm 23 (upside down)
    2      front  (blank)                     [3] Order of Service
    2      back   [5] Her Life (upside down)  [4] Portrait (upside down)
    """
  cost = "Sheets needed: 2 with these places, 1.5 without."
  with_tool(() => {
    expect run_command("sheets --loose-center --flip long-edge -", input: input)
      == listed(table, edge: "long", cost: cost)
  })
}

test "sheets says when the places take a loose sheet" with scenarios {
  input = """
    page In Loving Memory
    page@right Order of Service
    page@left Abide with Me
    page With Our Thanks
    """
  table = """
    Sheet  Side   Left                             Right
    1      front  [4] With Our Thanks              [1] In Loving Memory
    1      back   (blank)                          (blank)
    loose  front  [2] Order of Service
    loose  back   [3] Abide with Me (upside down)
    """
  cost = "Sheets needed: 1.5 with these places, 1 without."
  with_tool(() => {
    expect run_command("sheets --loose-center -", input: input)
      == listed(table, has_loose_sheet: true, cost: cost)
  })
}

test "--numbers prints the table's page numbers, and nothing else to paste" with scenarios {
  with_tool(() => {
    expect run_command("sheets --numbers -", input: service)
      == numbered("6,1,7,7,5,2,3,4", document_pages: 7)
  })
}

test "--numbers says what document it needs" with scenarios {
  input = """
    page In Loving Memory
    page Order of Service
    page Portrait
    facing Her Life
    page With Our Thanks
    """
  with_tool(() => {
    expect run_command("sheets --numbers -", input: input)
      == numbered("5,1,6,6,6,2,3,4", document_pages: 6)
  })
}

test "--old --numbers gives the faults of those sheets" with scenarios {
  with_tool(() => {
    expect run_command("sheets --old --numbers -", input: service)
      == numbered("7,1,2,7,6,3,4,5", document_pages: 7, old_service_faults)
  })
}

test "--numbers gives the cost of the places" with scenarios {
  input = """
    page In Loving Memory
    page@center Portrait
    page Welcome
    page Entrance Hymn
    page First Reading
    page Psalm 23
    page Gospel
    page Eulogy
    page Prayers
    page Commendation
    page Directions
    page With Our Thanks
    """
  with_tool(() => {
    expect run_command("sheets --numbers -", input: input)
      == numbered("12,1,13,11,10,13,13,9,8,13,13,7,6,13,13,5,4,13,2,3", document_pages: 13, [
        "Sheets needed: 5 with these places, 3 without.",
      ])
  })
}

test "--numbers counts pages, and not the list's comments or empty lines" with scenarios {
  requiem = """
    # Requiem, twelve pages
    page In Loving Memory

    page Welcome
    page Entrance Hymn
    # The readings
    page First Reading
    facing Psalm 23
    page Gospel
    page Eulogy

    page Prayers
    page Communion Hymn
    page Commendation
    page Directions
    page With Our Thanks
    """
  with_tool(() => {
    write_file("requiem.txt", requiem)
    expect run_command("sheets --numbers --flip short-edge requiem.txt")
      == numbered("12,1,2,11,10,3,4,9,8,5,6,7", document_pages: 13)
  })
}

test "--numbers keeps pages in their places" with scenarios {
  input = """
    page In Loving Memory
    page@right Order of Service
    page@inside-back Directions
    page With Our Thanks
    """
  with_tool(() => {
    expect run_command("sheets --numbers -", input: input)
      == numbered("4,1,5,3,5,2,5,5", document_pages: 5, [
        "Sheets needed: 2 with these places, 1 without.",
      ])
  })
}

test "--numbers goes with any options that need no turned page or loose sheet" with scenarios {
  with_tool(() => {
    covers = "page In Loving Memory\npage With Our Thanks\n"
    for options in ["", "--flip long-edge ", "--loose-center "] {
      expect run_command("sheets --numbers {options}-", input: covers)
        == numbered("2,1,3,3", document_pages: 3)
    }

    expect run_command("sheets --numbers --old --loose-center service.txt")
      == numbered("7,1,2,7,6,3,4,5", document_pages: 7, old_service_faults)
  })
}

test "--numbers prints nothing that would leave a page upside down" with scenarios {
  command = each("sheets", "sheets --old")
  with_tool(() => {
    expect run_command("{command} --numbers --flip long-edge service.txt") == failed(2, [
      "--numbers can't turn pages upside down, as --flip long-edge needs here, so print from the "
        + "table",
    ])
  })
}

test "--numbers prints nothing that would put a loose sheet on a whole one" with scenarios {
  flip = each("short-edge", "long-edge")
  with_tool(() => {
    // On a long-edge printer, none of the second list's pages is upside down.
    for input in [
      "page A\npage B\npage C\npage D\npage E",
      "page A\npage@right B\npage@left C\npage D",
    ] {
      expect run_command("sheets --numbers --loose-center --flip {flip} -", input: input)
        == failed(2, [
          "--numbers can't ask for the half sheet that --loose-center uses here, so print from the "
            + "table",
        ])
    }
  })
}

test "numbers that are lost get no warnings" with scenarios {
  with_tool(() => {
    process = start_command("sheets --old --numbers service.txt")
    process.close_output()
    expect process.wait_for_exit(1m) == 3
    expect process.stderr().lines() is [line]
      and line.starts_with("booklet: the output is incomplete")
  })
}

// The rest of these tests judge generated lists by the printed text alone.

test "a booklet made from the printed table keeps every rule" (request: Request) with scenarios {
  with_tool(() => {
    plan = request.output_of("sheets")
    booklet = make_booklet(plan)
    expect booklet.filter(cell => cell != "(blank)") == request.page_names()
    expect complaints_about(request, booklet) == []
    expect plan.ends_with("\n\nThe folded booklet keeps every rule.\n")
    expect plan.contains("flipping on the long edge") == request.is_long_edge
    expect plan.contains("flipping on the short edge") != request.is_long_edge
    expect request.allows_loose or not plan.contains("loose")
  })
}

test "the cost is printed exactly if the places make the table longer" (request: Request)
    with scenarios {
  with_tool(() => {
    plan = request.output_of("sheets")
    sheets = F64(make_booklet(plan).size) / 4.0
    without =
      F64(make_booklet(Request { ..request, keeps_places: false }.output_of("sheets")).size) / 4.0
    cost = if sheets > without {
      "Sheets needed: {sheets} with these places, {without} without.\n"
    } else {
      ""
    }

    expect plan.ends_with("turn it upright.\n{cost}\nThe folded booklet keeps every rule.\n")
    expect not request.output_of("sheets --old").contains("Sheets needed")
  })
}

test "the old version's table has the faults that are listed under it" (request: Request)
    with scenarios {
  with_tool(() => {
    plan = request.output_of("sheets --old")
    booklet = make_booklet(plan)
    var expected = request.page_names()
    while expected.size % 4 != 0 { expected.push("(blank)") }
    expect booklet == expected
    expect plan.ends_with(
      "\n\n" + expected_verdict("The folded booklet", complaints_about(request, booklet))
    )
  })
}

// Copies the numbers out of the table, as one would by hand.
fn numbers_in(plan: Str, page_count: Int) -> Text {
  cells = table_of(plan)[1..].flat_map(row => copy row[2..])
  cells
    .map(cell => {
      if cell == "(blank)" { "{page_count + 1}" } else { Text(cell.cut(']').0.trim_prefix("[")) }
    })
    .join(",")
}

// Copies all that follows the table's instructions, apart from the verdict's first line.
fn warnings_in(plan: Str) -> List<Text> {
  rest = plan.cut_text("turn it upright.\n").1 else panic("the instructions are missing")
  rest.lines()
    .filter(line => not line.is_empty() and not line.starts_with("The folded booklet"))
    .map(line => if line.strip_prefix("  ") is some(fault) { "fault: {fault}" } else { Text(line) })
}

test "the table's numbers are printed exactly if pasting them makes the table's booklet" (
  request: Request,
) with scenarios {
  with_tool(() => {
    names = request.page_names()
    document = names + ["(blank)"]
    for command in ["sheets", "sheets --old"] {
      plan = request.output_of(command)
      numbers = numbers_in(plan, names.size)
      ran = request.run("{command} --numbers")
      if paste(numbers, document, request.is_long_edge) == make_booklet(plan) {
        expect ran == numbered(numbers, document.size, warnings_in(plan))
      } else {
        expect ran.exit_code == 2 and ran.stdout == "" and ran.stderr.lines().size == 1
        expect ran.stderr.contains(if plan.contains("loose") { "--loose-center" } else { "--flip" })
      }
    }
  })
}

// Returns the covers and the spreads of a booklet, each under its name in the comparison.
fn views_of(booklet: [Text]) -> Map<Text, List<Text>> {
  var views = Map<Text, List<Text>>()
  views["Front cover"] = [booklet[0]]
  for index, spread in booklet[1..booklet.size - 1].chunks(2).list() {
    views["Spread {index + 1}"] = copy spread
  }

  views["Back cover"] = [booklet[booklet.size - 1]]
  views
}

test "compare stars just the places where the two printed booklets differ" (request: Request)
    with scenarios {
  with_tool(() => {
    old_booklet = make_booklet(request.output_of("sheets --old"))
    old_views = views_of(old_booklet)
    new_views = views_of(make_booklet(request.output_of("sheets")))
    var rows = List<List<Text>>(), stars = 0
    for place in (if old_views.size > new_views.size { old_views } else { new_views }).keys() {
      old_view = old_views.get(place) else ["(no such spread)"]
      new_view = new_views.get(place) else ["(no such spread)"]
      if old_view == new_view {
        rows.push([place, "both"] + old_view)
      } else {
        rows.extend([["* {place}", "old"] + old_view, ["new"] + new_view])
        stars += 1
      }
    }

    summary = if stars == 0 {
      "no difference"
    } else {
      "something different in {stars.with_noun("place")}, marked *"
    }

    old_verdict = expected_verdict("The old version", complaints_about(request, old_booklet))
    compared = request.output_of("compare")
    expect table_of(compared) == rows
    expect compared.cut_text("\n\n").1
      == "A mourner would see {summary}.\n{old_verdict}The new version keeps every rule.\n"
  })
}
