// The table, the instructions and the verdict that `sheets` prints.
import server/scenarios { run_command }
import ../main { with_tool }
import ../print_shop { make_booklet }
import ./made_up_lists { Request }
import ./proofreader { complaints_about, expected_verdict }
import ./results { listed, printed }

test "sheets lists the new version's sheets" with scenarios {
  expected = """
    Sheet  Side   Left                 Right
    1      front  [6] With Our Thanks  [1] In Loving Memory
    1      back   (blank)              (blank)
    2      front  [5] Abide with Me    [2] Order of Service
    2      back   [3] Portrait         [4] Her Life

    Print on both sides, in landscape, flipping on the short edge.
    Fold each sheet with its front outward, and nest them with sheet 1 outermost.
    Draw a page upside down where it says so, and the flip will turn it upright.

    The folded booklet keeps every rule.
    """
  with_tool(() => {
    expect run_command("sheets service.txt") == printed(expected)
  })
}

test "sheets says how to print and place a loose sheet" with scenarios {
  expected = """
    Sheet  Side   Left                 Right
    1      front  [5] E                [1] A
    1      back   [2] B                (blank)
    loose  front  [3] C
    loose  back   [4] D (upside down)

    Print on both sides, in landscape, flipping on the short edge.
    Fold each sheet with its front outward, and nest them with sheet 1 outermost.
    Print the loose half sheet in portrait, also flipping on the short edge.
    Lay it in the center, with its front toward the front cover.
    Draw a page upside down where it says so, and the flip will turn it upright.

    The folded booklet keeps every rule.
    """
  with_tool(() => {
    input = "page A\npage B\npage C\npage D\npage E"
    expect run_command("sheets --loose-center -", input: input) == printed(expected)
  })
}

test "the center pages get the back of the innermost sheet" with scenarios {
  input = """
    page In Loving Memory
    page@inside-front Psalm 23
    page@center Portrait
    facing@center Her Life
    page Abide with Me
    page The Reading
    page Directions
    page With Our Thanks
    """
  table = """
    Sheet  Side   Left                 Right
    1      front  [8] With Our Thanks  [1] In Loving Memory
    1      back   [2] Psalm 23         (blank)
    2      front  [7] Directions       (blank)
    2      back   (blank)              [6] The Reading
    3      front  [5] Abide with Me    (blank)
    3      back   [3] Portrait         [4] Her Life
    """
  with_tool(() => {
    expect run_command("sheets -", input: input) == listed(table)
  })
}

test "on one sheet, the center spread is inside the covers" with scenarios {
  input = """
    page In Loving Memory
    page@inside-front Portrait
    facing@center Her Life
    page With Our Thanks
    """
  table = """
    Sheet  Side   Left                 Right
    1      front  [4] With Our Thanks  [1] In Loving Memory
    1      back   [2] Portrait         [3] Her Life
    """
  with_tool(() => {
    expect run_command("sheets -", input: input) == listed(table)
  })
}

test "a booklet made from the printed table keeps every rule" (request: Request) with scenarios {
  with_tool(() => {
    plan = request.output_of("sheets")
    booklet = make_booklet(plan)
    expect booklet.filter(cell => cell != "(blank)") == request.page_names()
    expect complaints_about(request, booklet) == []
    expect plan.ends_with("\n\nThe folded booklet keeps every rule.\n")
    expect plan.contains("flipping on the long edge") == request.is_long_edge
    expect plan.contains("flipping on the short edge") != request.is_long_edge
    expect request.allows_loose or not plan.contains("loose")
  })
}

// The cost of places.

test "sheets says what it costs that a center page gets no loose sheet" with scenarios {
  input = """
    page In Loving Memory
    page Psalm 23
    page Order of Service
    page@center Portrait
    facing Her Life
    page With Our Thanks
    """
  table = """
    Sheet  Side   Left                        Right
    1      front  [6] With Our Thanks         [1] In Loving Memory
    1      back   (blank)                     [2] Psalm 23 (upside down)
    2      front  (blank)                     [3] Order of Service
    2      back   [5] Her Life (upside down)  [4] Portrait (upside down)
    """
  cost = "Sheets needed: 2 with these places, 1.5 without."
  with_tool(() => {
    expect run_command("sheets --loose-center --flip long-edge -", input: input)
      == listed(table, edge: "long", cost: cost)
  })
}

test "sheets says when the places take a loose sheet" with scenarios {
  input = """
    page In Loving Memory
    page@right Order of Service
    page@left Abide with Me
    page With Our Thanks
    """
  table = """
    Sheet  Side   Left                             Right
    1      front  [4] With Our Thanks              [1] In Loving Memory
    1      back   (blank)                          (blank)
    loose  front  [2] Order of Service
    loose  back   [3] Abide with Me (upside down)
    """
  cost = "Sheets needed: 1.5 with these places, 1 without."
  with_tool(() => {
    expect run_command("sheets --loose-center -", input: input)
      == listed(table, has_loose_sheet: true, cost: cost)
  })
}

test "the cost is printed exactly if the places make the table longer" (request: Request)
    with scenarios {
  with_tool(() => {
    plan = request.output_of("sheets")
    sheets = F64(make_booklet(plan).size) / 4.0
    without =
      F64(make_booklet(Request { ..request, keeps_places: false }.output_of("sheets")).size) / 4.0
    cost = if sheets > without {
      "Sheets needed: {sheets} with these places, {without} without.\n"
    } else {
      ""
    }

    expect plan.ends_with("turn it upright.\n{cost}\nThe folded booklet keeps every rule.\n")
    expect not request.output_of("sheets --old").contains("Sheets needed")
  })
}

// The old version.

test "sheets lists the old version's sheets, for a long-edge printer" with scenarios {
  table = """
    Sheet  Side   Left                 Right
    1      front  (blank)              [1] A
    1      back   [3] C (upside down)  [2] B (upside down)
    """
  verdict = """
    The folded booklet has 1 fault:
      [3] C is a cover, but isn't on the outside
    """
  with_tool(() => {
    input = "page A\npage B\npage C"
    expect run_command("sheets --old --flip long-edge -", input: input)
      == listed(table, edge: "long", verdict: verdict)
  })
}

test "the old version's table has the faults that are listed under it" (request: Request)
    with scenarios {
  with_tool(() => {
    plan = request.output_of("sheets --old")
    booklet = make_booklet(plan)
    var expected = request.page_names()
    while expected.size % 4 != 0 { expected.push("(blank)") }
    expect booklet == expected
    expect plan.ends_with(
      "\n\n" + expected_verdict("The folded booklet", complaints_about(request, booklet))
    )
  })
}
