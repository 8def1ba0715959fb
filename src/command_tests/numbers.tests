// The numbers that `sheets --numbers` prints, their warnings, and when they're withheld.
import server/scenarios { run_command, write_file }
import ../main { service, with_tool }
import ../print_shop { make_booklet, paste, table_of }
import ./made_up_lists { Request }
import ./results { failed, numbered }

const old_service_faults: List<Text> = [
  "fault: [4] Her Life doesn't face the page before it",
  "fault: [6] With Our Thanks is a cover, but isn't on the outside",
]

const cannot_turn_pages =
  "--numbers can't turn pages upside down, as --flip long-edge needs here, so print from the table"

const cannot_ask_for_half_sheet =
  "--numbers can't ask for the half sheet that --loose-center uses here, so print from the table"

test "--numbers prints the table's page numbers, and nothing else to paste" with scenarios {
  with_tool(() => {
    expect run_command("sheets --numbers -", input: service)
      == numbered("6,1,7,7,5,2,3,4", document_pages: 7)
  })
}

test "--numbers counts pages, and not the list's comments or empty lines" with scenarios {
  requiem = """
    # Requiem, twelve pages
    page In Loving Memory

    page Welcome
    page Entrance Hymn
    # The readings
    page First Reading
    facing Psalm 23
    page Gospel
    page Eulogy

    page Prayers
    page Communion Hymn
    page Commendation
    page Directions
    page With Our Thanks
    """
  with_tool(() => {
    write_file("requiem.txt", requiem)
    expect run_command("sheets --numbers --flip short-edge requiem.txt")
      == numbered("12,1,2,11,10,3,4,9,8,5,6,7", document_pages: 13)
  })
}

test "--numbers keeps pages in their places" with scenarios {
  input = """
    page In Loving Memory
    page@right Order of Service
    page@inside-back Directions
    page With Our Thanks
    """
  with_tool(() => {
    expect run_command("sheets --numbers -", input: input)
      == numbered("4,1,5,3,5,2,5,5", document_pages: 5, [
        "Sheets needed: 2 with these places, 1 without.",
      ])
  })
}

test "--numbers has the blanks where the table would" with scenarios {
  without_places = """
    page In Loving Memory
    page Portrait
    facing Her Life
    page Abide with Me
    page With Our Thanks
    """
  with_places = """
    page In Loving Memory
    page@inside-front Psalm 23
    page Welcome
    page@right Order of Service
    page Gospel
    page Eulogy
    page Prayers
    page@inside-back Directions
    page With Our Thanks
    """
  with_tool(() => {
    expect run_command("sheets --numbers -", input: without_places)
      == numbered("5,1,2,6,6,3,4,6", document_pages: 6)
    expect run_command("sheets --numbers -", input: with_places)
      == numbered("9,1,2,8,10,10,3,7,6,4,10,5", document_pages: 10)
  })
}

test "--numbers goes with any options that need no turned page or loose sheet" with scenarios {
  with_tool(() => {
    covers = "page In Loving Memory\npage With Our Thanks\n"
    for options in ["", "--flip long-edge ", "--loose-center "] {
      expect run_command("sheets --numbers {options}-", input: covers)
        == numbered("2,1,3,3", document_pages: 3)
    }

    expect run_command("sheets --numbers --old --loose-center service.txt")
      == numbered("7,1,2,7,6,3,4,5", document_pages: 7, old_service_faults)
  })
}

// The warnings.

test "--numbers says what document it needs" with scenarios {
  input = """
    page In Loving Memory
    page Order of Service
    page Portrait
    facing Her Life
    page With Our Thanks
    """
  with_tool(() => {
    expect run_command("sheets --numbers -", input: input)
      == numbered("5,1,6,6,6,2,3,4", document_pages: 6)
  })
}

test "--numbers gives the cost of the places" with scenarios {
  input = """
    page In Loving Memory
    page@center Portrait
    page Welcome
    page Entrance Hymn
    page First Reading
    page Psalm 23
    page Gospel
    page Eulogy
    page Prayers
    page Commendation
    page Directions
    page With Our Thanks
    """
  with_tool(() => {
    expect run_command("sheets --numbers -", input: input)
      == numbered("12,1,13,11,10,13,13,9,8,13,13,7,6,13,13,5,4,13,2,3", document_pages: 13, [
        "Sheets needed: 5 with these places, 3 without.",
      ])
  })
}

test "--old --numbers gives the faults of those sheets" with scenarios {
  with_tool(() => {
    expect run_command("sheets --old --numbers -", input: service)
      == numbered("7,1,2,7,6,3,4,5", document_pages: 7, old_service_faults)
  })
}

// Numbers that are withheld.

test "--numbers prints nothing that would leave a page upside down" with scenarios {
  command = each("sheets", "sheets --old")
  with_tool(() => {
    expect run_command("{command} --numbers --flip long-edge service.txt")
      == failed(2, [cannot_turn_pages])
  })
}

test "--numbers prints nothing that would put a loose sheet on a whole one" with scenarios {
  flip = each("short-edge", "long-edge")
  with_tool(() => {
    // On a long-edge printer, none of the second list's pages is upside down.
    for input in [
      "page A\npage B\npage C\npage D\npage E",
      "page A\npage@right B\npage@left C\npage D",
    ] {
      expect run_command("sheets --numbers --loose-center --flip {flip} -", input: input)
        == failed(2, [cannot_ask_for_half_sheet])
    }
  })
}

test "--numbers names the loose sheet if a page is upside down as well" with scenarios {
  input = """
    page In Loving Memory
    page Order of Service
    page Portrait
    page Her Life
    page Abide with Me
    page With Our Thanks
    """
  with_tool(() => {
    expect run_command("sheets --numbers --flip long-edge -", input: input)
      == failed(2, [cannot_turn_pages])
    expect run_command("sheets --numbers --loose-center --flip long-edge -", input: input)
      == failed(2, [cannot_ask_for_half_sheet])
  })
}

// All of that, for generated lists.

// Copies the numbers out of the table, as one would by hand.
fn numbers_in(plan: Str, page_count: Int) -> Text {
  cells = table_of(plan)[1..].flat_map(row => copy row[2..])
  cells
    .map(cell => {
      if cell == "(blank)" { "{page_count + 1}" } else { Text(cell.cut(']').0.trim_prefix("[")) }
    })
    .join(",")
}

// Copies all that follows the table's instructions, apart from the verdict's first line.
fn warnings_in(plan: Str) -> List<Text> {
  rest = plan.cut_text("turn it upright.\n").1 else panic("the instructions are missing")
  rest.lines()
    .filter(line => not line.is_empty() and not line.starts_with("The folded booklet"))
    .map(line => if line.strip_prefix("  ") is some(fault) { "fault: {fault}" } else { Text(line) })
}

test "the table's numbers are printed exactly if pasting them makes the table's booklet" (
  request: Request,
) with scenarios {
  with_tool(() => {
    names = request.page_names()
    document = names + ["(blank)"]
    for command in ["sheets", "sheets --old"] {
      plan = request.output_of(command)
      numbers = numbers_in(plan, names.size)
      ran = request.run("{command} --numbers")
      if paste(numbers, document, request.is_long_edge) == make_booklet(plan) {
        expect ran == numbered(numbers, document.size, warnings_in(plan))
      } else {
        expect ran.exit_code == 2 and ran.stdout == "" and ran.stderr.lines().size == 1
        expect ran.stderr.contains(if plan.contains("loose") { "--loose-center" } else { "--flip" })
      }
    }
  })
}
