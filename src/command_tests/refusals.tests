// Lists that no booklet could keep, and the words that their conflicts are named in.
import server/scenarios { run_command }
import ../main { with_tool }
import ./results { failed }

test "a refusal names each conflict, and prints no sheets" with scenarios {
  with_tool(() => {
    input = "facing A\nfacing B\npage C\nfacing D\nfacing E"
    expect run_command("sheets -", input: input) == failed(1, [
      "refused: the front cover, [1] A, has no page before it to face",
      "refused: [2] B can't face the front cover, [1] A",
      "refused: [4] D can't face both [3] C and [5] E",
      "refused: [4] D can't face the back cover, [5] E",
    ])

    expect run_command("sheets -", input: "page A")
      == failed(1, ["refused: a booklet needs a page for each of its two covers"])
  })
}

test "a list of one page is only told that it's too short, even if it has a place" with scenarios {
  with_tool(() => {
    expect run_command("sheets -", input: "page@center In Loving Memory\n")
      == failed(1, ["refused: a booklet needs a page for each of its two covers"])
  })
}

// Bit n of `marks` is set if the page at index n is marked as facing.
fn expected_refusal(page_count: Int, marks: Int) -> List<Text> {
  names = List.filled_by(page_count, at => "[{at + 1}] P")
  var lines = List<Text>()
  for at, name in names {
    if (marks >> at) % 2 == 0 { continue }
    if at == 0 {
      lines.push("the front cover, {name}, has no page before it to face")
    }

    if at == 1 { lines.push("{name} can't face the front cover, {names[0]}") }
    if at > 0 and at + 1 < page_count and (marks >> (at + 1)) % 2 == 1 {
      lines.push("{name} can't face both {names[at - 1]} and {names[at + 1]}")
    }

    if at == page_count - 1 {
      lines.push("{names[at - 1]} can't face the back cover, {name}")
    }
  }

  lines.map(line => "refused: {line}")
}

test "each command names every conflict of any list of up to 6 pages" with scenarios {
  command = each("sheets -", "sheets --old -", "compare -")
  page_count = each(2..=6)
  with_tool(() => {
    for marks in 0..1 << page_count {
      lines =
        List.filled_by(page_count, at => if (marks >> at) % 2 == 1 { "facing P" } else { "page P" })
      ran = run_command(command, input: lines.join("\n"))
      expected = expected_refusal(page_count, marks)
      if expected.is_empty() {
        expect ran.exit_code == 0 and ran.stderr == ""
      } else {
        expect ran == failed(1, expected)
      }
    }
  })
}

test "center pages that can't share a spread are refused" with scenarios {
  input = """
    page In Loving Memory
    page@center Portrait
    page Abide with Me
    page@center Her Life
    page With Our Thanks
    """
  with_tool(() => {
    expect run_command("sheets -", input: input) == failed(1, [
      "refused: [2] Portrait can't share the center spread with [4] Her Life, since they aren't neighbors",
    ])
  })
}

test "a center spread inside the front cover leaves no room for more pages" with scenarios {
  input = """
    page In Loving Memory
    page@inside-front Portrait
    facing@center Her Life
    page Abide with Me
    page With Our Thanks
    """
  with_tool(() => {
    expect run_command("compare -", input: input) == failed(1, [
      "refused: [3] Her Life can't be on the center spread and face [2] Portrait inside the front "
        + "cover, since that leaves no room for [4] Abide with Me",
    ])
  })
}

test "each command names every place that clashes" with scenarios {
  command = each("sheets -", "sheets --old -", "compare -")
  with_tool(() => {
    sides =
      "page@right A\npage@inside-back B\npage@right C\nfacing@left D\npage@inside-front E\npage F"
    expect run_command(command, input: sides) == failed(1, [
      "refused: [1] A is a cover, so it can't be given a place",
      "refused: [2] B can't be inside the back cover, since it comes before [3] C",
      "refused: [3] C can't be on a right-hand page and face the page after it, [4] D",
      "refused: [4] D can't be on a left-hand page and face the page before it, [3] C",
      "refused: [5] E can't be inside the front cover, since it comes after [4] D",
    ])

    centers = "page A\npage B\nfacing@center C\npage@center D\nfacing@inside-back E\npage F"
    expect run_command(command, input: centers) == failed(1, [
      "refused: [3] C can't share the center spread with [4] D and also face [2] B",
      "refused: [4] D can't share the center spread with [3] C and also face [5] E",
      "refused: [4] D can't be on the center spread and face [5] E inside the back cover, since "
        + "that leaves no room for [3] C",
    ])
  })
}

test "--numbers fails on a refused list or a bad line just as sheets does" with scenarios {
  options = each("-", "--old -", "--flip long-edge --loose-center -")
  with_tool(() => {
    refused = "page In Loving Memory\npage Portrait\nfacing@left Her Life\npage With Our Thanks\n"
    expect run_command("sheets --numbers {options}", input: refused) == failed(1, [
      "refused: [3] Her Life can't be on a left-hand page and face the page before it, [2] Portrait",
    ])

    expect run_command("sheets --numbers {options}", input: "page A\nB")
      == failed(2, ["line 2: expected `page TITLE` or `facing TITLE`"])
  })
}
