// What `compare` prints.
import server/scenarios { run_command }
import ../main { with_tool }
import ../print_shop { make_booklet, table_of }
import ./made_up_lists { Request }
import ./proofreader { complaints_about, expected_verdict }
import ./results { printed }

test "compare shows what a mourner would see, and what the old version gets wrong" with scenarios {
  expected = """
      Front cover  both  [1] In Loving Memory
    * Spread 1     old   [2] Order of Service  [3] Portrait
                   new   (blank)               [2] Order of Service
    * Spread 2     old   [4] Her Life          [5] Abide with Me
                   new   [3] Portrait          [4] Her Life
    * Spread 3     old   [6] With Our Thanks   (blank)
                   new   [5] Abide with Me     (blank)
    * Back cover   old   (blank)
                   new   [6] With Our Thanks

    A mourner would see something different in 4 places, marked *.
    The old version has 2 faults:
      [4] Her Life doesn't face the page before it
      [6] With Our Thanks is a cover, but isn't on the outside
    The new version keeps every rule.
    """
  with_tool(() => {
    expect run_command("compare service.txt") == printed(expected)
    expect run_command("compare --flip long-edge service.txt") == printed(expected)
  })
}

test "compare finds no difference where the old version was right" with scenarios {
  expected = """
      Front cover  both  [1] A
      Spread 1     both  [2] B  [3] C
      Back cover   both  [4] D

    A mourner would see no difference.
    The old version keeps every rule.
    The new version keeps every rule.
    """
  with_tool(() => {
    expect run_command("compare -", input: "page A\npage B\nfacing C\npage D") == printed(expected)
  })
}

test "compare reads a list that a word processor saved" with scenarios {
  input = "\u{feff}page In Loving Memory\r\npage Psalm\t23\r\nfacing Her   Life\u{2028}"
    + "page With Our Thanks"
  expected = """
      Front cover  both  [1] In Loving Memory
      Spread 1     both  [2] Psalm 23          [3] Her Life
      Back cover   both  [4] With Our Thanks

    A mourner would see no difference.
    The old version keeps every rule.
    The new version keeps every rule.
    """
  with_tool(() => {
    expect run_command("compare -", input: input) == printed(expected)
  })
}

test "compare shows the spread that a loose sheet saves" with scenarios {
  expected = """
      Front cover  both  [1] A
      Spread 1     both  [2] B             [3] C
      Spread 2     both  [4] D             [5] E
    * Spread 3     old   [6] F             (blank)
                   new   (no such spread)
    * Back cover   old   (blank)
                   new   [6] F

    A mourner would see something different in 2 places, marked *.
    The old version has 1 fault:
      [6] F is a cover, but isn't on the outside
    The new version keeps every rule.
    """
  with_tool(() => {
    input = "page A\npage B\npage C\npage D\npage E\npage F"
    expect run_command("compare --loose-center -", input: input) == printed(expected)
  })
}

test "a missing spread's note doesn't widen a column of longer titles" with scenarios {
  input = """
    page In Loving Memory
    page Order of Service
    page Portrait
    page Her Life
    page Abide with Me
    page With Our Thanks
    """
  expected = """
      Front cover  both  [1] In Loving Memory
      Spread 1     both  [2] Order of Service  [3] Portrait
      Spread 2     both  [4] Her Life          [5] Abide with Me
    * Spread 3     old   [6] With Our Thanks   (blank)
                   new   (no such spread)
    * Back cover   old   (blank)
                   new   [6] With Our Thanks

    A mourner would see something different in 2 places, marked *.
    The old version has 1 fault:
      [6] With Our Thanks is a cover, but isn't on the outside
    The new version keeps every rule.
    """
  with_tool(() => {
    expect run_command("compare --loose-center -", input: input) == printed(expected)
  })
}

test "compare lists each page that the old version leaves out of place" with scenarios {
  input = """
    page In Loving Memory
    page@right Order of Service
    page@center Portrait
    facing Her Life
    page@inside-back Directions
    page With Our Thanks
    """
  expected = """
      Front cover  both  [1] In Loving Memory
    * Spread 1     old   [2] Order of Service  [3] Portrait
                   new   (blank)               [2] Order of Service
    * Spread 2     old   [4] Her Life          [5] Directions
                   new   [3] Portrait          [4] Her Life
    * Spread 3     old   [6] With Our Thanks   (blank)
                   new   (blank)               [5] Directions
    * Back cover   old   (blank)
                   new   [6] With Our Thanks

    A mourner would see something different in 4 places, marked *.
    The old version has 5 faults:
      [2] Order of Service isn't on a right-hand page
      [3] Portrait isn't on the center spread
      [4] Her Life doesn't face the page before it
      [5] Directions isn't inside the back cover
      [6] With Our Thanks is a cover, but isn't on the outside
    The new version keeps every rule.
    """
  with_tool(() => {
    expect run_command("compare -", input: input) == printed(expected)
  })
}

// Returns the covers and the spreads of a booklet, each under its name in the comparison.
fn views_of(booklet: [Text]) -> Map<Text, List<Text>> {
  var views = Map<Text, List<Text>>()
  views["Front cover"] = [booklet[0]]
  for index, spread in booklet[1..booklet.size - 1].chunks(2).list() {
    views["Spread {index + 1}"] = copy spread
  }

  views["Back cover"] = [booklet[booklet.size - 1]]
  views
}

test "compare stars just the covers and spreads where the two printed booklets differ" (
  request: Request,
) with scenarios {
  with_tool(() => {
    old_booklet = make_booklet(request.output_of("sheets --old"))
    old_views = views_of(old_booklet)
    new_views = views_of(make_booklet(request.output_of("sheets")))
    var rows = List<List<Text>>(), stars = 0
    for label in (if old_views.size > new_views.size { old_views } else { new_views }).keys() {
      old_view = old_views.get(label) else ["(no such spread)"]
      new_view = new_views.get(label) else ["(no such spread)"]
      if old_view == new_view {
        rows.push([label, "both"] + old_view)
      } else {
        rows.extend([["* {label}", "old"] + old_view, ["new"] + new_view])
        stars += 1
      }
    }

    summary = if stars == 0 {
      "no difference"
    } else {
      "something different in {stars.with_noun("place")}, marked *"
    }

    old_verdict = expected_verdict("The old version", complaints_about(request, old_booklet))
    compared = request.output_of("compare")
    expect table_of(compared) == rows
    expect compared.cut_text("\n\n").1
      == "A mourner would see {summary}.\n{old_verdict}The new version keeps every rule.\n"
  })
}
