// Lists and options that can't be read. page_list.tests has the finer points of reading a line.
import server/scenarios { run_command }
import ../main { service, with_tool }
import ./results { failed }

test "bad input exits with 2" with scenarios {
  with_tool(() => {
    expect run_command("sheets -", input: "page A\nB")
      == failed(2, ["line 2: expected `page TITLE` or `facing TITLE`"])
    expect run_command("sheets lost") == failed(2, ["\"lost\": no such file or folder"])
    expect run_command("sheets --flip sideways service.txt").exit_code == 2
  })
}

test "a file's name can't send codes to the terminal" with scenarios {
  with_tool(() => {
    expect run_command("sheets \x1b[31mlost")
      == failed(2, [`"\x1b[31mlost": no such file or folder`])
  })
}

test "an unknown place is bad input" with scenarios {
  with_tool(() => {
    input = "page In Loving Memory\npage@middle Portrait\npage With Our Thanks\n"
    expect run_command("sheets -", input: input) == failed(2, [
      "line 2: expected left, right, inside-front, inside-back or center after the `@`",
    ])
  })
}

test "a title that begins with @ is bad input in every command" with scenarios {
  command = each("sheets", "sheets --old", "sheets --numbers", "sheets --old --numbers", "compare")
  spaced = """
    page In Loving Memory
    page @center Portrait
    page Order of Service
    page Her Life
    page Abide with Me
    page With Our Thanks
    """
  placed = """
    page In Loving Memory
    page Portrait
    facing@right @centre Her Life
    page With Our Thanks
    """
  message = "a title can't begin with `@`, so join a place to its word, as in `page@center`"
  with_tool(() => {
    expect run_command("{command} -", input: spaced) == failed(2, ["line 2: {message}"])
    expect run_command("{command} -", input: placed) == failed(2, ["line 3: {message}"])
  })
}

test "only sheets takes --numbers, and the help shows it" with scenarios {
  with_tool(() => {
    expect run_command("compare --numbers -", input: service)
      == failed(2, ["unknown option --numbers (see --help)"])
    expect run_command("--help").stdout.contains("--numbers")
    expect run_command("sheets --help").stdout.contains("\n  --numbers ")
  })
}
