// Runs the real main on a simulated machine. The tests of what it prints are in command_tests/,
// which has a file for each subject. Those here are of output that's lost.
import server/scenarios { start_command }

pub const service: Str = embed "../samples/service.txt"

pub fn with_tool(scene: fn()) {
  scenarios.run(main, autostart: false, files: [("service.txt", service)], scene)
}

test "lost output exits with 3" with scenarios {
  with_tool(() => {
    process = start_command("sheets service.txt")
    process.close_output()
    expect process.wait_for_exit(1m) == 3
  })
}

test "numbers that are lost get no warnings" with scenarios {
  with_tool(() => {
    process = start_command("sheets --old --numbers service.txt")
    process.close_output()
    expect process.wait_for_exit(1m) == 3
    expect process.stderr().lines() is [line]
      and line.starts_with("booklet: the output is incomplete")
  })
}
