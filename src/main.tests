// The command's arguments, streams and exit codes. These tests run the real main on a simulated
// machine, and other files use the helpers here to do the same.
import server/scenarios { CommandResult, run_command, start_command }
import ./samples { coarse_slope, slope_soil }

fn with_tool(scene: fn()) {
  scenarios.run(main, autostart: false, files: [("in", coarse_slope)], scene)
}

pub fn run_on_file(section: Str) -> CommandResult {
  var result = CommandResult {}
  scenarios.run(main, autostart: false, files: [("in", section)], () => {
    result = run_command("in")
  })

  result
}

pub fn run_on_input(section: Str, options: Str = "") -> CommandResult {
  var result = CommandResult {}
  with_tool(() => { result = run_command("{options} -", input: section) })
  result
}

pub fn expect_summary(input: Str, exit_code: u8, summary: Str) {
  result = run_on_input(input, "--summary")
  expect result.stdout == "{summary}\n" and result.exit_code == exit_code
}

pub fn expect_refusal(input: Str, message: Str) {
  expect run_on_input(input) == CommandResult { exit_code: 1, stderr: "slope: {message}\n" }
}

test "a section is read from a file or from standard input" with scenarios {
  with_tool(() => {
    result = run_command("in")
    expect result.exit_code == 0 and result.stderr == ""
    expect result.stdout.starts_with("Lowest factor of safety: 1.")
    expect run_command("-", input: coarse_slope) == result
  })
}

test "a missing file, a missing argument and help" with scenarios {
  with_tool(() => {
    expect run_command("x")
      == CommandResult { exit_code: 2, stderr: "slope: \"x\": no such file or folder\n" }
    expect run_command("").exit_code == 2
    expect run_command("--help").stdout.contains("usage")
  })
}

test "a summary of a file without cases is a wrong argument" with scenarios {
  with_tool(() => {
    expect run_command("--summary in")
      == CommandResult { exit_code: 2, stderr: "slope: --summary needs a file with cases\n" }
  })
}

test "a reader that goes away ends the tool with 141" with scenarios {
  with_tool(() => {
    process = start_command("in")
    process.close_output()
    expect process.wait_for_exit(1m) == 141
  })
}

test "when no circle is solved there are counts, but no factor" with scenarios {
  result = run_on_input("ground 0,0 60,0\n{slope_soil}grid 3")
  expect result.exit_code == 4
  expect result.stdout.starts_with("Circles tried: ") and result.stdout.contains(" 0 solved ")
  expect result.stderr == "slope: no circle was solved, so there's no factor\n"
}
