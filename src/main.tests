// These tests run the real main on a simulated machine.
import server/scenarios { CommandResult, run_command, start_command }

// The coarse grid keeps these tests quick.
const soil = "layer clay weight 20 cohesion 10 friction 25\nbase 0,-9 60,-9\ngrid 3\n"
const slope = "ground 0,10 20,10 40,0 60,0\n" + soil

fn with_tool(scene: fn()) {
  scenarios.run(main, autostart: false, files: [("in", slope)], scene)
}

test "a section is read from a file or from standard input" with scenarios {
  with_tool(() => {
    result = run_command("in")
    expect result.exit_code == 0 and result.stderr == ""
    expect result.stdout.starts_with("Lowest factor of safety: 1.")
    expect run_command("-", input: slope) == result
  })
}

test "crossing boundaries are refused, and nothing is printed" with scenarios {
  with_tool(() => {
    input = slope + "layer sand weight 19 cohesion 0 friction 33\nbase 0,-12 60,-8"
    expect run_command("-", input: input) == CommandResult {
      exit_code: 1,
      stderr: "slope: line 6: soil boundaries cross: the base of sand is above the base of clay"
        + " at x = 60\n",
    }
  })
}

test "a file with a part missing is refused, with no line to point to" with scenarios {
  with_tool(() => {
    expect run_command("-", input: soil)
      == CommandResult { exit_code: 1, stderr: "slope: there's no ground\n" }
  })
}

test "when no circle is solved there are counts, but no factor" with scenarios {
  with_tool(() => {
    result = run_command("-", input: "ground 0,0 60,0\n" + soil)
    expect result.exit_code == 4
    expect result.stdout.starts_with("Circles tried: ") and result.stdout.contains(" 0 solved ")
    expect result.stderr == "slope: no circle was solved, so there's no factor\n"
  })
}

test "a missing file, a missing argument and help" with scenarios {
  with_tool(() => {
    expect run_command("x")
      == CommandResult { exit_code: 2, stderr: "slope: \"x\": no such file or folder\n" }
    expect run_command("").exit_code == 2
    expect run_command("--help").stdout.contains("usage")
  })
}

test "a reader that goes away ends the tool with 141" with scenarios {
  with_tool(() => {
    process = start_command("in")
    process.close_output()
    expect process.wait_for_exit(1m) == 141
  })
}
