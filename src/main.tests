// These tests run the real main on a simulated machine.
import server/scenarios { CommandResult, run_command, start_command }

// The coarse grid keeps these tests quick.
const soil = "layer clay weight 20 cohesion 10 friction 25\nbase 0,-9 60,-9\ngrid 3\n"
const slope = "ground 0,10 20,10 40,0 60,0\n" + soil

fn with_tool(scene: fn()) {
  scenarios.run(main, autostart: false, files: [("in", slope)], scene)
}

test "a section is read from a file or from standard input" with scenarios {
  with_tool(() => {
    result = run_command("in")
    expect result.exit_code == 0 and result.stderr == ""
    expect result.stdout.starts_with("Lowest factor of safety: 1.")
    expect run_command("-", input: slope) == result
  })
}

test "crossing boundaries are refused, and nothing is printed" with scenarios {
  with_tool(() => {
    input = slope + "layer sand weight 19 cohesion 0 friction 33\nbase 0,-12 60,-8"
    expect run_command("-", input: input) == CommandResult {
      exit_code: 1,
      stderr: "slope: line 6: soil boundaries cross: the base of sand is above the base of clay"
        + " at x = 60\n",
    }
  })
}

test "a file with a part missing is refused, with no line to point to" with scenarios {
  with_tool(() => {
    expect run_command("-", input: soil)
      == CommandResult { exit_code: 1, stderr: "slope: there's no ground\n" }
  })
}

test "when no circle is solved there are counts, but no factor" with scenarios {
  with_tool(() => {
    result = run_command("-", input: "ground 0,0 60,0\n" + soil)
    expect result.exit_code == 4
    expect result.stdout.starts_with("Circles tried: ") and result.stdout.contains(" 0 solved ")
    expect result.stderr == "slope: no circle was solved, so there's no factor\n"
  })
}

test "a missing file, a missing argument and help" with scenarios {
  with_tool(() => {
    expect run_command("x")
      == CommandResult { exit_code: 2, stderr: "slope: \"x\": no such file or folder\n" }
    expect run_command("").exit_code == 2
    expect run_command("--help").stdout.contains("usage")
  })
}

test "a reader that goes away ends the tool with 141" with scenarios {
  with_tool(() => {
    process = start_command("in")
    process.close_output()
    expect process.wait_for_exit(1m) == 141
  })
}

test "the summary comes first, and each case's report is that of a file with just its lines"
    with scenarios {
  with_tool(() => {
    (dry, wet) = ("load 5 from 0 to 9\n", "water 0,4 60,4\n")
    input = "{slope}case dry required 1.5\n{dry}case wet required 1.2\n{wet}"
    summary = "dry: 1.61, required 1.50, passes\nwet: 1.26, required 1.20, passes, 1 warning\n"
      + "Governing case: wet\n"
    expect run_command("--summary -", input: input) == CommandResult { stdout: summary }
    expect run_command("-", input: input) == CommandResult {
      stdout: summary
        + "\nCase dry\n{run_command("-", input: slope + dry).stdout}"
        + "\nCase wet\n{run_command("-", input: slope + wet).stdout}",
    }
  })
}

test "a case that fails exits with 5, unless another has no solved circle" with scenarios {
  with_tool(() => {
    failing = "ground 0,0 60,0\n{soil}case loaded required 10\nload 200 from 20 to 30\n"
    result = run_command("-", input: failing)
    expect result.exit_code == 5 and result.stdout.contains("FAILS")
    expect result.stderr == "slope: a case is below its required factor\n"

    unsolved = run_command("-", input: failing + "case bare required 1")
    expect unsolved.exit_code == 4 and unsolved.stdout.contains("\nCase bare\nCircles tried: ")
    expect unsolved.stderr == "slope: a case has no solved circle, and so no factor\n"
  })
}

test "a summary of a file without cases is a wrong argument" with scenarios {
  with_tool(() => {
    expect run_command("--summary in")
      == CommandResult { exit_code: 2, stderr: "slope: --summary needs a file with cases\n" }
  })
}

fn expect_summary(input: Str, exit_code: u8, summary: Str) {
  with_tool(() => {
    result = run_command("--summary -", input: input)
    expect result.stdout == "{summary}\n" and result.exit_code == exit_code
  })
}

test "of two cases that tie, the first governs" with scenarios {
  expect_summary(
    """
      ground 0,10 30,10 50,0 80,0
      layer clay weight 20 cohesion 12 friction 25 undrained 37
      base 0,-4 80,-4
      case drained required 1.5
      case first required 1.18
      undrained
      case second required 1.18
      undrained
      """,
    0,
    """
      drained: 1.71, required 1.50, passes
      first: 1.18, required 1.18, passes, 1 warning
      second: 1.18, required 1.18, passes, 1 warning
      Governing case: first
      """,
  )
}

test "an earthquake drives circles under level ground" with scenarios {
  expect_summary(
    """
      ground 0,0 40,0
      layer clay weight 20 cohesion 26 friction 0
      base 0,-5 40,-5
      case shaken required 2
      quake 0.25
      case still required 1.5
      """,
    4,
    """
      shaken: 1.72, required 2.00, FAILS, 3 warnings
      still: no circle solved
      Governing case: still
      """,
  )
}
