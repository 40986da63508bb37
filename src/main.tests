// These tests run the real main on a simulated machine.
import server/scenarios { CommandResult, run_command, start_command }
import ./samples { coarse_slope, slope, slope_soil }

fn with_tool(scene: fn()) {
  scenarios.run(main, autostart: false, files: [("in", coarse_slope)], scene)
}

pub fn run_on_file(section: Str, options: Str = "") -> CommandResult {
  var result = CommandResult {}
  scenarios.run(main, autostart: false, files: [("in", section)], () => {
    result = run_command("{options} in")
  })

  result
}

pub fn run_on_input(section: Str, options: Str = "") -> CommandResult {
  var result = CommandResult {}
  with_tool(() => { result = run_command("{options} -", input: section) })
  result
}

test "a section is read from a file or from standard input" with scenarios {
  with_tool(() => {
    result = run_command("in")
    expect result.exit_code == 0 and result.stderr == ""
    expect result.stdout.starts_with("Lowest factor of safety: 1.")
    expect run_command("-", input: coarse_slope) == result
  })
}

test "crossing boundaries are refused, and nothing is printed" with scenarios {
  with_tool(() => {
    input = coarse_slope + "layer sand weight 19 cohesion 0 friction 33\nbase 0,-12 60,-8"
    expect run_command("-", input: input) == CommandResult {
      exit_code: 1,
      stderr: "slope: line 6: soil boundaries cross: the base of sand is above the base of clay"
        + " at x = 60\n",
    }
  })
}

test "bases that cross by a millimetre are refused" with scenarios {
  section = """
    ground 0,10 20,10 40,0 60,0
    layer sand weight 18 cohesion 2 friction 32
    base 0,4 60,-2
    layer clay weight 19 cohesion 15 friction 22
    base 0,-9 30,1.001 60,-9
    """
  expect run_on_file(section) == CommandResult {
    exit_code: 1,
    stderr: "slope: line 5: soil boundaries cross: the base of clay is above the base of sand"
      + " at x = 30\n",
  }
}

test "a file with a part missing is refused, with no line to point to" with scenarios {
  with_tool(() => {
    expect run_command("-", input: slope_soil)
      == CommandResult { exit_code: 1, stderr: "slope: there's no ground\n" }
  })
}

test "when no circle is solved there are counts, but no factor" with scenarios {
  with_tool(() => {
    result = run_command("-", input: "ground 0,0 60,0\n{slope_soil}grid 3")
    expect result.exit_code == 4
    expect result.stdout.starts_with("Circles tried: ") and result.stdout.contains(" 0 solved ")
    expect result.stderr == "slope: no circle was solved, so there's no factor\n"
  })
}

test "a missing file, a missing argument and help" with scenarios {
  with_tool(() => {
    expect run_command("x")
      == CommandResult { exit_code: 2, stderr: "slope: \"x\": no such file or folder\n" }
    expect run_command("").exit_code == 2
    expect run_command("--help").stdout.contains("usage")
  })
}

test "a reader that goes away ends the tool with 141" with scenarios {
  with_tool(() => {
    process = start_command("in")
    process.close_output()
    expect process.wait_for_exit(1m) == 141
  })
}

test "the summary comes first, and each case's report is that of a file with just its lines"
    with scenarios {
  with_tool(() => {
    (dry, wet) = ("load 5 from 0 to 9\n", "water 0,4 60,4\n")
    input = "{coarse_slope}case dry required 1.5\n{dry}case wet required 1.2\n{wet}"
    summary = "dry: 1.61, required 1.50, passes\nwet: 1.26, required 1.20, passes, 1 warning\n"
      + "Governing case: wet\n"
    expect run_command("--summary -", input: input) == CommandResult { stdout: summary }
    expect run_command("-", input: input) == CommandResult {
      stdout: summary
        + "\nCase dry\n{run_command("-", input: coarse_slope + dry).stdout}"
        + "\nCase wet\n{run_command("-", input: coarse_slope + wet).stdout}",
    }
  })
}

test "a case that fails exits with 5, unless another has no solved circle" with scenarios {
  with_tool(() => {
    failing =
      "ground 0,0 60,0\n{slope_soil}grid 3\ncase loaded required 10\nload 200 from 20 to 30\n"
    result = run_command("-", input: failing)
    expect result.exit_code == 5 and result.stdout.contains("FAILS")
    expect result.stderr == "slope: a case is below its required factor\n"

    unsolved = run_command("-", input: failing + "case bare required 1")
    expect unsolved.exit_code == 4 and unsolved.stdout.contains("\nCase bare\nCircles tried: ")
    expect unsolved.stderr == "slope: a case has no solved circle, and so no factor\n"
  })
}

test "a summary of a file without cases is a wrong argument" with scenarios {
  with_tool(() => {
    expect run_command("--summary in")
      == CommandResult { exit_code: 2, stderr: "slope: --summary needs a file with cases\n" }
  })
}

fn expect_summary(input: Str, exit_code: u8, summary: Str) {
  with_tool(() => {
    result = run_command("--summary -", input: input)
    expect result.stdout == "{summary}\n" and result.exit_code == exit_code
  })
}

test "of two cases that tie, the first governs" with scenarios {
  expect_summary(
    """
      ground 0,10 30,10 50,0 80,0
      layer clay weight 20 cohesion 12 friction 25 undrained 37
      base 0,-4 80,-4
      case drained required 1.5
      case first required 1.18
      undrained
      case second required 1.18
      undrained
      """,
    0,
    """
      drained: 1.71, required 1.50, passes
      first: 1.18, required 1.18, passes, 1 warning
      second: 1.18, required 1.18, passes, 1 warning
      Governing case: first
      """,
  )
}

test "an earthquake drives circles under level ground" with scenarios {
  expect_summary(
    """
      ground 0,0 40,0
      layer clay weight 20 cohesion 26 friction 0
      base 0,-5 40,-5
      case shaken required 2
      quake 0.25
      case still required 1.5
      """,
    4,
    """
      shaken: 1.72, required 2.00, FAILS, 3 warnings
      still: no circle solved
      Governing case: still
      """,
  )
}

test "a road cut is checked after digging, in the long term, in flood and in an earthquake"
    with scenarios {
  expect_summary(
    """
      ground 0,20 20,20 30,15 33,15 43,10 70,10
      layer sand weight 18 saturated 20 cohesion 3 friction 33
      base 0,17 70,15.25
      layer clay weight 18.5 cohesion 14 friction 21 undrained 45
      base 0,9 30,7.5 70,7.5
      layer till weight 21 cohesion 20 friction 32
      base 0,2 70,2
      water 0,15.5 25,14 43,9.5 70,9.5
      load 20 from 10 to 18
      case digging required 1.3
      undrained
      load 24 from 14 to 19
      case long-term required 1.5
      case flood required 1.3
      water 0,15.5 25,15 70,15
      ponded
      case earthquake required 1
      quake 0.13
      """,
    5,
    """
      digging: 1.40, required 1.30, passes
      long-term: 1.49, required 1.50, FAILS
      flood: 1.67, required 1.30, passes
      earthquake: 1.08, required 1.00, passes
      Governing case: long-term
      """,
  )
}

test "a drowned slope has the same factor at any depth" with scenarios {
  expect_summary(
    """
      ground 0,10 20,10 40,0 60,0
      layer clay weight 19 saturated 20 cohesion 10 friction 25
      base 0,-9 60,-9
      water 0,12 60,12
      case drowned required 1.5
      ponded
      case deep required 1.6
      ponded
      water 0,200 60,200
      case drawn-down required 1.2
      water 0,4 60,4
      """,
    0,
    """
      drowned: 2.05, required 1.50, passes
      deep: 2.05, required 1.60, passes
      drawn-down: 1.28, required 1.20, passes, 1 warning
      Governing case: drawn-down
      """,
  )
}

test "water in a trench holds its face up, and an earthquake pushes it down" with scenarios {
  expect_summary(
    """
      ground 0,0 20,0 20,6 40,6
      layer clay weight 20 cohesion 5 friction 24 undrained 40
      base 0,-8 40,-8
      case dry required 1.3
      undrained
      case filled required 1.3
      undrained
      water 0,3.5 40,3.5
      ponded
      case shaken required 1.3
      undrained
      water 0,3.5 40,3.5
      ponded
      quake 0.1
      load 20 from 20 to 30
      """,
    5,
    """
      dry: 1.27, required 1.30, FAILS
      filled: 1.55, required 1.30, passes
      shaken: 1.03, required 1.30, FAILS
      Governing case: shaken
      """,
  )
}

test "a setting inside a case, or ponded with no water table, refuses the whole file"
    with scenarios {
  (cases, message) = each(
    (
      "case long-term required 1.5\nload 10 from 5 to 15\nmin-depth 2\n",
      "line 6: a case can only hold water, load, min-area, undrained, quake and ponded,"
        + " not 'min-depth'",
    ),
    (
      "case wet required 1.3\nwater 0,4 60,4\nponded\ncase flood required 1.3\nponded\nload 10 from 5 to 15\n",
      "line 8: ponded needs a water table",
    ),
  )
  with_tool(() => {
    expect run_command("-", input: slope + cases)
      == CommandResult { exit_code: 1, stderr: "slope: {message}\n" }
  })
}

test "a case's report is the same whatever other cases there are, in any order" with scenarios {
  set_time_limit(120s)
  common =
    coarse_slope.replace("friction 25", "friction 25 undrained 40") + "water 0,2 60,2\nslices 10\n"
  cases = [
    "case a required 1\nundrained\nload 30 from 10 to 20\n",
    "case b required 1\nwater 0,6 60,6\nponded\nquake 0.1\nmin-area 200\n",
    "case c required 1\n",
  ]
  with_tool(() => {
    alone = cases.map(
      case => "\nCase {run_command("-", input: common + case).stdout.cut_text("\nCase ").1 else ""}"
    )
    expect alone.all(text => text.contains("Lowest factor"))
    for order in [[0, 1, 2], [2, 1, 0], [1, 0, 2]] {
      together = run_command("-", input: common + order.map(n => cases[n]).join("")).stdout
      expect together.ends_with(order.map(n => alone[n]).join(""))
    }
  })
}

// A 10 m cut, with a ditch beyond its toe.
const ditched = """
  ground 0,10 20,10 42,0 56,0 56.3,-1.5 57.3,-1.5 57.6,0 70,0
  layer clay weight 19 cohesion 4 friction 27
  base 0,-12 70,-12

  """

test "min-area leaves out a ditch, so that the cut's own slip is found" with scenarios {
  expect_summary(
    ditched + "min-area 20\ncase overall required 1.5",
    0,
    "overall: 1.51, required 1.50, passes\nGoverning case: overall",
  )
}

test "a shared min-area leaves out a step in every case" with scenarios {
  expect_summary(
    """
      ground 0,11 6,11 6,10 30,10 50,0 75,0
      layer sand weight 18 cohesion 0 friction 34
      base 0,10 75,10
      layer clay weight 19 saturated 20 cohesion 11.06 friction 23
      base 0,-12 75,-12
      min-area 10
      case long-term required 1.5
      case earthquake required 1.1
      quake 0.1
      """,
    0,
    """
      long-term: 1.59, required 1.50, passes
      earthquake: 1.28, required 1.10, passes
      Governing case: long-term
      """,
  )
}

test "min-area may come before the ground" with scenarios {
  expect_summary(
    """
      min-area 12.5
      ground 0,0 24,0 44,10 64,10 64,11.5 70,11.5
      layer silt weight 19 saturated 20 cohesion 5.1 friction 28
      base 0,-12 70,-12
      case dry required 1.5
      case wet required 1.35
      water 0,0 24,0 44,5.06 70,6
      """,
    5,
    """
      dry: 1.52, required 1.50, passes
      wet: 1.31, required 1.35, FAILS
      Governing case: wet
      """,
  )
}

test "when no circle is large enough there are counts, but no factor" with scenarios {
  with_tool(() => {
    result = run_command("-", input: coarse_slope + "min-area 900")
    expect result.exit_code == 4 and result.stdout.starts_with("Circles tried: ")
    expect result.stdout.ends_with(" are too small\n")
  })
}

test "a wrong min-area refuses the file" with scenarios {
  with_tool(() => {
    expect run_command("-", input: ditched + "min-depth 1\nmin-area 0") == CommandResult {
      exit_code: 1,
      stderr: "slope: line 5: min-area has to be a number from 0.01 to 1000000, not '0'\n",
    }
  })
}

test "one run holds the cut and its ditch to different factors" with scenarios {
  expect_summary(
    ditched + "case overall required 1.5\nmin-area 20\ncase ditch required 1.1",
    5,
    """
      overall: 1.51, required 1.50, passes
      ditch: 1.03, required 1.10, FAILS, 1 warning
      Governing case: ditch
      """,
  )
}

test "a case's min-area may be smaller than the shared one" with scenarios {
  expect_summary(
    """
      ground 0,8 25,8 41,0 65,0
      layer clay weight 19 saturated 20 cohesion 12 friction 22
      base 0,-12 65,-12
      load 151 from 23.5 to 24.5
      min-area 5000
      case pad required 1.2
      min-area 1
      case whole required 1.3
      """,
    4,
    """
      pad: 1.12, required 1.20, FAILS
      whole: no circle solved
      Governing case: whole
      """,
  )
}

test "standing water doesn't make a circle large enough" with scenarios {
  expect_summary(
    """
      ground 0,10 20,10 40,0 60,0
      layer clay weight 19 saturated 20 cohesion 10 friction 25
      base 0,-9 60,-9
      water 0,200 60,200
      case drowned required 1.5
      ponded
      min-area 20
      case vast required 1.5
      min-area 900
      ponded
      """,
    4,
    """
      drowned: 2.05, required 1.50, passes
      vast: no circle solved
      Governing case: vast
      """,
  )
}

test "a second min-area in one case refuses the file" with scenarios {
  with_tool(() => {
    lines = "min-area 5\ncase overall required 1.5\nmin-area 20\nquake 0.1\nmin-area 30\n"
    expect run_command("-", input: ditched + lines)
      == CommandResult { exit_code: 1, stderr: "slope: line 8: min-area is given twice\n" }
  })
}

// The plain slope, with these points in its crest.
fn with_crest(points: Str) -> Text { slope.replace(" 20,10", " {points} 20,10") }

test "ground with a crack of no width is refused" with scenarios {
  points = each("17,10 17,7 17,10", "17,10 17,7 17,9", "17,10 17.0004,7 16.9996,7 17,10")
  with_tool(() => {
    expect run_command("-", input: "# A tension crack\n" + with_crest(points)) == CommandResult {
      exit_code: 1,
      stderr: "slope: line 2: the ground has a crack of no width at x = 17,"
        + " and tension cracks aren't modelled\n",
    }
  })
}

test "soil may slide into a trench 1 mm wide" with scenarios {
  expect_summary(
    with_crest("17,10 17,7 17.001,7 17.001,10") + "case trench required 1.5",
    5,
    "trench: 0.91, required 1.50, FAILS, 1 warning\nGoverning case: trench",
  )
}

test "a load on top of a vertical cut is drawn only there, whichever way it faces" with scenarios {
  lines = each(
    "ground 0,5 10,5 10,0 20,0\nload 20 from 6 to 10",
    "ground 0,0 10,0 10,5 20,5\nload 20 from 10 to 14",
  )
  with_tool(() => {
    input = "{lines}\nlayer a weight 19 cohesion 40 friction 20\nbase 0,-5 20,-5"
    rows = run_command("-", input: input).stdout.lines().filter_map(line => line.cut('|').1)
    expect rows.count(row => row.has('v')) == 1
  })
}

test "a slip in a weak seam that comes out of the face is found" with scenarios {
  expect_summary(
    """
      ground 0,10 20,10 40,0 60,0
      layer clay weight 19 cohesion 30 friction 25
      base 0,5 60,5
      layer seam weight 18 cohesion 0 friction 12
      base 0,4 60,4
      layer till weight 20 cohesion 50 friction 30
      base 0,-10 60,-10
      case long-term required 1.5
      """,
    5,
    "long-term: 0.59, required 1.50, FAILS, 1 warning\nGoverning case: long-term",
  )
}

test "a slip on a dipping seam is found" with scenarios {
  expect_summary(
    """
      ground 0,15 50,15 65,0 115,0
      layer top weight 19 cohesion 20 friction 27
      base 0,6 115,17.5
      layer seam weight 18 cohesion 2 friction 10
      base 0,5 115,16.5
      layer low weight 19 cohesion 20 friction 30
      base 0,-25 115,-25
      case long-term required 1.3
      """,
    5,
    "long-term: 1.23, required 1.30, FAILS, 1 warning\nGoverning case: long-term",
  )
}

test "a whole face of thin soil on rock is found, though it's only just large enough"
    with scenarios {
  expect_summary(
    """
      ground 0,12 40,12 58,0 98,0
      layer soil weight 19 cohesion 3 friction 28
      base 0,10.5 40,10.5 58,-1.5 98,-1.5
      min-area 19
      case cut required 1.5
      """,
    5,
    "cut: 1.15, required 1.50, FAILS, 1 warning\nGoverning case: cut",
  )
}

test "a circle is solved if few are large enough and clear of the rock" with scenarios {
  expect_summary(
    """
      ground 0,10 50,10 60,0 110,0
      layer soil weight 19 cohesion 3 friction 25
      base 0,8.5 48,8.5 60,0 110,0
      min-area 15
      case cut required 1.5
      """,
    5,
    "cut: 0.79, required 1.50, FAILS, 2 warnings\nGoverning case: cut",
  )
}

test "a slip that's just large enough is found in layered ground" with scenarios {
  expect_summary(
    """
      ground 0,14 60,14 81,0 231,0
      layer top weight 18 cohesion 2 friction 30
      base 0,12.7 231,12.7
      layer mid weight 18 cohesion 5 friction 14
      base 0,10.7 231,10.7
      layer rock weight 22 cohesion 50 friction 35
      base 0,-15 231,-15
      min-area 20
      case cut required 1.5
      """,
    0,
    "cut: 1.71, required 1.50, passes, 1 warning\nGoverning case: cut",
  )
}

test "a slip that's just deep enough is found in the top layer" with scenarios {
  expect_summary(
    """
      ground 0,10 100,10 120,0 220,0
      layer top weight 19 cohesion 1 friction 22
      base 0,6 220,6
      layer low weight 19 cohesion 20 friction 22
      base 0,-12 220,-12
      min-depth 3
      case cut required 1.5
      """,
    5,
    "cut: 1.47, required 1.50, FAILS, 1 warning\nGoverning case: cut",
  )
}
