// Design cases, through the whole command.
import server/scenarios { CommandResult }
import ./main { expect_summary, run_on_input }
import ./samples { coarse_slope, slope_soil }

test "the summary comes first, and each case's report is that of a file with just its lines"
    with scenarios {
  (dry, wet) = ("load 5 from 0 to 9\n", "water 0,4 60,4\n")
  input = "{coarse_slope}case dry required 1.5\n{dry}case wet required 1.2\n{wet}"
  summary = "dry: 1.61, required 1.50, passes\nwet: 1.26, required 1.20, passes, 1 warning\n"
    + "Governing case: wet\n"
  expect run_on_input(input, "--summary") == CommandResult { stdout: summary }
  expect run_on_input(input) == CommandResult {
    stdout: summary
      + "\nCase dry\n{run_on_input(coarse_slope + dry).stdout}"
      + "\nCase wet\n{run_on_input(coarse_slope + wet).stdout}",
  }
}

test "a case's report is the same whatever other cases there are, in any order" with scenarios {
  set_time_limit(120s)
  common =
    coarse_slope.replace("friction 25", "friction 25 undrained 40") + "water 0,2 60,2\nslices 10\n"
  cases = [
    "case a required 1\nundrained\nload 30 from 10 to 20\n",
    "case b required 1\nwater 0,6 60,6\nponded\nquake 0.1\nmin-area 200\n",
    "case c required 1\n",
  ]
  alone =
    cases.map(case => "\nCase {run_on_input(common + case).stdout.cut_text("\nCase ").1 else ""}")
  expect alone.all(text => text.contains("Lowest factor"))
  for order in [[0, 1, 2], [2, 1, 0], [1, 0, 2]] {
    together = run_on_input(common + order.map(n => cases[n]).join("")).stdout
    expect together.ends_with(order.map(n => alone[n]).join(""))
  }
}

test "a case that fails exits with 5, unless another has no solved circle" with scenarios {
  failing = "ground 0,0 60,0\n{slope_soil}grid 3\ncase loaded required 10\nload 200 from 20 to 30\n"
  result = run_on_input(failing)
  expect result.exit_code == 5 and result.stdout.contains("FAILS")
  expect result.stderr == "slope: a case is below its required factor\n"

  unsolved = run_on_input(failing + "case bare required 1")
  expect unsolved.exit_code == 4 and unsolved.stdout.contains("\nCase bare\nCircles tried: ")
  expect unsolved.stderr == "slope: a case has no solved circle, and so no factor\n"
}

test "of two cases that tie, the first governs" with scenarios {
  expect_summary(
    """
      ground 0,10 30,10 50,0 80,0
      layer clay weight 20 cohesion 12 friction 25 undrained 37
      base 0,-4 80,-4
      case drained required 1.5
      case first required 1.18
      undrained
      case second required 1.18
      undrained
      """,
    0,
    """
      drained: 1.71, required 1.50, passes
      first: 1.18, required 1.18, passes, 1 warning
      second: 1.18, required 1.18, passes, 1 warning
      Governing case: first
      """,
  )
}

test "a road cut is checked after digging, in the long term, in flood and in an earthquake"
    with scenarios {
  expect_summary(
    """
      ground 0,20 20,20 30,15 33,15 43,10 70,10
      layer sand weight 18 saturated 20 cohesion 3 friction 33
      base 0,17 70,15.25
      layer clay weight 18.5 cohesion 14 friction 21 undrained 45
      base 0,9 30,7.5 70,7.5
      layer till weight 21 cohesion 20 friction 32
      base 0,2 70,2
      water 0,15.5 25,14 43,9.5 70,9.5
      load 20 from 10 to 18
      case digging required 1.3
      undrained
      load 24 from 14 to 19
      case long-term required 1.5
      case flood required 1.3
      water 0,15.5 25,15 70,15
      ponded
      case earthquake required 1
      quake 0.13
      """,
    5,
    """
      digging: 1.40, required 1.30, passes
      long-term: 1.49, required 1.50, FAILS
      flood: 1.67, required 1.30, passes
      earthquake: 1.08, required 1.00, passes
      Governing case: long-term
      """,
  )
}

test "an earthquake drives circles under level ground" with scenarios {
  expect_summary(
    """
      ground 0,0 40,0
      layer clay weight 20 cohesion 26 friction 0
      base 0,-5 40,-5
      case shaken required 2
      quake 0.25
      case still required 1.5
      """,
    4,
    """
      shaken: 1.72, required 2.00, FAILS, 3 warnings
      still: no circle solved
      Governing case: still
      """,
  )
}

test "a drowned slope has the same factor at any depth" with scenarios {
  expect_summary(
    """
      ground 0,10 20,10 40,0 60,0
      layer clay weight 19 saturated 20 cohesion 10 friction 25
      base 0,-9 60,-9
      water 0,12 60,12
      case drowned required 1.5
      ponded
      case deep required 1.6
      ponded
      water 0,200 60,200
      case drawn-down required 1.2
      water 0,4 60,4
      """,
    0,
    """
      drowned: 2.05, required 1.50, passes
      deep: 2.05, required 1.60, passes
      drawn-down: 1.28, required 1.20, passes, 1 warning
      Governing case: drawn-down
      """,
  )
}

test "water in a trench holds its face up, and an earthquake pushes it down" with scenarios {
  expect_summary(
    """
      ground 0,0 20,0 20,6 40,6
      layer clay weight 20 cohesion 5 friction 24 undrained 40
      base 0,-8 40,-8
      case dry required 1.3
      undrained
      case filled required 1.3
      undrained
      water 0,3.5 40,3.5
      ponded
      case shaken required 1.3
      undrained
      water 0,3.5 40,3.5
      ponded
      quake 0.1
      load 20 from 20 to 30
      """,
    5,
    """
      dry: 1.27, required 1.30, FAILS
      filled: 1.55, required 1.30, passes
      shaken: 1.03, required 1.30, FAILS
      Governing case: shaken
      """,
  )
}
