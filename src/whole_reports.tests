// Whole reports, to the last count and mark. Any change to which circles are tried shows here.
import server/scenarios { CommandResult }
import ./main { run_on_file, run_on_input }

const benched_cut: [u8] = embed "../test/reports/benched_cut.out"
const weak_seam: [u8] = embed "../test/reports/weak_seam.out"
const two_cases: [u8] = embed "../test/reports/two_cases.out"
const vertical_cut: [u8] = embed "../test/reports/vertical_cut.out"
const unconverged: [u8] = embed "../test/reports/unconverged.out"

test "a benched cut with water and a load" with scenarios {
  section = """
    ground 0,12 18,12 26,7 29,7 38,2 60,2
    layer fill weight 18 saturated 20 cohesion 5 friction 31
    base 0,9 60,8
    layer clay weight 19 cohesion 16 friction 21
    base 0,-6 60,-6
    water 0,8 26,5.5 38,1.5 60,1.5
    load 15 from 8 to 16
    slices 12
    """
  expect run_on_file(section) == CommandResult { stdout: benched_cut.utf8_lossy() }
}

test "a slip in a weak seam that's held by min-area, from standard input" with scenarios {
  section = """
    ground 0,0 30,0 45,10 80,10
    layer till weight 20 cohesion 25 friction 28
    base 0,7 80,7
    layer seam weight 18 cohesion 2 friction 12
    base 0,6 80,6
    layer rock weight 22 cohesion 60 friction 35
    base 0,-8 80,-8
    min-area 18
    slices 10
    """
  expect run_on_input(section) == CommandResult { stdout: weak_seam.utf8_lossy() }
}

test "two cases, one with the columns for standing water and an earthquake" with scenarios {
  section = """
    ground 0,8 20,8 32,0 55,0
    layer clay weight 19 saturated 20 cohesion 14 friction 24
    base 0,-7 55,-7
    water 0,3 55,3
    slices 10
    case flood-and-quake required 1.1
    ponded
    quake 0.12
    case drawn-down required 1.5
    """
  expect run_on_file(section) == CommandResult {
    exit_code: 5,
    stdout: two_cases.utf8_lossy(),
    stderr: "slope: a case is below its required factor\n",
  }
}

test "a vertical cut with a wide load, a narrow one and a range" with scenarios {
  section = """
    ground 0,5 10,5 10,0 20,0
    layer clay weight 19 cohesion 40 friction 20
    base 0,-5 20,-5
    load 20 from 6 to 10
    load 50 from 14 to 14.01
    left-end from 0 to 6
    slices 10
    """
  expect run_on_file(section) == CommandResult { stdout: vertical_cut.utf8_lossy() }
}

test "a search in which some circles don't converge" with scenarios {
  section = """
    ground 0,10 20,10 40,0 60,0
    layer clay weight 20 cohesion 10 friction 25
    base 0,-9 60,-9
    iterations 3
    grid 6
    slices 10
    """
  expect run_on_file(section) == CommandResult { stdout: unconverged.utf8_lossy() }
}

test "a search in which no circle is large enough" with scenarios {
  section = """
    ground 0,6 15,6 24,0 40,0
    layer clay weight 19 cohesion 10 friction 25
    base 0,-2 40,-2
    min-area 500
    """
  expect run_on_file(section) == CommandResult {
    exit_code: 4,
    stdout: """
      Circles tried: 7002 = 0 solved + 7002 invalid + 0 unconverged
      Invalid: 985 leave the ground, 1610 cut the firm base, 934 are too thin, 3473 are too small

      """,
    stderr: "slope: no circle was solved, so there's no factor\n",
  }
}
