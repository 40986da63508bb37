// A refused file exits with 1 and a message, and gets no report. parser.tests has every message.
import server/scenarios { CommandResult }
import ./main { expect_refusal, expect_summary, run_on_file }
import ./samples { coarse_slope, ditched, slope, slope_soil }

test "crossing boundaries are refused, and nothing is printed" with scenarios {
  input = coarse_slope + "layer sand weight 19 cohesion 0 friction 33\nbase 0,-12 60,-8"
  expect_refusal(
    input,
    "line 6: soil boundaries cross: the base of sand is above the base of clay at x = 60",
  )
}

test "bases that cross by a millimetre are refused" with scenarios {
  section = """
    ground 0,10 20,10 40,0 60,0
    layer sand weight 18 cohesion 2 friction 32
    base 0,4 60,-2
    layer clay weight 19 cohesion 15 friction 22
    base 0,-9 30,1.001 60,-9
    """
  expect run_on_file(section) == CommandResult {
    exit_code: 1,
    stderr: "slope: line 5: soil boundaries cross: the base of clay is above the base of sand"
      + " at x = 30\n",
  }
}

// The plain slope, with these points in its crest.
fn with_crest(points: Str) -> Text { slope.replace(" 20,10", " {points} 20,10") }

test "ground with a crack of no width is refused" with scenarios {
  points = each("17,10 17,7 17,10", "17,10 17,7 17,9", "17,10 17.0004,7 16.9996,7 17,10")
  expect_refusal(
    "# A tension crack\n" + with_crest(points),
    "line 2: the ground has a crack of no width at x = 17, and tension cracks aren't modelled",
  )
}

test "soil may slide into a trench 1 mm wide" with scenarios {
  expect_summary(
    with_crest("17,10 17,7 17.001,7 17.001,10") + "case trench required 1.5",
    5,
    "trench: 0.91, required 1.50, FAILS, 1 warning\nGoverning case: trench",
  )
}

test "a file with a part missing is refused, with no line to point to" with scenarios {
  expect_refusal(slope_soil, "there's no ground")
}

test "a setting inside a case, or ponded with no water table, refuses the whole file"
    with scenarios {
  (cases, message) = each(
    (
      "case long-term required 1.5\nload 10 from 5 to 15\nmin-depth 2\n",
      "line 6: a case can only hold water, load, min-area, undrained, quake and ponded,"
        + " not 'min-depth'",
    ),
    (
      "case wet required 1.3\nwater 0,4 60,4\nponded\ncase flood required 1.3\nponded\nload 10 from 5 to 15\n",
      "line 8: ponded needs a water table",
    ),
  )
  expect_refusal(slope + cases, message)
}

test "a wrong min-area refuses the file" with scenarios {
  expect_refusal(
    ditched + "min-depth 1\nmin-area 0",
    "line 5: min-area has to be a number from 0.01 to 1000000, not '0'",
  )
}

test "a second min-area in one case refuses the file" with scenarios {
  lines = "min-area 5\ncase overall required 1.5\nmin-area 20\nquake 0.1\nmin-area 30\n"
  expect_refusal(ditched + lines, "line 8: min-area is given twice")
}
