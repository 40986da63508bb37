// The reported circle is the weakest of those that are large enough for min-area. The slips that
// are also held by a stronger layer are in hidden_slips.tests.
import server/scenarios
import ./main { expect_summary, run_on_input }
import ./model
import ./samples { coarse_slope, ditched, layered, lowest_factor, section_of, weakest_slip }

type Side = Int where 1 <= it <= 20

test "by the model's measure, the weakest circle never has less soil than min-area" (side: Side) {
  set_time_limit(120s)
  area = side * side
  section = section_of("{layered}min-area {area}\nslices 10\ngrid 2")
  arc = weakest_slip(section).arc
  found = model.area(section, arc.centre.x, arc.centre.y, arc.radius, arc.left.x, arc.right.x)
  expect found >= F64(area) - 1e-6
}

// A plane wedge of area A off a sand cliff of height H has the factor 2 A tan(phi) / H squared.
test "the weakest wedge that's large enough is found in a wide section" {
  expect lowest_factor("""
    ground 0,0 300,0 301,-2.07 302.94,-2.07 303.94,0 317.86,0 317.86,8.14 334.52,8.14
    layer sand weight 19 cohesion 0 friction 31.7
    base 0,-6 334.52,-6
    min-area 55.81
    """)
    .is_near(2.0 * 55.81 * 31.7.to_radians().tan() / (8.14 * 8.14), 0.002)
}

test "min-area leaves out a ditch, so that the cut's own slip is found" with scenarios {
  expect_summary(
    ditched + "min-area 20\ncase overall required 1.5",
    0,
    "overall: 1.51, required 1.50, passes\nGoverning case: overall",
  )
}

test "min-area may come before the ground" with scenarios {
  expect_summary(
    """
      min-area 12.5
      ground 0,0 24,0 44,10 64,10 64,11.5 70,11.5
      layer silt weight 19 saturated 20 cohesion 5.1 friction 28
      base 0,-12 70,-12
      case dry required 1.5
      case wet required 1.35
      water 0,0 24,0 44,5.06 70,6
      """,
    5,
    """
      dry: 1.52, required 1.50, passes
      wet: 1.31, required 1.35, FAILS
      Governing case: wet
      """,
  )
}

test "when no circle is large enough there are counts, but no factor" with scenarios {
  result = run_on_input(coarse_slope + "min-area 900")
  expect result.exit_code == 4 and result.stdout.starts_with("Circles tried: ")
  expect result.stdout.ends_with(" are too small\n")
}

test "a shared min-area leaves out a step in every case" with scenarios {
  expect_summary(
    """
      ground 0,11 6,11 6,10 30,10 50,0 75,0
      layer sand weight 18 cohesion 0 friction 34
      base 0,10 75,10
      layer clay weight 19 saturated 20 cohesion 11.06 friction 23
      base 0,-12 75,-12
      min-area 10
      case long-term required 1.5
      case earthquake required 1.1
      quake 0.1
      """,
    0,
    """
      long-term: 1.59, required 1.50, passes
      earthquake: 1.28, required 1.10, passes
      Governing case: long-term
      """,
  )
}

test "one run holds the cut and its ditch to different factors" with scenarios {
  expect_summary(
    ditched + "case overall required 1.5\nmin-area 20\ncase ditch required 1.1",
    5,
    """
      overall: 1.51, required 1.50, passes
      ditch: 1.03, required 1.10, FAILS, 1 warning
      Governing case: ditch
      """,
  )
}

test "a case's min-area may be smaller than the shared one" with scenarios {
  expect_summary(
    """
      ground 0,8 25,8 41,0 65,0
      layer clay weight 19 saturated 20 cohesion 12 friction 22
      base 0,-12 65,-12
      load 151 from 23.5 to 24.5
      min-area 5000
      case pad required 1.2
      min-area 1
      case whole required 1.3
      """,
    4,
    """
      pad: 1.12, required 1.20, FAILS
      whole: no circle solved
      Governing case: whole
      """,
  )
}

test "standing water doesn't make a circle large enough" with scenarios {
  expect_summary(
    """
      ground 0,10 20,10 40,0 60,0
      layer clay weight 19 saturated 20 cohesion 10 friction 25
      base 0,-9 60,-9
      water 0,200 60,200
      case drowned required 1.5
      ponded
      min-area 20
      case vast required 1.5
      min-area 900
      ponded
      """,
    4,
    """
      drowned: 2.05, required 1.50, passes
      vast: no circle solved
      Governing case: vast
      """,
  )
}
