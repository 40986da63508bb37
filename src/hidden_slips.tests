// Slips that are easy to miss, since they're held between a stronger layer and a limit on their
// depth or area.
import server/scenarios
import ./cuts
import ./main { expect_summary }
import ./samples { lowest_factor, seam_under_sand, section_of }
import ./search { search }

test "a slip in a weak seam that comes out of the face is found" with scenarios {
  expect_summary(
    """
      ground 0,10 20,10 40,0 60,0
      layer clay weight 19 cohesion 30 friction 25
      base 0,5 60,5
      layer seam weight 18 cohesion 0 friction 12
      base 0,4 60,4
      layer till weight 20 cohesion 50 friction 30
      base 0,-10 60,-10
      case long-term required 1.5
      """,
    5,
    "long-term: 0.59, required 1.50, FAILS, 1 warning\nGoverning case: long-term",
  )
}

test "a slip on a dipping seam is found" with scenarios {
  expect_summary(
    """
      ground 0,15 50,15 65,0 115,0
      layer top weight 19 cohesion 20 friction 27
      base 0,6 115,17.5
      layer seam weight 18 cohesion 2 friction 10
      base 0,5 115,16.5
      layer low weight 19 cohesion 20 friction 30
      base 0,-25 115,-25
      case long-term required 1.3
      """,
    5,
    "long-term: 1.23, required 1.30, FAILS, 1 warning\nGoverning case: long-term",
  )
}

test "a whole face of thin soil on rock is found, though it's only just large enough"
    with scenarios {
  expect_summary(
    """
      ground 0,12 40,12 58,0 98,0
      layer soil weight 19 cohesion 3 friction 28
      base 0,10.5 40,10.5 58,-1.5 98,-1.5
      min-area 19
      case cut required 1.5
      """,
    5,
    "cut: 1.15, required 1.50, FAILS, 1 warning\nGoverning case: cut",
  )
}

test "a circle is solved if few are large enough and clear of the rock" with scenarios {
  expect_summary(
    """
      ground 0,10 50,10 60,0 110,0
      layer soil weight 19 cohesion 3 friction 25
      base 0,8.5 48,8.5 60,0 110,0
      min-area 15
      case cut required 1.5
      """,
    5,
    "cut: 0.79, required 1.50, FAILS, 2 warnings\nGoverning case: cut",
  )
}

test "a slip that's just large enough is found in layered ground" with scenarios {
  expect_summary(
    """
      ground 0,14 60,14 81,0 231,0
      layer top weight 18 cohesion 2 friction 30
      base 0,12.7 231,12.7
      layer mid weight 18 cohesion 5 friction 14
      base 0,10.7 231,10.7
      layer rock weight 22 cohesion 50 friction 35
      base 0,-15 231,-15
      min-area 20
      case cut required 1.5
      """,
    0,
    "cut: 1.71, required 1.50, passes, 1 warning\nGoverning case: cut",
  )
}

test "a slip that's just deep enough is found in the top layer" with scenarios {
  expect_summary(
    """
      ground 0,10 100,10 120,0 220,0
      layer top weight 19 cohesion 1 friction 22
      base 0,6 220,6
      layer low weight 19 cohesion 20 friction 22
      base 0,-12 220,-12
      min-depth 3
      case cut required 1.5
      """,
    5,
    "cut: 1.47, required 1.50, FAILS, 1 warning\nGoverning case: cut",
  )
}

test "the weakest slip of 10 m2 is found in a seam under sand" {
  expect lowest_factor(seam_under_sand).is_near(2.618, 0.002)
}

test "the weakest slip that's 1.5 m deep is found in a top layer of 2 m" {
  expect lowest_factor("""
    ground 0,10 30,10 50,0 80,0
    layer top weight 19 cohesion 1 friction 22
    base 0,8 80,8
    layer low weight 19 cohesion 20 friction 22
    base 0,-12 80,-12
    min-depth 1.5
    """)
    .is_near(1.581, 0.002)
}

test "a slip is found under the toe of a long section, which few pairs of ends allow" {
  expect lowest_factor("""
    ground 0,14.4 469,14.4 487.1,0 692.1,0
    layer s0 weight 19 cohesion 3.4 friction 21
    base 0,12.8 469,12.8 487.1,-1.6 692.1,-1.6
    min-area 28.5
    """)
    .is_near(2.205, 0.003)
}

test "a slip is found that's nearly plane, in soil that thins out to the toe" {
  expect lowest_factor("""
    ground 0,0 37,0 61.6,15 120.6,15
    layer s0 weight 19 cohesion 5.5 friction 25
    base 0,0 37,0 64.262,12.7 120.6,12.7
    min-area 55.8
    """)
    .is_near(1.415, 0.003)
}

test "a slip is found that has to cut a little into a strong layer" {
  expect lowest_factor("""
    ground 0,9.6 81,9.6 98.8,0 124.8,0
    layer s0 weight 19 cohesion 4.5 friction 23
    base 0,8.9 81,8.9 98.8,-0.7 124.8,-0.7
    layer s1 weight 22 cohesion 100 friction 40
    base 0,-7.832 124.8,-7.832
    min-area 9.6
    """)
    .is_near(4.298, 0.003)
}

// The slip of the whole face has 19.78 m2.
test "raising min-area almost to the weakest slip's own area doesn't lose it" {
  ground = each(
    "ground 0,12 40,12 58,0 98,0\nbase 0,10.5 40,10.5 58,-1.5 98,-1.5",
    "ground 0,0 40,0 58,12 98,12\nbase 0,-1.5 40,-1.5 58,10.5 98,10.5",
  )
  text = ground.replace("base", "layer soil weight 19 cohesion 3 friction 28\nbase")
  expect lowest_factor("{text}\nmin-area {each(10.0, 19.5, 19.77)}").is_near(1.155, 0.001)
}

// This doesn't look at how the search chooses its circles. It gives it a far finer grid, and
// compares. The few slices keep it quick.
fn expect_a_fine_grid_agrees(kind: cuts.Kind) {
  text = cuts.cut(kind, each(0..24)) + "slices 10\n"
  fine = search(section_of(text + "grid 200")).weakest else return
  expect lowest_factor(text) <= 1.01 * fine.factor
}

test "with a weak seam, the default grid is within 1% of grid 200" {
  set_time_limit(120s)
  expect_a_fine_grid_agrees(:seam)
}

test "with min-area and thin soil on rock, the default grid is within 1% of grid 200" {
  set_time_limit(120s)
  expect_a_fine_grid_agrees(:soil_on_rock)
}

test "with min-area and layers, the default grid is within 1% of grid 200" {
  set_time_limit(120s)
  expect_a_fine_grid_agrees(:layered_with_min_area)
}

test "with a raised min-depth, the default grid is within 1% of grid 200" {
  set_time_limit(120s)
  expect_a_fine_grid_agrees(:raised_min_depth)
}
