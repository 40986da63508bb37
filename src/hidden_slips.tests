// Slips that are easy to miss, since they're held between a stronger layer and a limit on their
// depth or area.
import ./cuts
import ./samples { lowest_factor, seam_under_sand, section_of }
import ./search { search }

test "the weakest slip of 10 m2 is found in a seam under sand" {
  expect lowest_factor(seam_under_sand).is_near(2.618, 0.002)
}

test "the weakest slip that's 1.5 m deep is found in a top layer of 2 m" {
  expect lowest_factor("""
    ground 0,10 30,10 50,0 80,0
    layer top weight 19 cohesion 1 friction 22
    base 0,8 80,8
    layer low weight 19 cohesion 20 friction 22
    base 0,-12 80,-12
    min-depth 1.5
    """)
    .is_near(1.581, 0.002)
}

test "a slip is found under the toe of a long section, which few pairs of ends allow" {
  expect lowest_factor("""
    ground 0,14.4 469,14.4 487.1,0 692.1,0
    layer s0 weight 19 cohesion 3.4 friction 21
    base 0,12.8 469,12.8 487.1,-1.6 692.1,-1.6
    min-area 28.5
    """)
    .is_near(2.205, 0.003)
}

test "a slip is found that's nearly plane, in soil that thins out to the toe" {
  expect lowest_factor("""
    ground 0,0 37,0 61.6,15 120.6,15
    layer s0 weight 19 cohesion 5.5 friction 25
    base 0,0 37,0 64.262,12.7 120.6,12.7
    min-area 55.8
    """)
    .is_near(1.415, 0.003)
}

test "a slip is found that has to cut a little into a strong layer" {
  expect lowest_factor("""
    ground 0,9.6 81,9.6 98.8,0 124.8,0
    layer s0 weight 19 cohesion 4.5 friction 23
    base 0,8.9 81,8.9 98.8,-0.7 124.8,-0.7
    layer s1 weight 22 cohesion 100 friction 40
    base 0,-7.832 124.8,-7.832
    min-area 9.6
    """)
    .is_near(4.298, 0.003)
}

// The slip of the whole face has 19.78 m2.
test "raising min-area almost to the weakest slip's own area doesn't lose it" {
  ground = each(
    "ground 0,12 40,12 58,0 98,0\nbase 0,10.5 40,10.5 58,-1.5 98,-1.5",
    "ground 0,0 40,0 58,12 98,12\nbase 0,-1.5 40,-1.5 58,10.5 98,10.5",
  )
  text = ground.replace("base", "layer soil weight 19 cohesion 3 friction 28\nbase")
  expect lowest_factor("{text}\nmin-area {each(10.0, 19.5, 19.77)}").is_near(1.155, 0.001)
}

// This doesn't look at how the search chooses its circles. It gives it a far finer grid, and
// compares. The few slices keep it quick.
fn expect_a_fine_grid_agrees(kind: cuts.Kind) {
  text = cuts.cut(kind, each(0..24)) + "slices 10\n"
  fine = search(section_of(text + "grid 200")).weakest else return
  expect lowest_factor(text) <= 1.01 * fine.factor
}

test "with a weak seam, the default grid is within 1% of grid 200" {
  set_time_limit(120s)
  expect_a_fine_grid_agrees(:seam)
}

test "with min-area and thin soil on rock, the default grid is within 1% of grid 200" {
  set_time_limit(120s)
  expect_a_fine_grid_agrees(:soil_on_rock)
}

test "with min-area and layers, the default grid is within 1% of grid 200" {
  set_time_limit(120s)
  expect_a_fine_grid_agrees(:layered_with_min_area)
}

test "with a raised min-depth, the default grid is within 1% of grid 200" {
  set_time_limit(120s)
  expect_a_fine_grid_agrees(:raised_min_depth)
}
