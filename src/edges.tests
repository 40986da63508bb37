import ./samples { section_of }
import ./search { search }

const soil = "layer clay weight 20 cohesion 10 friction 25\nbase -50,-20 90,-20\n"
const slope = "ground 0,10 20,10 40,0 60,0\n"

fn edges_of(text: Str) -> List<Edge> {
  section = section_of(text + "\ngrid 8")
  reached(section, search(section).weakest else panic("a circle is solved"))
}

test "a circle with room around it is at no edge" {
  expect edges_of(soil + slope) == []
  expect edges_of(soil + slope + "left-end from 5 to 25\nright-end from 35 to 50") == []
}

test "ground that stops too soon is an edge" {
  expect edges_of(soil + "ground 19,10 20,10 40,0 60,0") == [:ground_left]
  expect edges_of(soil + "ground 0,10 20,10 38,1") == [:ground_right]
}

test "either limit of either range is an edge" {
  expect edges_of(soil + slope + each("left-end from 0 to 14", "left-end from 19 to 25"))
    == [:left_end_range]
  expect edges_of(soil + slope + each("right-end from 30 to 38", "right-end from 43 to 50"))
    == [:right_end_range]
}

test "soft clay slides on the firm base, and sand slides at the surface" {
  expect edges_of(slope + "layer clay weight 20 cohesion 30 friction 0\nbase 0,-3 60,-3")
    == [:firm_base]
  expect edges_of(slope + "layer sand weight 20 cohesion 0 friction 33\nbase 0,-3 60,-3")
    .has(:min_depth)
}

test "the flattest and the deepest arcs are edges" {
  sand = "layer sand weight 20 cohesion 0 friction 33\nbase 0,-9 60,-9\nmin-depth 0.01\n"
  expect edges_of(slope + sand + "left-end from 20 to 21\nright-end from 39 to 40")
    .has(:flattest_arc)

  // On a straight face of pure clay the weakest half angle is 66.8 degrees, and this one allows
  // 63.4.
  clay = "layer clay weight 20 cohesion 30 friction 0\nbase 0,-9 60,-9\n"
  expect edges_of(slope + clay + "left-end from 22 to 22\nright-end from 30 to 30")
    .has(:deepest_arc)
}

test "a wall of rock beside either end is the firm base too" {
  base = each("base 0,20 21,20 21,-20 60,-20", "base 0,-20 37,-20 37,20 60,20")
  expect edges_of(slope + "layer clay weight 20 cohesion 10 friction 25\n" + base) == [:firm_base]
}
