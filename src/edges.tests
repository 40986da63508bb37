import ./samples { circle, section_of, slip_of, slope_ground, toe, weakest_slip }

// Its base is deep and wide enough for any of the grounds below.
const soil = "layer clay weight 20 cohesion 10 friction 25\nbase -50,-20 90,-20\n"

fn edges_of(text: Str) -> List<Edge> {
  section = section_of(text + "\ngrid 8")
  reached(section, weakest_slip(section))
}

test "a circle with room around it is at no edge" {
  expect edges_of(soil + slope_ground) == []
  expect edges_of(soil + slope_ground + "left-end from 5 to 25\nright-end from 35 to 50") == []
}

test "ground that stops too soon is an edge" {
  expect edges_of(soil + "ground 19,10 20,10 40,0 60,0") == [:ground_left]
  expect edges_of(soil + "ground 0,10 20,10 38,1") == [:ground_right]
}

test "either limit of either range is an edge" {
  expect edges_of(soil + slope_ground + each("left-end from 0 to 14", "left-end from 19 to 25"))
    == [:left_end_range]
  expect edges_of(soil + slope_ground + each("right-end from 30 to 38", "right-end from 43 to 50"))
    == [:right_end_range]
}

test "a circle at the foot of a step is at the limit that the step stands on" {
  expect edges_of(soil + "ground 19,11 19,10 20,10 40,0 60,0") == [:ground_left]
  expect edges_of(soil + "ground 0,0 20,0 40,10 41,10 41,11") == [:ground_right]
  expect edges_of(soil + "ground 0,11 19,11 19,10 20,10 40,0 60,0\nleft-end from 19 to 30")
    == [:left_end_range]
  expect edges_of(soil + "ground 0,0 20,0 40,10 41,10 41,11 60,11\nright-end from 30 to 41")
    == [:right_end_range]
}

test "soft clay slides on the firm base, and sand slides at the surface" {
  expect edges_of(slope_ground + "layer clay weight 20 cohesion 30 friction 0\nbase 0,-3 60,-3")
    == [:firm_base]
  expect edges_of(slope_ground + "layer sand weight 20 cohesion 0 friction 33\nbase 0,-3 60,-3")
    .has(:min_depth)
}

// The weakest circle of all has about 66 m2.
test "min-area is an edge only if it holds the circle back" {
  expect edges_of(soil + slope_ground + "min-area 60") == []
  expect edges_of(soil + slope_ground + "min-area 120") == [:min_area]
}

test "the margin at min-area is a strip 1 cm thick along the chord" {
  section = section_of(soil + slope_ground)
  slip = slip_of(section, circle(10.0, toe, 0.5))
  (thickness, edges) = each<(F64, List<Edge>)>((0.0099, [:min_area]), (0.0101, []))
  least = slip.arc.area_below(section.ground.outline) - thickness * 1000.0.sqrt()
  expect reached(section_of(soil + slope_ground + "min-area {least}"), slip) == edges
}

test "the flattest and the deepest arcs are edges" {
  sand = "layer sand weight 20 cohesion 0 friction 33\nbase 0,-9 60,-9\nmin-depth 0.01\n"
  expect edges_of(slope_ground + sand + "left-end from 20 to 21\nright-end from 39 to 40")
    .has(:flattest_arc)

  // On a straight face of pure clay the weakest half angle is 66.8 degrees, and this one allows
  // 63.4.
  clay = "layer clay weight 20 cohesion 30 friction 0\nbase 0,-9 60,-9\n"
  expect edges_of(slope_ground + clay + "left-end from 22 to 22\nright-end from 30 to 30")
    .has(:deepest_arc)
}

test "a wall of rock beside either end is the firm base too" {
  base = each("base 0,20 21,20 21,-20 60,-20", "base 0,-20 37,-20 37,20 60,20")
  expect edges_of(slope_ground + "layer clay weight 20 cohesion 10 friction 25\n" + base)
    == [:firm_base]
}

test "a slip hundreds of metres long that's held by a rib of rock is at the firm base" {
  expect edges_of("""
    ground 0,280 300,280 680,160 800,160 1220,0 1760,0
    layer waste weight 19 cohesion 240 friction 25
    base 0,0 560,0 600,200 640,200 720,0 720,-600 1760,-600
    load 800 from 540 to 700
    """)
    == [:firm_base]
}

fn sand_cliff(height: Int) -> Text {
  """
    ground 0,{height} 20,{height} 20,0 40,0
    layer sand weight 20 cohesion 0 friction 35
    base 0,-9 40,-9

    """
}

test "a sliver off a cliff of sand is as narrow as a circle may be" {
  expect edges_of(sand_cliff(each(1, 10, 300))).has(:narrowest_arc)
}

test "a circle at the largest radius is the flattest, whatever its bend" {
  section = section_of(sand_cliff(9000))
  (left, is_near_limit) = each((19.9, true), (19.0, false))
  slip = slip_of(section, circle(left, 9020.0, 0.5))
  expect reached(section, slip) == if is_near_limit { [Edge.flattest_arc] } else { [] }
}

// The ways in which a file can keep the search from the weakest circle.
type Fence =
  | ground_start
  | ground_end
  | left_end
  | right_end
  | floor
  | left_wall
  | right_wall
  | depth
  | area

// Enlarging a slope and its cohesion together leaves its factor as it was.
table Scale | times: F64 {
  ditch     | 0.2
  cutting   | 1.0
  pit       | 60.0
}

type Percent = Int where 1 <= it <= 99

// A slope whose weakest circle runs from about x = 18 to the toe, and goes just below the toe's
// level. The fence is `percent` of the way across a range that has that circle's side in it.
fn fenced_slope(fence: Fence?, percent: Percent, scale: Scale) -> Text {
  share = F64(percent) / 100.0
  (left, right) = (12.0 + 12.0 * share, 34.0 + 12.0 * share)
  var ground: List<(F64, F64)> = [(0.0, 10.0), (20.0, 10.0), (40.0, 0.0), (60.0, 0.0)]
  var base: List<(F64, F64)> = [(0.0, -20.0), (60.0, -20.0)], setting = ""
  match fence {
    none => {}
    some(:ground_start) => ground[0].0 = min(left, 20.0)
    some(:ground_end) => ground[3].0 = max(right, 40.0)
    some(:left_end) => setting = "left-end from 0 to {left * scale.times}"
    some(:right_end) => setting = "right-end from {right * scale.times} to {60.0 * scale.times}"
    some(:floor) => base = [(0.0, 4.0 * share - 2.0), (60.0, 4.0 * share - 2.0)]
    some(:left_wall) => base = [(0.0, 20.0), (left, 20.0), (left, -20.0), (60.0, -20.0)]
    some(:right_wall) => base = [(0.0, -20.0), (right, -20.0), (right, 20.0), (60.0, 20.0)]
    some(:depth) => setting = "min-depth {(2.0 + 6.0 * share) * scale.times}"
    some(:area) => setting = "min-area {(30.0 + 200.0 * share) * scale.times * scale.times}"
  }

  lines = [ground, base].map(points => {
    points.map(((x, y)) => "{x * scale.times},{y * scale.times}").join(" ")
  })

  """
    ground {lines[0]}
    layer clay weight 20 cohesion {10.0 * scale.times} friction 25
    base {lines[1]}
    {setting}
    slices 10
    grid 3
    """
}

fn weakest_on(text: Str) -> (F64, List<Edge>) {
  section = section_of(text)
  slip = weakest_slip(section)
  (slip.factor, reached(section, slip))
}

// This doesn't look at how edges are found. It takes the fence away and searches again.
test "if a limit hides a weaker circle, there's a warning" (
  fence: Fence,
  percent: Percent,
  scale: Scale,
) {
  set_time_limit(120s)
  (free, _) = weakest_on(fenced_slope(none, percent, scale))
  (factor, edges) = weakest_on(fenced_slope(fence, percent, scale))
  expect factor <= free * 1.002 or not edges.is_empty()
}
