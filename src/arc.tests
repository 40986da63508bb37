import math { pi }
import ./samples { line }

const west = Point { x: -5.0, y: 0.0 }
const east = Point { x: 5.0, y: 0.0 }

fn level(y: F64) -> Outline { line([(-9.0, y), (1.0, y), (9.0, y)]) }

test "the deepest arc between level points is a half circle" {
  arc = Arc(west, east, deepest)
  expect arc.centre.distance_to(Point { x: 0.0, y: 0.0 }) < 1e-9
  expect arc.height_at(3.0).is_near(-4.0, 1e-9)
  expect arc.depth_below(level(-1.0)).is_near(4.0, 1e-9)
  expect arc.depth_below(level(-7.0)).is_near(-2.0, 1e-9)
  expect arc.passes_above(Point { x: 3.0, y: -4.1 })
  expect not arc.passes_above(Point { x: 3.0, y: -4.0 })
  expect not arc.passes_above(Point { x: 3.0, y: 40.0 })
}

test "crossings are found on the arc, and not on the rest of its circle" {
  arc = Arc(west, east, deepest)
  expect arc.crossings(level(-4.0)).map(x => x.round_to(6)) == [-3.0, 3.0]
  expect arc.crossings(level(4.0)).is_empty()
  expect arc.crossings(level(-5.0)).is_empty()
  expect arc.crossings(line([(-9.0, -8.0), (2.0, -8.0), (2.0, 1.0), (9.0, 1.0)])) == [2.0]
}

test "a bend is found that touches a line, if there is one" {
  bend = bend_reaching(west, east, level(-2.0), 0.0) else panic("an arc reaches it")
  expect Arc(west, east, bend).height_at(0.0).is_near(-2.0, slack)
  expect bend_reaching(west, east, level(-6.0), 0.0) is none
  expect bend_reaching(west, east, level(1.0), 0.0) is none
}

test "the area is a half circle's, with a mound added, a trench taken off and nothing for a wall" {
  (middle, extra) = each<(List<(F64, F64)>, F64)>(
    ([(1.0, 0.0)], 0.0),
    ([(-1.0, 0.0), (0.0, 30.0), (1.0, 0.0)], 30.0),
    ([(-1.0, 0.0), (-1.0, -2.0), (1.0, -2.0), (1.0, 0.0)], -4.0),
    ([(1.0, 0.0), (1.0, 7.0), (1.0, 0.0)], 0.0),
    ([(-5.0, 0.0), (-5.0, 2.0), (5.0, 2.0), (5.0, 0.0)], 20.0),
  )
  ground = line([(-9.0, 0.0)] + middle + [(9.0, 0.0)])
  expect Arc(west, east, deepest).area_below(ground).is_near(12.5 * pi + extra, 1e-9)
}

// A flat arc is nearly a parabola, whose area is two thirds of its chord times its sag.
test "a sliver off an enormous cliff has a precise area" {
  (top, foot) = (Point { x: 0.0, y: 9000.0 }, Point { x: 9.0, y: 0.0 })
  arc = Arc(top, foot, flattest)
  expected = top.distance_to(foot).powi(3) / (12.0 * arc.radius)
  expect arc.area_below(line([(0.0, 9000.0), (9.0, 0.0)])).is_near(expected, 1e-9 * expected)
}

test "a bend is found that just holds an area, if there is one" {
  area = each(1.0, 12.5, 39.0)
  bend = bend_holding(west, east, level(0.0), area) else panic("an arc holds it")
  expect area <= Arc(west, east, bend).area_below(level(0.0)) <= area + slack
  expect bend_holding(west, east, level(0.0), each(0.1, 40.0)) is none
}

type Percent = Int where 1 <= it <= 100

test "an arc meets both ends, and its depth matches one found by sampling" (
  rise: i8,
  percent: Percent,
  heights: [i8; 3],
) {
  right = Point { x: 5.0, y: F64(rise) / 10.0 }
  arc = Arc(west, right, F64(percent) / 100.0)
  expect arc.height_at(-5.0).is_near(0.0, 1e-5) and arc.height_at(5.0).is_near(right.y, 1e-5)

  ground = line([(-9.0, F64(heights[0])), (1.0, F64(heights[1])), (9.0, F64(heights[2]))])
  var sampled = -F64.infinity()
  for step in -5000..=5000 {
    x = F64(step) / 1000.0
    sampled = max(sampled, ground.height_at(x) - arc.height_at(x))
  }

  expect sampled - slack <= arc.depth_below(ground) <= sampled + 0.01
}

test "the gap to a line is the shortest distance, whichever way that is" {
  arc = Arc(west, east, deepest)
  expect arc.gap_to(level(-7.0)).is_near(2.0, 1e-9)
  expect arc.gap_to(line([(-9.0, 9.0), (-5.5, 9.0), (-5.5, -9.0), (9.0, -9.0)])).is_near(0.5, 1e-9)
  expect arc.gap_to(line([(-9.0, -8.0), (6.0, -8.0), (6.0, -8.0), (6.0, -20.0), (9.0, -20.0)]))
    .is_near(3.0, 1e-9)
}

type Metres = Int where -12 <= it <= 12

test "the gap to a line matches one found by sampling" (
  rise: Metres,
  percent: Percent,
  corners: [(Metres, Metres); 3],
) {
  arc = Arc(west, Point { x: 5.0, y: F64(rise) }, F64(percent) / 100.0)
  xs = corners.map(((x, _)) => F64(x)).sorted_by(x => x)
  points = List.filled_by(3, i => (xs[i], F64(corners[i].1))) + [(20.0, -20.0)]
  base = line(points)
  if not arc.crossings(base).is_empty() { return }

  // The nearest sample is at most a few centimetres from the nearest point.
  (first, last) = (arc.angle_at(-5.0), arc.angle_at(5.0))
  var sampled = F64.infinity()
  for step in 0..=500 {
    angle = first + (last - first) * F64(step) / 500.0
    (x, y) = (arc.centre.x + arc.radius * angle.sin(), arc.centre.y - arc.radius * angle.cos())
    for i in 1..points.size {
      ((ax, ay), (bx, by)) = (points[i - 1], points[i])
      sampled = min(sampled, min((x - ax).hypot(y - ay), (x - bx).hypot(y - by)))
      if (x - ax) * (bx - ax) + (y - ay) * (by - ay) > 0.0
          and (x - bx) * (ax - bx) + (y - by) * (ay - by) > 0.0 {
        area = (bx - ax) * (y - ay) - (by - ay) * (x - ax)
        sampled = min(sampled, area.abs() / (bx - ax).hypot(by - ay))
      }
    }
  }

  expect sampled - 0.03 <= arc.gap_to(base) <= sampled + slack
}

type Depth = Int where 0 <= it <= 6

test "a bend that reaches a depth does just that, and there's one whenever some arc does" (
  rise: Metres,
  heights: [Metres; 4],
  step_at: Metres,
  depth: Depth,
) {
  right = Point { x: 5.0, y: F64(rise) }
  xs = [-13.0, F64(step_at), F64(step_at), 13.0]
  base = line(List.filled_by(4, i => (xs[i], F64(heights[i]) - 4.0)))
  if bend_reaching(west, right, base, F64(depth)) is some(bend) {
    expect Arc(west, right, bend).depth_below(base).is_near(F64(depth), slack)
  } else {
    expect Arc(west, right, flattest).depth_below(base) > F64(depth)
      or Arc(west, right, deepest).depth_below(base) < F64(depth) + slack
  }
}
