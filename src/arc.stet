// The part of a circle that hangs between two points.
import math { pi }
import ./outline { Outline, Point }

// Lengths that differ by less than this many metres differ only by rounding.
pub const slack = 1e-6

// How deeply an arc hangs, as a share of the most that it can. At 1 it's vertical at its higher
// end. Any more and it would overhang, and vertical slices couldn't describe it.
pub type Bend = F64 where flattest <= it <= deepest

pub const flattest = 0.01
pub const deepest = 1.0

pub data Arc { left: Point, right: Point, centre: Point, radius: F64 }

// Half of the angle that the deepest arc between two points spans.
fn widest_half_angle(left: Point, right: Point) -> F64 {
  pi / 2.0 - ((right.y - left.y) / (right.x - left.x)).atan().abs()
}

pub fn Arc.new(left: Point, right: Point, bend: Bend) -> Arc {
  require left.x < right.x

  (run, rise) = (right.x - left.x, right.y - left.y)
  half_angle = bend * widest_half_angle(left, right)
  middle = left.toward(right, 0.5)
  offset = 0.5 / half_angle.tan()
  centre = Point { x: middle.x - rise * offset, y: middle.y + run * offset }
  Arc { left, right, centre, radius: centre.distance_to(left) }
}

pub fn Arc.chord(self) -> F64 { @left.distance_to(@right) }

// How far the arc is below its centre. At a vertical end, rounding can put x just outside it.
fn Arc.drop_at(self, x: F64) -> F64 {
  max((@radius - (x - @centre.x)) * (@radius + (x - @centre.x)), 0.0).sqrt()
}

pub fn Arc.height_at(self, x: F64) -> F64 { @centre.y - @drop_at(x) }

pub fn Arc.point_at(self, x: F64) -> Point { Point { x, y: @height_at(x) } }

// The angle at the centre, from straight down. It's positive to the right.
pub fn Arc.angle_at(self, x: F64) -> F64 { (x - @centre.x).atan2(@drop_at(x)) }

pub fn Arc.x_at(self, angle: F64) -> F64 { @centre.x + @radius * angle.sin() }

pub fn Arc.passes_above(self, point: Point) -> Bool {
  point.y < @centre.y and @centre.distance_to(point) > @radius + slack
}

// The greatest vertical depth of the arc below the line. It's negative if the arc stays above it.
pub fn Arc.depth_below(self, line: Outline) -> F64 {
  var depth = -F64.infinity()
  for i in line.segment_at(@left.x)..=line.segment_at(@right.x) {
    (from, to) = (line.point(i), line.point(i + 1))
    (low, high) = (max(from.x, @left.x), min(to.x, @right.x))
    if low >= high { continue }

    // The gap is widest where the arc is parallel to the segment, or as near to there as it gets.
    slope = (to.y - from.y) / (to.x - from.x)
    x = (@centre.x + @radius * slope / (1.0 + slope * slope).sqrt()).clamp(low, high)
    depth = max(depth, from.y + slope * (x - from.x) - @height_at(x))
  }

  depth
}

// The area between the arc and its chord.
fn Arc.segment_area(self) -> F64 {
  sweep = 2.0 * @chord().atan2(2.0 * @centre.distance_to(@left.toward(@right, 0.5)))

  // For a flat arc the subtraction would leave mostly rounding, so this uses the sine's series.
  excess = if sweep < 0.01 {
    sweep.powi(3) / 6.0 - sweep.powi(5) / 120.0
  } else {
    sweep - sweep.sin()
  }

  @radius * @radius * excess / 2.0
}

// The area between the arc and a line that's above it from end to end.
pub fn Arc.area_below(self, line: Outline) -> F64 {
  chord_slope = (@right.y - @left.y) / (@right.x - @left.x)
  var above_chord = 0.0
  for i in line.segment_at(@left.x)..=line.segment_at(@right.x) {
    (from, to) = (line.point(i), line.point(i + 1))
    (low, high) = (max(from.x, @left.x), min(to.x, @right.x))
    if low >= high { continue }

    x = (low + high) / 2.0
    height = from.toward(to, (x - from.x) / (to.x - from.x)).y
    above_chord += (high - low) * (height - @left.y - chord_slope * (x - @left.x))
  }

  above_chord + @segment_area()
}

fn Arc.distance_to(self, point: Point) -> F64 {
  angle = (point.x - @centre.x).atan2(@centre.y - point.y)
  if @angle_at(@left.x) <= angle <= @angle_at(@right.x) {
    (@centre.distance_to(point) - @radius).abs()
  } else {
    min(@left.distance_to(point), @right.distance_to(point))
  }
}

// The shortest distance, in any direction, to a line that the arc doesn't go through. Unlike
// `depth_below`, this sees a wall that stands beside one of the arc's ends.
pub fn Arc.gap_to(self, line: Outline) -> F64 {
  var gap = F64.infinity()
  for i in 1..line.vertices.size {
    (from, to) = (line.point(i - 1), line.point(i))
    gap = min(gap, min(@distance_to(from), @distance_to(to)))
    for point in [@left, @right, @centre] {
      gap = min(gap, @distance_to(point.nearest_between(from, to)))
    }
  }

  gap
}

// Returns the x of each place where the arc goes through the line, leaving out a mere graze.
pub fn Arc.crossings(self, line: Outline) -> List<F64> {
  var found = List<F64>()
  for i in line.segment_at(@left.x)..=line.segment_at(@right.x) {
    (from, to) = (line.point(i), line.point(i + 1))
    length = from.distance_to(to)
    if length == 0.0 { continue }

    // These place the centre along the segment, and to one side of it.
    along =
      ((@centre.x - from.x) * (to.x - from.x) + (@centre.y - from.y) * (to.y - from.y)) / length
    aside = @centre.distance_to(from.toward(to, along / length))
    if aside > @radius - slack { continue }

    half_chord = ((@radius - aside) * (@radius + aside)).sqrt()
    for distance in [along - half_chord, along + half_chord] {
      point = from.toward(to, distance / length)
      if -slack <= distance <= length + slack
          and point.y < @centre.y
          and @left.x < point.x < @right.x {
        found.push(point.x)
      }
    }
  }

  found
}

// The circle through (0, 0), `end` and a point below their chord has its centre half of this above
// the chord's middle. So the flatter its arc, the greater its lift.
fn lift_through(point: Point, end: Point) -> F64 {
  (point.x * (end.x - point.x) + point.y * (end.y - point.y)) / sag_of(point, end)
}

// How far a point is below the chord from (0, 0) to `end`.
fn sag_of(point: Point, end: Point) -> F64 { end.y / end.x * point.x - point.y }

// The lift of the deepest arc from (0, 0) to `end` that stays above a segment, or none if even
// the chord doesn't. That arc touches the segment at a tangent, or at one of its ends.
fn lift_over(from: Point, to: Point, end: Point) -> F64? {
  (sag, last_sag) = (sag_of(from, end), sag_of(to, end))
  if sag <= 0.0 or last_sag <= 0.0 { return none }

  // At `share` of the way along, the lift is -(a share^2 + b share + c) / (sag + growth share).
  (run, rise, growth) = (to.x - from.x, to.y - from.y, last_sag - sag)
  a = run * run + rise * rise
  b = run * (2.0 * from.x - end.x) + rise * (2.0 * from.y - end.y)
  c = from.x * (from.x - end.x) + from.y * (from.y - end.y)

  // That's greatest at a root of growth share^2 + 2 sag share + k.
  k = (b * sag - growth * c) / a
  share = -k / (sag + max(sag * sag - growth * k, 0.0).sqrt())
  at_ends = max(lift_through(from, end), lift_through(to, end))
  if 0.0 < share < 1.0 { max(at_ends, lift_through(from.toward(to, share), end)) } else { at_ends }
}

// How far an arc between two points can bend before it goes `depth` below the line. This may be
// outside a Bend's range, and is 0 if the chord itself is that deep.
pub fn bend_allowed(left: Point, right: Point, line: Outline, depth: F64) -> F64 {
  // The margin is for an arc with an end on the line, which is at depth 0 however flat it is.
  drop = left.y + depth + slack / 2.0
  end = Point { x: right.x - left.x, y: right.y - left.y }
  var lift = -F64.infinity()
  for i in line.segment_at(left.x)..=line.segment_at(right.x) {
    (from, to) = (line.point(i), line.point(i + 1))
    (low, high) = (max(from.x, left.x), min(to.x, right.x))
    if low >= high { continue }

    slope = (to.y - from.y) / (to.x - from.x)
    near = Point { x: low - left.x, y: from.y + slope * (low - from.x) - drop }
    far = Point { x: high - left.x, y: from.y + slope * (high - from.x) - drop }
    lift = max(lift, lift_over(near, far, end) else return 0.0)
  }

  end.x.atan2(lift) / widest_half_angle(left, right)
}

// Returns the bend at which the arc between two points just reaches `depth` below the line, or none
// if every arc is deeper or every arc is shallower.
pub fn bend_reaching(left: Point, right: Point, line: Outline, depth: F64) -> Bend? {
  Bend.of(bend_allowed(left, right, line, depth))
}

// Returns the bend at which the arc between two points just has `area` below the line, or none if
// every arc has more or every arc has less.
pub fn bend_holding(left: Point, right: Point, line: Outline, area: F64) -> Bend? {
  var small = flattest, large = deepest
  if Arc(left, right, small).area_below(line) >= area { return none }
  if Arc(left, right, large).area_below(line) < area { return none }

  while large - small > 1e-10 {
    middle = (small + large) / 2.0
    if Arc(left, right, middle).area_below(line) < area { small = middle } else { large = middle }
  }

  large
}
