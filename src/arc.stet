// The part of a circle that hangs between two points.
import math { pi }
import ./outline { Outline, Point }

// Lengths that differ by less than this many metres differ only by rounding.
pub const slack = 1e-6

// How deeply an arc hangs, as a share of the most that it can. At 1 it's vertical at its higher
// end. Any more and it would overhang, and vertical slices couldn't describe it.
pub type Bend = F64 where flattest <= it <= deepest

pub const flattest = 0.01
pub const deepest = 1.0

pub data Arc { left: Point, right: Point, centre: Point, radius: F64 }

pub fn Arc.new(left: Point, right: Point, bend: Bend) -> Arc {
  require left.x < right.x

  (run, rise) = (right.x - left.x, right.y - left.y)
  half_angle = bend * (pi / 2.0 - (rise / run).atan().abs())
  middle = left.toward(right, 0.5)
  offset = 0.5 / half_angle.tan()
  centre = Point { x: middle.x - rise * offset, y: middle.y + run * offset }
  Arc { left, right, centre, radius: centre.distance_to(left) }
}

pub fn Arc.chord(self) -> F64 { @left.distance_to(@right) }

// How far the arc is below its centre. At a vertical end, rounding can put x just outside it.
fn Arc.drop_at(self, x: F64) -> F64 {
  max((@radius - (x - @centre.x)) * (@radius + (x - @centre.x)), 0.0).sqrt()
}

pub fn Arc.height_at(self, x: F64) -> F64 { @centre.y - @drop_at(x) }

pub fn Arc.point_at(self, x: F64) -> Point { Point { x, y: @height_at(x) } }

// The angle at the centre, from straight down. It's positive to the right.
pub fn Arc.angle_at(self, x: F64) -> F64 { (x - @centre.x).atan2(@drop_at(x)) }

pub fn Arc.x_at(self, angle: F64) -> F64 { @centre.x + @radius * angle.sin() }

pub fn Arc.passes_above(self, point: Point) -> Bool {
  point.y < @centre.y and @centre.distance_to(point) > @radius + slack
}

// The greatest vertical depth of the arc below the line. It's negative if the arc stays above it.
pub fn Arc.depth_below(self, line: Outline) -> F64 {
  var depth = -F64.infinity()
  for i in line.segment_at(@left.x)..=line.segment_at(@right.x) {
    (from, to) = (line.point(i), line.point(i + 1))
    (low, high) = (max(from.x, @left.x), min(to.x, @right.x))
    if low >= high { continue }

    // The gap is widest where the arc is parallel to the segment, or as near to there as it gets.
    slope = (to.y - from.y) / (to.x - from.x)
    x = (@centre.x + @radius * slope / (1.0 + slope * slope).sqrt()).clamp(low, high)
    depth = max(depth, from.y + slope * (x - from.x) - @height_at(x))
  }

  depth
}

// The area between the arc and its chord.
fn Arc.segment_area(self) -> F64 {
  sweep = 2.0 * @chord().atan2(2.0 * @centre.distance_to(@left.toward(@right, 0.5)))

  // For a flat arc the subtraction would leave mostly rounding, so this uses the sine's series.
  excess = if sweep < 0.01 {
    sweep.powi(3) / 6.0 - sweep.powi(5) / 120.0
  } else {
    sweep - sweep.sin()
  }

  @radius * @radius * excess / 2.0
}

// The area between the arc and a line that's above it from end to end.
pub fn Arc.area_below(self, line: Outline) -> F64 {
  chord_slope = (@right.y - @left.y) / (@right.x - @left.x)
  var above_chord = 0.0
  for i in line.segment_at(@left.x)..=line.segment_at(@right.x) {
    (from, to) = (line.point(i), line.point(i + 1))
    (low, high) = (max(from.x, @left.x), min(to.x, @right.x))
    if low >= high { continue }

    x = (low + high) / 2.0
    height = from.toward(to, (x - from.x) / (to.x - from.x)).y
    above_chord += (high - low) * (height - @left.y - chord_slope * (x - @left.x))
  }

  above_chord + @segment_area()
}

fn Arc.distance_to(self, point: Point) -> F64 {
  angle = (point.x - @centre.x).atan2(@centre.y - point.y)
  if @angle_at(@left.x) <= angle <= @angle_at(@right.x) {
    (@centre.distance_to(point) - @radius).abs()
  } else {
    min(@left.distance_to(point), @right.distance_to(point))
  }
}

// The shortest distance, in any direction, to a line that the arc doesn't go through. Unlike
// `depth_below`, this sees a wall that stands beside one of the arc's ends.
pub fn Arc.gap_to(self, line: Outline) -> F64 {
  var gap = F64.infinity()
  for i in 1..line.vertices.size {
    (from, to) = (line.point(i - 1), line.point(i))
    gap = min(gap, min(@distance_to(from), @distance_to(to)))
    for point in [@left, @right, @centre] {
      gap = min(gap, @distance_to(point.nearest_between(from, to)))
    }
  }

  gap
}

// Returns the x of each place where the arc goes through the line, leaving out a mere graze.
pub fn Arc.crossings(self, line: Outline) -> List<F64> {
  var found = List<F64>()
  for i in line.segment_at(@left.x)..=line.segment_at(@right.x) {
    (from, to) = (line.point(i), line.point(i + 1))
    length = from.distance_to(to)
    if length == 0.0 { continue }

    // These place the centre along the segment, and to one side of it.
    along =
      ((@centre.x - from.x) * (to.x - from.x) + (@centre.y - from.y) * (to.y - from.y)) / length
    aside = @centre.distance_to(from.toward(to, along / length))
    if aside > @radius - slack { continue }

    half_chord = ((@radius - aside) * (@radius + aside)).sqrt()
    for distance in [along - half_chord, along + half_chord] {
      point = from.toward(to, distance / length)
      if -slack <= distance <= length + slack
          and point.y < @centre.y
          and @left.x < point.x < @right.x {
        found.push(point.x)
      }
    }
  }

  found
}

// Returns the bends just above and just below the one at which an arc between two points stops
// being shallow, or none if every arc is shallow or none is.
fn bends_around(left: Point, right: Point, is_shallow: fn(Arc) -> Bool) -> (Bend, Bend)? {
  var above = flattest, below = deepest
  if not is_shallow(Arc(left, right, above)) or is_shallow(Arc(left, right, below)) { return none }

  while below - above > 1e-10 {
    middle = (above + below) / 2.0
    if is_shallow(Arc(left, right, middle)) { above = middle } else { below = middle }
  }

  (above, below)
}

// Returns the bend at which the arc between two points just reaches `depth` below the line, or none
// if every arc is deeper or every arc is shallower.
pub fn bend_reaching(left: Point, right: Point, line: Outline, depth: F64) -> Bend? {
  // The margin is for an arc with an end on the line, which is at depth 0 however flat it is.
  limit = depth + slack / 2.0
  bends_around(left, right, arc => arc.depth_below(line) <= limit)?.0
}

// Returns the bend at which the arc between two points just has `area` below the line, or none if
// every arc has more or every arc has less.
pub fn bend_holding(left: Point, right: Point, line: Outline, area: F64) -> Bend? {
  bends_around(left, right, arc => arc.area_below(line) < area)?.1
}
