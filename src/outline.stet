// Lines across the section: the ground, the base of each layer and the water table.
//
// Their points are whole millimetres, so whether two lines cross or only touch is decided exactly.

pub const max_metres = 1_000_000

// The range keeps the products in `Segment.is_above` exact.
pub type Millimetres = Int where -max_metres * 1000 <= it <= max_metres * 1000

// Rounds to the nearest millimetre. Returns none if the length is out of range.
pub fn millimetres(length: F64) -> Millimetres? {
  Millimetres.of(try (length * 1000.0).round().to_int())
}

pub fn metres(length: Millimetres) -> F64 { F64(length) / 1000.0 }

pub data Vertex { x: Millimetres, y: Millimetres }

// A position in metres.
pub data Point { x: F64, y: F64 }

pub fn Point.distance_to(self, other: Point) -> F64 {
  (run, rise) = (other.x - @x, other.y - @y)
  (run * run + rise * rise).sqrt()
}

// Returns the point that is `share` of the way to the other.
pub fn Point.toward(self, other: Point, share: F64) -> Point {
  Point { x: @x + share * (other.x - @x), y: @y + share * (other.y - @y) }
}

// Twice the area of the triangle with two other points. It's positive if this one is to the left of
// the way between them.
pub fn Point.side_of(self, from: Point, to: Point) -> F64 {
  (to.x - from.x) * (@y - from.y) - (to.y - from.y) * (@x - from.x)
}

// Returns the point that is nearest to this one, on the segment between two others.
pub fn Point.nearest_between(self, from: Point, to: Point) -> Point {
  (run, rise) = (to.x - from.x, to.y - from.y)
  if run == 0.0 and rise == 0.0 { return from }
  share = ((@x - from.x) * run + (@y - from.y) * rise) / (run * run + rise * rise)
  from.toward(to, share.clamp(0.0, 1.0))
}

// A line that runs from left to right. Two vertices with the same x make a vertical step.
pub type Outline {
  pub readonly vertices: List<Vertex>,
  points: List<Point>,  // the same in metres, since the search reads them millions of times
}
  claim @vertices.size >= 2
  claim every i in 1..@vertices.size { @vertices[i - 1].x <= @vertices[i].x }

  // The search sees the same line that was checked for crossings.
  claim identical(@points, @vertices.map(vertex => Point {
    x: metres(vertex.x),
    y: metres(vertex.y),
  }))

pub type Flaw = has_no_width | runs_backward

pub fn Outline.new(take vertices: List<Vertex>) -> Outline {
  claim if succeeds { result.vertices == vertices }

  for i in 1..vertices.size {
    if vertices[i].x < vertices[i - 1].x { fail Flaw.runs_backward }
  }

  if vertices.size < 2 or vertices[0].x == vertices[vertices.size - 1].x { fail Flaw.has_no_width }
  points = vertices.map(vertex => Point { x: metres(vertex.x), y: metres(vertex.y) })
  Outline { vertices, points }
}

pub fn Outline.left(self) -> Millimetres { @vertices[0].x }
pub fn Outline.right(self) -> Millimetres { @vertices[@vertices.size - 1].x }

pub fn Outline.point(self, index: Int) -> Point { @points[index] }

// Returns the index of the vertex that starts the segment over x. At a vertical step that's the
// segment after the step, and beyond either end it's the nearest one.
pub fn Outline.segment_at(self, x: F64) -> Int {
  @points[1..@points.size - 1].partition_point(point => point.x <= x)
}

// Beyond its ends, the line is taken to be level.
pub fn Outline.height_at(self, x: F64) -> F64 {
  index = @segment_at(x)
  (from, to) = (@point(index), @point(index + 1))
  if x >= to.x { return to.y }
  if x <= from.x { return from.y }
  from.toward(to, (x - from.x) / (to.x - from.x)).y
}

// Returns each x at which the segment between two points goes through this line, between vertices.
pub fn Outline.crossings(self, from: Point, to: Point) -> List<F64> {
  var found = List<F64>()
  for i in @segment_at(from.x)..=@segment_at(to.x) {
    (a, b) = (@point(i), @point(i + 1))
    (before, after) = (from.side_of(a, b), to.side_of(a, b))
    if before * after >= 0.0 { continue }
    x = from.toward(to, before / (before - after)).x
    if a.x < x < b.x { found.push(x) }
  }

  found
}

data Segment { from: Vertex, to: Vertex }

fn Outline.segment(self, index: Int) -> Segment {
  Segment { from: @vertices[index], to: @vertices[index + 1] }
}

fn Segment.width(self) -> i128 { i128(@to.x) - @from.x }

// The height at x is a fraction. This is its numerator, and `width` is its denominator.
fn Segment.scaled_height(self, x: Millimetres) -> i128 {
  @from.y * @width() + (i128(@to.y) - @from.y) * (i128(x) - @from.x)
}

fn Segment.is_above(self, other: Segment, x: Millimetres) -> Bool {
  claim result == is_higher(self, other, x)

  @scaled_height(x) * other.width() > other.scaled_height(x) * @width()
}

// Compares the heights of two segments at x, each as a weighted mean of its ends' heights.
spec fn is_higher(a: Segment, b: Segment, x: Int) -> Bool {
  (a.from.y * (a.to.x - x) + a.to.y * (x - a.from.x)) * (b.to.x - b.from.x)
    > (b.from.y * (b.to.x - x) + b.to.y * (x - b.from.x)) * (a.to.x - a.from.x)
}

// Segments that share only one x aren't compared. Their neighbours are.
spec fn never_higher(a: Segment, b: Segment) -> Bool {
  left = max(a.from.x, b.from.x)
  right = min(a.to.x, b.to.x)
  left >= right or every x in left..=right { not is_higher(a, b, x) }
}

// A vertical step may double back, or end its line. Then no other segment shows how far it goes.
type Side = above | below

// Whether a vertex is clear of all that a segment has at its x, on the given side.
spec fn is_clear(vertex: Vertex, side: Side, from: Vertex, to: Vertex) -> Bool {
  sign = if side == :above { 1 } else { -1 }
  if vertex.x < from.x or vertex.x > to.x { return true }
  if from.x == to.x {
    return sign * vertex.y > sign * from.y and sign * vertex.y > sign * to.y
  }

  sign * vertex.y * (to.x - from.x)
    > sign * (from.y * (to.x - vertex.x) + to.y * (vertex.x - from.x))
}

// A line that ends against a step only touches it, so its two ends are left out.
spec fn lies_beyond(vertex: Vertex, side: Side, line: Outline) -> Bool {
  line.vertices[0].x < vertex.x < line.vertices[line.vertices.size - 1].x
    and every i in 0..line.vertices.size - 1 {
      is_clear(vertex, side, line.vertices[i], line.vertices[i + 1])
    }
}

// At no millimetre across the section is `lower` above `upper`, and no step goes through the other
// line.
pub spec fn stays_below(lower: Outline, upper: Outline) -> Bool {
  (every i in 0..lower.vertices.size - 1 {
    every j in 0..upper.vertices.size - 1 {
      never_higher(
        Segment { from: lower.vertices[i], to: lower.vertices[i + 1] },
        Segment { from: upper.vertices[j], to: upper.vertices[j + 1] },
      )
    }
  })
    and (every vertex in lower.vertices { not lies_beyond(vertex, :above, upper) })
    and (every vertex in upper.vertices { not lies_beyond(vertex, :below, lower) })
}

proof fn line_stays_negative(offset: Int, slope: Int, left: Int, right: Int, x: Int) {
  require left <= x <= right, offset + slope * left <= 0, offset + slope * right <= 0
  claim offset + slope * x <= 0
}

// The gap between two segments is linear in x, so it's greatest at an end of any range.
proof fn ends_decide(a: Segment, b: Segment, left: Int, right: Int, x: Int) {
  require left <= x <= right, not is_higher(a, b, left), not is_higher(a, b, right)
  claim not is_higher(a, b, x)

  offset = (a.from.y * a.to.x - a.to.y * a.from.x) * (b.to.x - b.from.x)
    - (b.from.y * b.to.x - b.to.y * b.from.x) * (a.to.x - a.from.x)
  slope = (a.to.y - a.from.y) * (b.to.x - b.from.x) - (b.to.y - b.from.y) * (a.to.x - a.from.x)
  line_stays_negative(offset, slope, left, right, x)
}

fn Segment.find_rise_above(self, other: Segment) -> Millimetres? {
  claim (result is none) == never_higher(self, other)

  left = max(@from.x, other.from.x)
  right = min(@to.x, other.to.x)
  if left >= right { return none }
  if @is_above(other, left) { return left }
  if @is_above(other, right) { return right }

  prove every x in left..=right { not is_higher(self, other, x) } by {
    ends_decide(self, other, left, right, x)
  }

  none
}

fn Segment.reaches(self, vertex: Vertex, side: Side) -> Bool {
  claim result == not is_clear(vertex, side, @from, @to)

  if vertex.x < @from.x or vertex.x > @to.x { return false }
  match side {
    :above if @width() == 0 => vertex.y <= max(@from.y, @to.y)
    :below if @width() == 0 => vertex.y >= min(@from.y, @to.y)
    :above => vertex.y * @width() <= @scaled_height(vertex.x)
    :below => vertex.y * @width() >= @scaled_height(vertex.x)
  }
}

fn Outline.has_beyond(self, vertex: Vertex, side: Side) -> Bool {
  claim result == lies_beyond(vertex, side, self)

  for i in 0..@vertices.size - 1 {
    if @segment(i).reaches(vertex, side) { return false }
  }

  @left() < vertex.x < @right()
}

// Returns an x at which this line is above the other. Touching it doesn't count.
pub fn Outline.find_rise_above(self, other: Outline) -> Millimetres? {
  claim (result is none) == stays_below(self, other)

  for i in 0..@vertices.size - 1 {
    for j in 0..other.vertices.size - 1 {
      if @segment(i).find_rise_above(other.segment(j)) is some(x) { return x }
    }
  }

  for vertex in @vertices {
    if other.has_beyond(vertex, :above) { return vertex.x }
  }

  for vertex in other.vertices {
    if @has_beyond(vertex, :below) { return vertex.x }
  }

  none
}
