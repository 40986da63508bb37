// Lines across the section: the ground, the base of each layer and the water table.
//
// Their points are whole millimetres, so whether two lines cross or only touch is decided exactly.

pub const max_metres = 1_000_000

// The range keeps the products in `Segment.is_above` exact.
pub type Millimetres = Int where -max_metres * 1000 <= it <= max_metres * 1000

// Rounds to the nearest millimetre. Returns none if the length is out of range.
pub fn millimetres(length: F64) -> Millimetres? {
  Millimetres.of(try (length * 1000.0).round().to_int())
}

pub fn metres(length: Millimetres) -> F64 { F64(length) / 1000.0 }

pub data Vertex { x: Millimetres, y: Millimetres }

// A line that runs from left to right. Two vertices with the same x make a vertical step.
pub type Outline { pub readonly vertices: List<Vertex> }
  claim @vertices.size >= 2

pub type Flaw = has_no_width | runs_backward

pub fn Outline.new(take vertices: List<Vertex>) -> Outline {
  for i in 1..vertices.size {
    if vertices[i].x < vertices[i - 1].x { fail Flaw.runs_backward }
  }

  if vertices.size < 2 or vertices[0].x == vertices[vertices.size - 1].x { fail Flaw.has_no_width }
  Outline { vertices }
}

pub fn Outline.left(self) -> Millimetres { @vertices[0].x }
pub fn Outline.right(self) -> Millimetres { @vertices[@vertices.size - 1].x }

pub fn Outline.spans(self, other: Outline) -> Bool {
  @left() <= other.left() and other.right() <= @right()
}

data Segment { from: Vertex, to: Vertex }

fn Outline.segment(self, index: Int) -> Segment {
  Segment { from: @vertices[index], to: @vertices[index + 1] }
}

fn Segment.width(self) -> i128 { i128(@to.x) - @from.x }

// The height at x is a fraction. This is its numerator, and `width` is its denominator.
fn Segment.scaled_height(self, x: Millimetres) -> i128 {
  @from.y * @width() + (i128(@to.y) - @from.y) * (i128(x) - @from.x)
}

fn Segment.is_above(self, other: Segment, x: Millimetres) -> Bool {
  @scaled_height(x) * other.width() > other.scaled_height(x) * @width()
}

// Both are straight, so if one is ever above the other, it's above at an end of their overlap.
fn Segment.find_rise_above(self, other: Segment) -> Millimetres? {
  left = max(@from.x, other.from.x)
  right = min(@to.x, other.to.x)
  if left >= right { return none }
  if @is_above(other, left) { left } else if @is_above(other, right) { right } else { none }
}

// Returns an x at which this line is above the other. Touching it doesn't count.
pub fn Outline.find_rise_above(self, other: Outline) -> Millimetres? {
  for i in 0..@vertices.size - 1 {
    for j in 0..other.vertices.size - 1 {
      if @segment(i).find_rise_above(other.segment(j)) is some(x) { return x }
    }
  }

  none
}
