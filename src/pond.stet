// Water that stands on a sliding mass, and presses at right angles on its surface.
//
// An even pressure doesn't turn the mass, since both of its ends are on the circle. In deep water
// the slices' parts of the drive are huge and nearly cancel, so they're worked out exactly, along
// one unbroken path from the arc's left end to its right.
import ./arc { Arc }
import ./bishop { Push, Slice }
import ./outline { Outline, Point }
import ./slicing { thinnest, water_weight }

// A straight part of the surface, with the soil on its right, and the water's depth at each end.
data Stretch { from: Point, to: Point, from_depth: F64, to_depth: F64 }

fn Stretch.wet_part(self) -> Stretch? {
  if @from_depth <= 0.0 and @to_depth <= 0.0 { return none }
  if @from_depth >= 0.0 and @to_depth >= 0.0 { return self }
  shore = @from.toward(@to, @from_depth / (@from_depth - @to_depth))
  if @from_depth < 0.0 {
    Stretch { ..self, from: shore, from_depth: 0.0 }
  } else {
    Stretch { ..self, to: shore, to_depth: 0.0 }
  }
}

// The force from the water on a span along one axis, and its moment about the centre. The span's
// length isn't measured from the centre, which can be so far off that it would lose precision.
fn Stretch.force(self, from: F64, to: F64, centre: F64, radius: F64) -> Push {
  force = water_weight * (@from_depth + @to_depth) / 2.0 * (to - from)
  skew = water_weight * (@to_depth - @from_depth) * (to - from) * (to - from) / 12.0
  arm = ((centre - from) + (centre - to)) / 2.0
  Push { force, drive: (force * arm - skew) / radius }
}

fn Stretch.weight(self, arc: Arc) -> Push { @force(@from.x, @to.x, arc.centre.x, arc.radius) }

fn Stretch.thrust(self, arc: Arc) -> Push { @force(@from.y, @to.y, arc.centre.y, arc.radius) }

fn bear(edit slice: Slice, arc: Arc, stretch: Stretch) {
  wet = stretch.wet_part() else return
  slice.pond = slice.pond.plus(wet.weight(arc))
  slice.thrust = slice.thrust.plus(wet.thrust(arc))
}

// The water table may step at a vertical face too. It's the water on the open side that presses.
fn face(water: Outline, from: Point, to: Point) -> Stretch {
  level = water.height_at(if to.y > from.y { from.x - thinnest } else { from.x + thinnest })
  Stretch { from, to, from_depth: level - from.y, to_depth: level - to.y }
}

// A slice may end just beyond a vertical step, so this looks a little way inside it.
fn top(ground: Outline, water: Outline, left: F64, right: F64) -> Stretch {
  inset = min(thinnest, (right - left) / 2.0)
  from = Point { x: left, y: ground.height_at(left + inset) }
  to = Point { x: right, y: ground.height_at(right - inset) }
  Stretch {
    from,
    to,
    from_depth: water.height_at(left + inset) - from.y,
    to_depth: water.height_at(right - inset) - to.y,
  }
}

// A slice's soil drives it by weight times sin(alpha), which only comes close to the true moment.
// Returns what that leaves out, for the water in a drowned slice. Without this the water within and
// the water above wouldn't quite balance, which matters in a soil that nearly floats.
fn shortfall(slice: Slice, arc: Arc, surface: Stretch) -> F64 {
  (left, right) = (arc.point_at(surface.from.x), arc.point_at(surface.to.x))
  (near, far) = (surface.from.y - left.y, surface.to.y - right.y)
  above_chord = slice.width
    * ((near + far) / 2.0 * (arc.centre.x - slice.x) - (far - near) * slice.width / 12.0)
  below_chord = left.distance_to(right).powi(3) / 12.0 * slice.sin_alpha
  water_weight
    * ((above_chord + below_chord) / arc.radius - slice.width * slice.height * slice.sin_alpha)
}

// Adds the water's forces to the slices, which have to be set for a slide to the right.
pub fn press(edit slices: [Slice], arc: Arc, ground: Outline, water: Outline) {
  var corner = arc.left
  last = slices.size - 1
  for i in 0..=last {
    right = if i == last { arc.right.x } else { corner.x + slices[i].width }
    surface = top(ground, water, corner.x, right)

    // A face belongs to the higher of the slices on its two sides.
    higher = if i == 0 or surface.from.y > corner.y { i } else { i - 1 }
    bear(edit slices[higher], arc, face(water, corner, surface.from))
    bear(edit slices[i], arc, surface)
    if surface.from_depth >= 0.0 and surface.to_depth >= 0.0 {
      slices[i].is_drowned = true
      slices[i].pond.drive += shortfall(slices[i], arc, surface)
    }

    corner = surface.to
  }

  bear(edit slices[last], arc, face(water, corner, arc.right))

  // Rounding leaves the ends not quite on the circle, which deep water would make much of. An even
  // pressure along the chord has no moment but for that error, so it cancels it.
  depth = max(water.height_at(arc.right.x) - arc.right.y, 0.0)
  chord = Stretch { from: arc.right, to: arc.left, from_depth: depth, to_depth: depth }
  slices[last].pond.drive += chord.weight(arc).drive + chord.thrust(arc).drive
}
