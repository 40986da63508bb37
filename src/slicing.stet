// Cuts the soil above an arc into vertical slices.
import ./arc { Arc, slack }
import ./bishop { Push, Slice }
import ./outline { Outline }
import ./pond
import ./section { Section }

pub const water_weight = 9.81  // kN/m3

// Two cuts that are closer than this many metres along the arc count as one. Where the arc is
// steep, a whole layer can lie within that much of x.
pub const thinnest = 0.0005

// A slice is weighed at its middle, which won't do if a boundary climbs through it. So this returns
// each end of a segment over the arc that's steeper than 1 in 4, and where it meets the ground.
fn steep_parts(boundary: Outline, ground: Outline, arc: Arc) -> List<F64> {
  var places = List<F64>()
  for i in boundary.segment_at(arc.left.x)..=boundary.segment_at(arc.right.x) {
    (from, to) = (boundary.point(i), boundary.point(i + 1))
    if 4.0 * (to.y - from.y).abs() > to.x - from.x {
      places.extend([from.x, to.x])
      places.append(ground.crossings(from, to))
    }
  }

  places
}

// The places where a slice has to end, so that each has a straight top, one soil under it, no steep
// boundary in part of it, and an even load. The first and last are the arc's ends.
fn breaks(section: Section, arc: Arc) -> List<F64> {
  ground = section.ground.outline
  var places = List<F64>()
  for i in ground.segment_at(arc.left.x)..=ground.segment_at(arc.right.x) {
    places.push(ground.point(i).x)
  }

  for boundary in section.boundaries() {
    places.append(arc.crossings(boundary))
    places.append(steep_parts(boundary, ground, arc))
  }

  for load in section.loads { places.extend([load.span.low, load.span.high]) }
  places.retain(x => arc.left.x < x < arc.right.x)
  places.sort_by(x => x)

  var kept: List<F64> = [arc.left.x], last = arc.point_at(arc.left.x)
  end = arc.point_at(arc.right.x)
  for x in places {
    point = arc.point_at(x)
    if point.distance_to(last) > thinnest and point.distance_to(end) > thinnest {
      kept.push(x)
      last = point
    }
  }

  kept.push(arc.right.x)
  kept
}

// A column of soil's weight in kPa, and that times the depth of its centre of gravity.
data Column { weight: F64, moment: F64 }

fn column(section: Section, x: F64, surface: F64, bottom: F64, water_level: F64) -> Column {
  var weight = 0.0, moment = 0.0, top = surface
  for layer in section.strata.layers {
    if top <= bottom { break }
    floor = max(layer.base.height_at(x), bottom)
    if floor >= top { continue }  // The layer has been dug away here, or has pinched out.
    wet_top = water_level.clamp(floor, top)
    dry = (top - wet_top) * layer.soil.weight
    wet = (wet_top - floor) * layer.soil.saturated_weight
    weight += dry + wet
    moment += dry * (surface - (top + wet_top) / 2.0) + wet * (surface - (wet_top + floor) / 2.0)
    top = floor
  }

  Column { weight, moment }
}

// A point that's on a boundary belongs to the layer above it.
fn layer_at(section: Section, x: F64, y: F64) -> Size {
  layers = section.strata.layers
  upper = layers[..layers.size - 1]
  upper.find_where(layer => layer.base.height_at(x) <= y + slack) else upper.size
}

// `frictions` has the tangent of each layer's angle, which is slow to work out for every slice.
fn slice(section: Section, frictions: [F64], arc: Arc, left: F64, right: F64, angle: F64) -> Slice {
  x = (left + right) / 2.0
  surface = section.ground.outline.height_at(x)

  // They can differ by rounding where the arc meets a corner.
  bottom = min(arc.height_at(x), surface)
  water_table = section.water?.height_at(x) else bottom
  water_level = if section.is_ponded { water_table } else { min(water_table, surface) }
  layer = layer_at(section, x, bottom)
  soil = section.strata.layers[layer].soil
  Column { weight, moment } = column(section, x, surface, bottom, water_level)
  quake = if section.quake is some(share) {
    Push {
      force: share * (right - left) * weight,
      drive: share * (right - left) * (weight * (arc.centre.y - surface) + moment) / arc.radius,
    }
  } else {
    Push {}
  }

  Slice {
    x,
    width: right - left,
    height: surface - bottom,
    layer,
    sin_alpha: -angle.sin(),
    cos_alpha: angle.cos(),
    weight: (right - left) * weight,
    load: section.loads.sum(load => {
      load.pressure * max(min(right, load.span.high) - max(left, load.span.low), 0.0)
    }),
    pore_pressure: water_weight * max(water_level - bottom, 0.0),
    cohesion: soil.cohesion,
    tan_friction: frictions[layer],
    quake,
  }
}

// Returns the slices from left to right, with their angles and forces set for a slide to the right.
// The arc has to lie between the ground and the firm base.
//
// The slices span equal angles and not equal widths, which keeps a steep end accurate.
pub fn cut(section: Section, arc: Arc) -> List<Slice> {
  places = breaks(section, arc)
  angles = places.map(x => arc.angle_at(x))
  whole = angles[angles.size - 1] - angles[0]
  frictions = section.strata.layers.map(layer => layer.soil.friction.to_radians().tan())

  var slices = List<Slice>()
  slices.reserve(section.settings.slices + places.size)
  for i in 1..places.size {
    sweep = angles[i] - angles[i - 1]
    count = (sweep / whole * F64(section.settings.slices)).ceil().to_int(1)
      else panic("the breaks are in order and apart")
    step = sweep / F64(count)
    var left = places[i - 1]
    for n in 1..=count {
      angle = angles[i - 1] + step * F64(n)
      right = if n == count { places[i] } else { arc.x_at(angle) }
      slices.push(slice(section, frictions, arc, left, right, angle - step / 2.0))
      left = right
    }
  }

  if section.standing_water() is some(water) {
    pond.press(edit slices, arc, section.ground.outline, water)
  }

  // A mass whose centre of gravity is above the circle's centre is turned by a push the other way.
  if section.quake is not none and slices.sum(each => each.quake.drive) < 0.0 {
    for edit each in slices { each.quake = each.quake.reversed() }
  }

  slices
}
