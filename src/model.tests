// Bishop's method the slow and obvious way, with many thin strips. It shares no code with the
// program, and only reads a section's data.
import ./outline { Outline }
import ./section { Section }

pub fn height(line: Outline, x: F64) -> F64 {
  for i in 1..line.vertices.size {
    (a, b) = (line.vertices[i - 1], line.vertices[i])
    if a.x < b.x and x * 1000.0 <= F64(b.x) {
      return (F64(a.y) + F64(b.y - a.y) * (x * 1000.0 - F64(a.x)) / F64(b.x - a.x)) / 1000.0
    }
  }

  panic("x is on the line")
}

// The area of the soil above a circle, from x = left to x = right. No strip has a corner in it.
pub fn area(section: Section, cx: F64, cy: F64, radius: F64, left: F64, right: F64) -> F64 {
  ground = section.ground.outline
  var edges = List.filled_by(4001, i => left + (right - left) * F64(i) / 4000.0)
  edges.append(ground.vertices.map(corner => F64(corner.x) / 1000.0).filter(x => left < x < right))
  edges.sort_by(x => x)

  var total = 0.0
  for i in 1..edges.size {
    (x, width) = ((edges[i - 1] + edges[i]) / 2.0, edges[i] - edges[i - 1])
    if width < 1e-9 { continue }
    total += width * (height(ground, x) - cy + (radius * radius - (x - cx) * (x - cx)).sqrt())
  }

  total
}

data Strip {
  alpha: F64,
  vertical: F64,
  net: F64,
  uplift: F64,
  cohesion: F64,
  tan_phi: F64,
  shaking: F64,
}

// The clockwise moment of the horizontal pressure from standing water. It goes along the ground
// from strip to strip, and up or down each face in small steps, with the water on the lower side.
fn thrust_moment(section: Section, cx: F64, cy: F64, radius: F64, edges: [F64]) -> F64 {
  table = section.water else return 0.0
  if not section.is_ponded { return 0.0 }
  ends = [edges[0], edges[edges.size - 1]].map(
    x => (x, cy - (radius * radius - (x - cx) * (x - cx)).sqrt())
  )
  sides = edges.flat_map(x => [x - 1e-9, x + 1e-9])
  tops = sides[1..sides.size - 1].map(x => (x, height(section.ground.outline, x)))
  path = [ends[0]] + tops + [ends[1]]

  var moment = 0.0
  for i in 1..path.size {
    ((x0, y0), (x1, y1)) = (path[i - 1], path[i])
    level = height(table, (x0 + x1) / 2.0 - (y1 - y0).sign() * 1e-7)
    steps = if (y1 - y0).abs() > 0.1 { 1000 } else { 1 }
    for step in 0..steps {
      y = y0 + (y1 - y0) * (F64(step) + 0.5) / F64(steps)
      moment += 9.81 * max(level - y, 0.0) * (y1 - y0) / F64(steps) * (y - cy)
    }
  }

  moment
}

// The circle has its centre at (cx, cy), and is used from x = left to x = right. Returns none if it
// isn't between the ground and the firm base all the way.
pub fn factor(
  section: Section,
  cx: F64,
  cy: F64,
  radius: F64,
  left: F64,
  right: F64,
  count: Int,
) -> F64? {
  // A corner of the ground can dip below the circle between two strips.
  for corner in section.ground.outline.vertices {
    (x, y) = (F64(corner.x) / 1000.0, F64(corner.y) / 1000.0)
    if left < x < right and y < cy and (x - cx).hypot(y - cy) > radius + 1e-6 { return none }
  }

  // Even a thin strip would be far out if deep standing water stepped inside it.
  var edges = List.filled_by(count + 1, i => left + (right - left) * F64(i) / F64(count))
  if section.is_ponded and section.water is some(table) {
    corners = table.vertices + section.ground.outline.vertices
    edges.append(corners.map(corner => F64(corner.x) / 1000.0).filter(x => left < x < right))
    edges.sort_by(x => x)
    edges.dedup()
  }

  layers = section.strata.layers
  var strips = List<Strip>()
  for i in 1..edges.size {
    (x, width) = ((edges[i - 1] + edges[i]) / 2.0, edges[i] - edges[i - 1])
    y = cy - (radius * radius - (x - cx) * (x - cx)).sqrt()
    surface = height(section.ground.outline, x)
    if y > surface + 1e-5 { return none }
    soil = (try layers.first_where(layer => height(layer.base, x) <= y + 1e-5)).soil
    level = if section.water is some(table) { height(table, x) } else { y }
    water = if section.is_ponded { level } else { min(level, surface) }

    var pressure = 0.0, shaking = 0.0
    for n, layer in layers {
      top = if n == 0 { surface } else { min(surface, height(layers[n - 1].base, x)) }
      bottom = max(y, height(layer.base, x))
      for (unit_weight, low, high) in [
        (layer.soil.weight, max(bottom, water), top),
        (layer.soil.saturated_weight, bottom, min(top, water)),
      ] {
        if high <= low { continue }
        pressure += unit_weight * (high - low)
        shaking += (section.quake else 0.0) * unit_weight
          * ((cy - low).powi(2) - (cy - high).powi(2)) / 2.0
      }
    }

    pressure += 9.81 * max(water - surface, 0.0)
    for load in section.loads {
      if load.span.low <= x <= load.span.high { pressure += load.pressure }
    }

    strips.push(Strip {
      alpha: ((x - cx) / radius).asin(),
      vertical: pressure * width,
      net: (pressure - if water > surface { 9.81 * (water - y) } else { 0.0 }) * width,
      uplift: 9.81 * max(water - y, 0.0) * width,
      cohesion: soil.cohesion * width,
      tan_phi: soil.friction.to_radians().tan(),
      shaking: shaking * width / radius,
    })
  }

  turning = strips.sum(strip => strip.vertical * strip.alpha.sin())
    + thrust_moment(section, cx, cy, radius, edges) / radius
  shaking = strips.sum(strip => strip.shaking).abs()
  if shaking > 0.0
      and turning.abs() < 1e-3 * strips.sum(strip => (strip.net * strip.alpha.sin()).abs()) {
    return min(root(strips, turning + shaking), root(strips, turning - shaking))
  }

  root(strips, turning + turning.sign() * shaking)
}

// Finds the root by halving, above the factor at which some strip's m-alpha would be 0.
fn root(strips: [Strip], driving: F64) -> F64 {
  tilts = strips.map(strip => driving.sign() * strip.alpha.tan() * strip.tan_phi)
  strengths = strips.map(strip => {
    (strip.cohesion + (strip.vertical - strip.uplift) * strip.tan_phi) / strip.alpha.cos()
  })

  var low = max(-(tilts.min() else 0.0), 1e-9), high = 1e18
  for _ in 0..40 {
    guess = (low * high).sqrt()
    var resisting = 0.0
    for i, strength in strengths { resisting += strength / (1.0 + tilts[i] / guess) }
    if resisting / driving.abs() > guess { low = guess } else { high = guess }
  }

  high
}
