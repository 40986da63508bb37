// Bishop's method the slow and obvious way, with many thin strips. It shares no code with the
// program, and only reads a section's data.
import ./outline { Outline }
import ./section { Section }

pub fn height(line: Outline, x: F64) -> F64 {
  for i in 1..line.vertices.size {
    (a, b) = (line.vertices[i - 1], line.vertices[i])
    if a.x < b.x and x * 1000.0 <= F64(b.x) {
      return (F64(a.y) + F64(b.y - a.y) * (x * 1000.0 - F64(a.x)) / F64(b.x - a.x)) / 1000.0
    }
  }

  panic("x is on the line")
}

data Strip { alpha: F64, vertical: F64, uplift: F64, cohesion: F64, tan_phi: F64, shaking: F64 }

// The circle has its centre at (cx, cy), and is used from x = left to x = right. Returns none if it
// isn't between the ground and the firm base all the way.
pub fn factor(
  section: Section,
  cx: F64,
  cy: F64,
  radius: F64,
  left: F64,
  right: F64,
  count: Int,
) -> F64? {
  // A corner of the ground can dip below the circle between two strips.
  for corner in section.ground.outline.vertices {
    (x, y) = (F64(corner.x) / 1000.0, F64(corner.y) / 1000.0)
    if left < x < right and y < cy and (x - cx).hypot(y - cy) > radius + 1e-6 { return none }
  }

  width = (right - left) / F64(count)
  layers = section.strata.layers
  var strips = List<Strip>()
  for i in 0..count {
    x = left + width * (F64(i) + 0.5)
    y = cy - (radius * radius - (x - cx) * (x - cx)).sqrt()
    surface = height(section.ground.outline, x)
    if y > surface + 1e-5 { return none }
    soil = (try layers.first_where(layer => height(layer.base, x) <= y + 1e-5)).soil
    water = if section.water is some(table) { min(height(table, x), surface) } else { y }

    var pressure = 0.0, shaking = 0.0
    for n, layer in layers {
      top = if n == 0 { surface } else { min(surface, height(layers[n - 1].base, x)) }
      bottom = max(y, height(layer.base, x))
      for (unit_weight, low, high) in [
        (layer.soil.weight, max(bottom, water), top),
        (layer.soil.saturated_weight, bottom, min(top, water)),
      ] {
        if high <= low { continue }
        pressure += unit_weight * (high - low)
        shaking += (section.quake else 0.0) * unit_weight
          * ((cy - low).powi(2) - (cy - high).powi(2)) / 2.0
      }
    }

    for load in section.loads {
      if load.span.low <= x <= load.span.high { pressure += load.pressure }
    }

    strips.push(Strip {
      alpha: ((x - cx) / radius).asin(),
      vertical: pressure * width,
      uplift: 9.81 * max(water - y, 0.0) * width,
      cohesion: soil.cohesion * width,
      tan_phi: soil.friction.to_radians().tan(),
      shaking: shaking * width / radius,
    })
  }

  turning = strips.sum(strip => strip.vertical * strip.alpha.sin())
  shaking = strips.sum(strip => strip.shaking).abs()
  if shaking > 0.0
      and turning.abs() < 1e-3 * strips.sum(strip => (strip.vertical * strip.alpha.sin()).abs()) {
    return min(iterate(strips, turning + shaking), iterate(strips, turning - shaking))
  }

  iterate(strips, turning + turning.sign() * shaking)
}

fn iterate(strips: [Strip], driving: F64) -> F64 {
  var guess = 10.0
  for _ in 0..40 {
    guess = strips.sum(strip => {
      m_alpha = strip.alpha.cos() + driving.sign() * strip.alpha.sin() * strip.tan_phi / guess
      (strip.cohesion + (strip.vertical - strip.uplift) * strip.tan_phi) / m_alpha
    }) / driving.abs()
  }

  guess
}
