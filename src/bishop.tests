// A slice 1 m wide. The angles are in degrees.
fn slice(alpha: F64, weight: F64, cohesion: F64, friction: F64, pore_pressure: F64 = 0.0) -> Slice {
  Slice {
    x: 0.0,
    width: 1.0,
    height: 1.0,
    layer: 0,
    sin_alpha: alpha.to_radians().sin(),
    cos_alpha: alpha.to_radians().cos(),
    weight,
    load: 0.0,
    pore_pressure,
    cohesion,
    tan_friction: friction.to_radians().tan(),
  }
}

fn factor_of(slices: [Slice]) -> F64 { solve(slices, 100) else panic("it converges") }

test "a dry block on a ramp has the factor tan(phi) / tan(alpha)" {
  alpha = each(1.0, 30.0, 60.0, 89.0)
  expected = 35.0.to_radians().tan() / alpha.to_radians().tan()
  expect factor_of([slice(alpha, 100.0, 0.0, 35.0)]).is_near(expected, expected * 1e-5)
}

test "without friction the factor is cohesion times length over the driving force" {
  expect factor_of([slice(60.0, 100.0, 20.0, 0.0)]).is_near(20.0 * 2.0 / 86.60254, 1e-6)
}

test "a mass that nothing can hold has the factor 0, and isn't lost as unconverged" {
  expect factor_of([slice(30.0, 100.0, 0.0, 0.0)]) == 0.0
  expect factor_of([slice(60.0, 100.0, 0.0, 30.0, pore_pressure: 50.0)]) == 0.0
}

test "uplift doesn't turn friction into a push" {
  lifted = slice(30.0, 5.0, 10.0, 30.0, pore_pressure: 50.0)
  balanced = slice(30.0, 5.0, 10.0, 30.0, pore_pressure: 5.0)
  expect factor_of([lifted]) == factor_of([balanced])
}

test "too few iterations give no factor" {
  expect solve([slice(50.0, 100.0, 5.0, 30.0), slice(-10.0, 50.0, 5.0, 30.0)], 2) is none
}

type Alpha = Int where -85 <= it <= 85
type Friction = Int where 0 <= it <= 60
data Drawn { alpha: Alpha, weight: u8, cohesion: u8, friction: Friction, pore_pressure: u8 }

test "the factor satisfies Bishop's equation as the textbook writes it" (others: List<Drawn>) {
  drawn = others + [Drawn { alpha: 45, weight: 255, cohesion: 1, friction: 0, pore_pressure: 0 }]
  slices = drawn.map(d => {
    slice(F64(d.alpha), F64(d.weight), F64(d.cohesion), F64(d.friction), F64(d.pore_pressure))
  })

  driving = drawn.sum(d => F64(d.weight) * F64(d.alpha).to_radians().sin())
  if driving < 0.001 { return }

  factor = factor_of(slices)
  var resisting = 0.0
  for d in drawn {
    (alpha, tan_phi) = (F64(d.alpha).to_radians(), F64(d.friction).to_radians().tan())
    strength = F64(d.cohesion) + max(F64(d.weight) - F64(d.pore_pressure), 0.0) * tan_phi
    if strength == 0.0 { continue }
    m_alpha = alpha.cos() * (1.0 + alpha.tan() * tan_phi / factor)
    expect m_alpha > 0.0
    resisting += strength / m_alpha
  }

  expect factor.is_near(resisting / driving, factor * 1e-7)
  expect slices.sum(each => each.resisting(factor)).is_near(resisting, resisting * 1e-7)
}

test "a root is found even where a light slice's m_alpha is almost 0" {
  toe = slice(-45.0, each(1e-6, 1e-12, 1e-20), 0.0, 45.0)
  expect factor_of([slice(45.0, 100.0, 1.0, 0.0), toe]).is_near(1.0, 1e-6)
}
