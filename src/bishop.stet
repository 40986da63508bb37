// Bishop's simplified method, for one metre of the slope's length.
//
// The factor F is the root of  F = sum(strength / m_alpha) / sum(driving),  where
// m_alpha = cos(alpha) + sin(alpha) tan(phi) / F.

pub type Factor = F64 where 0.0 <= it <= F64.max_value()

// A force in kN. It's positive downward, or in the direction of the slide.
pub data Push {
  force: F64 = 0.0,
  drive: F64 = 0.0,  // its moment about the circle's centre, over the radius
}

pub fn Push.plus(self, other: Push) -> Push {
  Push { force: @force + other.force, drive: @drive + other.drive }
}

pub fn Push.reversed(self) -> Push { Push { force: -@force, drive: -@drive } }

pub data Slice {
  x: F64,       // the middle, in m
  width: F64,   // m
  height: F64,  // m, at the middle
  layer: Size,  // the layer that the base is in
  // Alpha is the base's angle. It's positive where the base falls in the direction of the slide.
  sin_alpha: F64,
  cos_alpha: F64,
  weight: F64,         // kN
  load: F64,           // kN
  pore_pressure: F64,  // kPa
  cohesion: F64,       // kPa
  tan_friction: F64,
  quake: Push = Push {},
  is_drowned: Bool = false,  // whether standing water covers all of its top
  pond: Push = Push {},      // the vertical part of the pressure from standing water
  thrust: Push = Push {},    // its horizontal part
}

// How closely the two sides of Bishop's equation have to agree, as a share of their size.
const tolerance = 1e-9

// What drives the slice when there's no earthquake.
pub fn Slice.turning(self) -> F64 { (@weight + @load) * @sin_alpha + @pond.drive + @thrust.drive }

fn Slice.effective_weight(self) -> F64 { @weight + @load + @pond.force - @pore_pressure * @width }

// The size of the slice's own turning. Under standing water that's by its buoyant weight, since the
// rest grows with the depth and cancels between the slices.
pub fn Slice.own_turning(self) -> F64 {
  ((if @is_drowned { @effective_weight() } else { @weight + @load }) * @sin_alpha).abs()
}

pub fn Slice.driving(self) -> F64 { @turning() + @quake.drive }

// Sets the slice for a slide the other way. An earthquake then pushes the other way too, so it
// drives just as much.
pub fn Slice.reverse(edit self) {
  @sin_alpha = -@sin_alpha
  @pond.drive = -@pond.drive
  @thrust = @thrust.reversed()
}

// Water that would lift a slice takes away all of its friction, but can't take any more.
fn Slice.strength(self) -> F64 {
  @cohesion * @width + max(@effective_weight(), 0.0) * @tan_friction
}

// This is F times m_alpha, which unlike m_alpha has a value when F is 0.
fn Slice.divisor(self, factor: F64) -> F64 { factor * @cos_alpha + @sin_alpha * @tan_friction }

pub fn Slice.m_alpha(self, factor: Factor) -> F64 {
  if @tan_friction == 0.0 { @cos_alpha } else { @divisor(factor) / factor }
}

pub fn Slice.resisting(self, factor: Factor) -> F64 {
  if factor == 0.0 or @strength() == 0.0 { 0.0 } else { @strength() / @m_alpha(factor) }
}

// The shear that the bases carry when their strength is divided by a factor, and how fast it falls
// as that factor rises.
data Shear { total: F64, fall: F64 }

fn shear(slices: [Slice], factor: F64) -> Shear {
  var total = 0.0, fall = 0.0
  for slice in slices {
    strength = slice.strength()
    if strength == 0.0 { continue }
    divisor = slice.divisor(factor)
    share = strength / divisor
    total += share
    fall += share * slice.cos_alpha / divisor
  }

  Shear { total, fall }
}

// Below this factor some slice's m_alpha is negative, and the equation's roots mean nothing.
fn lowest_meaningful_factor(slices: [Slice]) -> F64 {
  var lowest = 0.0
  for slice in slices {
    if slice.strength() > 0.0 {
      lowest = max(lowest, -slice.sin_alpha * slice.tan_friction / slice.cos_alpha)
    }
  }

  lowest
}

// Returns the factor, or none if the iteration hasn't converged. The slices' driving forces have to
// add up to more than 0.
//
// Above the lowest meaningful factor the shear only falls, so there's at most one root. This uses
// Newton's method on the shear's reciprocal, which is nearly straight. The textbook's repeated
// substitution crawls on steep, weak circles, and those are the ones that mustn't be lost.
pub fn solve(slices: [Slice], max_iterations: Int) -> Factor? {
  driving = slices.sum(slice => slice.driving())
  lowest = lowest_meaningful_factor(slices)

  // No division of the strength would hold this mass, however small.
  if lowest == 0.0 and shear(slices, 0.0).total <= driving { return 0.0 }

  var factor = lowest + 1.0
  for _ in 0..max_iterations {
    Shear { total, fall } = shear(slices, factor)
    if total.is_near(driving, tolerance * driving) { return Factor.of(factor) }
    newton = factor + total * (total - driving) / (driving * fall)
    next = if newton > lowest { newton } else { lowest + (factor - lowest) / 10.0 }

    // Where an m_alpha is nearly 0, the shear is too steep for any float to meet the tolerance.
    if next.is_near(factor, 1e-14 * factor) { return Factor.of(factor) }
    factor = next
  }

  none
}
