// Tries one circle.
import ./arc { Arc, Bend, slack }
import ./bishop { Factor, Slice }
import ./outline { Point }
import ./pair { Pair }
import ./section { Section }
import ./slicing

// A circle, by its two ends and how deeply it hangs between them.
pub data Trial { pair: Pair, bend: Bend }

// Why a circle isn't a way for the ground to slide.
pub table Invalid | description: Str {
  leaves_ground   | "leave the ground"
  cuts_firm_base  | "cut the firm base"
  too_thin        | "are too thin"
  balanced        | "have nothing to drive them"
  too_small       | "are too small"
}

pub type Direction = left | right

// A circle that has been solved.
pub data Slip { trial: Trial, arc: Arc, direction: Direction, slices: List<Slice>, factor: Factor }

pub type Outcome = solved(Slip) | invalid(Invalid) | unconverged

// A circle's ends have to be this many metres apart in x.
pub const narrowest = 0.01

// Only a near-vertical sliver has a larger radius, and rounding would put its slices out of order.
pub const largest_radius = 1e9

// The share of the slices' pushes that's left over when they cancel, because slices are finite.
const balance_tolerance = 1e-3

// Returns the points at a circle's two ends, or none if there's no room for an arc between them.
pub fn ends(section: Section, pair: Pair) -> (Point, Point)? {
  (from, to) = (section.ground.point_at(pair.left), section.ground.point_at(pair.right))
  if to.x - from.x < narrowest { none } else { (from, to) }
}

// The ground is straight between its vertices, so only a vertex can dip below the arc.
fn leaves_ground(section: Section, trial: Trial, arc: Arc) -> Bool {
  ground = section.ground
  (first, beyond) = ground.vertices_between(trial.pair.left, trial.pair.right)
  for i in first..beyond {
    if arc.passes_above(ground.outline.point(i)) { return true }
  }

  false
}

fn is_large_enough(section: Section, arc: Arc) -> Bool {
  least = section.settings.min_area else return true
  arc.area_below(section.ground.outline) >= least
}

pub spec fn has_enough_soil(section: Section, arc: Arc) -> Bool {
  if section.settings.min_area is some(least) { arc.area_below(section.ground.outline) >= least }
}

// Whether a circle is too narrow, flat, thin or small for the search, or cuts the firm base.
pub spec fn breaks_a_limit(section: Section, trial: Trial) -> Bool {
  (from, to) = (section.ground.point_at(trial.pair.left), section.ground.point_at(trial.pair.right))
  if to.x - from.x < 0.01 or not (from.x < to.x) { return true }
  arc = Arc(from, to, trial.bend)
  arc.radius > 1e9
    or arc.depth_below(section.ground.outline) < section.settings.min_depth - 1e-6
    or arc.depth_below(section.firm_base()) > 1e-6
    or not has_enough_soil(section, arc)
}

pub fn analyse(section: Section, trial: Trial) -> Outcome {
  // A circle that breaks a limit is invalid. One that doesn't can only be invalid if it leaves the
  // ground or nothing drives it.
  claim if breaks_a_limit(section, trial) { result is :invalid(_) }
  claim if result is :invalid(reason) {
    reason is :leaves_ground | :balanced or breaks_a_limit(section, trial)
  }

  // A circle is only called too small if it is, and one that is can't be solved or called undriven.
  claim if result is :solved(slip) { has_enough_soil(section, slip.arc) }
  claim if result is :invalid(:too_small | :balanced) {
    ends(section, trial.pair) is some((from, to))
      and has_enough_soil(section, Arc(from, to, trial.bend)) == (result is :invalid(:balanced))
  }

  // A solved circle is the one that was asked for, and its factor is the solver's for its slices.
  claim if result is :solved(slip) {
    identical(slip.trial, trial)
      and ends(section, trial.pair) is some((from, to))
      and identical(slip.arc, Arc(from, to, trial.bend))
      and bishop.solve(slip.slices, section.settings.iterations) == slip.factor
  }

  (left, right) = ends(section, trial.pair) else return :invalid(:too_thin)
  arc = Arc(left, right, trial.bend)
  if arc.radius > largest_radius { return :invalid(:too_thin) }
  if leaves_ground(section, trial, arc) { return :invalid(:leaves_ground) }
  if arc.depth_below(section.firm_base()) > slack { return :invalid(:cuts_firm_base) }
  if arc.depth_below(section.ground.outline) < section.settings.min_depth - slack {
    return :invalid(:too_thin)
  }

  if not is_large_enough(section, arc) { return :invalid(:too_small) }

  slices = slicing.cut(section, arc)
  turning = slices.sum(slice => slice.turning())
  shaking = slices.sum(slice => slice.quake.drive)
  noise = balance_tolerance * slices.sum(slice => slice.own_turning())
  if turning.abs() + shaking <= noise { return :invalid(:balanced) }

  // With no turning of its own, the mass goes whichever way the earthquake pushes it.
  if turning.abs() <= noise and shaking - turning.abs() > noise {
    return weaker(
      slide(section, trial, arc, slices, :right),
      slide(section, trial, arc, slices, :left),
    )
  }

  slide(section, trial, arc, slices, if turning > 0.0 { :right } else { :left })
}

// The slices have to be set for a slide to the right.
fn slide(
  section: Section,
  trial: Trial,
  arc: Arc,
  take slices: List<Slice>,
  direction: Direction,
) -> Outcome {
  if direction == :left {
    for edit slice in slices { slice.reverse() }
  }

  factor = bishop.solve(slices, section.settings.iterations) else return :unconverged
  :solved(Slip { trial, arc, direction, slices, factor })
}

// A slide that didn't converge may be the weaker one.
fn weaker(take first: Outcome, take second: Outcome) -> Outcome {
  if first is not :solved(one) or second is not :solved(other) { return :unconverged }
  if other.factor < one.factor { second } else { first }
}
