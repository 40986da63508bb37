// Tells when a circle is at the edge of the search, where a weaker one may lie just outside.
import ./arc { Arc, deepest, flattest }
import ./outline { Point, metres }
import ./section { Section, Span }
import ./trial { Slip, Trial, analyse, breaks_a_limit, largest_radius, narrowest }

pub table Edge    | description: Str {
  ground_left     | "it reaches the left end of the ground. Describe more ground there."
  ground_right    | "it reaches the right end of the ground. Describe more ground there."
  left_end_range  | "its left end is at a limit of left-end. Widen that range."
  right_end_range | "its right end is at a limit of right-end. Widen that range."
  firm_base       | "it touches the last layer's base. If that isn't rock, describe what's below."
  min_depth       | "it's as thin as min-depth allows. A thinner slip may be weaker."
  min_area        | "it's as small as min-area allows. A smaller slip may be weaker."
  narrowest_arc   | "it's as narrow as a circle may be. A thinner sliver may be weaker."
  flattest_arc    | "it's the flattest arc that's tried. A plane slide may be weaker."
  deepest_arc     | "it's vertical at its upper end. An overhanging circle may be weaker."
}

const length_margin = 0.01  // metres
const bend_margin = 0.001

// This goes by x, since the foot of a vertical step is far along the ground from its top.
fn is_at_limit(span: Span?, end: Point) -> Bool {
  limits = span else return false
  end.x <= limits.low + length_margin or end.x >= limits.high - length_margin
}

fn Edge.is_reached(self, section: Section, slip: Slip) -> Bool {
  (trial, settings, ground) = (slip.trial, section.settings, section.ground.outline)
  match self {
    :ground_left => slip.arc.left.x <= metres(ground.left()) + length_margin
    :ground_right => slip.arc.right.x >= metres(ground.right()) - length_margin
    :left_end_range => is_at_limit(settings.left_end, slip.arc.left)
    :right_end_range => is_at_limit(settings.right_end, slip.arc.right)
    :firm_base => slip.arc.depth_below(section.firm_base()) >= -length_margin
      or slip.arc.gap_to(section.firm_base()) <= length_margin
    :min_depth => slip.arc.depth_below(ground) <= settings.min_depth + length_margin
    :min_area => settings.min_area is some(least)
      and slip.arc.area_below(ground) <= least + length_margin * slip.arc.chord()
    :narrowest_arc => slip.arc.right.x - slip.arc.left.x <= narrowest + length_margin
    :flattest_arc => trial.bend <= flattest + bend_margin or slip.arc.radius >= largest_radius / 2.0
    :deepest_arc => trial.bend >= deepest - bend_margin
  }
}

spec fn is_near_a_limit(span: Span?, x: F64) -> Bool {
  span is some(limits) and (x <= limits.low + 0.01 or x >= limits.high - 0.01)
}

// The edges as NOTES.md gives them. The numbers are written out, so that a changed limit shows.
pub spec fn is_at(edge: Edge, section: Section, slip: Slip) -> Bool {
  (trial, arc, settings) = (slip.trial, slip.arc, section.settings)
  match edge {
    :ground_left => arc.left.x <= metres(section.ground.outline.left()) + 0.01
    :ground_right => arc.right.x >= metres(section.ground.outline.right()) - 0.01
    :left_end_range => is_near_a_limit(settings.left_end, arc.left.x)
    :right_end_range => is_near_a_limit(settings.right_end, arc.right.x)
    :firm_base =>
      arc.depth_below(section.firm_base()) >= -0.01 or arc.gap_to(section.firm_base()) <= 0.01
    :min_depth => arc.depth_below(section.ground.outline) <= settings.min_depth + 0.01
    :min_area => settings.min_area is some(least)
      and arc.area_below(section.ground.outline) <= least + 0.01 * arc.chord()
    :narrowest_arc => arc.right.x - arc.left.x <= 0.02
    :flattest_arc => trial.bend <= 0.011 or arc.radius >= 5e8
    :deepest_arc => trial.bend >= 0.999
  }
}

pub fn reached(section: Section, slip: Slip) -> List<Edge> {
  claim every edge: Edge { result.has(edge) == is_at(edge, section, slip) }

  Edge.all.filter(edge => edge.is_reached(section, slip))
}

// Lengths in a section are far below this bound, which keeps their rounding small.
spec fn is_close(a: F64, b: F64) -> Bool {
  a.abs() <= 1e9 and b.abs() <= 1e9 and (a - b).abs() <= 0.009
}

spec fn is_nearly_as_large(near: F64, own: F64, chord: F64) -> Bool {
  0.01 <= chord <= 1e9 and own.abs() <= 1e18 and near >= own - 0.009 * chord
}

// No limit held back a circle that gets no warning. Take another whose width, depth and height
// above the firm base are within 9 mm of its own, whose radius is at most twice its own, and whose
// area is smaller by at most a 9 mm strip along its chord. That one isn't thrown out by any limit.
// So a limit that's added to `analyse`, and not to `Edge`, breaks this.
pub proof fn no_edge_leaves_room(section: Section, slip: Slip, near: Trial) {
  spec arc = slip.arc
  spec from = section.ground.point_at(near.pair.left)
  spec to = section.ground.point_at(near.pair.right)
  spec surface = section.ground.outline

  require every edge: Edge { not is_at(edge, section, slip) }
  require 0.01 <= section.settings.min_depth <= 1000.0
  require from.x < to.x, is_close(to.x - from.x, arc.right.x - arc.left.x)
  require 0.0 <= arc.radius, Arc(from, to, near.bend).radius <= 2.0 * arc.radius
  require is_close(Arc(from, to, near.bend).depth_below(surface), arc.depth_below(surface))
  require is_close(
    Arc(from, to, near.bend).depth_below(section.firm_base()),
    arc.depth_below(section.firm_base()),
  )

  require if section.settings.min_area is some(least) {
    0.01 <= least <= 1e6
      and is_nearly_as_large(
        Arc(from, to, near.bend).area_below(surface),
        arc.area_below(surface),
        arc.chord(),
      )
  }

  claim if analyse(section, near) is :invalid(reason) { reason is :leaves_ground | :balanced }

  prove not is_at(:narrowest_arc, section, slip), not is_at(:flattest_arc, section, slip)
  prove not is_at(:min_depth, section, slip), not is_at(:firm_base, section, slip)
  spec other = Arc(from, to, near.bend)
  margin_covers(to.x - from.x, arc.right.x - arc.left.x, 0.01)
  margin_covers(other.depth_below(surface), arc.depth_below(surface), section.settings.min_depth)
  margin_covers(other.depth_below(section.firm_base()), arc.depth_below(section.firm_base()), 0.0)
  prove not is_at(:min_area, section, slip)
  if section.settings.min_area is some(least) {
    strip_covers(other.area_below(surface), arc.area_below(surface), arc.chord(), least)
  }

  prove not breaks_a_limit(section, near)
}

proof fn margin_covers(near: F64, own: F64, limit: F64) {
  require is_close(near, own), 0.0 <= limit <= 1000.0
  claim own <= limit + 0.01 or (near >= limit and near >= limit - 1e-6)
  claim own >= -0.01 or near <= 1e-6
}

proof fn strip_covers(near: F64, own: F64, chord: F64, least: F64) {
  require is_nearly_as_large(near, own, chord), 0.01 <= least <= 1e6
  claim own <= least + 0.01 * chord or near >= least
}
