// Tells when a circle is at the edge of the search, where a weaker one may lie just outside.
import ./arc { deepest, flattest }
import ./section { Section, Span }
import ./stations { Reach }
import ./trial { Slip, largest_radius, narrowest }

pub table Edge    | description: Str {
  ground_left     | "it reaches the left end of the ground. Describe more ground there."
  ground_right    | "it reaches the right end of the ground. Describe more ground there."
  left_end_range  | "its left end is at a limit of left-end. Widen that range."
  right_end_range | "its right end is at a limit of right-end. Widen that range."
  firm_base       | "it touches the last layer's base. If that isn't rock, describe what's below."
  min_depth       | "it's as thin as min-depth allows. A thinner slip may be weaker."
  narrowest_arc   | "it's as narrow as a circle may be. A thinner sliver may be weaker."
  flattest_arc    | "it's the flattest arc that's tried. A plane slide may be weaker."
  deepest_arc     | "it's vertical at its upper end. An overhanging circle may be weaker."
}

const length_margin = 0.01  // metres
const bend_margin = 0.001

fn is_at_limit(section: Section, span: Span?, distance: F64) -> Bool {
  if span is none { return false }
  reach = Reach(section.ground, span)
  distance <= reach.low + length_margin or distance >= reach.high - length_margin
}

fn Edge.is_reached(self, section: Section, slip: Slip) -> Bool {
  (trial, settings) = (slip.trial, section.settings)
  match self {
    :ground_left => trial.left <= length_margin
    :ground_right => trial.right >= section.ground.length() - length_margin
    :left_end_range => is_at_limit(section, settings.left_end, trial.left)
    :right_end_range => is_at_limit(section, settings.right_end, trial.right)
    :firm_base => slip.arc.depth_below(section.firm_base()) >= -length_margin
      or slip.arc.gap_to(section.firm_base()) <= length_margin
    :min_depth => slip.arc.depth_below(section.ground.outline) <= settings.min_depth + length_margin
    :narrowest_arc => slip.arc.right.x - slip.arc.left.x <= narrowest + length_margin
    :flattest_arc => trial.bend <= flattest + bend_margin or slip.arc.radius >= largest_radius / 2.0
    :deepest_arc => trial.bend >= deepest - bend_margin
  }
}

pub fn reached(section: Section, slip: Slip) -> List<Edge> {
  Edge.all.filter(edge => edge.is_reached(section, slip))
}
