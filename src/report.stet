// Writes what a search found, for the engineer.
part report_cases, report_table

import unicode { Align }
import ./bishop { Factor, Push, Slice }
import ./drawing
import ./edges { Edge }
import ./outline { Outline, Point }
import ./section { Section }
import ./tally { Tally }
import ./trial { Invalid, Slip }
import ./verdict { Verdict, governing, holds }

// Whitman and Bailey's limit, below which a slice's normal force is unrealistically large.
const lowest_reliable_m_alpha = 0.2

fn fixed(value: F64, places: Int) -> Text {
  text = value.to_fixed(places)
  if text.to_float() == 0.0 { text.trim_prefix("-") } else { text }
}

// This rounds down, so that a slope at 0.9996 isn't said to stand.
fn factor_text(factor: Factor) -> Text { fixed((factor * 1000.0).floor() / 1000.0, 3) }

fn point_text(point: Point) -> Text { "({fixed(point.x, 3)}, {fixed(point.y, 3)})" }

spec fn counts_line(tally: Tally) -> [u8] {
  "Circles tried: {tally.tried} = {tally.solved} solved + {tally.invalid} invalid".bytes
    + " + {tally.unconverged} unconverged\n"
}

pub fn counts(tally: Tally) -> Text {
  claim result.starts_with(counts_line(tally))

  var text = "Circles tried: {tally.tried} = {tally.solved} solved + {tally.invalid} invalid"
    + " + {tally.unconverged} unconverged\n"
  reasons = Invalid.all.filter_map(reason => {
    "{try tally.invalid_by_reason.get(reason)} {reason.description}"
  })

  if not reasons.is_empty() { text.add("Invalid: {reasons.join(", ")}\n") }
  text
}

// The first lines of a report: the factor, and the circle that has it.
fn report_head(slip: Slip) -> Text {
  // Each number is printed beside its own label. How `fixed` rounds is only tested.
  spec arc = slip.arc
  claim result
    == "Lowest factor of safety: {factor_text(slip.factor)}"
      + (if slip.factor < 1.0 { " (below 1: the slope fails)\n" } else { "\n" })
      + "Circle: centre ({fixed(arc.centre.x, 3)}, {fixed(arc.centre.y, 3)}),"
      + " radius {fixed(arc.radius, 3)} m\n"
      + "Slip: from ({fixed(arc.left.x, 3)}, {fixed(arc.left.y, 3)})"
      + " to ({fixed(arc.right.x, 3)}, {fixed(arc.right.y, 3)}), sliding {slip.direction.name}\n"

  verdict = if slip.factor < 1.0 { " (below 1: the slope fails)" } else { "" }
  """
    Lowest factor of safety: {factor_text(slip.factor)}{verdict}
    Circle: centre {point_text(slip.arc.centre)}, radius {fixed(slip.arc.radius, 3)} m
    Slip: from {point_text(slip.arc.left)} to {point_text(slip.arc.right)}, sliding {slip.direction.name}

    """
}

fn area_line(section: Section, slip: Slip) -> Text {
  if section.settings.min_area is none { return "" }
  "Area: {fixed(slip.arc.area_below(section.ground.outline), 2)} m2\n"
}

fn is_under_water(section: Section) -> Bool {
  water = section.water else return false
  water.find_rise_above(section.ground.outline) is not none
}

// At the upper end m-alpha is small only because the base is steep, which does no harm.
fn has_unreliable_toe(slip: Slip) -> Bool {
  slip.slices.any(slice => {
    slice.sin_alpha < 0.0
      and slice.tan_friction > 0.0
      and slice.m_alpha(slip.factor) < lowest_reliable_m_alpha
  })
}

fn warnings(section: Section, tally: Tally, slip: Slip) -> List<Text> {
  // There's a warning for each edge that the circle is at, and for no other.
  claim every edge: Edge {
    result.has("the circle is at the search's edge:\n  {edge.description}")
      == edges.is_at(edge, section, slip)
  }

  // One unconverged circle is enough for a warning, since it may be the weakest.
  claim if tally.unconverged > 0 {
    result.has("some circles didn't converge, and one may be weaker. Raise iterations.")
  }

  var found = edges.reached(section, slip)
    .map(edge => "the circle is at the search's edge:\n  {edge.description}")

  // No two edges share a warning, so each warning tells of its own edge.
  prove every one: Edge {
    every other: Edge {
      one == other
        or "the circle is at the search's edge:\n  {one.description}"
          != "the circle is at the search's edge:\n  {other.description}"
    }
  }

  prove every edge: Edge {
    found.has("the circle is at the search's edge:\n  {edge.description}")
      == edges.is_at(edge, section, slip)
  }

  if tally.unconverged > 0 {
    found.push("some circles didn't converge, and one may be weaker. Raise iterations.")
  }

  if has_unreliable_toe(slip) {
    found.push(
      "m-alpha is below {lowest_reliable_m_alpha} at the toe, so the factor is unreliable."
    )
  }

  if is_under_water(section) and not section.is_ponded {
    found.push("the water table is above the ground in places. It's taken to drain away there.")
  }

  found
}

fn warning_lines(found: [Text]) -> Text {
  claim result == found.flat_map(warning => "Warning: {warning}\n".bytes)

  var text = ""
  for warning in found { text.add("Warning: {warning}\n") }
  text
}

// Returns none if no circle was solved.
pub fn write(section: Section, tally: Tally) -> Text? {
  claim (result is none) == (tally.weakest is none)

  // It has the weakest circle, its area if that's limited, the counts and every warning, and then
  // that circle's slices and drawing.
  claim if tally.weakest is some(slip) {
    result is some(text)
      and text
        == report_head(slip)
          + area_line(section, slip)
          + counts(tally)
          + warning_lines(warnings(section, tally, slip))
          + "\n{slice_table(section, slip)}\n{drawing.draw(section, slip.arc)}"
  }

  slip = try tally.weakest
  text = report_head(slip)
    + area_line(section, slip)
    + counts(tally)
    + warning_lines(warnings(section, tally, slip))
  "{text}\n{slice_table(section, slip)}\n{drawing.draw(section, slip.arc)}"
}
