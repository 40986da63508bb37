// Writes what a search found, for the engineer.
part report_cases

import unicode { Align }
import ./bishop { Factor, Push, Slice }
import ./drawing
import ./edges { Edge }
import ./outline { Outline, Point }
import ./section { Section }
import ./tally { Tally }
import ./trial { Invalid, Slip }
import ./verdict { Verdict, governing, holds }

// Whitman and Bailey's limit, below which a slice's normal force is unrealistically large.
const lowest_reliable_m_alpha = 0.2

fn fixed(value: F64, places: Int) -> Text {
  text = value.to_fixed(places)
  if text.to_float() == 0.0 { text.trim_prefix("-") } else { text }
}

// This rounds down, so that a slope at 0.9996 isn't said to stand.
fn factor_text(factor: Factor) -> Text { fixed((factor * 1000.0).floor() / 1000.0, 3) }

fn point_text(point: Point) -> Text { "({fixed(point.x, 3)}, {fixed(point.y, 3)})" }

spec fn counts_line(tally: Tally) -> [u8] {
  "Circles tried: {tally.tried} = {tally.solved} solved + {tally.invalid} invalid".bytes
    + " + {tally.unconverged} unconverged\n"
}

pub fn counts(tally: Tally) -> Text {
  claim result.starts_with(counts_line(tally))

  var text = "Circles tried: {tally.tried} = {tally.solved} solved + {tally.invalid} invalid"
    + " + {tally.unconverged} unconverged\n"
  reasons = Invalid.all.filter_map(reason => {
    "{try tally.invalid_by_reason.get(reason)} {reason.description}"
  })

  if not reasons.is_empty() { text.add("Invalid: {reasons.join(", ")}\n") }
  text
}

fn summary(slip: Slip) -> Text {
  // Each number is printed beside its own label. How `fixed` rounds is only tested.
  spec arc = slip.arc
  claim result
    == "Lowest factor of safety: {factor_text(slip.factor)}"
      + (if slip.factor < 1.0 { " (below 1: the slope fails)\n" } else { "\n" })
      + "Circle: centre ({fixed(arc.centre.x, 3)}, {fixed(arc.centre.y, 3)}),"
      + " radius {fixed(arc.radius, 3)} m\n"
      + "Slip: from ({fixed(arc.left.x, 3)}, {fixed(arc.left.y, 3)})"
      + " to ({fixed(arc.right.x, 3)}, {fixed(arc.right.y, 3)}), sliding {slip.direction.name}\n"

  verdict = if slip.factor < 1.0 { " (below 1: the slope fails)" } else { "" }
  """
    Lowest factor of safety: {factor_text(slip.factor)}{verdict}
    Circle: centre {point_text(slip.arc.centre)}, radius {fixed(slip.arc.radius, 3)} m
    Slip: from {point_text(slip.arc.left)} to {point_text(slip.arc.right)}, sliding {slip.direction.name}

    """
}

fn area_line(section: Section, slip: Slip) -> Text {
  if section.settings.min_area is none { return "" }
  "Area: {fixed(slip.arc.area_below(section.ground.outline), 2)} m2\n"
}

fn is_under_water(section: Section) -> Bool {
  water = section.water else return false
  water.find_rise_above(section.ground.outline) is not none
}

// At the upper end m-alpha is small only because the base is steep, which does no harm.
fn has_unreliable_toe(slip: Slip) -> Bool {
  slip.slices.any(slice => {
    slice.sin_alpha < 0.0
      and slice.tan_friction > 0.0
      and slice.m_alpha(slip.factor) < lowest_reliable_m_alpha
  })
}

fn warnings(section: Section, tally: Tally, slip: Slip) -> List<Text> {
  // There's a warning for each edge that the circle is at, and for no other.
  claim every edge: Edge {
    result.has("the circle is at the search's edge:\n  {edge.description}")
      == edges.is_at(edge, section, slip)
  }

  // One unconverged circle is enough for a warning, since it may be the weakest.
  claim if tally.unconverged > 0 {
    result.has("some circles didn't converge, and one may be weaker. Raise iterations.")
  }

  var found = edges.reached(section, slip)
    .map(edge => "the circle is at the search's edge:\n  {edge.description}")

  // No two edges share a warning, so each warning tells of its own edge.
  prove every one: Edge {
    every other: Edge {
      one == other
        or "the circle is at the search's edge:\n  {one.description}"
          != "the circle is at the search's edge:\n  {other.description}"
    }
  }

  prove every edge: Edge {
    found.has("the circle is at the search's edge:\n  {edge.description}")
      == edges.is_at(edge, section, slip)
  }

  if tally.unconverged > 0 {
    found.push("some circles didn't converge, and one may be weaker. Raise iterations.")
  }

  if has_unreliable_toe(slip) {
    found.push(
      "m-alpha is below {lowest_reliable_m_alpha} at the toe, so the factor is unreliable."
    )
  }

  if is_under_water(section) and not section.is_ponded {
    found.push("the water table is above the ground in places. It's taken to drain away there.")
  }

  found
}

fn warning_lines(found: [Text]) -> Text {
  claim result == found.flat_map(warning => "Warning: {warning}\n".bytes)

  var text = ""
  for warning in found { text.add("Warning: {warning}\n") }
  text
}

fn slice_row(section: Section, number: Int, slice: Slice, factor: Factor) -> List<Text> {
  [
    "{number}",
    fixed(slice.x, 2),
    fixed(slice.width, 3),
    fixed(slice.height, 2),
    fixed(slice.sin_alpha.atan2(slice.cos_alpha).to_degrees(), 1),
    fixed(slice.weight, 2),
    fixed(slice.load, 2),
    fixed(slice.pore_pressure, 2),
    if factor == 0.0 { "-" } else { fixed(slice.m_alpha(factor), 3) },
    fixed(slice.resisting(factor), 2),
    fixed(slice.driving(), 2),
    section.strata.layers[slice.layer].soil.name,
  ]
}

// The cells of one column, from its heading down to its total.
type Column = List<Text>

fn force_column(heading: Str, forces: [F64]) -> Column {
  var column: Column = [heading, "kN/m"]
  for force in forces { column.push(fixed(force, 2)) }
  column + [fixed(forces.sum(), 2)]
}

// How far below the circle's centre each horizontal force acts.
fn arm_column(heading: Str, pushes: [Push], radius: F64) -> Column {
  var column: Column = [heading, "m"]
  for push in pushes {
    column.push(
      if push.force.abs() < 0.005 { "-" } else { fixed(push.drive * radius / push.force, 3) }
    )
  }

  column + [""]
}

// The forces from standing water and from an earthquake, if the case has them.
fn case_columns(section: Section, slip: Slip) -> List<Column> {
  var columns = List<Column>()
  if section.is_ponded {
    thrusts = slip.slices.map(slice => slice.thrust)
    columns.append([
      force_column("pond", slip.slices.map(slice => slice.pond.force)),
      force_column("p-drive", slip.slices.map(slice => slice.pond.drive)),
      force_column("thrust", thrusts.map(push => push.force)),
      arm_column("t-arm", thrusts, slip.arc.radius),
      force_column("t-drive", thrusts.map(push => push.drive)),
    ])
  }

  if section.quake is not none {
    pushes = slip.slices.map(slice => slice.quake)
    columns.append([
      force_column("quake", pushes.map(push => push.force)),
      arm_column("q-arm", pushes, slip.arc.radius),
      force_column("q-drive", pushes.map(push => push.drive)),
    ])
  }

  columns
}

// Says how a checker gets the drive from those columns.
fn table_key(section: Section, slip: Slip) -> Text {
  var parts = "", key = ""
  if section.is_ponded {
    arm = if slip.direction == :right { "centre's x - x" } else { "x - centre's x" }
    parts.add(" + p-drive + t-drive")
    key.add("""
      pond is standing water's downward force, which resist counts as it does a load.
        p-drive is close to pond * ({arm}) / radius.
      thrust is its horizontal force. t-drive = thrust * t-arm / radius.

      """)
  }

  if section.quake is not none {
    parts.add(" + q-drive")
    key.add("quake is the earthquake's horizontal force. q-drive = quake * q-arm / radius.\n")
  }

  if parts.is_empty() { return "" }
  """

    drive = (weight + load) * sin(alpha){parts}
    {key}A horizontal force is positive with the slide, and its arm is its depth below the centre.

    """
}

fn slice_table(section: Section, slip: Slip) -> Text {
  var rows: List<List<Text>> = [
    "slice x width height alpha weight load pore m-alpha resist drive soil".words().map(w => w),
    ["", "m", "m", "m", "deg", "kN/m", "kN/m", "kPa", "", "kN/m", "kN/m"],
  ]
  for index, slice in slip.slices { rows.push(slice_row(section, index + 1, slice, slip.factor)) }

  weight = fixed(slip.slices.sum(slice => slice.weight), 2)
  load = fixed(slip.slices.sum(slice => slice.load), 2)
  resisting = fixed(slip.slices.sum(slice => slice.resisting(slip.factor)), 2)
  driving = fixed(slip.slices.sum(slice => slice.driving()), 2)
  rows.push(["total", "", "", "", "", weight, load, "", "", resisting, driving])

  // They go before resist, drive and soil.
  extra = case_columns(section, slip)
  for index, column in extra {
    for line, cell in column { rows[line].insert(9 + index, cell) }
  }

  unicode.format_table(rows, List.filled(11 + extra.size, Align.right)) + table_key(section, slip)
}

// Returns none if no circle was solved.
pub fn write(section: Section, tally: Tally) -> Text? {
  claim (result is none) == (tally.weakest is none)

  // It has the weakest circle, its area if that's limited, the counts and every warning, and then
  // that circle's slices and drawing.
  claim if tally.weakest is some(slip) {
    result is some(text)
      and text
        == summary(slip)
          + area_line(section, slip)
          + counts(tally)
          + warning_lines(warnings(section, tally, slip))
          + "\n{slice_table(section, slip)}\n{drawing.draw(section, slip.arc)}"
  }

  slip = try tally.weakest
  text = summary(slip)
    + area_line(section, slip)
    + counts(tally)
    + warning_lines(warnings(section, tally, slip))
  "{text}\n{slice_table(section, slip)}\n{drawing.draw(section, slip.arc)}"
}
