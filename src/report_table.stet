// Writes the table of a circle's slices.
part of report

// It has a cell for each slice.
data Column {
  heading: Text,
  unit: Text = "",
  cells: List<Text>,
  total: Text = "",
  align: Align = :right,
}

fn number_column(heading: Str, unit: Str, places: Int, values: [F64]) -> Column {
  Column { heading, unit, cells: values.map(value => fixed(value, places)) }
}

fn force_column(heading: Str, forces: [F64]) -> Column {
  Column { ..number_column(heading, "kN/m", 2, forces), total: fixed(forces.sum(), 2) }
}

// How far below the circle's centre each horizontal force acts.
fn arm_column(heading: Str, pushes: [Push], radius: F64) -> Column {
  cells = pushes.map(push => {
    if push.force.abs() < 0.005 { "-" } else { fixed(push.drive * radius / push.force, 3) }
  })

  Column { heading, unit: "m", cells }
}

// Each slice's place and shape, and the forces that it has in any case.
fn leading_columns(slip: Slip) -> List<Column> {
  (slices, factor) = (slip.slices, slip.factor)
  alphas = slices.map(slice => slice.sin_alpha.atan2(slice.cos_alpha).to_degrees())
  m_alphas = slices.map(slice => if factor == 0.0 { "-" } else { fixed(slice.m_alpha(factor), 3) })
  [
    Column { heading: "slice", cells: List.filled_by(slices.size, i => "{i + 1}"), total: "total" },
    number_column("x", "m", 2, slices.map(slice => slice.x)),
    number_column("width", "m", 3, slices.map(slice => slice.width)),
    number_column("height", "m", 2, slices.map(slice => slice.height)),
    number_column("alpha", "deg", 1, alphas),
    force_column("weight", slices.map(slice => slice.weight)),
    force_column("load", slices.map(slice => slice.load)),
    number_column("pore", "kPa", 2, slices.map(slice => slice.pore_pressure)),
    Column { heading: "m-alpha", cells: m_alphas },
  ]
}

fn pond_columns(slip: Slip) -> List<Column> {
  thrusts = slip.slices.map(slice => slice.thrust)
  [
    force_column("pond", slip.slices.map(slice => slice.pond.force)),
    force_column("p-drive", slip.slices.map(slice => slice.pond.drive)),
    force_column("thrust", thrusts.map(push => push.force)),
    arm_column("t-arm", thrusts, slip.arc.radius),
    force_column("t-drive", thrusts.map(push => push.drive)),
  ]
}

fn quake_columns(slip: Slip) -> List<Column> {
  pushes = slip.slices.map(slice => slice.quake)
  [
    force_column("quake", pushes.map(push => push.force)),
    arm_column("q-arm", pushes, slip.arc.radius),
    force_column("q-drive", pushes.map(push => push.drive)),
  ]
}

// The two sides of the factor, and the soil at each slice's base.
fn closing_columns(section: Section, slip: Slip) -> List<Column> {
  soils = slip.slices.map(slice => section.strata.layers[slice.layer].soil.name)
  [
    force_column("resist", slip.slices.map(slice => slice.resisting(slip.factor))),
    force_column("drive", slip.slices.map(slice => slice.driving())),
    Column { heading: "soil", cells: soils, align: :left },
  ]
}

// Says how a checker gets the drive from the columns for standing water and an earthquake.
fn table_key(section: Section, slip: Slip) -> Text {
  var parts = "", key = ""
  if section.is_ponded {
    arm = if slip.direction == :right { "centre's x - x" } else { "x - centre's x" }
    parts.add(" + p-drive + t-drive")
    key.add("""
      pond is standing water's downward force, which resist counts as it does a load.
        p-drive is close to pond * ({arm}) / radius.
      thrust is its horizontal force. t-drive = thrust * t-arm / radius.

      """)
  }

  if section.quake is not none {
    parts.add(" + q-drive")
    key.add("quake is the earthquake's horizontal force. q-drive = quake * q-arm / radius.\n")
  }

  if parts.is_empty() { return "" }
  """

    drive = (weight + load) * sin(alpha){parts}
    {key}A horizontal force is positive with the slide, and its arm is its depth below the centre.

    """
}

fn slice_table(section: Section, slip: Slip) -> Text {
  var columns = leading_columns(slip)
  if section.is_ponded { columns.append(pond_columns(slip)) }
  if section.quake is not none { columns.append(quake_columns(slip)) }
  columns.append(closing_columns(section, slip))

  var rows: List<List<Text>> = [
    columns.map(column => column.heading),
    columns.map(column => column.unit),
  ]
  for index in 0..slip.slices.size { rows.push(columns.map(column => column.cells[index])) }
  rows.push(columns.map(column => column.total))
  unicode.format_table(rows, columns.map(column => column.align)) + table_key(section, slip)
}
