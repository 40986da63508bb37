import ./design { Case }
import ./model
import ./samples {
  circle, coarse_slope, in_case, layered, section_of, slip_of, slope, slope_ground, slope_soil, toe,
  weakest_slip,
}
import ./search { search }
import ./trial { Trial }
import ./verdict { judge }

fn report_on(text: Str) -> Text {
  section = section_of(text + "\ngrid 6")
  write(section, search(section)) else panic("a circle is solved")
}

fn tally_of(section: Section, trials: [Trial]) -> Tally {
  var tally = Tally.new()
  for trial in trials { _ = tally.try_circle(section, trial) }
  tally
}

fn number(word: Str) -> F64 { word.to_float() else panic("{word} is a number") }

expect factor_text(0.9996) == "0.999"
expect fixed(-0.001, 2) == "0.00"

test "the printed factor is never above the real one, nor a thousandth below" (millionths: u32) {
  thousandths = millionths / 1000

  // Half a millionth keeps the factor off a whole thousandth, which a float can't hold exactly.
  expect factor_text((F64(millionths) + 0.5) / 1e6)
    == "{thousandths / 1000}.{Int(thousandths % 1000).zero_pad(3)}"
}

test "a length is printed to the nearest millimetre" (millimetres: i32) {
  length = (F64(millimetres) + each(-0.4, 0.4)) / 1000.0
  expect number(fixed(length, 3)) == F64(millimetres) / 1000.0
}

test "the printed factor follows by hand from the printed slices" {
  lines = report_on(layered).lines()
  factor = number(lines[0].words().list()[4])
  var resisting = 0.0, driving = 0.0
  for line in lines {
    [_, _, width, _, angle, weight, load, pore, _, _, _, soil] = line.words().list() else continue
    (cohesion, friction) = match soil {
      "fill" => (2.0, 32.0)
      "clay" => (14.0, 18.0)
      "till" => (10.0, 30.0)
      else => continue
    }

    (alpha, tan_phi) = (number(angle).to_radians(), friction.to_radians().tan())
    vertical = number(weight) + number(load)
    resisting += (cohesion * number(width) + (vertical - number(pore) * number(width)) * tan_phi)
      / (alpha.cos() + alpha.sin() * tan_phi / factor)
    driving += vertical * alpha.sin()
  }

  expect factor.is_near(resisting / driving, 0.003)
}

test "each column of the table holds what its heading says" {
  section = section_of(layered + "grid 3")
  slip = weakest_slip(section)
  rows = slice_table(section, slip).lines().map(line => line.words().list())
  expect rows[0].join(" ")
    == "slice x width height alpha weight load pore m-alpha resist drive soil"
  expect rows.size == slip.slices.size + 3

  var totals = [0.0; 4]
  for index, slice in slip.slices {
    (row, soil) = (rows[index + 2], section.strata.layers[slice.layer].soil)
    (alpha, tan_phi) = (slice.sin_alpha.asin(), soil.friction.to_radians().tan())
    m_alpha = alpha.cos() + alpha.sin() * tan_phi / slip.factor
    vertical = slice.weight + slice.load
    resist = (
      soil.cohesion * slice.width + (vertical - slice.pore_pressure * slice.width) * tan_phi
    ) / m_alpha
    drive = vertical * alpha.sin()
    height = model.height(section.ground.outline, slice.x) - slip.arc.height_at(slice.x)
    columns = [
      (slice.x, 2),
      (slice.width, 3),
      (height, 2),
      (alpha.to_degrees(), 1),
      (slice.weight, 2),
      (slice.load, 2),
      (slice.pore_pressure, 2),
      (m_alpha, 3),
      (resist, 2),
      (drive, 2),
    ]
    expect row[0] == "{index + 1}" and row[11] == soil.name
    for column, (value, places) in columns {
      expect number(row[column + 1]).is_near(value, 0.51 / 10.0.powi(places))
    }

    for n, value in [slice.weight, slice.load, resist, drive] { totals[n] += value }
  }

  last = rows[rows.size - 1]
  expect last[0] == "total" and last.size == 5
  for n, total in totals { expect number(last[n + 1]).is_near(total, 0.0051) }
  expect (number(last[3]) / number(last[4])).is_near(slip.factor, 1e-4)
}

test "the report has the tally's own circle and counts" {
  section = section_of(slope)
  tally = tally_of(section, [circle(10.0, toe, 0.5), circle(2.0, 2.0, 0.5), circle(2.0, 12.0, 0.5)])
  expect (write(section, tally) else "").lines()[1..5] == [
    "Circle: centre (31.937, 25.811), radius 27.041 m",
    "Slip: from (10.000, 10.000) to (40.000, 0.000), sliding right",
    "Circles tried: 3 = 1 solved + 2 invalid + 0 unconverged",
    "Invalid: 1 are too thin, 1 have nothing to drive them",
  ]
}

// The chord cuts a triangle of 50 m2 off the slope, and the arc hangs 109.82 m2 below the chord.
test "with min-area, the circle's area follows its ends" {
  section = section_of(slope + "min-area 20")
  tally = tally_of(section, [circle(10.0, toe, 0.5)])
  expect (write(section, tally) else "").lines()[2..5] == [
    "Slip: from (10.000, 10.000) to (40.000, 0.000), sliding right",
    "Area: 159.82 m2",
    "Circles tried: 1 = 1 solved + 0 invalid + 0 unconverged",
  ]
}

test "the circles that are too small are counted last" {
  section = section_of(slope + "min-area 20")
  pairs = [(2.0, 12.0), (2.0, 2.0), (0.0, 20.0), (25.0, 30.0)]
  tally = tally_of(section, pairs.map(((left, right)) => circle(left, right, 0.5)))
  expect counts(tally).lines()[1]
    == "Invalid: 1 are too thin, 1 have nothing to drive them, 2 are too small"
}

test "each warning is given when it applies, and not otherwise" {
  expect not report_on(slope + "water 0,5 30,5 40,0 60,0").contains("Warning")
  expect report_on(slope + "left-end from 0 to 9")
    .contains("Warning: the circle is at the search's edge:\n  its left end is at a limit")
  expect report_on(slope + "iterations 3").contains("Warning: some circles didn't converge")
  expect report_on(slope + "water 0,5 60,5").contains("Warning: the water table is above")
  expect report_on("""
    ground 0,0 60,0
    layer crust weight 20 cohesion 0 friction 45
    base 0,-0.5 60,-0.5
    layer mud weight 15 cohesion 5 friction 0
    base 0,-20 60,-20
    load 200 from 20 to 30
    """)
    .contains("Warning: m-alpha is below 0.2")
}

test "a small m-alpha at a steep upper end isn't warned of" {
  section =
    section_of(slope_ground + "layer clay weight 20 cohesion 30 friction 1\nbase 0,-30 60,-30")
  slip = slip_of(section, circle(15.0, 42.0, 1.0))
  expect slip.slices[0].m_alpha(slip.factor) < 0.2 and not has_unreliable_toe(slip)
}

test "soil with no strength has the factor 0" {
  text = report_on(slope_ground + "layer mud weight 20 cohesion 0 friction 0\nbase 0,-9 60,-9")
  expect text.starts_with("Lowest factor of safety: 0.000 (below 1: the slope fails)\n")
  expect not text.contains("NaN") and not text.contains("Infinity")
}

// Lengths from a millimetre to hundreds of kilometres, so that odd shapes come up often.
table Length | metres: F64 {
  zero       | 0.0
  tiny       | 0.001
  small      | 0.02
  middling   | 3.0
  large      | 40.0
  huge       | 90_000.0
}

data Step { run: Length, rise: Length, is_down: Bool }
type Friction = Int where 0 <= it <= 89

test "any shape of ground gets a report or has no solved circle, and none is unconverged" (
  steps: [Step; 4],
  cohesion: Length,
  friction: Friction,
  water: Length,
  load: Length,
  min_depth: Length,
) {
  expect_a_report(section_of(odd_section(steps, cohesion, friction, water, load, min_depth)))
}

test "so does any shape of ground in an earthquake and under standing water" (
  steps: [Step; 4],
  cohesion: Length,
  friction: Friction,
  level: Length,
  min_depth: Length,
  quake: Length,
) {
  set_time_limit(120s)
  expect_a_report(
    in_case(
      odd_section(steps, cohesion, friction, :zero, :middling, min_depth),
      "ponded\nwater -1,{level.metres} 1e6,0\nquake {min(quake.metres / 10.0, 1.0)}",
    )
  )
}

test "so does any shape of ground with any min-area" (
  steps: [Step; 4],
  cohesion: Length,
  friction: Friction,
  min_depth: Length,
  min_area: Length,
) {
  set_time_limit(120s)
  text = odd_section(steps, cohesion, friction, :middling, :middling, min_depth)
  expect_a_report(section_of("{text}\nmin-area {min_area.metres.powi(2).clamp(0.01, 1e6)}"))
}

fn odd_section(
  steps: [Step],
  cohesion: Length,
  friction: Friction,
  water: Length,
  load: Length,
  min_depth: Length,
) -> Text {
  var ground = "ground -1,0 0,0", x = 0.0, y = 0.0, has_dropped = false
  for step in steps {
    // A crack of no width is refused, so it becomes the narrowest trench.
    run = if has_dropped and not step.is_down {
      max(step.run.metres, 0.001)
    } else {
      step.run.metres
    }

    has_dropped = run == 0.0 and (has_dropped or (step.is_down and step.rise != :zero))
    x += run
    y += if step.is_down { -step.rise.metres } else { step.rise.metres }
    ground.add(" {x},{y}")
  }

  """
    {ground}
    layer peat weight 8 cohesion {cohesion.metres} friction {friction}
    base -1,0 {x},-3
    layer clay weight 20 cohesion 5 friction {89 - friction}
    base -1,-1e6 {x},-1e6
    water -1,{-water.metres} {x},0
    load {load.metres} from -0.5 to 0
    min-depth {min_depth.metres.clamp(0.01, 1000.0)}
    grid 2
    slices 10
    """
}

fn expect_a_report(section: Section) {
  tally = search(section)
  expect tally.unconverged == 0
  text = write(section, tally) else return
  expect not text.contains("NaN") and not text.contains("Infinity")
}

test "a circle whose root is within rounding of an m-alpha of 0 is solved" {
  section = section_of("""
    ground -1,0 0,0 90000,40 180000,40
    layer peat weight 8 cohesion 90000 friction 84
    base -1,0 180000,-3
    layer clay weight 20 cohesion 5 friction 5
    base -1,-1e6 180000,-1e6
    water -1,-90000 180000,0
    load 90000 from -0.5 to 0
    min-depth 1000
    grid 2
    slices 10
    """)
  expect search(section).unconverged == 0
}

test "two decimals are rounded down, even one float away from a required factor" {
  for hundredths in 10..=1000 {
    exact = F64(hundredths) / 100.0
    expect number(short_factor_text(exact)) == exact
    expect number(short_factor_text(F64.from_bits(exact.bits() - 1))) == F64(hundredths - 1) / 100.0
  }
}

test "the summary has a line for each case, and each report follows under its name" {
  verdicts = [
    judge(section_of(coarse_slope), Case { name: "dry", required: 1.5 }),
    judge(section_of(coarse_slope + "water 0,4 60,4"), Case { name: "wet", required: 2 }),
    judge(section_of(slope + "min-depth 1000"), Case { name: "deep", required: 1 }),
  ]
  expect case_summary(verdicts) == """
    dry: 1.61, required 1.50, passes
    wet: 1.26, required 2.00, FAILS, 1 warning
    deep: no circle solved
    Governing case: deep

    """

  wet = write(verdicts[1].section, verdicts[1].tally) else panic("a circle is solved")
  expect case_reports(verdicts[1..]) == "\nCase wet\n{wet}\nCase deep\n{counts(verdicts[2].tally)}"
}

// Each slice's cells, by their headings.
fn cells_of(table: Str) -> List<Map<Text, Text>> {
  rows = table.lines().map(line => line.words().list())
  rows[2..]
    .filter(row => row.first()?.to_int() is not none)
    .map(row => Map.of_pairs(List.filled_by(row.size, i => ("{rows[0][i]}", "{row[i]}"))))
}

fn cell(row: Map<Text, Text>, heading: Str) -> F64 {
  word = row.get(heading) else return 0.0
  if word == "-" { 0.0 } else { number(word) }
}

test "with an earthquake or standing water, the table still follows by hand, whichever way it slides" {
  ground = each("0,10 20,10 30,4 30,0 60,0", "0,0 30,0 30,4 40,10 60,10")
  lines = each("quake 0.15", "ponded", "quake 0.15\nponded")
  soil = slope_soil.replace("cohesion 10", "cohesion 40")
  section = in_case("ground {ground}\n{soil}water 0,7 60,7\nload 9 from 0 to 60\ngrid 3", lines)
  slip = weakest_slip(section)
  table = slice_table(section, slip)
  expect table.contains("q-drive") == lines.contains("quake")
  expect table.contains("p-drive") == lines.contains("ponded")

  (radius, tan_phi) = (slip.arc.radius, 25.0.to_radians().tan())
  side = if table.contains("(x - centre's x)") { -1.0 } else { 1.0 }
  rows = cells_of(table)
  expect rows.size == slip.slices.size
  for row in rows {
    expect cell(row, "quake").is_near((section.quake else 0.0) * cell(row, "weight"), 0.01)
    expect cell(row, "q-drive").is_near(cell(row, "quake") * cell(row, "q-arm") / radius, 0.02)
    expect cell(row, "t-drive").is_near(cell(row, "thrust") * cell(row, "t-arm") / radius, 0.02)
    arm = side * (slip.arc.centre.x - cell(row, "x"))
    expect cell(row, "p-drive").is_near(cell(row, "pond") * arm / radius, 0.1)

    vertical = cell(row, "weight") + cell(row, "load")
    parts = cell(row, "p-drive") + cell(row, "t-drive") + cell(row, "q-drive")
    expect cell(row, "drive")
      .is_near(vertical * cell(row, "alpha").to_radians().sin() + parts, 0.15)
    net = vertical + cell(row, "pond") - cell(row, "pore") * cell(row, "width")
    expect cell(row, "resist")
      .is_near((40.0 * cell(row, "width") + net * tan_phi) / cell(row, "m-alpha"), 0.1)
  }

  totals = table.lines()[rows.size + 2].words().list()[1..].map(number)
  summed = "weight load pond p-drive thrust t-drive quake q-drive resist drive".words()
    .filter(heading => rows[0].has(heading))
  expect totals.size == summed.size
  for index, heading in summed {
    expect totals[index].is_near(rows.sum(row => cell(row, heading)), 0.1)
  }

  expect (totals[totals.size - 2] / totals[totals.size - 1]).is_near(slip.factor, 1e-3)
}
