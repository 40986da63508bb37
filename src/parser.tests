const plain = """
  ground 0,10 10,10 20,0 30,0
  layer clay weight 19 cohesion 12 friction 22
  base 0,-5 30,-5

  """

fn refusal(text: Str) -> Text {
  _ = parse(text) catch e {
    return if e.line is some(line) { "{line}: {e.message}" } else { e.message }
  }

  "accepted"
}

test "every part of the format is read" {
  section = parse("""
    \u{feff}# A comment\r
    water -1,2 31,1.5   # It may come before the ground, and be wider.\r
    ground 0,10 10,10 10,5 20,0 30,0

    layer fill friction 30 cohesion 0 saturated 20.5 weight 18
      base 0,6 30,6
    layer clay weight 19 cohesion 12 friction 22
    \tbase 0,-5 30,-5
    load 20 from 1 to 8.5
    load 5 from 0 to 30
    left-end from 0 to 10
    right-end from 20 to 20
    min-depth 1.5
    min-area 12.5
    slices 12
    grid 8
    iterations 50
    """).section
  expect section.ground.outline.vertices.size == 5
  expect section.water?.height_at(31.0) == 1.5
  expect section.firm_base().height_at(3.0) == -5.0
  expect section.strata.layers.map(layer => layer.soil) == [
    Soil { name: "fill", weight: 18.0, saturated_weight: 20.5, cohesion: 0.0, friction: 30.0 },
    Soil { name: "clay", weight: 19.0, saturated_weight: 19.0, cohesion: 12.0, friction: 22.0 },
  ]
  expect section.loads == [
    Load { pressure: 20.0, span: Span { low: 1.0, high: 8.5 } },
    Load { pressure: 5.0, span: Span { low: 0.0, high: 30.0 } },
  ]
  expect section.settings == Settings {
    left_end: Span { low: 0.0, high: 10.0 },
    right_end: Span { low: 20.0, high: 20.0 },
    min_depth: 1.5,
    min_area: 12.5,
    slices: 12,
    grid: 8,
    iterations: 50,
  }
}

test "crossing boundaries are refused, with the place" {
  expect refusal(plain + "layer sand weight 19 cohesion 0 friction 33\nbase 0,-9 12.5,-4 30,-9")
    == "5: soil boundaries cross: the base of sand is above the base of clay at x = 12.5"
}

// With so few heights, bases often touch. One with no middle runs straight across.
type Height = Int where 0 <= it <= 2
data Base { left: Height, middle: Height?, right: Height, drop: Height, has_comment: Bool }
type Bases = List<Base> where 1 <= it.size <= 4

test "a file is refused at the first base that crosses, and otherwise has every layer" (
  bases: Bases,
) {
  var text = "ground 0,9 2,8\n", lowered = 0, first_crossing: Int? = none
  var doubled_heights = List<[Int; 3]>()
  for n, base in bases {
    lowered += base.drop
    (left, right) = (base.left - lowered, base.right - lowered)
    middle = base.middle.map(height => height - lowered)
    if base.has_comment { text.add("\n# base 0,5 2,5\nload 1 from 0 to 1\n") }
    text.add("layer soil{n} weight 20 cohesion {n} friction 30\n")
    text.add("base 0,{left} {middle.map(height => "1,{height}") else ""} 2,{right}\n")

    heights = [2 * left, middle.map(height => 2 * height) else (left + right), 2 * right]
    crosses = doubled_heights.any(upper => [0, 1, 2].any(x => heights[x] > upper[x]))
    if crosses and first_crossing is none { first_crossing = text.lines().size }
    doubled_heights.push(heights)
  }

  if first_crossing is some(line) {
    expect refusal(text).starts_with("{line}: soil boundaries cross: ")
    return
  }

  layers = parse(text).section.strata.layers
  expect layers.map(layer => layer.soil.name) == List.filled_by(bases.size, n => "soil{n}")
  for n, layer in layers {
    expect [0, 1, 2].all(x => 2.0 * layer.base.height_at(F64(x)) == F64(doubled_heights[n][x]))
  }
}

test "a file with a part missing is refused" {
  expect refusal("") == "there's no ground"
  expect refusal("ground 0,0 1,1") == "there's no layer"
  expect refusal(plain + "layer a weight 1 cohesion 1 friction 1") == "there's no base for layer a"
  expect refusal("layer a weight 1 cohesion 1 friction 1\n" + plain)
    == "2: expected the base of layer a"
  expect parse([0xff]) fails Refusal { line: none, message: "the file isn't UTF-8 text" }
}

test "a line that can't be understood is refused" {
  (line, message) = each(
    ("watter 0,1 30,1", "unknown keyword 'watter'"),
    ("ground 0,1 30,1", "ground is given twice"),
    ("base 0,-9 30,-9", "a base has to follow its layer"),
    ("water 0,1", "expected at least two points with different x"),
    ("water 30,1 0,1", "the points have to run from left to right"),
    ("water 0, 1 30, 1", "expected a point such as 12.5,3 with no space, not '0,'"),
    ("water 0,1,5 30,1", "a coordinate has to be a number from -1000000 to 1000000, not '1,5'"),
    ("water 0,1e7 30,1", "a coordinate has to be a number from -1000000 to 1000000, not '1e7'"),
    ("water 0,1 29,1", "this has to span the ground, from x = 0 to 30"),
    ("water 1,1 30,1", "this has to span the ground, from x = 0 to 30"),
    ("load 5 from 25 to 31", "this has to be on the ground, from x = 0 to 30"),
    ("left-end from -1 to 3", "this has to be on the ground, from x = 0 to 30"),
    ("load 5 from 3 to 3", "a load has to have some width"),
    ("load 5 from 4 to 3", "the smaller x has to come first"),
    ("load -5 from 1 to 3", "a load has to be a number from 0 to 1000000, not '-5'"),
    ("load 5 1 3", "expected 'load PRESSURE from X to X'"),
    ("right-end 1 3", "expected 'from X to X'"),
    ("min-area", "expected one number"),
    ("min-area 20 m2", "expected one number"),
    ("slices 20 30", "expected one number"),
    ("slices 20.5", "slices has to be a whole number from 10 to 1000, not '20.5'"),
    ("min-depth nan", "min-depth has to be a number from 0.01 to 1000, not 'nan'"),
    (
      "layer weight 1 cohesion 1 friction 1",
      "expected 'layer NAME weight N cohesion N friction N'",
    ),
    ("layer a weight 1 cohesion 1", "the layer has no friction"),
    ("layer a weight 1 weight 2", "weight is given twice"),
    ("layer a phi 30", "expected weight, saturated, cohesion, friction or undrained, not 'phi'"),
    ("layer a friction 90", "friction has to be a number from 0 to 89, not '90'"),
    ("layer a weight 19 saturated 9", "saturated can't be less than weight"),
    ("layer \u{1b}[2J weight 1", "the layer's name has a control character"),
  )
  expect refusal(plain + line) == "4: {message}"
}

test "a comment that ends in a bare carriage return doesn't swallow the load after it" {
  expect refusal(plain + "# traffic\rload 100 from 2 to 10")
    == "4: this has a line break that isn't LF or CR LF"
}

// All that Unicode counts as the end of a line, and what converting a file twice leaves.
table Ending          | text: Str  | is_usual: Bool {
  lf                  | "\n"       | true
  cr_lf               | "\r\n"     | true
  cr_cr_lf            | "\r\r\n"   | true
  cr                  | "\r"       | false
  vertical_tab        | "\u{b}"    | false
  form_feed           | "\u{c}"    | false
  next_line           | "\u{85}"   | false
  line_separator      | "\u{2028}" | false
  paragraph_separator | "\u{2029}" | false
}

data LoadLine { has_comment: Bool, ending: Ending }

test "however its lines end, a file is refused or has every load" (lines: List<LoadLine>) {
  var text = "{plain}"
  for line in lines {
    text.add("load 5 from 0 to 1{if line.has_comment { " # a lorry" } else { "" }}")
    text.add(line.ending.text)
  }

  section = parse(text).section catch _ {
    expect lines.any(line => not line.ending.is_usual)
    return
  }

  expect section.loads.size == lines.size
}

test "a base has to reach both ends of the ground" {
  base = each("base 0.001,-9 30,-9", "base 0,-9 29.999,-9")
  expect refusal(plain + "layer sand weight 19 cohesion 0 friction 33\n" + base)
    == "5: this has to span the ground, from x = 0 to 30"
}

test "a second setting is refused, and doesn't replace the first" {
  line = each(
    "water 0,1 30,1",
    "left-end from 0 to 9",
    "right-end from 9 to 30",
    "min-depth 1",
    "min-area 1",
    "slices 20",
    "grid 20",
    "iterations 20",
  )
  expect refusal("{plain}{line}\n{line}") == "5: {line.cut(' ').0} is given twice"
}

test "a number is accepted at each of its limits, and refused just past it" {
  (line, allowed, refused) = each(
    ("min-depth N", ["0.01", "1000"], ["0.009", "1000.1"]),
    ("min-area N", ["0.01", "1000000"], ["0", "0.009", "1000000.1", "nan", "inf"]),
    ("slices N", ["10", "1000"], ["9", "1001"]),
    ("grid N", ["2", "1000"], ["1", "1001"]),
    ("iterations N", ["1", "1000"], ["0", "1001"]),
    ("load N from 0 to 1", ["0", "1e6"], ["-0.1", "1000000.1"]),
    ("layer a weight N cohesion 1 friction 1", ["0.01", "1000"], ["0.009", "1000.1"]),
    (
      "layer a weight 0.01 saturated N cohesion 1 friction 1",
      ["0.01", "1000"],
      ["0.009", "1000.1"],
    ),
    ("layer a weight 1 cohesion N friction 1", ["0", "1e6"], ["-0.1", "1000000.1"]),
    ("layer a weight 1 cohesion 1 friction 1 undrained N", ["0", "1e6"], ["-0.1", "1000000.1"]),
    ("layer a weight 1 cohesion 1 friction N", ["0", "89"], ["-0.1", "89.1"]),
  )
  text = plain + line + if line.starts_with("layer") { "\nbase 0,-9 30,-9" } else { "" }
  for number in allowed { expect refusal(text.replace("N", number)) == "accepted" }
  for number in refused {
    expect refusal(text.replace("N", number)).ends_with(", not '{number}'")
  }
}

test "settings that are left out have the defaults in README.md" {
  expect parse(plain).section.settings == Settings {
    left_end: none,
    right_end: none,
    min_depth: 0.5,
    min_area: none,
    slices: 30,
    grid: 30,
    iterations: 100,
  }
}

test "a case runs to the next, and holds only its own lines" {
  design = parse(
    plain + """
      water 0,1 30,1
      load 5 from 0 to 1
      case flood required 1.3  # A comment

      load 7 from 0 to 2
      water 0,8 30,8
      load 9 from 0 to 3
      case long-term required 10
      case case required 0.1
      water 0,2 30,2
      """
  )
  expect design.section.water?.height_at(0.0) == 1.0 and design.section.loads.size == 1
  expect design.cases.map(case => "{case.name} {case.required}")
    == ["flood 1.30", "long-term 10.00", "case 0.10"]
  expect design.cases.map(case => case.water?.height_at(0.0)) == [some(8.0), none, some(2.0)]
  expect design.cases.map(case => case.loads.map(load => load.pressure)) == [[7.0, 9.0], [], []]
}

test "a mistake in a case refuses the file, and names its line" {
  (line, message) = each(
    ("case a required 2", "case a is given twice"),
    ("case", "expected 'case NAME required N'"),
    ("case long term required 1.5", "expected 'case NAME required N'"),
    ("case c 1.5", "expected 'case NAME required N'"),
    ("case \u{1b}[2J required 1", "the case's name has a control character"),
    ("water 0,2 30,2", "water is given twice"),
    ("load 5 from 25 to 31", "this has to be on the ground, from x = 0 to 30"),
    ("load 5 1 3", "expected 'load PRESSURE from X to X'"),
  )
  before = plain + "case a required 1\ncase b required 1\nwater 0,1 30,1\n\n"
  expect refusal("{before}{line}\ncase z required 1") == "8: {message}"
  expect refusal(plain + "case a required 1\nwater 0,1 29,1")
    == "5: this has to span the ground, from x = 0 to 30"
}

test "a required factor is from 0.1 to 10, with two decimals at most" {
  word = each("0.09", "10.01", "1.305", "-1", "nan", "1,5")
  expect refusal(plain + "case a required {word}")
    == "4: required has to be a number from 0.1 to 10 with two decimals at most, not '{word}'"
}

test "a line that all cases have to share is refused inside one" {
  keyword = each(
    "ground",
    "layer",
    "base",
    "left-end",
    "right-end",
    "min-depth",
    "slices",
    "grid",
    "iterations",
    "watter",
  )
  message = refusal(plain + "case a required 1\n{keyword} 20")
  expect message.starts_with("5: a case can only hold ") and message.ends_with(", not '{keyword}'")
}

test "a case that begins too early is refused at a line, and not for what's then missing" {
  expect refusal("case a required 1\n" + plain).starts_with("2: a case can only hold ")
  expect refusal(plain.replace("base", "case a required 1\nbase"))
    == "3: expected the base of layer clay"
}

const two_soils =
  plain + "layer mud undrained 30 weight 17 cohesion 2 friction 20\nbase 0,-9 30,-9\n"

test "undrained changes only the layers that have such a strength, and only in its own case" {
  design = parse(two_soils + "case digging required 1\nundrained\ncase later required 1")
  strengths = design.cases.map(case => {
    case.applied_to(design.section).strata.layers
      .map(each => (each.soil.cohesion, each.soil.friction))
  })

  expect strengths == [[(12.0, 22.0), (30.0, 0.0)], [(12.0, 22.0), (2.0, 20.0)]]
}

test "undrained is given once, by itself, in a case, and for a layer that has such a strength" {
  case = "case a required 1\n"
  expect refusal(two_soils + "undrained") == "6: undrained has to be in a case"
  expect refusal(two_soils + case + "undrained 30") == "7: expected nothing after undrained"
  expect refusal(two_soils + case + "undrained\nundrained") == "8: undrained is given twice"
  expect refusal(plain + case + "undrained") == "5: no layer has an undrained strength"
}

test "quake is given once, in a case, with a number from 0 to 1" {
  case = plain + "case a required 1\n"
  expect parse(case + "quake 0\ncase b required 1\ncase c required 1\nquake 1").cases
      .map(each => each.quake)
    == [some(0.0), none, some(1.0)]
  expect refusal(plain + "quake 0.1") == "4: quake has to be in a case"
  expect refusal(case + "quake") == "5: expected one number"
  expect refusal(case + "quake 0\nquake 0.1") == "6: quake is given twice"
  word = each("-0.01", "1.01", "nan")
  expect refusal(case + "quake {word}") == "5: quake has to be a number from 0 to 1, not '{word}'"
}

test "ponded is given once, by itself, in a case that has a water table" {
  (case, water) = ("case a required 1\n", "water 0,5 30,5\n")
  expect parse(plain + water + case + "ponded\ncase b required 1").cases.map(each => each.is_ponded)
    == [true, false]
  expect refusal(plain + case + "ponded\n" + water) == "accepted"
  expect refusal(plain + water + "ponded") == "5: ponded has to be in a case"
  expect refusal(plain + water + case + "ponded 2") == "6: expected nothing after ponded"
  expect refusal(plain + water + case + "ponded\nponded") == "7: ponded is given twice"
  expect refusal("{plain}{case}{water}ponded\ncase b required 1\nponded\nload 10 from 5 to 15")
    == "8: ponded needs a water table"
}

test "a case's min-area replaces the shared one, in that case alone" {
  (line, common) = each(("", none), ("min-area 5\n", some(5.0)))
  cases = "case a required 1\nmin-area 20\ncase b required 1\ncase c required 1\nmin-area 1"
  design = parse(plain + "min-depth 2\n" + line + cases)
  expect design.cases.map(case => case.applied_to(design.section).settings)
    == [some(20.0), common, some(1.0)].map(min_area => Settings { min_depth: 2.0, min_area })
}

test "a case's min-area is limited like the shared one" {
  word = each("0.009", "1000000.1", "large")
  expect refusal(plain + "case a required 1\nmin-area {word}")
    == "5: min-area has to be a number from 0.01 to 1000000, not '{word}'"
}

// With so few values, points often share an x or a height.
data Move { advances: Bool, height: Height }

test "a file is refused for a crack just if its ground has one, whatever its other lines have" (
  moves: List<Move>,
) {
  var points = List<(Int, Int)>(), x = 0
  for move in moves {
    x += Int(move.advances)
    points.push((x, move.height))
  }

  var is_cracked = false
  for at, point in points {
    is_cracked = is_cracked
      or (points[..at].any(other => other.0 == point.0 and other.1 > point.1)
        and points[at..].any(other => other.0 == point.0 and other.1 > point.1))
  }

  shape = "-1,0 {points.map(point => "{point.0},{point.1}").join(" ")} {x + 1},0"
  rest = "water {shape}\nlayer a weight 19 cohesion 1 friction 30\nbase {shape}\n"
  expect refusal("{rest}ground -1,9 {x + 1},9") == "accepted"

  answer = refusal("{rest}ground {shape}")
  expect if is_cracked {
    answer.starts_with("4: the ground has a crack")
  } else {
    answer == "accepted"
  }
}
