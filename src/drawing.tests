import server/scenarios
import ./main { run_on_input }
import ./samples { in_case, section_of }

fn drawn(text: Str, left: Point, right: Point) -> Text {
  draw(section_of(text), Arc(left, right, 0.7))
}

const expected_picture: [u8] = embed "../test/drawing.out"
const clay = "\nlayer clay weight 20 cohesion 9 friction 20\nbase -9000,-4 9000,-4"

test "every part of a section is drawn in its place" {
  picture = drawn(
    """
      ground 0,8 24,8 40,0 60,0 60,4 72,4
      layer sand weight 20 cohesion 0 friction 33
      base 0,3 72,3
      water 0,2 36,-2 72,-2
      load 10 from 12 to 20
      """
      + clay,
    Point { x: 15.5, y: 8.0 },
    Point { x: 45.5, y: 0.0 },
  )
  expect picture.bytes == expected_picture
}

test "a small slip in a wide section is shown close up" {
  picture = drawn(
    "ground -9000,2 0,2 2,0 9000,0" + clay,
    Point { x: -1.0, y: 2.0 },
    Point { x: 2.0, y: 0.0 },
  )
  expect picture.contains(" -6.4 ") and picture.contains(" 7.4\n") and picture.contains("ooo")
}

test "a tall section is squeezed, and the drawing says so" {
  picture = drawn(
    "ground 0,900 9,900 20,0 30,0" + clay,
    Point { x: 1.0, y: 900.0 },
    Point { x: 20.0, y: 0.0 },
  )
  expect picture.lines().size < 50 and picture.contains("Heights are drawn at 0.03 times")
}

// The marks in the last column, down to the first one of soil. The ground there is at 0.
fn marks_over_toe(lines: Str) -> Text {
  section = in_case("ground 0,8 24,8 40,0 72,0" + clay, lines)
  picture = draw(section, Arc(Point { x: 15.5, y: 8.0 }, Point { x: 45.5, y: 0.0 }, 0.7))
  expect picture.contains("standing water") == section.is_ponded

  var marks = ""
  for line in picture.lines() {
    cells = line.cut('|').1 else break
    marks.push_char(Char(cells.get(column_count - 1) else ' '))
  }

  marks.cut('.').0
}

test "standing water is drawn from its surface down to the ground, however deep or shallow it is" {
  expect marks_over_toe("water 0,5 72,5") == "          -"
  expect marks_over_toe("water 0,5 72,5\nponded") == "       ~~~-"
  expect marks_over_toe("water 0,0.01 72,0.01\nponded") == "          ~"
  expect marks_over_toe("water 0,900 72,900\nponded") == "~~~~~~~~~~-"
  expect marks_over_toe("water 0,30 72,30\nponded") == " " + "~".repeat(17) + "-"
}

type Centimetres = Int where 0 <= it <= 300
type Reach = Int where 1 <= it <= 9

// How far a load goes from a corner of the ground.
table Overhang | metres: F64 {
  nothing      | 0.0
  hair         | 0.001
  wheel        | 0.1
  lorry        | 3.0
}

type Corner = Int where 0 <= it <= 3

// A pillar, a trench or two steps, with a load at one of their corners.
data Yard {
  runs: [Centimetres; 3],
  is_sheer: Bool,
  heights: [Reach; 3],
  corner: Corner,
  back: Overhang,
  ahead: Overhang,
}

fn Yard.section(self) -> Section {
  var xs: List<F64> = [10.0]
  for i, run in @runs {
    width = if i == 1 { F64(run + 1) } else if @is_sheer { 0.0 } else { F64(run) }
    xs.push(xs[i] + width / 100.0)
  }

  [left, middle, right] = @heights
  ahead = if @back == :nothing { max(@ahead.metres, 0.001) } else { @ahead.metres }
  section_of("""
    ground 0,{left} 10,{left} {xs[1]},{middle} {xs[2]},{middle} {xs[3]},{right} 30,{right}{clay}
    load 20 from {xs[@corner] - @back.metres} to {xs[@corner] + ahead}
    """)
}

// Whether some of the loaded ground is in this cell.
fn has_loaded_ground(section: Section, window: Window, row: Int, column: Int) -> Bool {
  span = section.loads[0].span
  low = max(span.low, window.columns.left_of(column)) + 1e-7
  high = min(span.high, window.columns.left_of(column + 1)) - 1e-7
  low < high and List
    .filled_by(1001, i => low + (high - low) * F64(i) / 1000.0)
    .any(x => { window.row_of(section.ground.outline.height_at(x)) == row })
}

test "every v stands on loaded ground, and a load in view has one" (yard: Yard, reach: Reach) {
  section = yard.section()
  arc = Arc(
    section.ground.point_at(10.0 - F64(reach)),
    Point { x: 20.0, y: F64(yard.heights[2]) },
    0.7,
  )
  window = Window(section, arc)
  var marks = 0
  for row, cells in draw(section, arc).lines().filter_map(line => line.cut('|').1) {
    for column, cell in cells.bytes {
      if cell != 'v' { continue }
      marks += 1
      expect has_loaded_ground(section, window, row + 1, column)
    }
  }

  expect marks > 0
}

test "a load on top of a vertical cut is drawn only there, whichever way it faces" with scenarios {
  lines = each(
    "ground 0,5 10,5 10,0 20,0\nload 20 from 6 to 10",
    "ground 0,0 10,0 10,5 20,5\nload 20 from 10 to 14",
  )
  input = "{lines}\nlayer a weight 19 cohesion 40 friction 20\nbase 0,-5 20,-5"
  rows = run_on_input(input).stdout.lines().filter_map(line => line.cut('|').1)
  expect rows.count(row => row.has('v')) == 1
}

test "a narrow load is shown even where the centre's mark would hide it" {
  (left, right) = (Point { x: 20.0, y: 0.0 }, Point { x: 24.3, y: 0.0 })
  text = "ground 0,0 24,0 24.3,0 60,0{clay}\nload 20 from 22.16 to 22.17"
  section = section_of(text)
  shown = List.filled_by(20, i => draw(section, Arc(left, right, 1.0 - F64(i) / 100.0)))
  expect shown.all(picture => picture.cut_text("o slip").0.count("v") == 1)
  expect shown.any(picture => not picture.cut_text("+--").0.has('+'))
}
