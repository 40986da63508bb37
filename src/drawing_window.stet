// Chooses the part of the section that's drawn, and its scale. All lengths are in metres.
part of drawing

const column_count = 72
const fewest_rows = 7
const most_rows = 36

// The x values that are drawn, and the width of each column.
data Columns { left: F64, right: F64, width: F64 }

// Shows all of the ground, unless the slip would then be too small to see.
fn Columns.new(ground: Outline, arc: Arc) -> Columns {
  margin = 1.5 * arc.chord()
  left = max(metres(ground.left()), arc.left.x - margin)
  right = min(metres(ground.right()), arc.right.x + margin)
  Columns { left, right, width: (right - left) / F64(column_count) }
}

fn Columns.left_of(self, column: Int) -> F64 { @left + F64(column) * @width }
fn Columns.middle_of(self, column: Int) -> F64 { @left + (F64(column) + 0.5) * @width }

// A column shows each line's height at its middle.
fn Columns.heights_of(self, line: Outline) -> List<F64> {
  List.filled_by(column_count, column => line.height_at(@middle_of(column)))
}

// Gives -1 or one past the end for a place that's outside the window.
fn Columns.column_of(self, x: F64) -> Int {
  ((x - @left) / @width).floor().to_int_clamped(-1, column_count)
}

// The lowest and the highest of all that has to be shown: the slip, the ground and the loads.
fn needed_heights(section: Section, arc: Arc, columns: Columns) -> (F64, F64) {
  var high = max(arc.left.y, arc.right.y)
  var low = min(arc.height_at(arc.centre.x.clamp(arc.left.x, arc.right.x)), high)
  for y in columns.heights_of(section.ground.outline) + load_heights(section, columns) {
    high = max(high, y)
    low = min(low, y)
  }

  (low, high)
}

// What's shown too if there are rows for it: the circle's centre, and the top of standing water.
// Water that's too deep to show just fills the top of the picture.
fn wanted_heights(section: Section, arc: Arc, columns: Columns) -> List<F64> {
  var heights = List<F64>()
  if columns.left <= arc.centre.x <= columns.right { heights.push(arc.centre.y) }
  if section.standing_water() is some(water) { heights.append(columns.heights_of(water)) }
  heights
}

data Window { columns: Columns, top: F64, cell_height: F64, rows: Int }

fn Window.new(section: Section, arc: Arc) -> Window {
  columns = Columns(section.ground.outline, arc)
  (low, needed_high) = needed_heights(section, arc, columns)

  // A character is about twice as tall as it's wide, so this is true to scale where that fits.
  height = needed_high - low
  cell_height = (2.0 * columns.width).clamp(height / F64(most_rows), height / F64(fewest_rows))

  var high = needed_high
  for y in wanted_heights(section, arc, columns) {
    if y - low <= cell_height * F64(most_rows) { high = max(high, y) }
  }

  // There's one more row above for the loads, and three below to show what's under the slip.
  rows = ((high - low) / cell_height).ceil().to_int() else panic("a slip has some depth")
  Window { columns, top: high + 1.5 * cell_height, cell_height, rows: rows + 5 }
}

fn Window.y_of(self, row: Int) -> F64 { @top - (F64(row) + 0.5) * @cell_height }

// Gives -1 or one past the end for a place that's outside the window.
fn Window.row_of(self, y: F64) -> Int {
  ((@top - y) / @cell_height).floor().to_int_clamped(-1, @rows)
}
