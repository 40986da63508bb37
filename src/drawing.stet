// Draws the section and its weakest circle in plain text.
import ./arc { Arc, slack }
import ./outline { Outline, Point, metres }
import ./section { Load, Section }

const columns = 72
const fewest_rows = 7
const most_rows = 36

// Layers take these in turn.
const fills = ".:,';`"

// The part of the section that's drawn. Its cells' sizes are in metres.
data Window { left: F64, top: F64, cell_width: F64, cell_height: F64, rows: Int }

// The middle of the loaded ground between two x values. It's a hair to the right, so that at a
// vertical step its x and its height are on the same side.
fn loaded_middle(ground: Outline, load: Load, left: F64, right: F64) -> Point? {
  (low, high) = (max(load.span.low, left), min(load.span.high, right))
  x = (low + high) / 2.0 + slack
  if x < high { Point { x, y: ground.height_at(x) } } else { none }
}

// Shows all of the ground, unless the slip would then be too small to see.
fn Window.new(section: Section, arc: Arc) -> Window {
  ground = section.ground.outline
  margin = 1.5 * arc.left.distance_to(arc.right)
  left = max(metres(ground.left()), arc.left.x - margin)
  right = min(metres(ground.right()), arc.right.x + margin)
  cell_width = (right - left) / F64(columns)

  var high = max(arc.left.y, arc.right.y)
  var low = min(arc.height_at(arc.centre.x.clamp(arc.left.x, arc.right.x)), high)
  for column in 0..columns {
    y = ground.height_at(left + (F64(column) + 0.5) * cell_width)
    high = max(high, y)
    low = min(low, y)
  }

  // A narrow load may be on a peak or in a trench that no column shows.
  for load in section.loads {
    point = loaded_middle(ground, load, left, right) else continue
    high = max(high, point.y)
    low = min(low, point.y)
  }

  // A character is about twice as tall as it's wide, so this is true to scale where that fits.
  height = high - low
  cell_height = (2.0 * cell_width).clamp(height / F64(most_rows), height / F64(fewest_rows))
  if arc.centre.y - low <= cell_height * F64(most_rows) and left <= arc.centre.x <= right {
    high = max(high, arc.centre.y)
  }

  // Water that's too deep to show just fills the top of the picture.
  if section.standing_water() is some(water) {
    for column in 0..columns {
      level = water.height_at(left + (F64(column) + 0.5) * cell_width)
      if level - low <= cell_height * F64(most_rows) { high = max(high, level) }
    }
  }

  // There's one more row above for the loads, and three below to show what's under the slip.
  rows = ((high - low) / cell_height).ceil().to_int() else panic("a slip has some depth")
  Window { left, top: high + 1.5 * cell_height, cell_width, cell_height, rows: rows + 5 }
}

fn Window.x_of(self, column: F64) -> F64 { @left + column * @cell_width }
fn Window.y_of(self, row: Int) -> F64 { @top - (F64(row) + 0.5) * @cell_height }

// These give -1 or one past the end for a place that's outside the window.
fn Window.row_of(self, y: F64) -> Int {
  ((@top - y) / @cell_height).floor().to_int_clamped(-1, @rows)
}

fn Window.column_of(self, x: F64) -> Int {
  ((x - @left) / @cell_width).floor().to_int_clamped(-1, columns)
}

type Canvas { window: Window, cells: List<List<u8>> }

fn Canvas.put(edit self, row: Int, column: Int, mark: u8) {
  if 0 <= row < @window.rows and 0 <= column < columns { @cells[row][column] = mark }
}

fn Canvas.has(self, row: Int, column: Int, mark: u8) -> Bool {
  @cells.get(row)?.get(column) == mark
}

fn fill_of(layer: Size) -> u8 { fills[layer % fills.size] }

fn Canvas.draw_column(edit self, section: Section, column: Int) {
  window = @window
  x = window.x_of(F64(column) + 0.5)
  ground = section.ground.outline
  surface = ground.height_at(x)
  surface_row = window.row_of(surface)
  for row in surface_row + 1..window.rows {
    layer = section.strata.layers.find_where(each => each.base.height_at(x) <= window.y_of(row))
    @put(row, column, if layer is some(index) { fill_of(index) } else { '#' })
  }

  if section.water is some(water) {
    @put(window.row_of(min(water.height_at(x), surface)), column, '~')
  }

  @draw_ground(ground, column)

  // A pond that's less than a row deep hides the ground, or it wouldn't show at all.
  if section.standing_water() is some(water) and water.height_at(x) > surface + slack {
    top_row = window.row_of(water.height_at(x))
    for row in top_row..max(surface_row, top_row + 1) { @put(row, column, '~') }
  }
}

// A column shows the ground at its middle. Beside a face, its loaded part may be at another height.
fn Window.load_cells(self, ground: Outline, load: Load) -> List<(Int, Int)> {
  var cells = List<(Int, Int)>()
  for column in 0..columns {
    x = @x_of(F64(column) + 0.5)
    nearest = x.clamp(load.span.low + slack, load.span.high - slack)
    row = @row_of(ground.height_at(x))
    if (nearest - x).abs() < @cell_width / 2.0 and @row_of(ground.height_at(nearest)) == row {
      cells.push((row - 1, column))
    }
  }

  cells
}

// A load may be too narrow for any column to show its ground, or the slip's marks may have hidden
// it. Then it gets one mark, with a piece of ground to stand on.
fn Canvas.show_hidden_load(edit self, ground: Outline, load: Load) {
  window = @window
  if window.load_cells(ground, load).any(((row, column)) => @has(row, column, 'v')) { return }
  point = loaded_middle(ground, load, window.left, window.x_of(F64(columns))) else return
  (row, column) = (window.row_of(point.y), window.column_of(point.x))
  @put(row - 1, column, 'v')
  if @has(row, column, ' ') { @put(row, column, '-') }
}

fn Canvas.draw_ground(edit self, ground: Outline, column: Int) {
  (x, width) = (@window.x_of(F64(column) + 0.5), @window.cell_width)
  row = @window.row_of(ground.height_at(x))
  slope = (ground.height_at(x + width / 8.0) - ground.height_at(x - width / 8.0)) / (width / 4.0)
  @put(row, column, if slope > 0.15 { '/' } else if slope < -0.15 { '\\' } else { '-' })

  // A steep face is drawn down the side of the higher column.
  foot = min(ground.height_at(x - width), ground.height_at(x + width))
  for face_row in row + 1..@window.row_of(foot) { @put(face_row, column, '|') }
}

fn Canvas.mark(edit self, point: Point, mark: u8) {
  @put(@window.row_of(point.y), @window.column_of(point.x), mark)
}

// A mark in each column and in each row leaves no gap, however flat or steep the arc is.
fn Canvas.draw_arc(edit self, arc: Arc) {
  window = @window
  for column in 0..columns {
    x = window.x_of(F64(column) + 0.5)
    if arc.left.x <= x <= arc.right.x { @mark(arc.point_at(x), 'o') }
  }

  for row in 0..window.rows {
    y = window.y_of(row)
    drop = arc.centre.y - y
    if not (0.0 <= drop <= arc.radius) { continue }
    reach = ((arc.radius - drop) * (arc.radius + drop)).sqrt()
    for x in [arc.centre.x - reach, arc.centre.x + reach] {
      if arc.left.x <= x <= arc.right.x { @mark(Point { x, y }, 'o') }
    }
  }

  @mark(arc.left, 'o')
  @mark(arc.right, 'o')
  @mark(arc.centre, '+')
}

fn label(value: F64) -> Text { (value.round_to(1) + 0.0).to_fixed(1) }

fn Canvas.text(self) -> Text {
  labels =
    List.filled_by(@window.rows, row => if row % 2 == 1 { label(@window.y_of(row)) } else { "" })
  indent = labels.map(each => each.size).max() else 0
  var text = ""
  for row, cells in @cells {
    text.add("{labels[row].pad_start(indent)} |{cells.utf8_lossy().trim_end()}\n")
  }

  var axis = "", numbers = ""
  for column in 0..columns by 12 {
    axis.add("+".pad_end(12, '-'))
    numbers.add(label(@window.x_of(F64(column))).pad_end(12))
  }

  margin = " ".repeat(indent + 1)
  text + "{margin}{axis}+\n{margin}{numbers}{label(@window.x_of(F64(columns)))}\n"
}

fn legend(section: Section) -> Text {
  var soils = List<Text>()
  for index, layer in section.strata.layers {
    soils.push("{Char(fill_of(index))} {layer.soil.name}")
  }

  water = if section.is_ponded { "water table and standing water" } else { "water table" }
  "o slip   + centre   ~ {water}   v load   # firm base\n{soils.join("   ")}\n"
}

pub fn draw(section: Section, arc: Arc) -> Text {
  window = Window(section, arc)
  var canvas = Canvas { window, cells: List.filled(window.rows, List.filled(columns, u8(' '))) }
  for column in 0..columns { canvas.draw_column(section, column) }
  ground = section.ground.outline
  for load in section.loads {
    for (row, column) in window.load_cells(ground, load) { canvas.put(row, column, 'v') }
  }

  canvas.draw_arc(arc)
  for load in section.loads { canvas.show_hidden_load(ground, load) }

  stretch = 2.0 * window.cell_width / window.cell_height
  scale = if stretch.is_near(1.0, 0.05) {
    ""
  } else {
    "Heights are drawn at {stretch.to_fixed(2)} times the scale of widths.\n"
  }

  canvas.text() + legend(section) + scale
}
