// Draws the section and its weakest circle in plain text.
part drawing_loads, drawing_window

import ./arc { Arc, slack }
import ./outline { Outline, Point, metres }
import ./section { Load, Section }

// Layers take these in turn.
const fills = ".:,';`"

type Canvas { window: Window, cells: List<List<u8>> }

fn Canvas.put(edit self, row: Int, column: Int, mark: u8) {
  if 0 <= row < @window.rows and 0 <= column < column_count { @cells[row][column] = mark }
}

fn Canvas.has(self, row: Int, column: Int, mark: u8) -> Bool {
  @cells.get(row)?.get(column) == mark
}

fn fill_of(layer: Size) -> u8 { fills[layer % fills.size] }

fn Canvas.draw_column(edit self, section: Section, column: Int) {
  window = @window
  x = window.columns.middle_of(column)
  ground = section.ground.outline
  surface = ground.height_at(x)
  surface_row = window.row_of(surface)
  for row in surface_row + 1..window.rows {
    layer = section.strata.layers.find_where(each => each.base.height_at(x) <= window.y_of(row))
    @put(row, column, if layer is some(index) { fill_of(index) } else { '#' })
  }

  if section.water is some(water) {
    @put(window.row_of(min(water.height_at(x), surface)), column, '~')
  }

  @draw_ground(ground, column)

  // A pond that's less than a row deep hides the ground, or it wouldn't show at all.
  if section.standing_water() is some(water) and water.height_at(x) > surface + slack {
    top_row = window.row_of(water.height_at(x))
    for row in top_row..max(surface_row, top_row + 1) { @put(row, column, '~') }
  }
}

fn Canvas.draw_ground(edit self, ground: Outline, column: Int) {
  (x, width) = (@window.columns.middle_of(column), @window.columns.width)
  row = @window.row_of(ground.height_at(x))
  slope = (ground.height_at(x + width / 8.0) - ground.height_at(x - width / 8.0)) / (width / 4.0)
  @put(row, column, if slope > 0.15 { '/' } else if slope < -0.15 { '\\' } else { '-' })

  // A steep face is drawn down the side of the higher column.
  foot = min(ground.height_at(x - width), ground.height_at(x + width))
  for face_row in row + 1..@window.row_of(foot) { @put(face_row, column, '|') }
}

fn Canvas.mark(edit self, point: Point, mark: u8) {
  @put(@window.row_of(point.y), @window.columns.column_of(point.x), mark)
}

// A mark in each column and in each row leaves no gap, however flat or steep the arc is.
fn Canvas.draw_arc(edit self, arc: Arc) {
  window = @window
  for column in 0..column_count {
    x = window.columns.middle_of(column)
    if arc.left.x <= x <= arc.right.x { @mark(arc.point_at(x), 'o') }
  }

  for row in 0..window.rows {
    y = window.y_of(row)
    drop = arc.centre.y - y
    if not (0.0 <= drop <= arc.radius) { continue }
    reach = ((arc.radius - drop) * (arc.radius + drop)).sqrt()
    for x in [arc.centre.x - reach, arc.centre.x + reach] {
      if arc.left.x <= x <= arc.right.x { @mark(Point { x, y }, 'o') }
    }
  }

  @mark(arc.left, 'o')
  @mark(arc.right, 'o')
  @mark(arc.centre, '+')
}

fn label(value: F64) -> Text { (value.round_to(1) + 0.0).to_fixed(1) }

fn Canvas.text(self) -> Text {
  labels =
    List.filled_by(@window.rows, row => if row % 2 == 1 { label(@window.y_of(row)) } else { "" })
  indent = labels.map(each => each.size).max() else 0
  var text = ""
  for row, cells in @cells {
    text.add("{labels[row].pad_start(indent)} |{cells.utf8_lossy().trim_end()}\n")
  }

  var axis = "", numbers = ""
  for column in 0..column_count by 12 {
    axis.add("+".pad_end(12, '-'))
    numbers.add(label(@window.columns.left_of(column)).pad_end(12))
  }

  margin = " ".repeat(indent + 1)
  text + "{margin}{axis}+\n{margin}{numbers}{label(@window.columns.left_of(column_count))}\n"
}

fn legend(section: Section) -> Text {
  var soils = List<Text>()
  for index, layer in section.strata.layers {
    soils.push("{Char(fill_of(index))} {layer.soil.name}")
  }

  water = if section.is_ponded { "water table and standing water" } else { "water table" }
  "o slip   + centre   ~ {water}   v load   # firm base\n{soils.join("   ")}\n"
}

pub fn draw(section: Section, arc: Arc) -> Text {
  window = Window(section, arc)
  var canvas = Canvas {
    window,
    cells: List.filled(window.rows, List.filled(column_count, u8(' '))),
  }

  for column in 0..column_count { canvas.draw_column(section, column) }
  canvas.draw_arc(arc)
  canvas.draw_loads(section)

  stretch = 2.0 * window.columns.width / window.cell_height
  scale = if stretch.is_near(1.0, 0.05) {
    ""
  } else {
    "Heights are drawn at {stretch.to_fixed(2)} times the scale of widths.\n"
  }

  canvas.text() + legend(section) + scale
}
