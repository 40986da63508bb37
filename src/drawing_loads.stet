// Decides where each `v` goes. One stands only just above loaded ground, and each load in view has
// at least one.
part of drawing

// This comes after the slip is drawn. The slip's marks stay, unless a load has no other place.
fn Canvas.draw_loads(edit self, section: Section) {
  (window, ground) = (@window, section.ground.outline)
  for load in section.loads {
    for (row, column) in window.cells_over(ground, load) {
      if not @has_slip_mark(row, column) { @put(row, column, 'v') }
    }
  }

  for load in section.loads {
    is_shown = window.cells_over(ground, load).any(((row, column)) => @has(row, column, 'v'))
    if not is_shown { @show_hidden_load(ground, load) }
  }
}

fn Canvas.has_slip_mark(self, row: Int, column: Int) -> Bool {
  @has(row, column, 'o') or @has(row, column, '+')
}

// The cells just above the loaded ground. A column shows the ground at its middle, so one beside a
// face is left out if its loaded part is at another height.
fn Window.cells_over(self, ground: Outline, load: Load) -> List<(Int, Int)> {
  var cells = List<(Int, Int)>()
  for column in 0..column_count {
    x = @columns.middle_of(column)
    nearest = x.clamp(load.span.low + slack, load.span.high - slack)
    row = @row_of(ground.height_at(x))
    if (nearest - x).abs() < @columns.width / 2.0 and @row_of(ground.height_at(nearest)) == row {
      cells.push((row - 1, column))
    }
  }

  cells
}

// A load may be too narrow for any column to show its ground, or the slip's marks may have hidden
// it. Then it gets one mark at its middle, with a piece of ground to stand on.
fn Canvas.show_hidden_load(edit self, ground: Outline, load: Load) {
  columns = @window.columns
  point = loaded_middle(ground, load, columns.left, columns.left_of(column_count)) else return
  (row, column) = (@window.row_of(point.y), columns.column_of(point.x))
  @put(row - 1, column, 'v')
  if @has(row, column, ' ') { @put(row, column, '-') }
}

// The window has to take in each load's middle, which may be on a peak or in a trench that no
// column shows.
fn load_heights(section: Section, columns: Columns) -> List<F64> {
  section.loads.filter_map(
    load => loaded_middle(section.ground.outline, load, columns.left, columns.right)?.y
  )
}

// The middle of the loaded ground between two x values. It's a hair to the right, so that at a
// vertical step its x and its height are on the same side.
fn loaded_middle(ground: Outline, load: Load, left: F64, right: F64) -> Point? {
  (low, high) = (max(load.span.low, left), min(load.span.high, right))
  x = (low + high) / 2.0 + slack
  if x < high { Point { x, y: ground.height_at(x) } } else { none }
}
