// Tries the first circles, from which the candidates for refining are chosen. There are three
// scans: a main grid over the whole ground, one around its details, and a grid for each layer.
import ./bends
import ./candidates { Grid, Row, weakest_of }
import ./pair { Pair, Reaches }
import ./room { Floor }
import ./section { Section }
import ./stations
import ./tally { Tally, analysed }
import ./trial { Trial }

const even_bends = 8

// The circles that the main grid tries between two ends: those that just count, and some at even
// bends. It leaves those that touch a base to that layer's grid.
fn grid_trials(section: Section, pair: Pair) -> List<Trial> {
  if pair.left >= pair.right { return [] }
  var tried = bends.just_counting(section, pair)
  for i in 1..=even_bends { tried.push(F64(i) / F64(even_bends)) }
  tried.map(bend => Trial { pair, bend })
}

// Tries every pair of the main stations.
pub fn scan_grid(edit tally: Tally, section: Section, reaches: Reaches) -> Grid {
  claim identical(tally.history, old tally.history + analysed())
  claim if (old tally).keeps_to_min_area(section) { tally.keeps_to_min_area(section) }

  lefts = stations.for_grid(section, reaches.left)
  rights = stations.for_grid(section, reaches.right)
  var grid: Grid = []
  for left in lefts {
    invariant identical(tally.history, old tally.history + analysed())

    var row: Row = []
    for right in rights {
      row.push(weakest_of(edit tally, section, grid_trials(section, Pair { left, right })))
    }

    grid.push(row)
  }

  grid
}

// The circles that end at a place or straddle it, and go at most `size` metres from it.
fn detail_trials(section: Section, reaches: Reaches, place: F64, size: F64) -> List<Trial> {
  var trials = List<Trial>()
  for (back, ahead) in [(size, 0.0), (0.0, size), (size, size)] {
    pair = reaches.clamp(Pair { left: place - back, right: place + ahead })
    if place - size <= pair.left and pair.right <= place + size {
      trials.append(bends.touching(section, pair).map(bend => Trial { pair, bend }))
      trials.append(grid_trials(section, pair))
    }
  }

  trials
}

// A small trench or pocket can lie between two of the grid's stations. This returns the weakest
// circle around each detail.
pub fn scan_details(edit tally: Tally, section: Section, reaches: Reaches) -> Row {
  claim identical(tally.history, old tally.history + analysed())
  claim if (old tally).keeps_to_min_area(section) { tally.keeps_to_min_area(section) }

  places = stations.for_details(section)
  var row: Row = []
  for index, place in places {
    // The weakest circle in a pocket often just fills it, from one detail to the next.
    var sizes = stations.detail_sizes(section)
    if places.get(index + 1) is some(next) { sizes.push(next - place) }
    trials = sizes.flat_map(size => detail_trials(section, reaches, place, size))
    row.push(weakest_of(edit tally, section, trials))
  }

  row
}

// The main grid keeps one circle for each pair of ends, so a deep one can hide a slip in a weak
// layer. This tries only the circles that go down to one layer's base.
pub fn scan_layer(edit tally: Tally, section: Section, reaches: Reaches, layer: Size) -> Grid {
  claim identical(tally.history, old tally.history + analysed())
  claim if (old tally).keeps_to_min_area(section) { tally.keeps_to_min_area(section) }

  floor = Floor { section, reaches, base: section.strata.layers[layer].base }
  lefts = stations.for_layer(section, layer, reaches.left)
  rights = stations.for_layer(section, layer, reaches.right)
  rooms = lefts.map(left => rights.map(right => floor.room(Pair { left, right })))
  var grid: Grid = []
  for row in 0..lefts.size {
    invariant identical(tally.history, old tally.history + analysed())

    var cells: Row = []
    for column in 0..rights.size {
      cells.push(weakest_of(edit tally, section, floor.trials_at(rooms, row, column)))
    }

    grid.push(cells)
  }

  grid
}
