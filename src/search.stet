// Looks for the weakest circle: first over a grid, at each detail of the section and above each
// base, and then closely around the worst ones.
import ./arc { Arc, Bend, bend_holding, bend_reaching, deepest, flattest, slack }
import ./bishop { Factor }
import ./pair { Pair, Reaches }
import ./room { Floor }
import ./section { Section }
import ./stations
import ./tally { Tally, analysed }
import ./trial { Trial, analyse, ends }

const bend_steps = 8
const candidates_to_refine = 16
const layer_candidates_to_refine = 8

// Refining moves each end by a share of the distance between the ends, and the bend by that share.
const first_step = 0.125
const last_step = 0.00005
const last_stride = 0.001  // metres, to end well within the margin that counts as an edge
const max_rounds = 400
const least_gain = 1e-9  // as a share of the factor, which is solved no more closely than this

// Circles that are within this step of each other would refine to the same one. If a circle's own
// step is smaller still, it's creeping along a narrow valley, and the wider margin applies.
const same_step = 0.002
const same_valley = 0.02

data Candidate { trial: Trial, factor: Factor }

// The factor jumps or turns sharply at the bends where an arc is just deep or large enough to
// count, or just touches a base, so the weakest circle is often at one of them.
fn critical_bends(section: Section, pair: Pair) -> List<Bend> {
  touching_bends(section, pair) + least_bends(section, pair)
}

fn touching_bends(section: Section, pair: Pair) -> List<Bend> {
  (from, to) = ends(section, pair) else return []
  section.strata.layers.filter_map(layer => bend_reaching(from, to, layer.base, 0.0))
}

fn least_bends(section: Section, pair: Pair) -> List<Bend> {
  (from, to) = ends(section, pair) else return []
  var bends = List<Bend>()
  if bend_reaching(from, to, section.ground.outline, section.settings.min_depth) is some(bend) {
    bends.push(bend)
  }

  if section.settings.min_area is some(least)
      and bend_holding(from, to, section.ground.outline, least) is some(bend) {
    bends.push(bend)
  }

  bends
}

fn weakest_of(edit tally: Tally, section: Section, trials: [Trial]) -> Candidate? {
  claim identical(tally.history, old tally.history + analysed())
  claim if (old tally).keeps_to_min_area(section) { tally.keeps_to_min_area(section) }

  var weakest: Candidate? = none
  for trial in trials {
    factor = tally.try_circle(section, trial) else continue
    if weakest is not some(known) or factor < known.factor { weakest = Candidate { trial, factor } }
  }

  weakest
}

// The circles that the grid tries between two stations. `scan_layer` has those that touch a base.
fn first_trials(section: Section, pair: Pair) -> List<Trial> {
  if pair.left >= pair.right { return [] }
  var bends = least_bends(section, pair)
  for i in 1..=bend_steps { bends.push(F64(i) / F64(bend_steps)) }
  bends.map(bend => Trial { pair, bend })
}

// Has a row for each left station and a column for each right one, with their weakest circle.
type Grid = List<List<Candidate?>>

fn scan(edit tally: Tally, section: Section, reaches: Reaches) -> Grid {
  claim identical(tally.history, old tally.history + analysed())
  claim if (old tally).keeps_to_min_area(section) { tally.keeps_to_min_area(section) }

  lefts = stations.within(section, reaches.left)
  rights = stations.within(section, reaches.right)
  var grid: Grid = []
  for left in lefts {
    invariant identical(tally.history, old tally.history + analysed())

    var row = List<Candidate?>()
    for right in rights {
      row.push(weakest_of(edit tally, section, first_trials(section, Pair { left, right })))
    }

    grid.push(row)
  }

  grid
}

// The circles that end at a place or straddle it, and go at most `size` metres from it.
fn trials_around(section: Section, reaches: Reaches, place: F64, size: F64) -> List<Trial> {
  var trials = List<Trial>()
  for (back, ahead) in [(size, 0.0), (0.0, size), (size, size)] {
    pair = reaches.clamp(Pair { left: place - back, right: place + ahead })
    if place - size <= pair.left and pair.right <= place + size {
      trials.append(touching_bends(section, pair).map(bend => Trial { pair, bend }))
      trials.append(first_trials(section, pair))
    }
  }

  trials
}

// From the smallest slip that counts, up to those that the grid's even steps would find.
fn detail_sizes(section: Section) -> List<F64> {
  var sizes = stations.small_sizes(section)

  // Those may all be too small, so these are about as long as a slip that's just large enough.
  if section.settings.min_area is some(least) {
    lengths = [1.0, 1.5, 2.0, 3.0, 4.0, 6.0].map(times => times * least.sqrt())
    sizes.append(lengths.filter(length => length <= 2.0 * stations.even_step(section)))
  }

  sizes
}

// A small trench or pocket can lie between two of the grid's stations. This returns one row, with
// the weakest circle around each detail.
fn scan_details(edit tally: Tally, section: Section, reaches: Reaches) -> Grid {
  claim identical(tally.history, old tally.history + analysed())
  claim if (old tally).keeps_to_min_area(section) { tally.keeps_to_min_area(section) }

  places = stations.details(section)
  var row = List<Candidate?>()
  for index, place in places {
    // The weakest circle in a pocket often just fills it, from one detail to the next.
    var sizes = detail_sizes(section)
    if places.get(index + 1) is some(next) { sizes.push(next - place) }
    trials = sizes.flat_map(size => trials_around(section, reaches, place, size))
    row.push(weakest_of(edit tally, section, trials))
  }

  [row]
}

// The grid keeps one circle for each pair of ends, so a deep one can hide a slip in a weak layer.
// This tries only the circles that go down to one layer's base.
fn scan_layer(edit tally: Tally, section: Section, reaches: Reaches, layer: Size) -> Grid {
  claim identical(tally.history, old tally.history + analysed())
  claim if (old tally).keeps_to_min_area(section) { tally.keeps_to_min_area(section) }

  floor = Floor { section, reaches, base: section.strata.layers[layer].base }
  lefts = stations.for_layer(section, layer, reaches.left)
  rights = stations.for_layer(section, layer, reaches.right)
  rooms = lefts.map(left => rights.map(right => floor.room(Pair { left, right })))
  var grid: Grid = []
  for row in 0..lefts.size {
    invariant identical(tally.history, old tally.history + analysed())

    var cells = List<Candidate?>()
    for column in 0..rights.size {
      cells.push(weakest_of(edit tally, section, floor.trials_at(rooms, row, column)))
    }

    grid.push(cells)
  }

  grid
}

fn is_local_minimum(grid: Grid, row: Int, column: Int, factor: Factor) -> Bool {
  for near_row in row - 1..=row + 1 {
    for near_column in column - 1..=column + 1 {
      if grid.get(near_row)?.get(near_column) is some(some(near)) and near.factor < factor {
        return false
      }
    }
  }

  true
}

// Returns the candidates at the bottom of a hollow, and the others.
fn split_by_hollow(grid: Grid) -> (List<Candidate>, List<Candidate>) {
  var minima = List<Candidate>(), others = List<Candidate>()
  for row, cells in grid {
    for column, cell in cells {
      candidate = cell else continue
      edit group = if is_local_minimum(grid, row, column, candidate.factor) {
        minima
      } else {
        others
      }

      group.push(candidate)
    }
  }

  (minima, others)
}

fn weakest_few(candidates: [Candidate], count: Size = candidates_to_refine) -> List<Candidate> {
  var few = candidates.sorted_by(candidate => candidate.factor)
  few.truncate(count)
  few
}

// The lowest factors would all be neighbours, and refine to the same circle. So the bottom of each
// separate hollow comes first, and the others only fill the places that are left.
fn worst_candidates(grid: Grid) -> List<Candidate> {
  (minima, others) = split_by_hollow(grid)
  var worst = weakest_few(minima) + weakest_few(others)
  worst.truncate(candidates_to_refine)
  worst
}

// The highest base that a circle stays above.
fn floor_under(section: Section, reaches: Reaches, trial: Trial) -> Floor? {
  (from, to) = try ends(section, trial.pair)
  arc = Arc(from, to, trial.bend)
  layer = try section.strata.layers.first_where(layer => arc.depth_below(layer.base) <= slack)
  Floor { section, reaches, base: layer.base }
}

// The circles that are one step from this one, in any of its three numbers.
fn neighbours(section: Section, reaches: Reaches, trial: Trial, step: F64) -> List<Trial> {
  ring = trial.pair.ring(reaches, step)
  var found = List<Trial>()
  for pair in ring + [trial.pair] {
    for move in [-1.0, 0.0, 1.0] {
      found.push_unique(Trial { pair, bend: (trial.bend + move * step).clamp(flattest, deepest) })
    }

    // This lets a circle slide along a base that it touches, or a limit on its size.
    if critical_bends(section, pair).min_by(bend => (bend - trial.bend).abs()) is some(bend) {
      found.push_unique(Trial { pair, bend })
    }
  }

  // To slide along both at once, its ends have to move by different amounts.
  if floor_under(section, reaches, trial) is some(floor) {
    for near in floor.brinks_on(ring) { found.push_unique(near) }

    // The flattest arc may be what holds it, in place of the base.
    if trial.bend < 1.1 * flattest {
      for near in Floor { ..floor, max_bend: flattest }.brinks_on(ring) { found.push_unique(near) }
    }
  }

  found.filter(near => near != trial)
}

fn Candidate.supersedes(self, other: Candidate, step: F64) -> Bool {
  margin = if step < same_step { same_valley } else { same_step }
  stride = margin * @trial.pair.length()
  @factor <= other.factor
    and @trial.pair.left.is_near(other.trial.pair.left, stride)
    and @trial.pair.right.is_near(other.trial.pair.right, stride)
    and @trial.bend.is_near(other.trial.bend, margin)
}

// A pattern search. It moves to the weakest neighbour, or looks closer if none is weaker. It stops
// early if it comes to a circle that has already been refined, and returns where it stopped.
fn refine(
  edit tally: Tally,
  section: Section,
  reaches: Reaches,
  start: Candidate,
  refined: [Candidate] = [],
) -> Candidate {
  claim identical(tally.history, old tally.history + analysed())
  claim if (old tally).keeps_to_min_area(section) { tally.keeps_to_min_area(section) }

  var current = start, step = first_step
  for _ in 0..max_rounds {
    invariant identical(tally.history, old tally.history + analysed())

    if refined.any(known => known.supersedes(current, step)) { break }
    near = weakest_of(edit tally, section, neighbours(section, reaches, current.trial, step))
    if near is some(weaker) and weaker.factor < current.factor * (1.0 - least_gain) {
      current = weaker
      step = min(step * 1.5, first_step)
    } else {
      step /= 2.0
      stride = step * current.trial.pair.length()
      if step < last_step and stride < last_stride { break }
    }
  }

  current
}

pub fn search(section: Section) -> Tally {
  // Every circle is analysed on this section, and each is counted by how it ended.
  claim before analyse(given, _) { identical(given, section) }
  claim identical(result.history, analysed())
  claim result.tried == analyse.calls.size
  claim result.solved == analysed().count(outcome => outcome is :solved(_))
  claim result.invalid == analysed().count(outcome => outcome is :invalid(_))
  claim result.unconverged == analysed().count(outcome => outcome is :unconverged)

  // No circle that was solved, on the grid or in refining, is weaker than the one that's returned,
  // which is one of them.
  claim every outcome in analysed() {
    if outcome is :solved(slip) {
      result.weakest is some(weakest) and weakest.factor <= slip.factor
    }
  }

  claim if result.weakest is some(weakest) {
    any outcome in analysed() { outcome is :solved(slip) and identical(slip, weakest) }
  }

  // That circle has at least the section's min-area.
  claim result.keeps_to_min_area(section)

  reaches = Reaches(section)
  var tally = Tally.new()
  grid = scan(edit tally, section, reaches)
  details = scan_details(edit tally, section, reaches)
  var in_layers = List<Candidate>()
  for layer in 0..section.strata.layers.size {
    invariant identical(tally.history, analysed())
    invariant tally.keeps_to_min_area(section)

    in_layers.append(split_by_hollow(scan_layer(edit tally, section, reaches, layer)).0)
  }

  var refined = List<Candidate>()
  for candidate in worst_candidates(grid)
      + worst_candidates(details)
      + weakest_few(in_layers, layer_candidates_to_refine) {
    invariant identical(tally.history, analysed())
    invariant tally.keeps_to_min_area(section)

    refined.push(refine(edit tally, section, reaches, candidate, refined))
  }

  tally
}
