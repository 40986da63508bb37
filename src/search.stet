// Looks for the weakest circle: first over a grid, at each detail of the section and above each
// base, and then closely around the worst ones.
import ./arc { Arc, deepest, flattest, slack }
import ./bends
import ./candidates { Candidate, Grid, Row, Shortlist, weakest_of }
import ./pair { Pair, Reaches }
import ./room { Floor }
import ./section { Section }
import ./stations
import ./tally { Tally, analysed }
import ./trial { Trial, analyse, ends }

const bend_steps = 8

// Refining moves each end by a share of the distance between the ends, and the bend by that share.
const first_step = 0.125
const last_step = 0.00005
const last_stride = 0.001  // metres, to end well within the margin that counts as an edge
const max_rounds = 400
const least_gain = 1e-9  // as a share of the factor, which is solved no more closely than this

// Circles that are within this step of each other would refine to the same one. If a circle's own
// step is smaller still, it's creeping along a narrow valley, and the wider margin applies.
const same_step = 0.002
const same_valley = 0.02

// The circles that the grid tries between two stations. `scan_layer` has those that touch a base.
fn first_trials(section: Section, pair: Pair) -> List<Trial> {
  if pair.left >= pair.right { return [] }
  var tried = bends.just_counting(section, pair)
  for i in 1..=bend_steps { tried.push(F64(i) / F64(bend_steps)) }
  tried.map(bend => Trial { pair, bend })
}

fn scan(edit tally: Tally, section: Section, reaches: Reaches) -> Grid {
  claim identical(tally.history, old tally.history + analysed())
  claim if (old tally).keeps_to_min_area(section) { tally.keeps_to_min_area(section) }

  lefts = stations.within(section, reaches.left)
  rights = stations.within(section, reaches.right)
  var grid: Grid = []
  for left in lefts {
    invariant identical(tally.history, old tally.history + analysed())

    var row = List<Candidate?>()
    for right in rights {
      row.push(weakest_of(edit tally, section, first_trials(section, Pair { left, right })))
    }

    grid.push(row)
  }

  grid
}

// The circles that end at a place or straddle it, and go at most `size` metres from it.
fn trials_around(section: Section, reaches: Reaches, place: F64, size: F64) -> List<Trial> {
  var trials = List<Trial>()
  for (back, ahead) in [(size, 0.0), (0.0, size), (size, size)] {
    pair = reaches.clamp(Pair { left: place - back, right: place + ahead })
    if place - size <= pair.left and pair.right <= place + size {
      trials.append(bends.touching(section, pair).map(bend => Trial { pair, bend }))
      trials.append(first_trials(section, pair))
    }
  }

  trials
}

// From the smallest slip that counts, up to those that the grid's even steps would find.
fn detail_sizes(section: Section) -> List<F64> {
  var sizes = stations.small_sizes(section)

  // Those may all be too small, so these are about as long as a slip that's just large enough.
  if section.settings.min_area is some(least) {
    lengths = [1.0, 1.5, 2.0, 3.0, 4.0, 6.0].map(times => times * least.sqrt())
    sizes.append(lengths.filter(length => length <= 2.0 * stations.even_step(section)))
  }

  sizes
}

// A small trench or pocket can lie between two of the grid's stations. This returns one row, with
// the weakest circle around each detail.
fn scan_details(edit tally: Tally, section: Section, reaches: Reaches) -> Row {
  claim identical(tally.history, old tally.history + analysed())
  claim if (old tally).keeps_to_min_area(section) { tally.keeps_to_min_area(section) }

  places = stations.details(section)
  var row = List<Candidate?>()
  for index, place in places {
    // The weakest circle in a pocket often just fills it, from one detail to the next.
    var sizes = detail_sizes(section)
    if places.get(index + 1) is some(next) { sizes.push(next - place) }
    trials = sizes.flat_map(size => trials_around(section, reaches, place, size))
    row.push(weakest_of(edit tally, section, trials))
  }

  row
}

// The grid keeps one circle for each pair of ends, so a deep one can hide a slip in a weak layer.
// This tries only the circles that go down to one layer's base.
fn scan_layer(edit tally: Tally, section: Section, reaches: Reaches, layer: Size) -> Grid {
  claim identical(tally.history, old tally.history + analysed())
  claim if (old tally).keeps_to_min_area(section) { tally.keeps_to_min_area(section) }

  floor = Floor { section, reaches, base: section.strata.layers[layer].base }
  lefts = stations.for_layer(section, layer, reaches.left)
  rights = stations.for_layer(section, layer, reaches.right)
  rooms = lefts.map(left => rights.map(right => floor.room(Pair { left, right })))
  var grid: Grid = []
  for row in 0..lefts.size {
    invariant identical(tally.history, old tally.history + analysed())

    var cells = List<Candidate?>()
    for column in 0..rights.size {
      cells.push(weakest_of(edit tally, section, floor.trials_at(rooms, row, column)))
    }

    grid.push(cells)
  }

  grid
}

// The highest base that a circle stays above.
fn floor_under(section: Section, reaches: Reaches, trial: Trial) -> Floor? {
  (from, to) = try ends(section, trial.pair)
  arc = Arc(from, to, trial.bend)
  layer = try section.strata.layers.first_where(layer => arc.depth_below(layer.base) <= slack)
  Floor { section, reaches, base: layer.base }
}

// The circles that are one step from this one, in any of its three numbers.
fn neighbours(section: Section, reaches: Reaches, trial: Trial, step: F64) -> List<Trial> {
  ring = trial.pair.ring(reaches, step)
  var found = List<Trial>()
  for pair in ring + [trial.pair] {
    for move in [-1.0, 0.0, 1.0] {
      found.push_unique(Trial { pair, bend: (trial.bend + move * step).clamp(flattest, deepest) })
    }

    // This lets a circle slide along a base that it touches, or a limit on its size.
    at_limits = bends.touching(section, pair) + bends.just_counting(section, pair)
    if at_limits.min_by(bend => (bend - trial.bend).abs()) is some(bend) {
      found.push_unique(Trial { pair, bend })
    }
  }

  // To slide along both at once, its ends have to move by different amounts.
  if floor_under(section, reaches, trial) is some(floor) {
    for near in floor.brinks_on(ring) { found.push_unique(near) }

    // The flattest arc may be what holds it, in place of the base.
    if trial.bend < 1.1 * flattest {
      for near in Floor { ..floor, max_bend: flattest }.brinks_on(ring) { found.push_unique(near) }
    }
  }

  found.filter(near => near != trial)
}

// Whether a circle that's being refined has come to one that already was, and is no weaker there.
fn has_reached(current: Candidate, known: Candidate, step: F64) -> Bool {
  margin = if step < same_step { same_valley } else { same_step }
  (here, there) = (current.trial, known.trial)
  stride = margin * there.pair.length()
  known.factor <= current.factor
    and there.pair.left.is_near(here.pair.left, stride)
    and there.pair.right.is_near(here.pair.right, stride)
    and there.bend.is_near(here.bend, margin)
}

// A pattern search. It moves to the weakest neighbour, or looks closer if none is weaker. It stops
// early if it comes to a circle that has already been refined, and returns where it stopped.
fn refine(
  edit tally: Tally,
  section: Section,
  reaches: Reaches,
  start: Candidate,
  refined: [Candidate] = [],
) -> Candidate {
  claim identical(tally.history, old tally.history + analysed())
  claim if (old tally).keeps_to_min_area(section) { tally.keeps_to_min_area(section) }

  var current = start, step = first_step
  for _ in 0..max_rounds {
    invariant identical(tally.history, old tally.history + analysed())

    if refined.any(known => has_reached(current, known, step)) { break }
    near = weakest_of(edit tally, section, neighbours(section, reaches, current.trial, step))
    if near is some(weaker) and weaker.factor < current.factor * (1.0 - least_gain) {
      current = weaker
      step = min(step * 1.5, first_step)
    } else {
      step /= 2.0
      stride = step * current.trial.pair.length()
      if step < last_step and stride < last_stride { break }
    }
  }

  current
}

pub fn search(section: Section) -> Tally {
  // Every circle is analysed on this section, and each is counted by how it ended.
  claim before analyse(given, _) { identical(given, section) }
  claim identical(result.history, analysed())
  claim result.tried == analyse.calls.size
  claim result.solved == analysed().count(outcome => outcome is :solved(_))
  claim result.invalid == analysed().count(outcome => outcome is :invalid(_))
  claim result.unconverged == analysed().count(outcome => outcome is :unconverged)

  // No circle that was solved, on the grid or in refining, is weaker than the one that's returned,
  // which is one of them.
  claim every outcome in analysed() {
    if outcome is :solved(slip) {
      result.weakest is some(weakest) and weakest.factor <= slip.factor
    }
  }

  claim if result.weakest is some(weakest) {
    any outcome in analysed() { outcome is :solved(slip) and identical(slip, weakest) }
  }

  // That circle has at least the section's min-area.
  claim result.keeps_to_min_area(section)

  reaches = Reaches(section)
  var tally = Tally.new()
  grid = scan(edit tally, section, reaches)
  details = scan_details(edit tally, section, reaches)
  var shortlist = Shortlist(grid, details)
  for layer in 0..section.strata.layers.size {
    invariant identical(tally.history, analysed())
    invariant tally.keeps_to_min_area(section)

    shortlist.add_layer(scan_layer(edit tally, section, reaches, layer))
  }

  var refined = List<Candidate>()
  for candidate in shortlist.in_order() {
    invariant identical(tally.history, analysed())
    invariant tally.keeps_to_min_area(section)

    refined.push(refine(edit tally, section, reaches, candidate, refined))
  }

  tally
}
