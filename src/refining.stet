// Moves a candidate, step by step, to the weakest circle near it.
import ./arc { Arc, Bend, deepest, flattest, slack }
import ./bends
import ./candidates { Candidate, weakest_of }
import ./pair { Pair, Reaches }
import ./room { Floor }
import ./section { Section }
import ./tally { Tally, analysed }
import ./trial { Trial, ends }

// A step moves each end by a share of the distance between the ends, and the bend by that share.
const first_step = 0.125
const last_step = 0.00005
const last_stride = 0.001  // metres, to end well within the margin that counts as an edge
const max_rounds = 400
const least_gain = 1e-9  // as a share of the factor, which is solved no more closely than this

// Circles that are within this step of each other would refine to the same one. If a circle's own
// step is smaller still, it's creeping along a narrow valley, and the wider margin applies.
const same_step = 0.002
const same_valley = 0.02

// An arc that's this flat may be held by the limit on flatness.
const nearly_flattest = 1.1 * flattest

// The bends to try between a pair of ends. The last is the nearest one that's at a limit, which
// lets a circle slide along a base that it touches, or along min-depth or min-area.
fn bends_near(section: Section, pair: Pair, bend: Bend, step: F64) -> List<Bend> {
  var near = List<Bend>()
  for move in [-1.0, 0.0, 1.0] { near.push((bend + move * step).clamp(flattest, deepest)) }
  at_limits = bends.touching(section, pair) + bends.just_counting(section, pair)
  if at_limits.min_by(each => (each - bend).abs()) is some(nearest) { near.push(nearest) }
  near
}

// What may keep a circle from going deeper: the highest base that it stays above, and for one
// that's nearly flat, the flattest arc too.
fn floors_under(section: Section, reaches: Reaches, trial: Trial) -> List<Floor> {
  (from, to) = ends(section, trial.pair) else return []
  arc = Arc(from, to, trial.bend)
  layer =
    section.strata.layers.first_where(layer => arc.depth_below(layer.base) <= slack) else return []
  max_bends: List<Bend> = if trial.bend < nearly_flattest { [deepest, flattest] } else { [deepest] }
  max_bends.map(max_bend => Floor { section, reaches, base: layer.base, max_bend })
}

// The circles that are one step from this one, in any of its three numbers.
fn neighbours(section: Section, reaches: Reaches, trial: Trial, step: F64) -> List<Trial> {
  ring = trial.pair.ring(reaches, step)
  var found = List<Trial>()
  for pair in ring + [trial.pair] {
    for bend in bends_near(section, pair, trial.bend, step) {
      found.push_unique(Trial { pair, bend })
    }
  }

  // To slide along a floor and a limit on size at once, its ends have to move by different amounts.
  for floor in floors_under(section, reaches, trial) {
    for near in floor.brinks_on(ring) { found.push_unique(near) }
  }

  found.filter(near => near != trial)
}

// Whether a circle that's being refined has come to one that already was, and is no weaker there.
fn has_reached(current: Candidate, known: Candidate, step: F64) -> Bool {
  margin = if step < same_step { same_valley } else { same_step }
  (here, there) = (current.trial, known.trial)
  stride = margin * there.pair.length()
  known.factor <= current.factor
    and there.pair.left.is_near(here.pair.left, stride)
    and there.pair.right.is_near(here.pair.right, stride)
    and there.bend.is_near(here.bend, margin)
}

// A pattern search. It moves to the weakest neighbour, or looks closer if none is weaker. It stops
// early if it comes to a circle that has already been refined, and returns where it stopped.
pub fn refine(
  edit tally: Tally,
  section: Section,
  reaches: Reaches,
  start: Candidate,
  refined: [Candidate] = [],
) -> Candidate {
  claim identical(tally.history, old tally.history + analysed())
  claim if (old tally).keeps_to_min_area(section) { tally.keeps_to_min_area(section) }

  var current = start, step = first_step
  for _ in 0..max_rounds {
    invariant identical(tally.history, old tally.history + analysed())

    if refined.any(known => has_reached(current, known, step)) { break }
    near = weakest_of(edit tally, section, neighbours(section, reaches, current.trial, step))
    if near is some(weaker) and weaker.factor < current.factor * (1.0 - least_gain) {
      current = weaker
      step = min(step * 1.5, first_step)
    } else {
      step /= 2.0
      stride = step * current.trial.pair.length()
      if step < last_step and stride < last_stride { break }
    }
  }

  current
}
