// Chooses which of the scans' circles are worth refining.
//
// The lowest factors would all be neighbours, and refine to the same circle. So the bottom of each
// separate hollow in the factors comes first.
import ./bishop { Factor }
import ./section { Section }
import ./tally { Tally, analysed }
import ./trial { Trial }

// How many are refined from the main grid, from the details, and from all of the layers together.
const grid_quota = 16
const details_quota = 16
const layers_quota = 8

// A circle that was solved.
pub data Candidate { trial: Trial, factor: Factor }

// Tries each circle, and returns the first of the weakest.
pub fn weakest_of(edit tally: Tally, section: Section, trials: [Trial]) -> Candidate? {
  claim identical(tally.history, old tally.history + analysed())
  claim if (old tally).keeps_to_min_area(section) { tally.keeps_to_min_area(section) }

  var weakest: Candidate? = none
  for trial in trials {
    factor = tally.try_circle(section, trial) else continue
    if weakest is not some(known) or factor < known.factor { weakest = Candidate { trial, factor } }
  }

  weakest
}

// The weakest circle at each of a line of places, if any was solved there.
pub type Row = List<Candidate?>

// Has a row for each left station, with a cell for each right one.
pub type Grid = List<Row>

// A candidate is at the bottom of a hollow if none next to it is weaker.
type Hollows { bottoms: List<Candidate> = [], others: List<Candidate> = [] }

fn has_weaker_near(row: Row, column: Int, candidate: Candidate) -> Bool {
  [column - 1, column, column + 1].any(at => {
    row.get(at) is some(some(near)) and near.factor < candidate.factor
  })
}

fn Hollows.add(edit self, candidate: Candidate, has_weaker_neighbour: Bool) {
  if has_weaker_neighbour { @others.push(candidate) } else { @bottoms.push(candidate) }
}

fn hollows_in_row(row: Row) -> Hollows {
  var hollows = Hollows {}
  for column, cell in row {
    candidate = cell else continue
    hollows.add(candidate, has_weaker_near(row, column, candidate))
  }

  hollows
}

fn hollows_in_grid(grid: Grid) -> Hollows {
  var hollows = Hollows {}
  for index, row in grid {
    near_rows = grid[max(index - 1, 0)..min(index + 2, grid.size)]
    for column, cell in row {
      candidate = cell else continue
      hollows.add(candidate, near_rows.any(near => has_weaker_near(near, column, candidate)))
    }
  }

  hollows
}

fn weakest_few(candidates: [Candidate], count: Size) -> List<Candidate> {
  var few = candidates.sorted_by(candidate => candidate.factor)
  few.truncate(count)
  few
}

// The others only fill the places that the bottoms leave.
fn Hollows.fill(self, quota: Size) -> List<Candidate> {
  bottoms = weakest_few(@bottoms, quota)
  bottoms + weakest_few(@others, quota - bottoms.size)
}

// The candidates to refine, from each of the three scans.
pub type Shortlist {
  from_grid: List<Candidate>,
  from_details: List<Candidate>,
  from_layers: List<Candidate> = [],
}

pub fn Shortlist.new(grid: Grid, details: Row) -> Shortlist {
  Shortlist {
    from_grid: hollows_in_grid(grid).fill(grid_quota),
    from_details: hollows_in_row(details).fill(details_quota),
  }
}

// The layers share one quota, and only the bottoms of their hollows compete for it.
pub fn Shortlist.add_layer(edit self, grid: Grid) {
  @from_layers = weakest_few(@from_layers + hollows_in_grid(grid).bottoms, layers_quota)
}

pub fn Shortlist.in_order(self) -> List<Candidate> { @from_grid + @from_details + @from_layers }
