// Looks for the weakest circle.
import ./arc { Bend, bend_reaching }
import ./bishop { Factor }
import ./section { Section }
import ./stations { Reach }
import ./tally { Tally }
import ./trial { Trial, ends }

const bend_steps = 8

data Candidate { trial: Trial, factor: Factor }

// The factor jumps or turns sharply at the bends where an arc is just deep enough to count, or just
// touches a base, so the weakest circle is often at one of them.
fn critical_bends(section: Section, left: F64, right: F64) -> List<Bend> {
  (from, to) = ends(section, left, right) else return []
  var bends = section.strata.layers.filter_map(layer => bend_reaching(from, to, layer.base, 0.0))
  if bend_reaching(from, to, section.ground.outline, section.settings.min_depth) is some(bend) {
    bends.push(bend)
  }

  bends
}

fn weakest_of(edit tally: Tally, section: Section, trials: [Trial]) -> Candidate? {
  var weakest: Candidate? = none
  for trial in trials {
    factor = tally.try_circle(section, trial) else continue
    if weakest is not some(known) or factor < known.factor { weakest = Candidate { trial, factor } }
  }

  weakest
}

// Has a row for each left station and a column for each right one, with their weakest circle.
type Grid = List<List<Candidate?>>

fn scan(edit tally: Tally, section: Section) -> Grid {
  lefts = stations.within(section, Reach(section.ground, section.settings.left_end))
  rights = stations.within(section, Reach(section.ground, section.settings.right_end))
  even_bends = List.filled_by(bend_steps, i => Bend(F64(i + 1) / F64(bend_steps)))
  lefts.map(left => rights.map(right => {
    if left >= right { return none }
    bends = even_bends + critical_bends(section, left, right)
    weakest_of(edit tally, section, bends.map(bend => Trial { left, right, bend }))
  }))
}

pub fn search(section: Section) -> Tally {
  var tally = Tally.new()
  _ = scan(edit tally, section)
  tally
}
