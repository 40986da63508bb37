import ./edges
import ./model
import ./samples { circle, layered, lowest_factor, seam_under_sand, section_of, slip_of, slope }
import ./trial { Slip }

// Returns where refining from a circle stops, and the circles that it tried on the way.
fn refined_from(section: Section, trial: Trial, known: [Candidate] = []) -> (Candidate, Tally) {
  var tally = Tally.new()
  start = Candidate { trial, factor: slip_of(section, trial).factor }
  end = refine(edit tally, section, Reaches(section), start, known)
  (end, tally)
}

// The weakest of a circle and all that refining tries from it.
fn refined_slip(section: Section, trial: Trial) -> Slip {
  start = slip_of(section, trial)
  if refined_from(section, trial).1.weakest is some(slip) and slip.factor < start.factor {
    slip
  } else {
    start
  }
}

test "refining alone gets from a poor circle to the weakest" {
  (section, trial, lowest) = (section_of(slope), circle(2.0, 60.0, 0.4), lowest_factor(slope))
  expect slip_of(section, trial).factor > 1.5 * lowest
  expect refined_slip(section, trial).factor.is_near(lowest, 0.0005)
}

test "refining stops where it has been before, but not for a circle that's stronger there" {
  (section, trial) = (section_of(layered), circle(10.0, 50.0, 0.4))
  (end, first) = refined_from(section, trial)
  (_, again) = refined_from(section, trial, [end])
  expect 0 < again.tried < first.tried * 3 / 4
  expect refined_from(section, trial, [Candidate { ..end, factor: 9.0 }]).0 == end
}

type Times = Int where 1 <= it <= 1000
type Tenths = Int where 0 <= it <= 40

// Without the wall, the weakest circle would begin at x = 18. A whole search refines many circles,
// and one of those may land on the edge by luck.
test "at any size, refining comes to rest within the edge that holds it" (
  times: Times,
  tenths: Tenths,
) {
  (k, wall) = (F64(times), (20.0 + F64(tenths) / 10.0) * F64(times))
  section = section_of("""
    ground 0,{10.0 * k} {20.0 * k},{10.0 * k} {40.0 * k},0 {60.0 * k},0
    layer clay weight 20 cohesion {10.0 * k} friction 25
    base 0,{20.0 * k} {wall},{20.0 * k} {wall},{-20.0 * k} {60.0 * k},{-20.0 * k}
    slices 10
    """)
  trial = circle(27.0 * k, 42.0 * k, 0.4)
  expect edges.reached(section, refined_slip(section, trial)).has(:firm_base)
}

// A steep cut in sandy soil, whose toe is at (25, 0). The smaller a slip is, the weaker it is.
const steep_cut = """
  ground 0,10 20,10 25,0 45,0
  layer sand weight 19 cohesion 1 friction 33
  base 0,-9 45,-9

  """

// The model's lowest factor among circles through that toe that have just this much soil. For each
// place on the crest, it lowers the centre until they do.
fn lowest_through_the_toe(section: Section, area: F64) -> F64 {
  var lowest = F64.infinity()
  for step in 0..40 {
    crest = 19.9 - F64(step) / 4.0
    var low = 10.0, high = 1000.0, cx = 0.0
    for _ in 0..16 {
      cy = (low * high).sqrt()
      cx = (crest + 25.0) / 2.0 + (cy - 5.0) * 10.0 / (25.0 - crest)
      found = model.area(section, cx, cy, (cx - 25.0).hypot(cy), crest, 25.0)
      if found >= area { low = cy } else { high = cy }
    }

    cx = (crest + 25.0) / 2.0 + (low - 5.0) * 10.0 / (25.0 - crest)
    radius = (cx - 25.0).hypot(low)
    if model.area(section, cx, low, radius, crest, 25.0) < area { continue }
    lowest = min(lowest, model.factor(section, cx, low, radius, crest, 25.0, 400) else continue)
  }

  lowest
}

test "refining slides along min-area to the weakest circle that's large enough" {
  set_time_limit(120s)
  area = each(15.0, 25.0, 40.0)
  section = section_of("{steep_cut}min-area {area}")
  trial = circle(8.0, section.ground.distances_at(25.0).0, 0.2)
  expect refined_slip(section, trial).factor.is_near(lowest_through_the_toe(section, area), 0.002)
}

test "refining slides along a base and min-area at once" {
  section = section_of(seam_under_sand)
  trial = circle(15.0, 32.0, 0.1)
  expect refined_from(section, trial).0.factor.is_near(2.618, 0.002)
}

test "refining slides along min-area and the flattest arc at once" {
  expect lowest_factor("""
    ground 0,10.4 87,10.4 101,0 141,0
    layer soil weight 19 cohesion 5.3 friction 22
    base 0,8.5 86.113,8.5 101,-0.176 141,-1.9
    layer rock weight 22 cohesion 100 friction 40
    base 0,-15.579 141,-15.579
    min-area 22.7
    """)
    <= 4.33
}
