import ./cuts
import ./edges
import ./model
import ./samples { circle, layered, line, section_of, slip_of, slope, weakest_slip }
import ./trial { Slip, Trial }

test "level ground has no weakest circle" {
  tally = search(section_of("""
    ground 0,5 7,5 40,5
    layer sand weight 20 cohesion 1 friction 30
    base 0,3 40,3
    layer clay weight 17 cohesion 9 friction 20
    base 0,-9 40,-9
    grid 8
    """))
  expect tally.weakest is none and tally.invalid == tally.tried > 0
}

fn lowest_factor(text: Str) -> F64 {
  tally = search(section_of(text))
  expect tally.unconverged == 0
  tally.weakest?.factor else panic("a circle is solved")
}

test "ACADS problem 1(a), one soil: Bishop's factor is 0.985" {
  expect lowest_factor("""
    ground 20,25 30,25 50,35 70,35
    layer soil weight 20 cohesion 3 friction 19.6
    base 20,20 70,20
    """)
    .is_near(0.985, 0.003)
}

test "ACADS problem 1(c), three soils: Bishop's factor is 1.405" {
  expect lowest_factor("""
    ground 20,25 30,25 50,35 70,35
    layer one weight 19.5 cohesion 0 friction 38
    base 20,25 30,25 40,27 50,29 54,31 70,31
    layer two weight 19.5 cohesion 5.3 friction 23
    base 20,25 30,25 40,27 52,24 70,24
    layer three weight 19.5 cohesion 7.2 friction 20
    base 20,20 70,20
    """)
    .is_near(1.405, 0.003)
}

test "a vertical cut in clay has Taylor's stability number, 3.83, whichever way it faces" {
  ground = each("ground 0,5 15,5 15,0 30,0", "ground 0,0 15,0 15,5 30,5")
  expect lowest_factor("{ground}\nlayer clay weight 20 cohesion 100 friction 0\nbase 0,-9 30,-9")
    .is_near(3.83, 0.005)
}

test "a narrow load on clay has the circular bearing factor, 5.52" {
  expect lowest_factor("""
    ground 0,0 200,0
    layer clay weight 20 cohesion 100 friction 0
    base 0,-20 200,-20
    load 100 from 61 to 63
    """)
    .is_near(5.52, 0.01)
}

test "dry sand has the infinite slope's factor" {
  expect lowest_factor("""
    ground 0,20 10,20 50,0 60,0
    layer sand weight 20 cohesion 0 friction 45
    base 0,-9 60,-9
    min-depth 0.1
    """)
    .is_near(2.0, 0.002)
}

test "a small cut is found in a wide section, and at survey coordinates" {
  soil = "\nlayer clay weight 19 cohesion 6 friction 24\nbase -1e6,-9 1e6,-9"
  narrow = lowest_factor("ground 0,4 10,4 14,0 24,0" + soil)
  expect lowest_factor("ground -3000,4 10,4 14,0 2000,0" + soil).is_near(narrow, 0.001)
  expect lowest_factor("ground 999000,4 999010,4 999014,0 999024,0" + soil).is_near(narrow, 0.001)
}

// The model's lowest factor over a plain grid of centres and radii, for a slope that falls to the
// right from x = 20. It uses each circle from where it first goes underground to where it comes
// out.
fn lowest_by_brute_force(section: Section) -> F64 {
  ground = section.ground.outline
  var lowest = F64.infinity()
  for cx in 20..=44 by 4 {
    for cy in 12..=32 by 4 {
      for bottom in -4..=6 {
        (x0, y0, radius) = (F64(cx), F64(cy), F64(cy - bottom) - 0.05)
        xs = List
          .filled_by(1400, i => F64(i) / 20.0)
          .filter(x => { (x - x0).hypot(model.height(ground, x) - y0) < radius })
        if xs.size < 100 or xs[0] == 0.0 or xs[0] > 20.0 or xs[xs.size - 1] > 69.0 { continue }
        factor = model.factor(section, x0, y0, radius, xs[0], xs[xs.size - 1], 200) else continue
        lowest = min(lowest, factor)
      }
    }
  }

  lowest
}

test "no circle of a brute-force search is weaker" {
  set_time_limit(120s)
  seam = """
    ground 0,10 20,10 36,0 70,0
    layer upper weight 19 cohesion 20 friction 30
    base 0,3.3 70,3.3
    layer seam weight 19 cohesion 2 friction 8
    base 0,2.9 70,2.9
    layer lower weight 19 cohesion 25 friction 32
    base 0,-5 70,-5
    """
  wet = """
    ground 0,10 20,10 30,4 33,4 38,0 70,0
    layer fill weight 18 saturated 20 cohesion 8 friction 32
    base 0,2 70,-1
    layer clay weight 17 cohesion 30 friction 0
    base 0,-4 70,-4
    water 0,7 38,0 70,0
    load 30 from 12 to 18
    """
  text = each(seam, wet)
  brute = lowest_by_brute_force(section_of(text))
  expect brute * 0.85 < lowest_factor(text) <= brute
}

test "a mirrored section has the same factor" {
  mirrored = """
    ground 0,10 30,10 37,14 40,14 50,20 70,20
    layer fill weight 18 saturated 20 cohesion 2 friction 32
    base 0,15 70,17
    layer clay weight 17 saturated 18 cohesion 14 friction 18
    base 0,9 35,9 70,11
    layer till weight 21 cohesion 10 friction 30
    base 0,0 70,0
    water 0,11 40,12 70,18
    load 25 from 52 to 58
    """
  expect lowest_factor(mirrored).is_near(lowest_factor(layered), 0.0005)
}

type Place = Int where 0 <= it <= 25

test "the weakest circle's ends are within their ranges" (left: [Place; 2], right: [Place; 2]) {
  (lefts, rights) = (left.sorted(), right.map(x => x + 35).sorted())
  tally = search(section_of("""
    ground 0,10 20,10 20,8 40,0 60,0
    layer clay weight 20 cohesion 10 friction 25
    base 0,-30 60,-30
    left-end from {lefts[0]} to {lefts[1]}
    right-end from {rights[0]} to {rights[1]}
    slices 10
    grid 2
    """))
  arc = tally.weakest?.arc else panic("a circle is solved")
  expect F64(lefts[0]) - 1e-9 <= arc.left.x <= F64(lefts[1]) + 1e-9
  expect F64(rights[0]) - 1e-9 <= arc.right.x <= F64(rights[1]) + 1e-9
}

// Returns where refining from a circle stops, and the circles that it tried on the way.
fn refined_from(section: Section, trial: Trial, known: [Candidate] = []) -> (Candidate, Tally) {
  var tally = Tally.new()
  start = Candidate { trial, factor: slip_of(section, trial).factor }
  end = refine(edit tally, section, Reaches(section), start, known)
  (end, tally)
}

// The weakest of a circle and all that refining tries from it.
fn refined_slip(section: Section, trial: Trial) -> Slip {
  start = slip_of(section, trial)
  if refined_from(section, trial).1.weakest is some(slip) and slip.factor < start.factor {
    slip
  } else {
    start
  }
}

test "refining alone gets from a poor circle to the weakest" {
  (section, trial, lowest) = (section_of(slope), circle(2.0, 60.0, 0.4), lowest_factor(slope))
  expect slip_of(section, trial).factor > 1.5 * lowest
  expect refined_slip(section, trial).factor.is_near(lowest, 0.0005)
}

test "refining stops where it has been before, but not for a circle that's stronger there" {
  (section, trial) = (section_of(layered), circle(10.0, 50.0, 0.4))
  (end, first) = refined_from(section, trial)
  (_, again) = refined_from(section, trial, [end])
  expect 0 < again.tried < first.tried * 3 / 4
  expect refined_from(section, trial, [Candidate { ..end, factor: 9.0 }]).0 == end
}

test "a trench that fails is found in a kilometre of rolling ground" {
  set_time_limit(120s)
  var ground = "ground"
  for x in 0..=1000 by 5 {
    ground.add(" {x},{8.0 * (F64(x) / 25.0).sin()}")
    if x == 510 { ground.add(" 511,8 511,6.5 512,6.5 512,8") }
  }

  expect lowest_factor("{ground}\nlayer silt weight 20 cohesion 4 friction 30\nbase 0,-30 1000,-30")
    .is_near(0.838, 0.005)
}

test "a pocket of soft fill is found in a long face" {
  expect lowest_factor("""
    ground 0,40 40,40 160,0 200,0
    layer fill weight 18 cohesion 1 friction 10
    base 0,50 101,25 102,17.5 105,16.5 106,25 200,25
    layer clay weight 20 cohesion 25 friction 30
    base 0,-20 200,-20
    """)
    .is_near(1.139, 0.005)
}

type Feature = trench | step | pocket | buried_pocket
type Chainage = Int where 10 <= it <= 390
type Width = Int where 2 <= it <= 5

// A hillside of 400 m, whose ten terraces have more corners than the grid takes. It stands easily,
// but for one feature of a few metres that begins at `x`.
fn hillside(feature: Feature, x: F64, width: F64) -> Text {
  terraces = List.filled_by(21, i => (20.0 * F64(i), -4.0 * F64(i) - 2.0 * F64(i % 2)))
  (before, after) = (terraces.filter(p => p.0 < x), terraces.filter(p => p.0 > x + width))
  natural = line(terraces)
  (end, near, far) = (x + width, natural.height_at(x), natural.height_at(x + width))
  plain = before + [(x, near), (end, far)] + after
  hollow = before + [(x, near), (x, near - 2.0), (end, far - 2.0), (end, far)] + after
  (ground, base, cover) = match feature {
    :trench => (hollow, hollow, 0.0)
    :step => {
      stepped = before + [(x, near), (x + 0.3, near - 2.0)] + after
      (stepped, stepped, 0.0)
    }
    :pocket => (plain, hollow, -0.1)
    :buried_pocket => (plain, hollow, 0.1)
  }

  """
    ground {ground.map(p => "{p.0},{p.1}").join(" ")}
    layer fill weight 18 cohesion 0.5 friction 8
    base {base.map(p => "{p.0},{p.1 - cover}").join(" ")}
    layer silt weight 20 cohesion 5 friction 35
    base 0,-150 400,-150
    slices 10
    grid 4

    """
}

fn expect_feature_is_found(feature: Feature, x: Chainage, width: Width) {
  text = hillside(feature, F64(x), F64(width))
  around = "from {x - 3} to {x + width + 3}\n"
  expect lowest_factor(text) <= 1.05 * lowest_factor("{text}left-end {around}right-end {around}")
}

// This doesn't look at how the search chooses its circles. It tells it where to look, and compares.
test "searching a whole section finds what searching just around its weak place does" (
  feature: Feature,
  x: Chainage,
  width: Width,
) {
  set_time_limit(120s)
  expect_feature_is_found(feature, x, width)
}

test "a circle that just fills a pocket is found" { expect_feature_is_found(:buried_pocket, 20, 3) }

type Times = Int where 1 <= it <= 1000
type Tenths = Int where 0 <= it <= 40

// Without the wall, the weakest circle would begin at x = 18. A whole search refines many circles,
// and one of those may land on the edge by luck.
test "at any size, refining comes to rest within the edge that holds it" (
  times: Times,
  tenths: Tenths,
) {
  (k, wall) = (F64(times), (20.0 + F64(tenths) / 10.0) * F64(times))
  section = section_of("""
    ground 0,{10.0 * k} {20.0 * k},{10.0 * k} {40.0 * k},0 {60.0 * k},0
    layer clay weight 20 cohesion {10.0 * k} friction 25
    base 0,{20.0 * k} {wall},{20.0 * k} {wall},{-20.0 * k} {60.0 * k},{-20.0 * k}
    slices 10
    """)
  trial = circle(27.0 * k, 42.0 * k, 0.4)
  expect edges.reached(section, refined_slip(section, trial)).has(:firm_base)
}

// A steep cut in sandy soil, whose toe is at (25, 0). The smaller a slip is, the weaker it is.
const steep_cut = """
  ground 0,10 20,10 25,0 45,0
  layer sand weight 19 cohesion 1 friction 33
  base 0,-9 45,-9

  """

// The model's lowest factor among circles through that toe that have just this much soil. For each
// place on the crest, it lowers the centre until they do.
fn lowest_through_the_toe(section: Section, area: F64) -> F64 {
  var lowest = F64.infinity()
  for step in 0..40 {
    crest = 19.9 - F64(step) / 4.0
    var low = 10.0, high = 1000.0, cx = 0.0
    for _ in 0..16 {
      cy = (low * high).sqrt()
      cx = (crest + 25.0) / 2.0 + (cy - 5.0) * 10.0 / (25.0 - crest)
      found = model.area(section, cx, cy, (cx - 25.0).hypot(cy), crest, 25.0)
      if found >= area { low = cy } else { high = cy }
    }

    cx = (crest + 25.0) / 2.0 + (low - 5.0) * 10.0 / (25.0 - crest)
    radius = (cx - 25.0).hypot(low)
    if model.area(section, cx, low, radius, crest, 25.0) < area { continue }
    lowest = min(lowest, model.factor(section, cx, low, radius, crest, 25.0, 400) else continue)
  }

  lowest
}

test "refining slides along min-area to the weakest circle that's large enough" {
  set_time_limit(120s)
  area = each(15.0, 25.0, 40.0)
  section = section_of("{steep_cut}min-area {area}")
  trial = circle(8.0, section.ground.distances_at(25.0).0, 0.2)
  expect refined_slip(section, trial).factor.is_near(lowest_through_the_toe(section, area), 0.002)
}

type Side = Int where 1 <= it <= 20

test "by the model's measure, the weakest circle never has less soil than min-area" (side: Side) {
  set_time_limit(120s)
  area = side * side
  section = section_of("{layered}min-area {area}\nslices 10\ngrid 2")
  arc = weakest_slip(section).arc
  found = model.area(section, arc.centre.x, arc.centre.y, arc.radius, arc.left.x, arc.right.x)
  expect found >= F64(area) - 1e-6
}

// A plane wedge of area A off a sand cliff of height H has the factor 2 A tan(phi) / H squared.
test "the weakest wedge that's large enough is found in a wide section" {
  expect lowest_factor("""
    ground 0,0 300,0 301,-2.07 302.94,-2.07 303.94,0 317.86,0 317.86,8.14 334.52,8.14
    layer sand weight 19 cohesion 0 friction 31.7
    base 0,-6 334.52,-6
    min-area 55.81
    """)
    .is_near(2.0 * 55.81 * 31.7.to_radians().tan() / (8.14 * 8.14), 0.002)
}

const seam_under_sand = """
  ground 0,9 30,9 39,0 69,0
  layer sand weight 19 cohesion 6 friction 31
  base 0,7.5 69,7.5
  layer seam weight 18 cohesion 1 friction 15
  base 0,7 69,7
  layer clay weight 19 cohesion 100 friction 0
  base 0,-25 69,-25
  min-area 10
  """

test "refining slides along a base and min-area at once" {
  section = section_of(seam_under_sand)
  trial = circle(15.0, 32.0, 0.1)
  expect refined_from(section, trial).0.factor.is_near(2.618, 0.002)
}

// The separate model of a review confirmed this factor and the next.
test "the weakest slip of 10 m2 is found in a seam under sand" {
  expect lowest_factor(seam_under_sand).is_near(2.618, 0.002)
}

test "the weakest slip that's 1.5 m deep is found in a top layer of 2 m" {
  expect lowest_factor("""
    ground 0,10 30,10 50,0 80,0
    layer top weight 19 cohesion 1 friction 22
    base 0,8 80,8
    layer low weight 19 cohesion 20 friction 22
    base 0,-12 80,-12
    min-depth 1.5
    """)
    .is_near(1.581, 0.002)
}

test "a slip is found under the toe of a long section, which few pairs of ends allow" {
  expect lowest_factor("""
    ground 0,14.4 469,14.4 487.1,0 692.1,0
    layer s0 weight 19 cohesion 3.4 friction 21
    base 0,12.8 469,12.8 487.1,-1.6 692.1,-1.6
    min-area 28.5
    """)
    .is_near(2.205, 0.003)
}

test "a slip is found that's nearly plane, in soil that thins out to the toe" {
  expect lowest_factor("""
    ground 0,0 37,0 61.6,15 120.6,15
    layer s0 weight 19 cohesion 5.5 friction 25
    base 0,0 37,0 64.262,12.7 120.6,12.7
    min-area 55.8
    """)
    .is_near(1.415, 0.003)
}

test "a slip is found that has to cut a little into a strong layer" {
  expect lowest_factor("""
    ground 0,9.6 81,9.6 98.8,0 124.8,0
    layer s0 weight 19 cohesion 4.5 friction 23
    base 0,8.9 81,8.9 98.8,-0.7 124.8,-0.7
    layer s1 weight 22 cohesion 100 friction 40
    base 0,-7.832 124.8,-7.832
    min-area 9.6
    """)
    .is_near(4.298, 0.003)
}

test "refining slides along min-area and the flattest arc at once" {
  expect lowest_factor("""
    ground 0,10.4 87,10.4 101,0 141,0
    layer soil weight 19 cohesion 5.3 friction 22
    base 0,8.5 86.113,8.5 101,-0.176 141,-1.9
    layer rock weight 22 cohesion 100 friction 40
    base 0,-15.579 141,-15.579
    min-area 22.7
    """)
    <= 4.33
}

// The slip of the whole face has 19.78 m2.
test "raising min-area almost to the weakest slip's own area doesn't lose it" {
  ground = each(
    "ground 0,12 40,12 58,0 98,0\nbase 0,10.5 40,10.5 58,-1.5 98,-1.5",
    "ground 0,0 40,0 58,12 98,12\nbase 0,-1.5 40,-1.5 58,10.5 98,10.5",
  )
  text = ground.replace("base", "layer soil weight 19 cohesion 3 friction 28\nbase")
  expect lowest_factor("{text}\nmin-area {each(10.0, 19.5, 19.77)}").is_near(1.155, 0.001)
}

// This doesn't look at how the search chooses its circles. It gives it a far finer grid, and
// compares. The few slices keep it quick.
fn expect_a_fine_grid_agrees(kind: cuts.Kind) {
  text = cuts.cut(kind, each(0..24)) + "slices 10\n"
  fine = search(section_of(text + "grid 200")).weakest else return
  expect lowest_factor(text) <= 1.01 * fine.factor
}

test "with a weak seam, the default grid is within 1% of grid 200" {
  set_time_limit(120s)
  expect_a_fine_grid_agrees(:seam)
}

test "with min-area and thin soil on rock, the default grid is within 1% of grid 200" {
  set_time_limit(120s)
  expect_a_fine_grid_agrees(:soil_on_rock)
}

test "with min-area and layers, the default grid is within 1% of grid 200" {
  set_time_limit(120s)
  expect_a_fine_grid_agrees(:layered_with_min_area)
}

test "with a raised min-depth, the default grid is within 1% of grid 200" {
  set_time_limit(120s)
  expect_a_fine_grid_agrees(:raised_min_depth)
}
