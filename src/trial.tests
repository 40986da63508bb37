import math { pi }
import ./model
import ./samples { circle, in_case, layered, section_of, slip_of }

const bank = """
  ground 0,10 20,10 20,0 40,0 50,10 70,10
  layer clay weight 20 cohesion 40 friction 10
  base 0,-2 70,-2

  """

fn outcome(left: F64, right: F64, bend: Bend, settings: Str = "") -> Outcome {
  analyse(section_of(bank + settings), circle(left, right, bend))
}

test "each kind of invalid circle is told apart" {
  expect outcome(10.0, 45.0, 0.05) is :invalid(:leaves_ground)
  expect outcome(22.0, 35.0, 0.9) is :invalid(:leaves_ground)
  expect outcome(10.0, 45.0, 0.9) is :invalid(:cuts_firm_base)
  expect outcome(52.0, 56.0, 0.1) is :invalid(:too_thin)
  expect outcome(22.0, 28.0, 0.5) is :invalid(:too_thin)
  expect outcome(28.0, 10.0, 0.5) is :invalid(:too_thin)
  expect outcome(2.0, 12.0, 0.5) is :invalid(:balanced)
}

test "a circle is too small only if it's nothing else, other than undriven" {
  vast = "min-area 1000000"
  expect outcome(10.0, 45.0, 0.05, vast) is :invalid(:leaves_ground)
  expect outcome(10.0, 45.0, 0.9, vast) is :invalid(:cuts_firm_base)
  expect outcome(52.0, 56.0, 0.1, vast) is :invalid(:too_thin)
  expect outcome(52.0, 56.0, 0.1, "min-area 0.01") is :invalid(:too_thin)
  expect outcome(2.0, 12.0, 0.5, vast) is :invalid(:too_small)
  expect outcome(2.0, 12.0, 0.5, "min-area 0.01") is :invalid(:balanced)
  expect outcome(10.0, 30.0, 0.3, vast) is :invalid(:too_small)
}

test "a circle of exactly min-area is large enough, and loads and water add nothing to it" {
  (trial, lines) =
    (circle(10.0, 30.0, 0.3), each("", "load 500 from 0 to 70", "ponded\nwater 0,50 70,50"))
  dry = section_of(bank)
  area = slip_of(dry, trial).arc.area_below(dry.ground.outline)
  expect analyse(in_case("{bank}min-area {area}", lines), trial) is :solved(_)
  expect analyse(in_case("{bank}min-area {F64.from_bits(area.bits() + 1)}", lines), trial)
    is :invalid(:too_small)
}

test "a sliver off an enormous cliff is too thin" {
  section = section_of("""
    ground -1,0 0,0 0.02,-90000 0.04,-180000
    layer clay weight 20 cohesion 5 friction 0
    base -1,-1e6 1,-1e6
    """)
  expect analyse(section, circle(0.99, 170_000.0, 0.01)) is :invalid(:too_thin)
}

test "a mass slides down whichever face it's on" {
  expect outcome(10.0, 30.0, 0.3) is :solved(Slip { direction: :right, .. })
  expect outcome(10.0, 26.0, 0.3) is :solved(Slip { direction: :right, .. })
  expect outcome(50.0, 70.0, 0.5) is :solved(Slip { direction: :left, .. })
}

test "a circle that runs out of iterations is unconverged" {
  expect outcome(10.0, 30.0, 0.3, "iterations 1") is :unconverged
}

fn arc_between_ends(section: Section, trial: Trial) -> Arc {
  (from, to) = ends(section, trial.pair) else panic("they're apart")
  Arc(from, to, trial.bend)
}

// What a test knows about its masses, which sets how closely they have to match the model.
type Drive = driven | maybe_balanced

// A factor has to be within 0.2% of the model's. That of a mass that's nearly balanced has no
// bound, so where there may be one, reciprocals are compared, with 0.001 more to spare.
fn Drive.accepts(self, found: F64, expected: F64) -> Bool {
  match self {
    :driven => found.is_near(expected, 0.002 * expected)
    :maybe_balanced => (1.0 / found).is_near(1.0 / expected, 0.001 + 0.002 / expected)
  }
}

fn expect_model_agrees(section: Section, trial: Trial, drive: Drive = :maybe_balanced) {
  arc = arc_between_ends(section, trial)
  (from, to) = (arc.left, arc.right)

  // The strips have to be much thinner than the slices, or they miss a sliver of soil at the toe.
  strips = max(4000, 16 * section.settings.slices)
  expected = model.factor(section, arc.centre.x, arc.centre.y, arc.radius, from.x, to.x, strips)
  match analyse(section, trial) {
    :solved(slip) => expect expected is some(factor) and drive.accepts(slip.factor, factor)
    :invalid(:balanced) if drive == :maybe_balanced =>
      expect expected is some(factor) and not (factor < 100.0)
    :invalid(:too_thin) => for i in 0..=1000 {
      x = from.toward(to, F64(i) / 1000.0).x
      expect model.height(section.ground.outline, x) - arc.height_at(x) < 0.01
    }
    :invalid(_) => expect expected is none
    :unconverged => expect false
  }
}

type LeftEnd = Int where 0 <= it <= 25
type RightEnd = Int where 28 <= it <= 55
type Percent = Int where 1 <= it <= 85

test "a circle's factor, and whether it's underground, match the model's" (
  left: LeftEnd,
  right: RightEnd,
  percent: Percent,
) {
  expect_layered_cut_agrees(circle(F64(left), F64(right), F64(percent) / 100.0))
}

test "a circle that's 9 mm deep is underground, but too thin" {
  expect_layered_cut_agrees(circle(25.0, 28.0, 0.01))
}

fn expect_layered_cut_agrees(trial: Trial) {
  expect_model_agrees(section_of(layered + "slices 100\nmin-depth 0.01"), trial, :driven)
}

type Metres = Int where 0 <= it <= 8
type Degrees = Int where 0 <= it <= 30
type Tenths = Int where 1 <= it <= 7

// A face that falls or rises by up to 8 m. With no run it's vertical.
data Face { run: Metres, height: Metres, is_rising: Bool }

data Site {
  faces: [Face; 2],
  boundary: [Metres; 3],
  water: [Metres; 3],
  friction: [Degrees; 2],
  load_at: Metres,
}

fn Site.text(self, slices: Int = 200) -> Text {
  var ground = "0,0", x = 0, y = 0
  for face in @faces {
    ground.add(" {x + 10},{y}")
    x += 10 + face.run
    y += if face.is_rising { face.height } else { -face.height }
    ground.add(" {x},{y}")
  }

  """
    ground {ground} 50,{y}
    layer upper weight 16 saturated 19 cohesion 9 friction {@friction[0]}
    base 0,{2 - @boundary[0]} 14,{2 - @boundary[1]} 14,{2 - @boundary[2]} 50,-2
    layer lower weight 20 saturated 23 cohesion 21 friction {@friction[1]}
    base 0,-12 50,-17
    water 0,{2 - @water[0]} 17,{2 - @water[1]} 50,{2 - @water[2]}
    load 40 from {2 * @load_at} to {3 * @load_at + 2}
    load 15 from 9 to 30
    slices {slices}
    min-depth 0.01
    """
}

// A circle's ends on a Site. The left one is on or near the first face.
data Ends { left: Metres, length: Metres }

fn Ends.circle(self, bend: Bend) -> Trial {
  start = 0.3 + 2.0 * F64(@left)
  circle(start, start + 12.0 + 2.5 * F64(@length), bend)
}

test "on any two faces, with steps, water and loads, a circle's outcome matches the model's" (
  site: Site,
  place: Ends,
  tenths: Tenths,
) {
  set_time_limit(120s)
  trial = place.circle(F64(tenths) / 10.0)
  expect_model_agrees(section_of(site.text()), trial)
}

test "on any two faces, a circle's area matches the model's" (
  site: Site,
  place: Ends,
  percent: Percent,
) {
  section = section_of(site.text())
  arc = arc_between_ends(section, place.circle(F64(percent) / 100.0))
  expected = model.area(section, arc.centre.x, arc.centre.y, arc.radius, arc.left.x, arc.right.x)
  expect arc.area_below(section.ground.outline).is_near(expected, 1e-4)
}

test "a circle that passes a tenth of a millimetre over the toe leaves the ground" {
  section = section_of("""
    ground 0,0 10,0 17,-7 27,-7 34,-14 50,-14
    layer clay weight 20 cohesion 21 friction 0
    base 0,-20 50,-20
    """)
  trial = circle(10.3, 39.8, 0.4)
  expect analyse(section, trial) is :invalid(:leaves_ground)
  expect_model_agrees(section, trial)
}

// A block of foam fill behind the crest, from x = `left` to `right` at its floor. Its sides lean
// out by `lean` metres on their way to 2 m above the ground.
fn foam_fill(left: F64, right: F64, floor: F64, lean: F64) -> Section {
  section_of("""
    ground 0,6 20,6 26,0 60,0
    layer foam weight 0.3 cohesion 18 friction 0
    base 0,8 {left - lean},8 {left},{floor} {right},{floor} {right + lean},8 60,8
    layer clay weight 19 cohesion 18 friction 0
    base 0,-30 60,-30
    """)
}

test "a block of light fill with vertical sides is weighed as it's drawn" {
  expect_model_agrees(foam_fill(12.0, 19.0, 1.0, 0.0), circle(1.0, 39.0, 0.7))
}

type Decimetres = Int where 0 <= it <= 40

test "wherever a boundary rises through the mass, and however steeply, the factor is the model's" (
  left: Decimetres,
  right: Decimetres,
  floor: Decimetres,
  lean: Decimetres,
) {
  set_time_limit(120s)
  section = foam_fill(
    8.0 + F64(left) / 10.0,
    15.0 + F64(right) / 10.0,
    F64(floor) / 5.0 - 3.0,
    F64(lean * lean) / 200.0,
  )
  expect_model_agrees(section, circle(1.0, 39.0, 0.7))
}

// An earthquake or a step in standing water can drive a steep toe to an m-alpha near 0. The factor
// then depends on how wide the end slice is, so those tests use this many slices.
const fine = 1000

test "in an earthquake, a circle's outcome matches the model's" (
  site: Site,
  place: Ends,
  tenths: Tenths,
  quake: Percent,
) {
  set_time_limit(120s)
  trial = place.circle(F64(tenths) / 10.0)
  expect_model_agrees(in_case(site.text(fine), "quake {F64(quake) / 100.0}"), trial)
}

// The arc is pi r long, and the centre of gravity of its half disc is 4 r / 3 pi below the centre.
test "a shaken half circle of clay has the factor 3 pi c / 2 K w r, whatever load is on it" {
  section = in_case(
    "ground 0,0 40,0\nlayer clay weight 20 cohesion 30 friction 0\nbase 0,-9 40,-9\nslices 300",
    "quake 0.25\n{each("", "load 500 from 0 to 40")}",
  )
  expect slip_of(section, circle(15.0, 25.0, 1.0)).factor
    .is_near(3.0 * pi * 30.0 / (2.0 * 0.25 * 20.0 * 5.0), 0.001)
}

test "a mass that stands above its circle's centre is pushed against the slide, to turn it more" {
  hill = """
    ground 0,0 10,0 11,30 16,30 20,0 30,0
    layer rock weight 20 cohesion 300 friction 10
    base 0,-20 30,-20
    slices 200
    """
  (section, still) = (in_case(hill, "quake 0.2"), section_of(hill))
  trial = circle(9.0, section.ground.distances_at(21.0).0, 0.7)
  slip = slip_of(section, trial)
  expect slip.slices.all(slice => slice.quake.force < 0.0)
  expect slip.factor < slip_of(still, trial).factor
  expect_model_agrees(section, trial)
}

test "a balanced mass is shaken whichever way is weaker" {
  (base, direction) =
    each(("0,-8 20,-3 24,1 40,1", Direction.right), ("0,1 16,1 20,-3 40,-8", Direction.left))
  section = in_case(
    """
      ground 0,0 40,0
      layer sand weight 20 cohesion 0 friction 35
      base {base}
      layer clay weight 20 cohesion 20 friction 0
      base 0,-20 40,-20
      slices 200
      """,
    "quake 0.3",
  )
  trial = circle(10.0, 30.0, 0.6)
  expect slip_of(section, trial).direction == direction
  expect_model_agrees(section, trial)
}

test "an earthquake of 0 changes nothing" {
  trial = circle(each(2.0, 10.0), each(12.0, 30.0), 0.5)
  expect analyse(in_case(bank, "quake 0"), trial) == analyse(section_of(bank), trial)
}

test "under standing water, at any level and in an earthquake, a circle's outcome matches the model's" (
  site: Site,
  place: Ends,
  tenths: Tenths,
  levels: [Degrees; 3],
  quake: Metres,
) {
  set_time_limit(120s)
  trial = place.circle(F64(tenths) / 10.0)

  // The water table steps just where the first face begins.
  (a, b, c) = (levels[0] - 12, levels[1] - 12, levels[2] - 12)
  lines = "ponded\nwater 0,{a} 10,{a} 10,{b} 50,{c}\nquake {F64(quake) / 20.0}"
  expect_model_agrees(in_case(site.text(fine), lines), trial)
}

test "a wall of standing water on level ground weighs on the slices under it" {
  section = in_case(bank, "ponded\nwater 0,23 13,23 13,-1 70,-1")
  expect_model_agrees(section, circle(10.0, 30.0, 0.3))
}

test "a steep, weak circle under a wall of water matches the model" {
  site = Site {
    faces: [
      Face { run: 0, height: 5, is_rising: false },
      Face { run: 0, height: 0, is_rising: false },
    ],
    boundary: [6, 5, 0],
    water: [0, 0, 0],
    friction: [23, 17],
    load_at: 0,
  }

  section = in_case(site.text(), "ponded\nwater 0,17 10,17 10,-12 50,-12\nquake 0.2")
  expect_model_agrees(section, circle(2.3, 14.3, 0.1))
}

test "a wall of water that drives a mass up its steep toe gives the root with a positive m-alpha" {
  section = in_case(
    """
      ground 0,0 50,0
      layer sand weight 16 saturated 19 cohesion 9 friction 25
      base 0,1 14,-3 14,2 50,-2
      layer clay weight 20 saturated 23 cohesion 21 friction 0
      base 0,-12 50,-17
      slices 1000
      """,
    "ponded\nwater 0,-12 10,-12 10,17 50,-4",
  )
  expect_model_agrees(section, circle(4.3, 16.3, 0.7))
}
