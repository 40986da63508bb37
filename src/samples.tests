// What the tests share: some sections, and short ways to build inputs and to solve circles.
import ./arc { Bend }
import ./outline { Outline, Vertex, millimetres }
import ./pair { Pair }
import ./parser
import ./search { search }
import ./section { Section }
import ./strata { Layer, Soil }
import ./trial { Slip, Trial, analyse }

// Takes points in metres.
pub fn line(points: [(F64, F64)]) -> Outline {
  Outline.new(points.map(((x, y)) => Vertex {
    x: millimetres(x) else panic("x is in range"),
    y: millimetres(y) else panic("y is in range"),
  })) catch _ {
    panic("the points make an outline")
  }
}

pub fn layer(name: Str, base: [(F64, F64)]) -> Layer {
  soil = Soil { name, weight: 20.0, saturated_weight: 20.0, cohesion: 10.0, friction: 25.0 }
  Layer { soil, base: line(base) }
}

pub fn section_of(text: Str) -> Section {
  parser.parse(text).section catch e { panic("{e.message}") }
}

// The section in a case that has these lines.
pub fn in_case(text: Str, lines: Str) -> Section {
  design = parser.parse("{text}\ncase only required 1\n{lines}") catch e { panic("{e.message}") }
  design.cases[0].applied_to(design.section)
}

// Its ends are distances along the ground.
pub fn circle(left: F64, right: F64, bend: Bend) -> Trial {
  Trial { pair: Pair { left, right }, bend }
}

pub fn slip_of(section: Section, trial: Trial) -> Slip {
  :solved(slip) = analyse(section, trial) else panic("the circle is solved")
  slip
}

pub fn weakest_slip(section: Section) -> Slip {
  search(section).weakest else panic("a circle is solved")
}

pub fn lowest_factor(text: Str) -> F64 {
  tally = search(section_of(text))
  expect tally.unconverged == 0
  tally.weakest?.factor else panic("a circle is solved")
}

// The plain slope is 10 m high at 1 in 2, and its factor is 1.619. Along the ground, its toe is at
// `toe`.
pub const slope_ground = "ground 0,10 20,10 40,0 60,0\n"
pub const slope_soil = "layer clay weight 20 cohesion 10 friction 25\nbase 0,-9 60,-9\n"
pub const slope = slope_ground + slope_soil
pub const toe = 20.0 + 500.0.sqrt()

// The same, on a grid that's coarse enough to keep a test quick.
pub const coarse_slope = slope + "grid 3\n"

// A cut through three soils, with a water table and a load.
pub const layered = """
  ground 0,20 20,20 30,14 33,14 40,10 70,10
  layer fill weight 18 saturated 20 cohesion 2 friction 32
  base 0,17 70,15
  layer clay weight 17 saturated 18 cohesion 14 friction 18
  base 0,11 35,9 70,9
  layer till weight 21 cohesion 10 friction 30
  base 0,0 70,0
  water 0,18 30,12 70,11
  load 25 from 12 to 18

  """

// The weakest slip is held between the clay and min-area, and its factor is 2.618.
pub const seam_under_sand = """
  ground 0,9 30,9 39,0 69,0
  layer sand weight 19 cohesion 6 friction 31
  base 0,7.5 69,7.5
  layer seam weight 18 cohesion 1 friction 15
  base 0,7 69,7
  layer clay weight 19 cohesion 100 friction 0
  base 0,-25 69,-25
  min-area 10
  """

// A 10 m cut, with a ditch beyond its toe.
pub const ditched = """
  ground 0,10 20,10 42,0 56,0 56.3,-1.5 57.3,-1.5 57.6,0 70,0
  layer clay weight 19 cohesion 4 friction 27
  base 0,-12 70,-12

  """
