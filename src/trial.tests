import ./model
import ./samples { layered, section_of }

const bank = """
  ground 0,10 20,10 20,0 40,0 50,10 70,10
  layer clay weight 20 cohesion 40 friction 10
  base 0,-2 70,-2

  """

fn outcome(left: F64, right: F64, bend: Bend, settings: Str = "") -> Outcome {
  analyse(section_of(bank + settings), Trial { left, right, bend })
}

test "each kind of invalid circle is told apart" {
  expect outcome(10.0, 45.0, 0.05) is :invalid(:leaves_ground)
  expect outcome(22.0, 35.0, 0.9) is :invalid(:leaves_ground)
  expect outcome(10.0, 45.0, 0.9) is :invalid(:cuts_firm_base)
  expect outcome(52.0, 56.0, 0.1) is :invalid(:too_thin)
  expect outcome(22.0, 28.0, 0.5) is :invalid(:too_thin)
  expect outcome(28.0, 10.0, 0.5) is :invalid(:too_thin)
  expect outcome(2.0, 12.0, 0.5) is :invalid(:balanced)
}

test "a mass slides down whichever face it's on" {
  expect outcome(10.0, 30.0, 0.3) is :solved(Slip { direction: :right, .. })
  expect outcome(10.0, 26.0, 0.3) is :solved(Slip { direction: :right, .. })
  expect outcome(50.0, 70.0, 0.5) is :solved(Slip { direction: :left, .. })
}

test "a circle that runs out of iterations is unconverged" {
  expect outcome(10.0, 30.0, 0.3, "iterations 1") is :unconverged
}

type LeftEnd = Int where 0 <= it <= 25
type RightEnd = Int where 28 <= it <= 55
type Percent = Int where 1 <= it <= 85

test "a circle's factor, and whether it's underground, match the model's" (
  left: LeftEnd,
  right: RightEnd,
  percent: Percent,
) {
  section = section_of(layered + "slices 100\nmin-depth 0.01")
  trial = Trial { left: F64(left), right: F64(right), bend: F64(percent) / 100.0 }
  (from, to) = ends(section, trial.left, trial.right) else panic("they're apart")
  arc = Arc(from, to, trial.bend)
  expected = model.factor(section, arc.centre.x, arc.centre.y, arc.radius, from.x, to.x, 4000)
  match analyse(section, trial) {
    :solved(slip) => expect expected is some(factor) and slip.factor.is_near(factor, factor * 0.002)
    :invalid(_) => expect expected is none
    :unconverged => expect false
  }
}

test "a sliver off an enormous cliff is too thin" {
  section = section_of("""
    ground -1,0 0,0 0.02,-90000 0.04,-180000
    layer clay weight 20 cohesion 5 friction 0
    base -1,-1e6 1,-1e6
    """)
  expect analyse(section, Trial { left: 0.99, right: 170_000.0, bend: 0.01 }) is :invalid(:too_thin)
}
