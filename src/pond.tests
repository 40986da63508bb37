import ./samples { circle, in_case, section_of, slip_of }
import ./search { search }
import ./section { Section }
import ./trial { Trial, analyse }

const clay = "\nlayer clay weight 20 cohesion 40 friction 0\nbase 0,-9 40,-9"

test "water on the open side of a vertical face thrusts at a third of its depth" {
  behind = each(-2, 3, 5)
  (ground, water, trial) = each(
    ("0,0 20,0 20,6 40,6", "0,3 20,3 20,{behind} 40,{behind}", circle(20.0, 32.0, 0.4)),
    ("0,6 20,6 20,0 40,0", "0,{behind} 20,{behind} 20,3 40,3", circle(14.0, 26.0, 0.4)),
  )
  slip = slip_of(in_case("ground {ground}{clay}", "water {water}\nponded"), trial)
  [slice] =
    slip.slices.filter(each => each.thrust.force != 0.0) else panic("one slice has the face")
  expect slice.height > 5.0 and slice.thrust.force.is_near(-9.81 * 4.5, 1e-9)
  expect slice.thrust.drive.is_near(-9.81 * 4.5 * (slip.arc.centre.y - 1.0) / slip.arc.radius, 1e-9)
  expect slip.slices.all(each => each.pond.force == 0.0)
}

test "a pond against a slope weighs what its area does, and presses at right angles" {
  slip = slip_of(
    in_case("ground 0,5 10,5 20,0 40,0" + clay, "water 0,3 40,3\nponded"),
    circle(7.0, 10.0 + 125.0.sqrt() + 2.0, 0.6),
  )

  expect slip.slices.sum(slice => slice.pond.force).is_near(9.81 * (9.0 + 6.0), 0.01)
  expect slip.slices.sum(slice => slice.thrust.force).is_near(-9.81 * 4.5, 1e-9)
}

test "ponded changes nothing while the water is underground" {
  text = "ground 0,5 10,5 20,0 40,0\nwater 0,3 40,-9" + clay
  trial = circle(7.0, 24.0, 0.6)
  expect slip_of(in_case(text, "ponded"), trial) == slip_of(in_case(text, ""), trial)
}

test "level ground under level water has nothing to drive it" {
  depth = each(0, 1, 900_000)
  section = in_case("ground 0,0 40,0\ngrid 4" + clay, "water 0,{depth} 40,{depth}\nponded")
  expect search(section).solved == 0
}

table Run  | metres: F64 {
  vertical | 0.0
  sheer    | 0.001
  steep    | 0.5
  gentle   | 9.0
}

// From a soil that nearly floats to one that's denser than rock.
table Buoyant | weight: F64 {
  least       | 0.01
  peat        | 0.7
  usual       | 10.19
  dense       | 40.0
}

table Depth | metres: F64 {
  awash     | 0.0
  shallow   | 0.3
  lake      | 200.0
  deepest   | 999_000.0
}

type Rise = Int where -6 <= it <= 6
type Degrees = Int where 0 <= it <= 40
data Face { run: Run, rise: Rise }

data Seabed {
  faces: [Face; 2],
  soils: [Buoyant; 2],
  friction: Degrees,
  is_loaded: Bool,
  is_far_off: Bool,
  depth: Depth,
}

// Returns the section under water, and the dry one that it has to match.
fn Seabed.sections(self, min_depth: F64) -> (Section, Section) {
  start = if @is_far_off { 999_000.0 } else { 0.0 }
  var ground = "{start},0", x = start, y = 0, crest = 0
  for face in @faces {
    ground.add(" {x + 8.0},{y}")
    x += 8.0 + face.run.metres
    y += face.rise
    crest = max(crest, y)
    ground.add(" {x},{y}")
  }

  end = start + 42.0
  texts = [9.81, 0.0].map(lift => """
    ground {ground} {end},{y}
    layer upper weight {@soils[0].weight} saturated {@soils[0].weight + lift} cohesion 0.1 friction {@friction}
    base {start},-1 {end},-4
    layer lower weight {@soils[1].weight + lift} cohesion 5 friction 20
    base {start},-20 {end},-20
    load {if @is_loaded { 10 } else { 0 }} from {start + 5.0} to {start + 11.0}
    min-depth {min_depth}
    slices 10
    grid 2
    """)
  level = F64(crest) + @depth.metres
  (in_case(texts[0], "ponded\nwater {start},{level} {end},{level}"), section_of(texts[1]))
}

type Decimetres = Int where 1 <= it <= 200
type Tenths = Int where 1 <= it <= 10

test "under level water, each circle ends as it does in dry soil of the buoyant weight" (
  seabed: Seabed,
  left: Decimetres,
  length: Decimetres,
  tenths: Tenths,
) {
  expect_circle_matches(
    seabed,
    circle(F64(left) / 10.0, F64(left + length) / 10.0, F64(tenths) / 10.0),
  )
}

test "a tiny circle in a soil that nearly floats matches too, as does one that's just awash" {
  seabed = Seabed {
    faces: [Face { run: :gentle, rise: each(-1, 0) }, Face { run: :gentle, rise: 0 }],
    soils: [:least, :least],
    friction: each(0, 30),
    is_loaded: false,
    is_far_off: each(false, true),
    depth: each(Depth.all),
  }

  expect_circle_matches(seabed, circle(8.0, 8.1, 0.3))
  expect_circle_matches(seabed, circle(0.1, 5.2, 0.1))
}

fn expect_circle_matches(seabed: Seabed, trial: Trial) {
  (drowned, dry) = seabed.sections(0.01)

  // Under 999 km of water, rounding shows in the drive of a mass whose factor is in the millions.
  match analyse(dry, trial) {
    :solved(expected) => expect analyse(drowned, trial) is :solved(slip)
      and (1.0 / slip.factor).is_near(1.0 / expected.factor, 0.005 / expected.factor + 1e-6)
    else => expect analyse(drowned, trial) == analyse(dry, trial)
  }
}

test "a slope under level water has the factor of a dry one of the buoyant weight" (
  seabed: Seabed,
) {
  set_time_limit(120s)
  (drowned, dry) = seabed.sections(1.0)
  (found, expected) = (search(drowned).weakest?.factor, search(dry).weakest?.factor)
  expect (found is none) == (expected is none)
  if found is some(factor) and expected is some(dry_factor) {
    expect factor.is_near(dry_factor, 0.005 * dry_factor)
  }
}

// The base is so steep that an error of a millionth in the slices' weight would show in the factor.
test "a sliver off a vertical face of sand has the dry factor, however deep the water" {
  (x, depth) = (each(0.0, 999_000.0), each(Depth.all).metres)
  texts = [14.81, 5.0].map(weight => """
    ground {x},0 {x + 8.0},0 {x + 8.0},-7 {x + 28.0},-7
    layer sand weight {weight} cohesion 0 friction 35
    base {x},-13 {x + 28.0},-13
    """)
  trial = circle(7.989, 11.0, 0.01)
  expected = slip_of(in_case(texts[1], ""), trial).factor
  drowned = slip_of(in_case(texts[0], "ponded\nwater {x},{depth} {x + 28.0},{depth}"), trial)
  expect drowned.factor.is_near(expected, 0.005 * expected)
}
