import math { pi }
import ./bishop
import ./outline { Point }
import ./samples { layered, section_of }

const half_circle = Arc(Point { x: -5.0, y: 0.0 }, Point { x: 5.0, y: 0.0 }, 1.0)

test "a half circle weighs what its area does" {
  slices = cut(
    section_of("""
      ground -9,0 9,0
      layer clay weight 20 cohesion 1 friction 0
      base -9,-9 9,-9
      """),
    half_circle,
  )
  expect slices.size == 30
  expect slices.sum(slice => slice.weight).is_near(20.0 * pi * 12.5, 1.0)
  expect slices.all(slice => slice.pore_pressure == 0.0 and slice.load == 0.0)
}

test "water above the ground counts only up to the ground" {
  slices = cut(
    section_of("""
      ground -9,0 9,0
      layer clay weight 10 saturated 20 cohesion 1 friction 0
      base -9,-9 9,-9
      water -9,4 9,4
      """),
    half_circle,
  )
  for slice in slices {
    expect slice.pore_pressure.is_near(9.81 * slice.height, 1e-9)
    expect slice.weight.is_near(20.0 * slice.height * slice.width, 1e-9)
  }
}

test "slices end at a boundary, and carry only the loads that are on them" {
  slices = cut(
    section_of("""
      ground -9,0 9,0
      layer dug-away weight 900 cohesion 9 friction 0
      base -9,2 9,2
      layer sand weight 20 cohesion 1 friction 0
      base -9,-4 9,-4
      layer clay weight 20 cohesion 2 friction 0
      base -9,-9 9,-9
      load 10 from -8 to -4.5
      load 100 from -4.75 to 1
      """),
    half_circle,
  )
  expect slices.filter(slice => slice.layer == 2).sum(slice => slice.width).is_near(6.0, 1e-9)
  expect slices.all(slice => slice.layer > 0 and slice.cohesion == F64(slice.layer))
  expect slices.sum(slice => slice.weight).is_near(20.0 * pi * 12.5, 1.0)
  expect slices.sum(slice => slice.load).is_near(5.0 + 575.0, 1e-9)
}

// Fredlund and Krahn (1977), case 1, whose feet and pounds serve as any other consistent units.
test "a published circle has its published factor, 2.08" {
  section = section_of("""
    ground 0,60 60,60 140,20 170,20
    layer soil weight 120 cohesion 600 friction 20
    base 0,0 170,0
    """)
  arc = Arc {
    left: Point { x: 120.0 - 5500.0.sqrt(), y: 60.0 },
    right: Point { x: 120.0 + 1500.0.sqrt(), y: 20.0 },
    centre: Point { x: 120.0, y: 90.0 },
    radius: 80.0,
  }

  expect bishop.solve(cut(section, arc), 100) is some(factor) and factor.is_near(2.08, 0.01)
}

type Tenths = Int where 0 <= it <= 190
type Percent = Int where 40 <= it <= 70

test "the slices cover the arc, with no gap and no overlap" (a: Tenths, b: Tenths, bend: Percent) {
  left = Point { x: F64(a) / 10.0, y: 20.0 }
  right = Point { x: 40.0 + F64(b) / 20.0, y: 10.0 }
  slices = cut(section_of(layered), Arc(left, right, F64(bend) / 100.0))
  expect slices.size >= 30

  var reached = left.x
  for slice in slices {
    expect slice.width > 0.0 and (slice.x - slice.width / 2.0).is_near(reached, 1e-9)
    reached += slice.width
  }

  expect reached.is_near(right.x, 1e-9)
}

test "a slice ends where the water table meets the arc, and at each end of a load" {
  slices = cut(
    section_of("""
      ground -9,0 9,0
      layer clay weight 20 cohesion 1 friction 0
      base -9,-9 9,-9
      water -9,-3 9,-3
      load 10 from -1.23 to 2.34
      """),
    half_circle,
  )
  x = each(-4.0, 4.0, -1.23, 2.34)
  expect slices.any(slice => (slice.x + slice.width / 2.0).is_near(x, 1e-9))
}

test "a circle that only touches a boundary has the strength of the soil above it" {
  expect layer_at(section_of(layered), 50.0, each(9.0, 9.0 - slack / 2.0)) == 1
}

test "a slab at the vertical end of an arc keeps its strength" {
  slices = cut(
    section_of("""
      ground -9,0 9,0
      layer slab weight 24 cohesion 2000 friction 0
      base -9,-0.06 9,-0.06
      layer clay weight 20 cohesion 30 friction 0
      base -9,-9 9,-9
      """),
    half_circle,
  )
  expect slices[0].cohesion == 2000.0 and slices[slices.size - 1].cohesion == 2000.0
}

type Thickness = Int where 2 <= it <= 200  // millimetres
type HalfWidth = Int where 1 <= it <= 100
type Degrees = Int where 30 <= it <= 90

test "the slices in a layer are as long as the arc is in it, however steep that is" (
  thickness: Thickness,
  half_width: HalfWidth,
  half_angle: Degrees,
) {
  (depth, x) = (F64(thickness) / 1000.0, each(0.0, 900_000.0))
  section = section_of("""
    ground -1e6,0 1e6,0
    layer crust weight 20 cohesion 1 friction 0
    base -1e6,{-depth} 1e6,{-depth}
    layer clay weight 20 cohesion 2 friction 0
    base -1e6,-200 1e6,-200
    """)
  arc = Arc(
    Point { x: x - F64(half_width), y: 0.0 },
    Point { x: x + F64(half_width), y: 0.0 },
    F64(half_angle) / 90.0,
  )

  outer = F64(half_angle).to_radians()
  radius = F64(half_width) / outer.sin()
  expected = 2.0 * radius * (outer - (outer.cos() + depth / radius).acos())
  in_crust = cut(section, arc).filter(slice => slice.layer == 0)
  expect in_crust.sum(slice => slice.width / slice.cos_alpha).is_near(expected, 0.001)
}
