// The reported circle is the weakest of those that are large enough for min-area. The slips that
// are also held by a stronger layer are in hidden_slips.tests.
import ./model
import ./samples { layered, lowest_factor, section_of, weakest_slip }

type Side = Int where 1 <= it <= 20

test "by the model's measure, the weakest circle never has less soil than min-area" (side: Side) {
  set_time_limit(120s)
  area = side * side
  section = section_of("{layered}min-area {area}\nslices 10\ngrid 2")
  arc = weakest_slip(section).arc
  found = model.area(section, arc.centre.x, arc.centre.y, arc.radius, arc.left.x, arc.right.x)
  expect found >= F64(area) - 1e-6
}

// A plane wedge of area A off a sand cliff of height H has the factor 2 A tan(phi) / H squared.
test "the weakest wedge that's large enough is found in a wide section" {
  expect lowest_factor("""
    ground 0,0 300,0 301,-2.07 302.94,-2.07 303.94,0 317.86,0 317.86,8.14 334.52,8.14
    layer sand weight 19 cohesion 0 friction 31.7
    base 0,-6 334.52,-6
    min-area 55.81
    """)
    .is_near(2.0 * 55.81 * 31.7.to_radians().tan() / (8.14 * 8.14), 0.002)
}
