import ./samples { section_of, slip_of }
import ./trial { analyse }

// Soil on rock, which it follows over the crest and through the toe.
const thin_soil = """
  ground 0,12 40,12 58,0 98,0
  layer soil weight 19 cohesion 3 friction 28
  base 0,10.5 40,10.5 58,-1.5 98,-1.5

  """

fn rock_of(section: Section) -> Floor {
  Floor { section, reaches: Reaches(section), base: section.firm_base() }
}

type Place = Int where 30 <= it <= 65
type Length = Int where 1 <= it <= 35
type Area = Int where 1 <= it <= 20

test "a room's circle is valid just if its adequacy is 1 or more" (
  left: Place,
  length: Length,
  area: Area,
) {
  section = section_of("{thin_soil}min-area {area}")
  room = rock_of(section).room(Pair { left: F64(left), right: F64(left + length) })
  expect (room.adequacy >= 1.0)
    == (analyse(section, room.trial()) is :solved(_) | :invalid(:balanced))
}

test "the circles at a brink touch the base and are only just large enough" {
  section = section_of("{thin_soil}min-area 10")
  found = rock_of(section).brinks_on(Pair { left: 44.0, right: 56.0 }.ring(Reaches(section), 0.125))
  expect found.size == 2
  for trial in found {
    arc = slip_of(section, trial).arc
    expect arc.depth_below(section.firm_base()).is_near(0.0, 1e-6)
    expect arc.area_below(section.ground.outline).is_near(10.0, 1e-4)
  }
}
