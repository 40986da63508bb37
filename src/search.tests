// What holds of any search. The tests of what it finds are in known_factors.tests,
// small_features.tests, hidden_slips.tests and min_area.tests.
import ./model
import ./samples { layered, lowest_factor, section_of }

test "level ground has no weakest circle" {
  tally = search(section_of("""
    ground 0,5 7,5 40,5
    layer sand weight 20 cohesion 1 friction 30
    base 0,3 40,3
    layer clay weight 17 cohesion 9 friction 20
    base 0,-9 40,-9
    grid 8
    """))
  expect tally.weakest is none and tally.invalid == tally.tried > 0
}

// The model's lowest factor over a plain grid of centres and radii, for a slope that falls to the
// right from x = 20. It uses each circle from where it first goes underground to where it comes
// out.
fn lowest_by_brute_force(section: Section) -> F64 {
  ground = section.ground.outline
  var lowest = F64.infinity()
  for cx in 20..=44 by 4 {
    for cy in 12..=32 by 4 {
      for bottom in -4..=6 {
        (x0, y0, radius) = (F64(cx), F64(cy), F64(cy - bottom) - 0.05)
        xs = List
          .filled_by(1400, i => F64(i) / 20.0)
          .filter(x => { (x - x0).hypot(model.height(ground, x) - y0) < radius })
        if xs.size < 100 or xs[0] == 0.0 or xs[0] > 20.0 or xs[xs.size - 1] > 69.0 { continue }
        factor = model.factor(section, x0, y0, radius, xs[0], xs[xs.size - 1], 200) else continue
        lowest = min(lowest, factor)
      }
    }
  }

  lowest
}

test "no circle of a brute-force search is weaker" {
  set_time_limit(120s)
  seam = """
    ground 0,10 20,10 36,0 70,0
    layer upper weight 19 cohesion 20 friction 30
    base 0,3.3 70,3.3
    layer seam weight 19 cohesion 2 friction 8
    base 0,2.9 70,2.9
    layer lower weight 19 cohesion 25 friction 32
    base 0,-5 70,-5
    """
  wet = """
    ground 0,10 20,10 30,4 33,4 38,0 70,0
    layer fill weight 18 saturated 20 cohesion 8 friction 32
    base 0,2 70,-1
    layer clay weight 17 cohesion 30 friction 0
    base 0,-4 70,-4
    water 0,7 38,0 70,0
    load 30 from 12 to 18
    """
  text = each(seam, wet)
  brute = lowest_by_brute_force(section_of(text))
  expect brute * 0.85 < lowest_factor(text) <= brute
}

test "a mirrored section has the same factor" {
  mirrored = """
    ground 0,10 30,10 37,14 40,14 50,20 70,20
    layer fill weight 18 saturated 20 cohesion 2 friction 32
    base 0,15 70,17
    layer clay weight 17 saturated 18 cohesion 14 friction 18
    base 0,9 35,9 70,11
    layer till weight 21 cohesion 10 friction 30
    base 0,0 70,0
    water 0,11 40,12 70,18
    load 25 from 52 to 58
    """
  expect lowest_factor(mirrored).is_near(lowest_factor(layered), 0.0005)
}

type Place = Int where 0 <= it <= 25

test "the weakest circle's ends are within their ranges" (left: [Place; 2], right: [Place; 2]) {
  (lefts, rights) = (left.sorted(), right.map(x => x + 35).sorted())
  tally = search(section_of("""
    ground 0,10 20,10 20,8 40,0 60,0
    layer clay weight 20 cohesion 10 friction 25
    base 0,-30 60,-30
    left-end from {lefts[0]} to {lefts[1]}
    right-end from {rights[0]} to {rights[1]}
    slices 10
    grid 2
    """))
  arc = tally.weakest?.arc else panic("a circle is solved")
  expect F64(lefts[0]) - 1e-9 <= arc.left.x <= F64(lefts[1]) + 1e-9
  expect F64(rights[0]) - 1e-9 <= arc.right.x <= F64(rights[1]) + 1e-9
}
