// A small face, trench, step or pocket is found, however long the section is.
import ./samples { line, lowest_factor }

test "a small cut is found in a wide section, and at survey coordinates" {
  soil = "\nlayer clay weight 19 cohesion 6 friction 24\nbase -1e6,-9 1e6,-9"
  narrow = lowest_factor("ground 0,4 10,4 14,0 24,0" + soil)
  expect lowest_factor("ground -3000,4 10,4 14,0 2000,0" + soil).is_near(narrow, 0.001)
  expect lowest_factor("ground 999000,4 999010,4 999014,0 999024,0" + soil).is_near(narrow, 0.001)
}

test "a trench that fails is found in a kilometre of rolling ground" {
  set_time_limit(120s)
  var ground = "ground"
  for x in 0..=1000 by 5 {
    ground.add(" {x},{8.0 * (F64(x) / 25.0).sin()}")
    if x == 510 { ground.add(" 511,8 511,6.5 512,6.5 512,8") }
  }

  expect lowest_factor("{ground}\nlayer silt weight 20 cohesion 4 friction 30\nbase 0,-30 1000,-30")
    .is_near(0.838, 0.005)
}

test "a pocket of soft fill is found in a long face" {
  expect lowest_factor("""
    ground 0,40 40,40 160,0 200,0
    layer fill weight 18 cohesion 1 friction 10
    base 0,50 101,25 102,17.5 105,16.5 106,25 200,25
    layer clay weight 20 cohesion 25 friction 30
    base 0,-20 200,-20
    """)
    .is_near(1.139, 0.005)
}

type Feature = trench | step | pocket | buried_pocket
type Chainage = Int where 10 <= it <= 390
type Width = Int where 2 <= it <= 5

// A hillside of 400 m, whose ten terraces have more corners than the grid takes. It stands easily,
// but for one feature of a few metres that begins at `x`.
fn hillside(feature: Feature, x: F64, width: F64) -> Text {
  terraces = List.filled_by(21, i => (20.0 * F64(i), -4.0 * F64(i) - 2.0 * F64(i % 2)))
  (before, after) = (terraces.filter(p => p.0 < x), terraces.filter(p => p.0 > x + width))
  natural = line(terraces)
  (end, near, far) = (x + width, natural.height_at(x), natural.height_at(x + width))
  plain = before + [(x, near), (end, far)] + after
  hollow = before + [(x, near), (x, near - 2.0), (end, far - 2.0), (end, far)] + after
  (ground, base, cover) = match feature {
    :trench => (hollow, hollow, 0.0)
    :step => {
      stepped = before + [(x, near), (x + 0.3, near - 2.0)] + after
      (stepped, stepped, 0.0)
    }
    :pocket => (plain, hollow, -0.1)
    :buried_pocket => (plain, hollow, 0.1)
  }

  """
    ground {ground.map(p => "{p.0},{p.1}").join(" ")}
    layer fill weight 18 cohesion 0.5 friction 8
    base {base.map(p => "{p.0},{p.1 - cover}").join(" ")}
    layer silt weight 20 cohesion 5 friction 35
    base 0,-150 400,-150
    slices 10
    grid 4

    """
}

fn expect_feature_is_found(feature: Feature, x: Chainage, width: Width) {
  text = hillside(feature, F64(x), F64(width))
  around = "from {x - 3} to {x + width + 3}\n"
  expect lowest_factor(text) <= 1.05 * lowest_factor("{text}left-end {around}right-end {around}")
}

// This doesn't look at how the search chooses its circles. It tells it where to look, and compares.
test "searching a whole section finds what searching just around its weak place does" (
  feature: Feature,
  x: Chainage,
  width: Width,
) {
  set_time_limit(120s)
  expect_feature_is_found(feature, x, width)
}

test "a circle that just fills a pocket is found" { expect_feature_is_found(:buried_pocket, 20, 3) }
