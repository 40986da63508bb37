// Makes cuts whose weakest slip is easy to miss, since it's held between a stronger layer and a
// limit on its depth or area. The same kind and seed always give the same cut.
import random { Rng }

pub type Kind = seam | soil_on_rock | layered_with_min_area | raised_min_depth

type Line = List<(F64, F64)>

// The face falls from (crest, height) to (toe, 0).
data Face { height: F64, crest: F64, toe: F64, width: F64 }

// Each layer is its soil's properties and its base.
data Soils { layers: List<(Text, Line)>, setting: Text = "" }

fn between(edit rng: Rng, low: F64, high: F64) -> F64 { low + (high - low) * rng.float() }

fn soil(edit rng: Rng, cohesion: (Int, Int), friction: (Int, Int)) -> Text {
  "weight {rng.between(17, 22)} cohesion {rng.between(cohesion.0, cohesion.1)}"
    + " friction {rng.between(friction.0, friction.1)}"
}

fn weak(edit rng: Rng) -> Text { soil(edit rng, (0, 4), (8, 20)) }
fn loose(edit rng: Rng) -> Text { soil(edit rng, (1, 6), (20, 32)) }
fn strong(edit rng: Rng) -> Text { soil(edit rng, (15, 60), (22, 36)) }

fn Face.ground(self) -> Line {
  [(0.0, @height), (@crest, @height), (@toe, 0.0), (@width, 0.0)]
}

// A plane that passes `depth` below the crest.
fn Face.plane(self, depth: F64, dip: F64 = 0.0) -> Line {
  [(0.0, @height - depth - dip * @crest), (@width, @height - depth + dip * (@width - @crest))]
}

fn Face.soils(self, edit rng: Rng, kind: Kind) -> Soils {
  thickness = between(edit rng, 0.8, 2.5)
  floor = (strong(edit rng), @plane(100.0))
  match kind {
    :seam => {
      depth = between(edit rng, 0.1, 0.8) * @height
      dip = if rng.chance(0.5) { between(edit rng, -0.1, 0.1) } else { 0.0 }
      cap = (strong(edit rng), @plane(depth, dip))
      Soils { layers: [cap, (weak(edit rng), @plane(depth + thickness / 2.0, dip)), floor] }
    }
    :soil_on_rock => {
      var rock = @ground().map(((x, y)) => (x, y - thickness))
      if rng.chance(0.5) { rock[2] = (@toe, 0.0) }  // The soil thins out to nothing at the toe.
      area = between(edit rng, 0.5, 0.85) * thickness * (@toe - @crest)
      Soils { layers: [(loose(edit rng), rock)], setting: "min-area {area}" }
    }
    :layered_with_min_area => {
      depth = thickness + between(edit rng, 0.4, 2.0)
      cap = (loose(edit rng), @plane(thickness))
      Soils {
        layers: [cap, (weak(edit rng), @plane(depth)), floor],
        setting: "min-area {between(edit rng, 1.0, 3.0) * depth * depth}",
      }
    }
    :raised_min_depth => Soils {
      layers: [(loose(edit rng), @plane(2.0 * thickness)), floor],
      setting: "min-depth {between(edit rng, 1.2, 1.9) * thickness}",
    }
  }
}

// Returns a section file. Those with an odd seed face to the left.
pub fn cut(kind: Kind, seed: Int) -> Text {
  var rng = random.stream(seed, Int(kind))
  height = between(edit rng, 6.0, 20.0)
  crest = between(edit rng, 20.0, 150.0)
  toe = crest + between(edit rng, 0.8, 3.0) * height
  face = Face { height, crest, toe, width: toe + between(edit rng, 20.0, 150.0) }
  soils = face.soils(edit rng, kind)

  var text = "ground {written(face.ground(), seed % 2 == 1)}\n"
  for n, (properties, base) in soils.layers {
    text.add("layer soil{n} {properties}\nbase {written(base, seed % 2 == 1)}\n")
  }

  "{text}{soils.setting}\n"
}

fn written(points: Line, is_mirrored: Bool) -> Text {
  shown = if is_mirrored { points.reversed().map(((x, y)) => (-x, y)) } else { points }
  shown.map(((x, y)) => "{x.to_fixed(3)},{y.to_fixed(3)}").join(" ")
}
