// The soil layers, from the top down.
import ./outline { Millimetres, Outline, stays_below }

pub data Soil {
  name: Text,
  weight: F64,                      // kN/m3, above the water table
  saturated_weight: F64,            // kN/m3, below it
  cohesion: F64,                    // kPa
  friction: F64,                    // degrees
  undrained_strength: F64? = none,  // kPa
}

fn Soil.undrained(self) -> Soil {
  strength = @undrained_strength else return self
  Soil { ..self, cohesion: strength, friction: 0.0 }
}

// A layer fills the space between its base and the base above it, wherever that's underground.
pub data Layer { soil: Soil, base: Outline }

pub type Strata { pub readonly layers: List<Layer> }
  // No two soil boundaries cross.
  claim every lower in 0..@layers.size {
    every upper in 0..lower { stays_below(@layers[lower].base, @layers[upper].base) }
  }

// At `x`, the new layer's base is above that of the layer named `upper`.
pub data Crossing { upper: Text, x: Millimetres }

pub fn Strata.new() -> Strata { Strata { layers: [] } }

// Adds a layer beneath all the others.
pub fn Strata.add(edit self, take layer: Layer) {
  // A layer is refused only if it does cross another.
  claim succeeds == every upper in old @layers { stays_below((old layer).base, upper.base) }
  claim identical(@layers, if succeeds { old @layers + [old layer] } else { old @layers })

  for upper in @layers {
    if layer.base.find_rise_above(upper.base) is some(x) {
      fail Crossing { upper: upper.soil.name, x }
    }
  }

  @layers.push(layer)
}

// The same layers just after digging, before any that has an undrained strength can drain.
pub fn Strata.undrained(self) -> Strata {
  claim result.layers.size == @layers.size
  claim every at, layer in @layers {
    (before, after) = (layer.soil, result.layers[at].soil)
    identical(result.layers[at].base, layer.base)
      and if before.undrained_strength is some(strength) {
        identical(after, Soil { ..before, cohesion: strength, friction: 0.0 })
      } else {
        identical(after, before)
      }
  }

  Strata { layers: @layers.map(layer => Layer { soil: layer.soil.undrained(), base: layer.base }) }
}
