// Short ways for tests to build their inputs.
import ./outline { Outline, Vertex, millimetres }
import ./strata { Layer, Soil }

// Takes points in metres.
pub fn line(points: [(F64, F64)]) -> Outline {
  Outline.new(points.map(((x, y)) => Vertex {
    x: millimetres(x) else panic("x is in range"),
    y: millimetres(y) else panic("y is in range"),
  })) catch _ {
    panic("the points make an outline")
  }
}

pub fn layer(name: Str, base: [(F64, F64)]) -> Layer {
  soil = Soil { name, weight: 20.0, saturated_weight: 20.0, cohesion: 10.0, friction: 25.0 }
  Layer { soil, base: line(base) }
}
