// Reads the values on one line of a section file.
import ./design { Hundredths, Required }
import ./outline { Millimetres, Outline, Vertex, max_metres, metres, millimetres }
import ./section { Span }
import ./strata { Soil }

// What's wrong with a line, in words for the user.
pub data Mistake { message: Text }

pub fn number(name: Str, word: Str, low: F64, high: F64) -> F64 {
  if word.to_float() is some(value) and low <= value <= high { return value }
  fail Mistake { message: "{name} has to be a number from {low} to {high}, not '{word}'" }
}

pub fn whole_number(name: Str, word: Str, low: Int, high: Int) -> Int {
  if word.to_int() is some(value) and low <= value <= high { return value }
  fail Mistake { message: "{name} has to be a whole number from {low} to {high}, not '{word}'" }
}

fn coordinate(word: Str) -> Millimetres {
  millimetres(number("a coordinate", word, -F64(max_metres), F64(max_metres)))
    else panic("its range was checked")
}

pub fn span(low_word: Str, high_word: Str) -> Span {
  (low, high) = (coordinate(low_word), coordinate(high_word))
  if low > high { fail Mistake { message: "the smaller x has to come first" } }
  Span { low: metres(low), high: metres(high) }
}

fn vertex(word: Str) -> Vertex {
  if word.cut(',') is (x, some(y)) and not x.is_empty() and not y.is_empty() {
    return Vertex { x: coordinate(x), y: coordinate(y) }
  }

  fail Mistake { message: "expected a point such as 12.5,3 with no space, not '{word}'" }
}

pub fn outline(words: [Str]) -> Outline {
  // Every point is kept, in order.
  claim if succeeds {
    result.vertices.size == words.size
      and every at, word in words { result.vertices[at] == vertex(word) }
  }

  var vertices = List<Vertex>()
  for word in words { vertices.push(vertex(word)) }

  Outline(vertices) catch flaw {
    fail Mistake {
      message: match flaw {
        :has_no_width => "expected at least two points with different x"
        :runs_backward => "the points have to run from left to right"
      },
    }
  }
}

fn check_name(owner: Str, name: Str) {
  if name.chars.any(c => c.is_unsafe_to_print()) {
    fail Mistake { message: "the {owner}'s name has a control character" }
  }
}

// Reads a name and a factor, as in "flood required 1.3".
pub fn case_heading(words: [Str]) -> (Text, Required) {
  [name, "required", word] = words else fail Mistake { message: "expected 'case NAME required N'" }
  check_name("case", name)
  if Hundredths.read(word) is some(value) and Required.of(value) is some(factor) {
    return (name, factor)
  }

  fail Mistake {
    message: "required has to be a number from 0.1 to 10 with two decimals at most, not '{word}'",
  }
}

table Property | low: F64 | high: F64 {
  weight       | 0.01     | 1000.0
  saturated    | 0.01     | 1000.0
  cohesion     | 0.0      | 1e6
  friction     | 0.0      | 89.0
  undrained    | 0.0      | 1e6
}

// Reads a name and its properties, as in "clay weight 19 cohesion 12 friction 22".
pub fn soil(words: [Str]) -> Soil {
  if words.size % 2 == 0 {
    fail Mistake { message: "expected 'layer NAME weight N cohesion N friction N'" }
  }

  name = words[0]
  check_name("layer", name)

  var values = Map<Property, F64>()
  for pair in words[1..].chunks(2) {
    property = Property.from_name(pair[0]) else fail Mistake {
      message: "expected weight, saturated, cohesion, friction or undrained, not '{pair[0]}'",
    }

    if values.has(property) { fail Mistake { message: "{property.name} is given twice" } }
    values[property] = number(property.name, pair[1], property.low, property.high)
  }

  weight = required(values, :weight)
  saturated_weight = values.get(:saturated) else weight
  if saturated_weight < weight {
    fail Mistake { message: "saturated can't be less than weight" }
  }

  Soil {
    name,
    weight,
    saturated_weight,
    cohesion: required(values, :cohesion),
    friction: required(values, :friction),
    undrained_strength: values.get(:undrained),
  }
}

fn required(values: Map<Property, F64>, property: Property) -> F64 {
  values.get(property) else fail Mistake { message: "the layer has no {property.name}" }
}
