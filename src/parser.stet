// Reads a section file. README.md describes the format.
import ./ground { Ground }
import ./outline { Outline, metres }
import ./section { Load, Section, Settings, Span }
import ./strata { Layer, Soil, Strata }
import ./words { Mistake }

// Why a file was refused. There's no line if the problem is something that's missing.
pub data Refusal { line: Int?, message: Text }

// A part of the section that has to be compared with the ground, which may come later in the file.
type Extent = must_span_ground(Span) | must_be_on_ground(Span)

type Draft {
  ground: Outline? = none,
  strata: Strata = Strata.new(),
  awaiting_base: Soil? = none,
  water: Outline? = none,
  loads: List<Load> = [],
  settings: Settings = Settings {},
  keywords_seen: Set<Text> = Set(),
  extents: List<(Int, Extent)> = [],  // each with its line
}

fn span_of(line: Outline) -> Span {
  Span { low: metres(line.left()), high: metres(line.right()) }
}

fn Draft.read_line(edit self, line: Int, keyword: Str, values: [Str]) {
  if @awaiting_base is some(soil) and keyword != "base" {
    fail Mistake { message: "expected the base of layer {soil.name}" }
  }

  if keyword is not ("layer" | "base" | "load") and @keywords_seen.has(keyword) {
    fail Mistake { message: "{keyword} is given twice" }
  }

  @keywords_seen.add(keyword)
  match keyword {
    "ground" => @ground = words.outline(values)
    "layer" => @awaiting_base = words.soil(values)
    "base" => @add_layer(@read_wide_outline(line, values))
    "water" => @water = @read_wide_outline(line, values)
    "load" => @add_load(line, values)
    "left-end" => @settings.left_end = @read_span(line, values)
    "right-end" => @settings.right_end = @read_span(line, values)
    "min-depth" => @settings.min_depth = words.number(keyword, only(values), 0.01, 1000.0)
    "slices" => @settings.slices = words.whole_number(keyword, only(values), 10, 1000)
    "grid" => @settings.grid = words.whole_number(keyword, only(values), 2, 1000)
    "iterations" => @settings.iterations = words.whole_number(keyword, only(values), 1, 1000)
    else => fail Mistake { message: "unknown keyword '{keyword}'" }
  }
}

fn only(values: [Str]) -> Str {
  [value] = values else fail Mistake { message: "expected one number" }
  value
}

fn Draft.read_wide_outline(edit self, line: Int, values: [Str]) -> Outline {
  found = words.outline(values)
  @extents.push((line, :must_span_ground(span_of(found))))
  found
}

fn Draft.read_span(edit self, line: Int, values: [Str]) -> Span {
  ["from", low, "to", high] = values else fail Mistake { message: "expected 'from X to X'" }
  span = words.span(low, high)
  @extents.push((line, :must_be_on_ground(span)))
  span
}

fn Draft.add_layer(edit self, take base: Outline) {
  soil = @awaiting_base.take() else fail Mistake { message: "a base has to follow its layer" }
  name = soil.name
  @strata.add(Layer { soil, base }) catch crossing {
    fail Mistake {
      message: "soil boundaries cross: the base of {name} is above the base of {crossing.upper}"
        + " at x = {metres(crossing.x)}",
    }
  }
}

fn Draft.add_load(edit self, line: Int, values: [Str]) {
  if values.size != 5 {
    fail Mistake { message: "expected 'load PRESSURE from X to X'" }
  }

  pressure = words.number("a load", values[0], 0.0, 1e6)
  span = @read_span(line, values[1..])
  if span.low == span.high { fail Mistake { message: "a load has to have some width" } }
  @loads.push(Load { pressure, span })
}

fn Extent.mismatch(self, ground: Span) -> Str? {
  match self {
    :must_span_ground(span) if span.low > ground.low or span.high < ground.high => "has to span"
    :must_be_on_ground(span) if span.low < ground.low or span.high > ground.high => "has to be on"
    else => none
  }
}

fn missing(what: Str) -> Refusal { Refusal { line: none, message: "there's no {what}" } }

fn Draft.finish(self) -> Section {
  if @awaiting_base is some(soil) { fail missing("base for layer {soil.name}") }
  ground = @ground else fail missing("ground")
  if @strata.layers.is_empty() { fail missing("layer") }

  whole = span_of(ground)
  for (line, extent) in @extents {
    if extent.mismatch(whole) is some(rule) {
      fail Refusal { line, message: "this {rule} the ground, from x = {whole.low} to {whole.high}" }
    }
  }

  Section {
    ground: Ground(ground),
    strata: @strata,
    water: @water,
    loads: @loads,
    settings: @settings,
  }
}

pub fn parse(input: [u8]) -> Section {
  text = input.utf8() else fail Refusal { line: none, message: "the file isn't UTF-8 text" }
  var draft = Draft {}
  for index, line in text.trim_prefix("\u{feff}").lines() {
    parts = line.cut('#').0.words().list()
    keyword = parts.first() else continue
    draft.read_line(index + 1, keyword, parts[1..]) catch mistake {
      fail Refusal { line: index + 1, message: mistake.message }
    }
  }

  draft.finish()
}
