// Reads a section file. README.md describes the format.
part parser_cases, parser_terms

import ./design { Case, Design, Required }
import ./ground { Ground, has_crack }
import ./outline { Outline, metres, stays_below }
import ./section { Load, Section, Settings, Span }
import ./strata { Layer, Soil, Strata }
import ./words { Mistake }

// Why a file was refused. There's no line if the problem is something that's missing.
pub data Refusal { line: Int?, message: Text }

// A part of the section that has to be compared with the ground, which may come later in the file.
type Extent = must_span_ground(Span) | must_be_on_ground(Span)

type Draft {
  ground: Ground? = none,
  strata: Strata = Strata.new(),
  awaiting_base: Soil? = none,
  water: Outline? = none,
  loads: List<Load> = [],
  settings: Settings = Settings {},
  keywords_seen: Set<Text> = Set(),
  extents: List<(Int, Extent)> = [],  // each with its line
}

fn span_of(line: Outline) -> Span {
  Span { low: metres(line.left()), high: metres(line.right()) }
}

fn Draft.read_line(edit self, line: Int, keyword: Str, values: [Str]) {
  claim if succeeds and keyword == "base" {
    old @awaiting_base is some(soil)
      and @awaiting_base is none
      and identical(
        @strata.layers,
        old @strata.layers + [Layer { soil, base: words.outline(values) }],
      )
  }

  claim if succeeds and keyword != "base" {
    identical(@strata.layers, old @strata.layers)
      and old @awaiting_base is none
      and if keyword == "layer" {
        identical(@awaiting_base, some(words.soil(values)))
      } else {
        @awaiting_base is none
      }
  }

  claim if succeeds {
    identical(
      @ground?.outline,
      if keyword == "ground" { some(words.outline(values)) } else { (old @ground)?.outline },
    )
      and identical(
        @water,
        if keyword == "water" { some(words.outline(values)) } else { old @water },
      )
      and @loads.size == old @loads.size + Int(keyword == "load")
  }

  claim if succeeds {
    if keyword == "min-area" {
      values.size == 1
        and identical(@settings.min_area, some(words.number("min-area", values[0], 0.01, 1e6)))
    } else {
      identical(@settings.min_area, old @settings.min_area)
    }
  }

  claim if succeeds { Strata.add never failed }
  claim if fails and Strata.add failed _ {
    keyword == "base"
      and any upper in old @strata.layers { not stays_below(words.outline(values), upper.base) }
  }

  claim if succeeds { Ground.new never failed }
  claim if Ground.new failed _ {
    keyword == "ground" and has_crack(words.outline(values).vertices)
  }

  if @awaiting_base is some(soil) and keyword != "base" {
    fail Mistake { message: "expected the base of layer {soil.name}" }
  }

  if keyword is not ("layer" | "base" | "load") { @note_once(keyword) }
  match keyword {
    "ground" => @ground = read_ground(values)
    "layer" => @awaiting_base = words.soil(values)
    "base" => @add_layer(@read_wide_outline(line, values))
    "water" => @water = @read_wide_outline(line, values)
    "load" => @add_load(line, values)
    "left-end" => @settings.left_end = @read_span(line, values)
    "right-end" => @settings.right_end = @read_span(line, values)
    "min-depth" => @settings.min_depth = words.number(keyword, only(values), 0.01, 1000.0)
    "min-area" => @settings.min_area = words.number(keyword, only(values), 0.01, 1e6)
    "slices" => @settings.slices = words.whole_number(keyword, only(values), 10, 1000)
    "grid" => @settings.grid = words.whole_number(keyword, only(values), 2, 1000)
    "iterations" => @settings.iterations = words.whole_number(keyword, only(values), 1, 1000)
    "undrained" | "quake" | "ponded" => fail Mistake { message: "{keyword} has to be in a case" }
    else => fail Mistake { message: "unknown keyword '{keyword}'" }
  }
}

fn Draft.note_once(edit self, keyword: Str) {
  if @keywords_seen.has(keyword) { fail Mistake { message: "{keyword} is given twice" } }
  @keywords_seen.add(keyword)
}

fn only(values: [Str]) -> Str {
  [value] = values else fail Mistake { message: "expected one number" }
  value
}

fn read_ground(values: [Str]) -> Ground {
  outline = words.outline(values)
  Ground(outline) catch crack {
    fail Mistake {
      message: "the ground has a crack of no width at x = {metres(crack.x)},"
        + " and tension cracks aren't modelled",
    }
  }
}

fn Draft.read_wide_outline(edit self, line: Int, values: [Str]) -> Outline {
  found = words.outline(values)
  @extents.push((line, :must_span_ground(span_of(found))))
  found
}

fn Draft.read_span(edit self, line: Int, values: [Str]) -> Span {
  ["from", low, "to", high] = values else fail Mistake { message: "expected 'from X to X'" }
  span = words.span(low, high)
  @extents.push((line, :must_be_on_ground(span)))
  span
}

fn Draft.add_layer(edit self, take base: Outline) {
  soil = @awaiting_base.take() else fail Mistake { message: "a base has to follow its layer" }
  name = soil.name
  @strata.add(Layer { soil, base }) catch crossing {
    fail Mistake {
      message: "soil boundaries cross: the base of {name} is above the base of {crossing.upper}"
        + " at x = {metres(crossing.x)}",
    }
  }
}

fn Draft.add_load(edit self, line: Int, values: [Str]) {
  if values.size != 5 {
    fail Mistake { message: "expected 'load PRESSURE from X to X'" }
  }

  pressure = words.number("a load", values[0], 0.0, 1e6)
  span = @read_span(line, values[1..])
  if span.low == span.high { fail Mistake { message: "a load has to have some width" } }
  @loads.push(Load { pressure, span })
}

fn Extent.mismatch(self, ground: Span) -> Str? {
  match self {
    :must_span_ground(span) if span.low > ground.low or span.high < ground.high => "has to span"
    :must_be_on_ground(span) if span.low < ground.low or span.high > ground.high => "has to be on"
    else => none
  }
}

fn missing(what: Str) -> Refusal { Refusal { line: none, message: "there's no {what}" } }

fn Draft.check_extents(self, ground: Ground) {
  whole = span_of(ground.outline)
  for (line, extent) in @extents {
    if extent.mismatch(whole) is some(rule) {
      fail Refusal { line, message: "this {rule} the ground, from x = {whole.low} to {whole.high}" }
    }
  }
}

fn Draft.finish(self) -> Section {
  claim if succeeds {
    @awaiting_base is none
      and identical(some(result.ground), @ground)
      and identical(result.strata, @strata)
      and identical(result.water, @water)
      and identical(result.loads, @loads)
      and identical(result.settings, @settings)
  }

  if @awaiting_base is some(soil) { fail missing("base for layer {soil.name}") }
  ground = @ground else fail missing("ground")
  if @strata.layers.is_empty() { fail missing("layer") }
  @check_extents(ground)

  Section { ground, strata: @strata, water: @water, loads: @loads, settings: @settings }
}

// The words on a line, up to any comment.
type Row = List<Str>

fn rows_of(text: Str) -> List<Row> {
  spec lines = text.trim_prefix("\u{feff}").lines()
  claim result.size == lines.size
  claim every at, line in lines { result[at] == line.bytes.cut('#').0.word_list() }

  text.trim_prefix("\u{feff}").lines().map(line => line.cut('#').0.words().list())
}

// An editor may show these as the end of a line, so a comment that ran on past one would hide text.
fn has_stray_break(line: Str) -> Bool {
  line.trim().chars.any(c => c is '\r' | '\u{b}' | '\u{c}' | '\u{85}' | '\u{2028}' | '\u{2029}')
}

// Reads the rows before the first case.
fn read_rows(rows: [Row]) -> Draft {
  claim if succeeds {
    gives_layers(rows, rows.size, result.strata.layers, result.awaiting_base)
  }

  claim if succeeds {
    skips_nothing(rows, result.ground?.outline, result.water, result.loads)
  }

  claim if succeeds { gives_min_area(rows, rows.size, result.settings.min_area) }

  claim if has_crossing(rows) { fails }
  claim if succeeds { Strata.add never failed }
  claim if fails and Strata.add failed _ { has_crossing(rows) }
  claim if succeeds { Ground.new never failed }
  claim if Ground.new failed _ { has_cracked_ground(rows) }

  var draft = Draft {}
  for index, row in rows {
    invariant gives_layers(rows, index, draft.strata.layers, draft.awaiting_base)
    invariant every at in 0..index { is_blank_or_known(rows[at]) }
    invariant gives_outline(rows, index, "ground", draft.ground?.outline)
    invariant gives_outline(rows, index, "water", draft.water)
    invariant draft.ground is none or draft.keywords_seen.has("ground")
    invariant draft.water is none or draft.keywords_seen.has("water")
    invariant gives_min_area(rows, index, draft.settings.min_area)
    invariant draft.settings.min_area is none or draft.keywords_seen.has("min-area")
    invariant times(rows[..index], "load") == draft.loads.size
    invariant Strata.add never failed
    invariant Ground.new never failed
    invariant every layer in draft.strata.layers {
      any at in 0..index {
        begins(rows[at], "base") and identical(outline_on(rows[at]), some(layer.base))
      }
    }

    keyword = row.first() else continue
    draft.read_line(index + 1, keyword, row[1..]) catch mistake {
      prove if Strata.add failed _ {
        any earlier in 0..index { bases_cross(rows[earlier], rows[index]) }
      }

      fail Refusal { line: index + 1, message: mistake.message }
    }
  }

  draft
}

fn read_design(rows: [Row]) -> Design {
  claim if succeeds { gives_section(rows[..case_at(rows, 0)], result.section) }
  claim if succeeds { has_only_cases(rows, case_at(rows, 0), rows.size) }
  claim if succeeds { gives_cases(rows, rows.size, result.cases) }
  claim if has_crossing(rows) { fails }
  claim if fails and Strata.add failed _ { has_crossing(rows) }
  claim if has_cracked_ground(rows) { fails }
  claim if Ground.new failed _ { has_cracked_ground(rows) }

  end = next_case(rows, 0)
  common = read_rows(rows[..end])
  cases = read_cases(common, rows)
  Design { section: common.finish(), cases }
}

pub fn parse(input: [u8]) -> Design {
  // Every layer before the first case is in the section, in order and with its own base, and no
  // other is. Each line there has a known keyword. The ground, the water and the min-area are those
  // lines', and each load is counted.
  claim if succeeds {
    input.utf8() is some(text)
      and gives_section(rows_of(text)[..case_at(rows_of(text), 0)], result.section)
  }

  // All the rest of the file is cases, so it has no layer. Each has just what its own lines give.
  claim if succeeds {
    input.utf8() is some(text)
      and has_only_cases(rows_of(text), case_at(rows_of(text), 0), rows_of(text).size)
      and gives_cases(rows_of(text), rows_of(text).size, result.cases)
  }

  // A file in which any two bases cross is refused, and no other is refused for that reason.
  claim if input.utf8() is some(text) and has_crossing(rows_of(text)) { fails }
  claim if fails and Strata.add failed _ {
    input.utf8() is some(text) and has_crossing(rows_of(text))
  }

  // So is a file whose ground has a crack of no width, and no other is refused as having one.
  claim if input.utf8() is some(text) and has_cracked_ground(rows_of(text)) { fails }
  claim if Ground.new failed _ {
    input.utf8() is some(text) and has_cracked_ground(rows_of(text))
  }

  text = input.utf8() else fail Refusal { line: none, message: "the file isn't UTF-8 text" }
  if text.lines().find_where(has_stray_break) is some(index) {
    fail Refusal { line: index + 1, message: "this has a line break that isn't LF or CR LF" }
  }

  read_design(rows_of(text))
}
