// Reads a section file. README.md describes the format.
//
// A Refusal only has a message, so the claims tell why a file was refused by which call failed.
// `Strata.add` fails just for bases that cross, and `Ground.new` just for a crack. `parse` claims
// that if one of those failed, the file has that fault. To prove it, the functions that read the
// shared lines also claim that neither has failed if they succeed. Otherwise a later refusal could
// be put down to one.
part parser_block, parser_cases, parser_terms

import ./design { Case, Design, Required }
import ./ground { Ground, has_crack }
import ./outline { Outline, metres, stays_below }
import ./section { Load, Section, Settings, Span }
import ./strata { Layer, Soil, Strata }
import ./words { Mistake }

// Why a file was refused. There's no line if the problem is something that's missing.
pub data Refusal { line: Int?, message: Text }

fn refusal_at(line: Int, mistake: Mistake) -> Refusal { Refusal { line, message: mistake.message } }

// The section that the shared lines have given so far.
type Draft {
  ground: Ground? = none,
  strata: Strata = Strata.new(),
  awaiting_base: Soil? = none,
  water: Outline? = none,
  loads: List<Load> = [],
  settings: Settings = Settings {},
  block: Block = Block {},
}

// Reads one of the shared lines. Its claims say what that line changes, and `read_rows` adds them
// up.
fn Draft.read_line(edit self, line: Int, keyword: Str, values: [Str]) {
  // A base completes the layer on the line before it, and no other line adds a layer.
  claim if succeeds and keyword == "base" {
    old @awaiting_base is some(soil)
      and @awaiting_base is none
      and identical(
        @strata.layers,
        old @strata.layers + [Layer { soil, base: words.outline(values) }],
      )
  }

  claim if succeeds and keyword != "base" {
    identical(@strata.layers, old @strata.layers)
      and old @awaiting_base is none
      and if keyword == "layer" {
        identical(@awaiting_base, some(words.soil(values)))
      } else {
        @awaiting_base is none
      }
  }

  // The ground, the water, the loads and min-area are each changed by their own lines alone.
  claim if succeeds {
    identical(
      @ground?.outline,
      if keyword == "ground" { some(words.outline(values)) } else { (old @ground)?.outline },
    )
      and identical(
        @water,
        if keyword == "water" { some(words.outline(values)) } else { old @water },
      )
      and @loads.size == old @loads.size + Int(keyword == "load")
  }

  claim if succeeds {
    if keyword == "min-area" {
      values.size == 1
        and identical(@settings.min_area, some(words.number("min-area", values[0], 0.01, 1e6)))
    } else {
      identical(@settings.min_area, old @settings.min_area)
    }
  }

  // It's refused as crossing, or as cracked, only if it is.
  claim if succeeds { Strata.add never failed }
  claim if fails and Strata.add failed _ {
    keyword == "base"
      and any upper in old @strata.layers { not stays_below(words.outline(values), upper.base) }
  }

  claim if succeeds { Ground.new never failed }
  claim if Ground.new failed _ {
    keyword == "ground" and has_crack(words.outline(values).vertices)
  }

  if keyword != "base" { @check_no_base_is_due() }
  if keyword is not ("layer" | "base" | "load") { @block.note_once(keyword) }
  match keyword {
    "ground" => @ground = read_ground(values)
    "layer" => @awaiting_base = words.soil(values)
    "base" => @add_layer(@block.read_wide_outline(line, values))
    "water" => @water = @block.read_wide_outline(line, values)
    "load" => @loads.push(@block.read_load(line, values))
    "left-end" => @settings.left_end = @block.read_span(line, values)
    "right-end" => @settings.right_end = @block.read_span(line, values)
    "min-depth" => @settings.min_depth = words.number(keyword, only(values), 0.01, 1000.0)
    "min-area" => @settings.min_area = read_min_area(values)
    "slices" => @settings.slices = words.whole_number(keyword, only(values), 10, 1000)
    "grid" => @settings.grid = words.whole_number(keyword, only(values), 2, 1000)
    "iterations" => @settings.iterations = words.whole_number(keyword, only(values), 1, 1000)
    "undrained" | "quake" | "ponded" => fail Mistake { message: "{keyword} has to be in a case" }
    else => fail Mistake { message: "unknown keyword '{keyword}'" }
  }
}

// Only its base may follow a layer.
fn Draft.check_no_base_is_due(self) {
  if @awaiting_base is some(soil) {
    fail Mistake { message: "expected the base of layer {soil.name}" }
  }
}

fn read_ground(values: [Str]) -> Ground {
  outline = words.outline(values)
  Ground(outline) catch crack {
    fail Mistake {
      message: "the ground has a crack of no width at x = {metres(crack.x)},"
        + " and tension cracks aren't modelled",
    }
  }
}

fn Draft.add_layer(edit self, take base: Outline) {
  soil = @awaiting_base.take() else fail Mistake { message: "a base has to follow its layer" }
  name = soil.name
  @strata.add(Layer { soil, base }) catch crossing {
    fail Mistake {
      message: "soil boundaries cross: the base of {name} is above the base of {crossing.upper}"
        + " at x = {metres(crossing.x)}",
    }
  }
}

fn missing(what: Str) -> Refusal { Refusal { line: none, message: "there's no {what}" } }

fn Draft.finish(self) -> Section {
  claim if succeeds {
    @awaiting_base is none
      and identical(some(result.ground), @ground)
      and identical(result.strata, @strata)
      and identical(result.water, @water)
      and identical(result.loads, @loads)
      and identical(result.settings, @settings)
  }

  if @awaiting_base is some(soil) { fail missing("base for layer {soil.name}") }
  ground = @ground else fail missing("ground")
  if @strata.layers.is_empty() { fail missing("layer") }
  @block.check_extents(ground)

  Section { ground, strata: @strata, water: @water, loads: @loads, settings: @settings }
}

// The words on a line, up to any comment.
type Row = List<Str>

fn rows_of(text: Str) -> List<Row> {
  spec lines = text.trim_prefix("\u{feff}").lines()
  claim result.size == lines.size
  claim every at, line in lines { result[at] == line.bytes.cut('#').0.word_list() }

  text.trim_prefix("\u{feff}").lines().map(line => line.cut('#').0.words().list())
}

// An editor may show these as the end of a line, so a comment that ran on past one would hide text.
fn has_stray_break(line: Str) -> Bool {
  line.trim().chars.any(c => c is '\r' | '\u{b}' | '\u{c}' | '\u{85}' | '\u{2028}' | '\u{2029}')
}

// Reads the rows before the first case.
fn read_rows(rows: [Row]) -> Draft {
  claim if succeeds {
    gives_layers(rows, rows.size, result.strata.layers, result.awaiting_base)
  }

  claim if succeeds {
    skips_nothing(rows, result.ground?.outline, result.water, result.loads)
  }

  claim if succeeds {
    gives_once(rows, rows.size, "min-area", area_on, result.settings.min_area)
  }

  claim if has_crossing(rows) { fails }
  claim if succeeds { Strata.add never failed }
  claim if fails and Strata.add failed _ { has_crossing(rows) }
  claim if succeeds { Ground.new never failed }
  claim if Ground.new failed _ { has_cracked_ground(rows) }

  var draft = Draft {}
  for index, row in rows {
    invariant gives_layers(rows, index, draft.strata.layers, draft.awaiting_base)
    invariant every at in 0..index { is_blank_or_known(rows[at]) }
    invariant gives_once(rows, index, "ground", outline_on, draft.ground?.outline)
    invariant gives_once(rows, index, "water", outline_on, draft.water)
    invariant draft.ground is none or draft.block.keywords_seen.has("ground")
    invariant draft.water is none or draft.block.keywords_seen.has("water")
    invariant gives_once(rows, index, "min-area", area_on, draft.settings.min_area)
    invariant draft.settings.min_area is none or draft.block.keywords_seen.has("min-area")
    invariant times(rows[..index], "load") == draft.loads.size
    invariant Strata.add never failed
    invariant Ground.new never failed
    invariant every layer in draft.strata.layers {
      any at in 0..index {
        begins(rows[at], "base") and identical(outline_on(rows[at]), some(layer.base))
      }
    }

    keyword = row.first() else continue
    draft.read_line(index + 1, keyword, row[1..]) catch mistake {
      prove if Strata.add failed _ {
        any earlier in 0..index { bases_cross(rows[earlier], rows[index]) }
      }

      fail refusal_at(index + 1, mistake)
    }
  }

  draft
}

fn read_design(rows: [Row]) -> Design {
  claim if succeeds { gives_section(rows[..case_at(rows, 0)], result.section) }
  claim if succeeds { has_only_cases(rows, case_at(rows, 0), rows.size) }
  claim if succeeds { gives_cases(rows, rows.size, result.cases) }
  claim if has_crossing(rows) { fails }
  claim if fails and Strata.add failed _ { has_crossing(rows) }
  claim if has_cracked_ground(rows) { fails }
  claim if Ground.new failed _ { has_cracked_ground(rows) }

  end = next_case(rows, 0)
  common = read_rows(rows[..end])
  if end < rows.size {
    common.check_no_base_is_due() catch mistake { fail refusal_at(end + 1, mistake) }
  }

  cases = read_cases(common, rows)
  Design { section: common.finish(), cases }
}

pub fn parse(input: [u8]) -> Design {
  // Every layer before the first case is in the section, in order and with its own base, and no
  // other is. Each line there has a known keyword. The ground, the water and the min-area are those
  // lines', and each load is counted.
  claim if succeeds {
    input.utf8() is some(text)
      and gives_section(rows_of(text)[..case_at(rows_of(text), 0)], result.section)
  }

  // All the rest of the file is cases, so it has no layer. Each has just what its own lines give.
  claim if succeeds {
    input.utf8() is some(text)
      and has_only_cases(rows_of(text), case_at(rows_of(text), 0), rows_of(text).size)
      and gives_cases(rows_of(text), rows_of(text).size, result.cases)
  }

  // A file in which any two bases cross is refused, and no other is refused for that reason.
  claim if input.utf8() is some(text) and has_crossing(rows_of(text)) { fails }
  claim if fails and Strata.add failed _ {
    input.utf8() is some(text) and has_crossing(rows_of(text))
  }

  // So is a file whose ground has a crack of no width, and no other is refused as having one.
  claim if input.utf8() is some(text) and has_cracked_ground(rows_of(text)) { fails }
  claim if Ground.new failed _ {
    input.utf8() is some(text) and has_cracked_ground(rows_of(text))
  }

  text = input.utf8() else fail Refusal { line: none, message: "the file isn't UTF-8 text" }
  if text.lines().find_where(has_stray_break) is some(index) {
    fail Refusal { line: index + 1, message: "this has a line break that isn't LF or CR LF" }
  }

  read_design(rows_of(text))
}
