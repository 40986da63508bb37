// The terms in which the parser's claims say what a file holds. They look at each row by itself,
// and not through a Draft.
part of parser

spec fn begins(row: Row, keyword: Str) -> Bool { row.size > 0 and row[0] == keyword }

spec fn times(rows: [Row], keyword: Str) -> Int { rows.count(row => begins(row, keyword)) }

// These read one row by itself, for the claims.
fn outline_on(row: Row) -> Outline? {
  words.outline(try row.slice(1, row.size)) catch _ { return none }
}

fn soil_on(row: Row) -> Soil? {
  words.soil(try row.slice(1, row.size)) catch _ { return none }
}

fn area_on(row: Row) -> F64? {
  [_, word] = row else return none
  words.number("min-area", word, 0.01, 1e6) catch _ { return none }
}

// In the first `end` rows, the nth `layer` gives the nth soil, and the nth `base` its outline.
spec fn gives_layers(rows: [Row], end: Int, layers: [Layer], awaiting_base: Soil?) -> Bool {
  0 <= end <= rows.size
    and times(rows[..end], "base") == layers.size
    and times(rows[..end], "layer") == layers.size + Int(awaiting_base is not none)
    and (every at in 0..end {
      if begins(rows[at], "base") {
        layers.get(times(rows[..at], "base")) is some(layer)
          and identical(outline_on(rows[at]), some(layer.base))
      }
    })
    and every at in 0..end {
      if begins(rows[at], "layer") {
        n = times(rows[..at], "layer")
        soil = if layers.get(n) is some(layer) { some(layer.soil) } else { awaiting_base }
        n < times(rows[..end], "layer") and identical(soil_on(rows[at]), soil)
      }
    }
}

// Whether the later of two rows is a base that rises above the earlier one's.
spec fn bases_cross(earlier: Row, later: Row) -> Bool {
  begins(earlier, "base")
    and begins(later, "base")
    and outline_on(earlier) is some(upper)
    and outline_on(later) is some(lower)
    and not stays_below(lower, upper)
}

spec fn has_crossing(rows: [Row]) -> Bool {
  any later in 0..rows.size {
    any earlier in 0..later { bases_cross(rows[earlier], rows[later]) }
  }
}

spec fn has_cracked_ground(rows: [Row]) -> Bool {
  any row in rows {
    begins(row, "ground") and outline_on(row) is some(line) and has_crack(line.vertices)
  }
}

spec fn is_blank_or_known(row: Row) -> Bool {
  row.size == 0
    or row[0] is "ground" | "layer" | "base" | "water" | "load" | "left-end" | "right-end"
      | "min-depth" | "min-area" | "slices" | "grid" | "iterations"
}

// In the first `end` rows, one has the keyword and gives this value, or none does if there's none.
spec fn gives_once<T: Exact>(
  rows: [Row],
  end: Int,
  keyword: Str,
  value_on: fn(Row) -> T?,
  value: T?,
) -> Bool {
  0 <= end <= rows.size
    and times(rows[..end], keyword) == Int(value is not none)
    and every at in 0..end {
      if begins(rows[at], keyword) { identical(value_on(rows[at]), value) }
    }
}

spec fn skips_nothing(rows: [Row], ground: Outline?, water: Outline?, loads: [Load]) -> Bool {
  (every row in rows { is_blank_or_known(row) })
    and gives_once(rows, rows.size, "ground", outline_on, ground)
    and gives_once(rows, rows.size, "water", outline_on, water)
    and times(rows, "load") == loads.size
}

spec fn gives_section(rows: [Row], section: Section) -> Bool {
  gives_layers(rows, rows.size, section.strata.layers, none)
    and skips_nothing(rows, section.ground.outline, section.water, section.loads)
    and gives_once(rows, rows.size, "min-area", area_on, section.settings.min_area)
}

spec fn fits_in_a_case(row: Row) -> Bool {
  row.size == 0 or row[0] is "water" | "load" | "min-area" | "undrained" | "quake" | "ponded"
}

fn heading_on(row: Row) -> (Text, Required)? {
  words.case_heading(try row.slice(1, row.size)) catch _ { return none }
}

// Of the rows after a case's heading, the case has what the first `end` give, and nothing more.
spec fn gives_changes(rows: [Row], end: Int, case: Case) -> Bool {
  0 <= end <= rows.size
    and (every at in 0..end { fits_in_a_case(rows[at]) })
    and gives_once(rows, end, "water", outline_on, case.water)
    and times(rows[..end], "load") == case.loads.size
    and gives_once(rows, end, "min-area", area_on, case.min_area)
    and times(rows[..end], "undrained") == Int(case.is_undrained)
    and times(rows[..end], "quake") == Int(case.quake is not none)
    and times(rows[..end], "ponded") == Int(case.is_ponded)
}

// In the first `end` rows, the nth `case` row and those up to the next give the nth case.
spec fn gives_cases(rows: [Row], end: Int, cases: [Case]) -> Bool {
  0 <= end <= rows.size and times(rows[..end], "case") == cases.size and every at in 0..end {
    if begins(rows[at], "case") {
      cases.get(times(rows[..at], "case")) is some(case) and gives_case(rows, at, case)
    }
  }
}

spec fn gives_case(rows: [Row], at: Int, case: Case) -> Bool {
  if at < 0 or at >= rows.size { return false }
  own = rows[at + 1..case_at(rows, at + 1)]
  heading_on(rows[at]) == (case.name, case.required) and gives_changes(own, own.size, case)
}

// The position of the first `case` row at or after `from`, or else the end.
spec fn case_at(rows: [Row], from: Int) -> Int {
  decreases rows.size - from
  claim if 0 <= from <= rows.size {
    from <= result <= rows.size
      and (result == rows.size or begins(rows[result], "case"))
      and every at in from..result { not begins(rows[at], "case") }
  }

  if from < 0 or from >= rows.size or begins(rows[from], "case") {
    from
  } else {
    case_at(rows, from + 1)
  }
}

spec fn has_only_cases(rows: [Row], from: Int, end: Int) -> Bool {
  0 <= from
    and end <= rows.size
    and every at in from..end { begins(rows[at], "case") or fits_in_a_case(rows[at]) }
}
