// Reads the design cases, which follow the part of the file that they share.
part of parser

// Returns the position of the first `case` row at or after `from`, or else the end.
fn next_case(rows: [Row], from: Size) -> Size {
  require from <= rows.size
  claim result == case_at(rows, from)

  later = rows[from..]
  from + (later.find_where(row => row.first() == "case") else later.size)
}

// The draft gathers the case's own water, loads and min-area, which are written just as the shared
// ones are.
type CaseDraft {
  own: Draft = Draft {},
  is_undrained: Bool = false,
  quake: F64? = none,
  ponded_line: Int? = none,
}

spec fn CaseDraft.knows_what_it_has(self) -> Bool {
  (@own.water is none or @own.keywords_seen.has("water"))
    and (@own.settings.min_area is none or @own.keywords_seen.has("min-area"))
    and (not @is_undrained or @own.keywords_seen.has("undrained"))
    and (@quake is none or @own.keywords_seen.has("quake"))
    and (@ponded_line is none or @own.keywords_seen.has("ponded"))
}

fn CaseDraft.read_line(edit self, common: Draft, line: Int, keyword: Str, values: [Str]) {
  match keyword {
    "water" | "load" | "min-area" => @own.read_line(line, keyword, values)
    "undrained" => {
      @read_switch(keyword, values)
      if common.strata.layers.all(layer => layer.soil.undrained_strength is none) {
        fail Mistake { message: "no layer has an undrained strength" }
      }

      @is_undrained = true
    }
    "quake" => {
      @own.note_once(keyword)
      @quake = words.number(keyword, only(values), 0.0, 1.0)
    }
    "ponded" => {
      @read_switch(keyword, values)
      @ponded_line = line
    }
    else => fail Mistake {
      message: "a case can only hold water, load, min-area, undrained, quake and ponded,"
        + " not '{keyword}'",
    }
  }
}

fn CaseDraft.read_switch(edit self, keyword: Str, values: [Str]) {
  @own.note_once(keyword)
  if not values.is_empty() { fail Mistake { message: "expected nothing after {keyword}" } }
}

// Reads the rows after a case's heading, the first of which is on the given line.
fn read_changes(common: Draft, rows: [Row], line: Int) -> CaseDraft {
  claim Strata.add never failed
  claim Ground.new never failed
  claim if succeeds {
    (every row in rows { fits_in_a_case(row) })
      and gives_outline(rows, rows.size, "water", result.own.water)
      and times(rows, "load") == result.own.loads.size
      and gives_min_area(rows, rows.size, result.own.settings.min_area)
      and times(rows, "undrained") == Int(result.is_undrained)
      and times(rows, "quake") == Int(result.quake is not none)
      and times(rows, "ponded") == Int(result.ponded_line is not none)
  }

  var draft = CaseDraft {}
  for index, row in rows {
    invariant Strata.add never failed
    invariant Ground.new never failed
    invariant draft.knows_what_it_has()
    invariant every at in 0..index { fits_in_a_case(rows[at]) }
    invariant gives_outline(rows, index, "water", draft.own.water)
    invariant times(rows[..index], "load") == draft.own.loads.size
    invariant gives_min_area(rows, index, draft.own.settings.min_area)
    invariant times(rows[..index], "undrained") == Int(draft.is_undrained)
    invariant times(rows[..index], "quake") == Int(draft.quake is not none)
    invariant times(rows[..index], "ponded") == Int(draft.ponded_line is not none)

    keyword = row.first() else continue
    draft.read_line(common, line + index, keyword, row[1..]) catch mistake {
      fail Refusal { line: line + index, message: mistake.message }
    }
  }

  draft
}

// Reads the case whose heading is the row at `start`.
fn read_case(common: Draft, rows: [Row], start: Size) -> Case {
  require start < rows.size
  claim Strata.add never failed
  claim Ground.new never failed
  claim if succeeds { gives_case(rows, start, result) }

  (name, required) = words.case_heading(rows[start][1..]) catch mistake {
    fail Refusal { line: start + 1, message: mistake.message }
  }

  draft = read_changes(common, rows[start + 1..next_case(rows, start + 1)], start + 2)
  if draft.ponded_line is some(place) and draft.own.water is none and common.water is none {
    fail Refusal { line: place, message: "ponded needs a water table" }
  }

  // A file with no ground is refused later, unless a line of some case is to blame.
  if common.ground is some(ground) { draft.own.check_extents(ground) }
  Case {
    name,
    required,
    water: draft.own.water,
    loads: draft.own.loads,
    is_undrained: draft.is_undrained,
    quake: draft.quake,
    is_ponded: draft.ponded_line is not none,
    min_area: draft.own.settings.min_area,
  }
}

fn read_cases(common: Draft, rows: [Row]) -> List<Case> {
  claim Strata.add never failed
  claim Ground.new never failed
  claim if succeeds { gives_cases(rows, rows.size, result) }
  claim if succeeds { has_only_cases(rows, case_at(rows, 0), rows.size) }

  var cases = List<Case>(), names = Set<Text>()
  for index, row in rows {
    invariant Strata.add never failed
    invariant Ground.new never failed
    invariant gives_cases(rows, index, cases)
    invariant has_only_cases(rows, case_at(rows, 0), case_at(rows, index))

    if row.first() != "case" { continue }
    line = index + 1
    if common.awaiting_base is some(soil) {
      fail Refusal { line, message: "expected the base of layer {soil.name}" }
    }

    if row.get(1) is some(name) and names.has(name) {
      fail Refusal { line, message: "case {name} is given twice" }
    }

    case = read_case(common, rows, index)
    names.add(case.name)
    cases.push(case)
  }

  cases
}
