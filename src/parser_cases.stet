// Reads the design cases, which follow the part of the file that they share.
part of parser

// Returns the position of the first `case` row at or after `from`, or else the end.
fn next_case(rows: [Row], from: Size) -> Size {
  require from <= rows.size

  later = rows[from..]
  from + (later.find_where(row => row.first() == "case") else later.size)
}

// The draft gathers the case's own water and loads, which are written just as the shared ones are.
type CaseDraft {
  own: Draft = Draft {},
  is_undrained: Bool = false,
  quake: F64? = none,
  ponded_line: Int? = none,
}

fn CaseDraft.read_line(edit self, common: Draft, line: Int, keyword: Str, values: [Str]) {
  match keyword {
    "water" | "load" => @own.read_line(line, keyword, values)
    "undrained" => {
      @read_switch(keyword, values)
      if common.strata.layers.all(layer => layer.soil.undrained_strength is none) {
        fail Mistake { message: "no layer has an undrained strength" }
      }

      @is_undrained = true
    }
    "quake" => {
      @own.note_once(keyword)
      @quake = words.number(keyword, only(values), 0.0, 1.0)
    }
    "ponded" => {
      @read_switch(keyword, values)
      @ponded_line = line
    }
    else => fail Mistake {
      message: "a case can only hold water, load, undrained, quake and ponded, not '{keyword}'",
    }
  }
}

fn CaseDraft.read_switch(edit self, keyword: Str, values: [Str]) {
  @own.note_once(keyword)
  if not values.is_empty() { fail Mistake { message: "expected nothing after {keyword}" } }
}

// The rows run from a `case` row, which is on the given line, up to the next.
fn read_case(common: Draft, rows: [Row], line: Int) -> Case {
  (name, required) = words.case_heading(rows[0][1..]) catch mistake {
    fail Refusal { line, message: mistake.message }
  }

  var draft = CaseDraft {}
  for index in 1..rows.size {
    row = rows[index]
    keyword = row.first() else continue
    draft.read_line(common, line + index, keyword, row[1..]) catch mistake {
      fail Refusal { line: line + index, message: mistake.message }
    }
  }

  if draft.ponded_line is some(place) and draft.own.water is none and common.water is none {
    fail Refusal { line: place, message: "ponded needs a water table" }
  }

  // A file with no ground is refused later, unless a line of some case is to blame.
  if common.ground is some(ground) { draft.own.check_extents(ground) }
  Case {
    name,
    required,
    water: draft.own.water,
    loads: draft.own.loads,
    is_undrained: draft.is_undrained,
    quake: draft.quake,
    is_ponded: draft.ponded_line is not none,
  }
}

fn read_cases(common: Draft, rows: [Row]) -> List<Case> {
  var cases = List<Case>(), names = Set<Text>()
  for index, row in rows {
    if row.first() != "case" { continue }
    line = index + 1
    if common.awaiting_base is some(soil) {
      fail Refusal { line, message: "expected the base of layer {soil.name}" }
    }

    if row.get(1) is some(name) and names.has(name) {
      fail Refusal { line, message: "case {name} is given twice" }
    }

    case = read_case(common, rows[index..next_case(rows, index + 1)], line)
    names.add(case.name)
    cases.push(case)
  }

  cases
}
