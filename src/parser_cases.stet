// Reads the design cases, which follow the part of the file that they share.
part of parser

// Returns the position of the first `case` row at or after `from`, or else the end.
fn next_case(rows: [Row], from: Size) -> Size {
  require from <= rows.size
  claim result == case_at(rows, from)

  later = rows[from..]
  from + (later.find_where(row => row.first() == "case") else later.size)
}

// The case that a heading and the lines after it have given so far.
type CaseDraft { case: Case, block: Block = Block {} }

// So a second line of any of these kinds is refused, and doesn't replace the first.
spec fn CaseDraft.knows_what_it_has(self) -> Bool {
  seen = @block.keywords_seen
  (@case.water is none or seen.has("water"))
    and (@case.min_area is none or seen.has("min-area"))
    and (not @case.is_undrained or seen.has("undrained"))
    and (@case.quake is none or seen.has("quake"))
    and (not @case.is_ponded or seen.has("ponded"))
}

fn CaseDraft.read_line(edit self, common: Draft, line: Int, keyword: Str, values: [Str]) {
  if keyword != "load" { @block.note_once(keyword) }
  match keyword {
    "water" => @case.water = @block.read_wide_outline(line, values)
    "load" => @case.loads.push(@block.read_load(line, values))
    "min-area" => @case.min_area = read_min_area(values)
    "undrained" => {
      check_no_values(keyword, values)
      if common.strata.layers.all(layer => layer.soil.undrained_strength is none) {
        fail Mistake { message: "no layer has an undrained strength" }
      }

      @case.is_undrained = true
    }
    "quake" => @case.quake = words.number(keyword, only(values), 0.0, 1.0)
    "ponded" => {
      check_no_values(keyword, values)
      @case.is_ponded = true
    }
    else => fail Mistake {
      message: "a case can only hold water, load, min-area, undrained, quake and ponded,"
        + " not '{keyword}'",
    }
  }
}

fn check_no_values(keyword: Str, values: [Str]) {
  if not values.is_empty() { fail Mistake { message: "expected nothing after {keyword}" } }
}

// Reads the rows after a case's heading, the first of which is on the given line.
fn read_changes(common: Draft, name: Str, required: Required, rows: [Row], line: Int) -> Case {
  claim if succeeds { result.name == name and result.required == required }
  claim if succeeds { gives_changes(rows, rows.size, result) }

  var draft = CaseDraft { case: Case { name, required } }
  for index, row in rows {
    invariant draft.case.name == name and draft.case.required == required
    invariant draft.knows_what_it_has()
    invariant gives_changes(rows, index, draft.case)

    keyword = row.first() else continue
    draft.read_line(common, line + index, keyword, row[1..]) catch mistake {
      fail refusal_at(line + index, mistake)
    }
  }

  has_water = draft.case.water is not none or common.water is not none
  if not has_water and rows.find_where(row => row.first() == "ponded") is some(index) {
    fail Refusal { line: line + index, message: "ponded needs a water table" }
  }

  // A file with no ground is refused later, unless a line of some case is to blame.
  if common.ground is some(ground) { draft.block.check_extents(ground) }
  draft.case
}

// Reads the case whose heading is the row at `start`.
fn read_case(common: Draft, rows: [Row], start: Size) -> Case {
  require start < rows.size
  claim if succeeds { gives_case(rows, start, result) }

  (name, required) = words.case_heading(rows[start][1..]) catch mistake {
    fail refusal_at(start + 1, mistake)
  }

  read_changes(common, name, required, rows[start + 1..next_case(rows, start + 1)], start + 2)
}

fn read_cases(common: Draft, rows: [Row]) -> List<Case> {
  claim if succeeds { gives_cases(rows, rows.size, result) }
  claim if succeeds { has_only_cases(rows, case_at(rows, 0), rows.size) }

  var cases = List<Case>(), names = Set<Text>()
  for index, row in rows {
    invariant gives_cases(rows, index, cases)
    invariant has_only_cases(rows, case_at(rows, 0), case_at(rows, index))

    if row.first() != "case" { continue }
    if row.get(1) is some(name) and names.has(name) {
      fail Refusal { line: index + 1, message: "case {name} is given twice" }
    }

    case = read_case(common, rows, index)
    names.add(case.name)
    cases.push(case)
  }

  cases
}
