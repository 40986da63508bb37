// Reads the values that are written the same way among the shared lines and in a case.
part of parser

fn only(values: [Str]) -> Str {
  [value] = values else fail Mistake { message: "expected one number" }
  value
}

fn read_min_area(values: [Str]) -> F64 { words.number("min-area", only(values), 0.01, 1e6) }

// A part of the section that has to be compared with the ground, which may come later in the file.
type Extent = must_span_ground(Span) | must_be_on_ground(Span)

// The shared lines are one block, and each case's are another. This is what's kept to check them.
type Block {
  keywords_seen: Set<Text> = Set(),
  extents: List<(Int, Extent)> = [],  // each with its line
}

fn Block.note_once(edit self, keyword: Str) {
  if @keywords_seen.has(keyword) { fail Mistake { message: "{keyword} is given twice" } }
  @keywords_seen.add(keyword)
}

fn span_of(line: Outline) -> Span {
  Span { low: metres(line.left()), high: metres(line.right()) }
}

fn Block.read_wide_outline(edit self, line: Int, values: [Str]) -> Outline {
  found = words.outline(values)
  @extents.push((line, :must_span_ground(span_of(found))))
  found
}

fn Block.read_span(edit self, line: Int, values: [Str]) -> Span {
  ["from", low, "to", high] = values else fail Mistake { message: "expected 'from X to X'" }
  span = words.span(low, high)
  @extents.push((line, :must_be_on_ground(span)))
  span
}

fn Block.read_load(edit self, line: Int, values: [Str]) -> Load {
  if values.size != 5 {
    fail Mistake { message: "expected 'load PRESSURE from X to X'" }
  }

  pressure = words.number("a load", values[0], 0.0, 1e6)
  span = @read_span(line, values[1..])
  if span.low == span.high { fail Mistake { message: "a load has to have some width" } }
  Load { pressure, span }
}

fn Extent.mismatch(self, ground: Span) -> Str? {
  match self {
    :must_span_ground(span) if span.low > ground.low or span.high < ground.high => "has to span"
    :must_be_on_ground(span) if span.low < ground.low or span.high > ground.high => "has to be on"
    else => none
  }
}

fn Block.check_extents(self, ground: Ground) {
  whole = span_of(ground.outline)
  for (line, extent) in @extents {
    if extent.mismatch(whole) is some(rule) {
      fail Refusal { line, message: "this {rule} the ground, from x = {whole.low} to {whole.high}" }
    }
  }
}
