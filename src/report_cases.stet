// Writes the summary of a file's design cases, and the report on each.
part of report

// Rounds down to two decimals. Multiplying by 100 can round either way, so the result is compared
// with the factor, just as a required factor is. The digits then never contradict the verdict.
fn short_factor_text(factor: Factor) -> Text {
  nearest = (factor * 100.0).round()
  fixed((if nearest / 100.0 <= factor { nearest } else { nearest - 1.0 }) / 100.0, 2)
}

fn verdict_line(verdict: Verdict) -> Text {
  claim if verdict.tally.weakest is some(slip) {
    start =
      "{verdict.case.name}: {short_factor_text(slip.factor)}, required {verdict.case.required}, "
    result.starts_with(start.bytes + if holds(verdict) { "passes".bytes } else { "FAILS".bytes })
  }

  case = verdict.case
  slip = verdict.tally.weakest else return "{case.name}: no circle solved\n"
  outcome = if verdict.passes() { "passes" } else { "FAILS" }
  count = warnings(verdict.section, verdict.tally, slip).size
  warned = if count == 0 { "" } else { ", {count.with_noun("warning", "warnings")}" }
  "{case.name}: {short_factor_text(slip.factor)}, required {case.required}, {outcome}{warned}\n"
}

pub fn case_summary(verdicts: [Verdict]) -> Text {
  require not verdicts.is_empty()
  claim result
    == verdicts.flat_map(verdict => verdict_line(verdict).bytes)
      + "Governing case: {verdicts[governing(verdicts)].case.name}\n".bytes

  var text = ""
  for verdict in verdicts { text.add(verdict_line(verdict)) }
  text + "Governing case: {verdicts[governing(verdicts)].case.name}\n"
}

fn case_report(verdict: Verdict) -> Text {
  body = write(verdict.section, verdict.tally) else counts(verdict.tally)
  "\nCase {verdict.case.name}\n{body}"
}

pub fn case_reports(verdicts: [Verdict]) -> Text {
  // Each is written from its own verdict alone.
  claim result == verdicts.flat_map(verdict => case_report(verdict).bytes)

  var text = ""
  for verdict in verdicts { text.add(case_report(verdict)) }
  text
}
