// Searches each design case, and judges it against its required factor.
import ./design { Case, Design, Required }
import ./search { search }
import ./section { Section }
import ./tally { Tally, analysed }

// A case, the section as it is in that case, and what the search of it found.
pub data Verdict { case: Case, section: Section, tally: Tally }

pub fn judge(common: Section, case: Case) -> Verdict {
  claim identical(result.case, case) and identical(result.section, case.applied_to(common))
  claim identical(result.tally, search(result.section))
  claim identical(result.tally.history, analysed())
  claim before search(given) { identical(given, case.applied_to(common)) }

  // The weakest circle has at least the case's min-area, or the shared one if the case has none.
  claim if result.tally.weakest is some(slip)
      and (case.min_area else common.settings.min_area) is some(least) {
    slip.arc.area_below(common.ground.outline) >= least
  }

  section = case.applied_to(common)
  Verdict { case, section, tally: search(section) }
}

pub fn judge_all(design: Design) -> List<Verdict> {
  // A verdict depends on the shared section and its own case, and not on any other.
  claim result.size == design.cases.size
  claim every at, case in design.cases { identical(result[at], judge(design.section, case)) }

  design.cases.map(case => judge(design.section, case))
}

fn as_float(required: Required) -> F64 { F64(required.units) / 100.0 }

pub fn Verdict.is_unsolved(self) -> Bool { @tally.weakest is none }

// Some circle was solved, and none that was solved is below the required factor.
pub spec fn holds(verdict: Verdict) -> Bool {
  (any outcome in verdict.tally.history { outcome is :solved(_) })
    and every outcome in verdict.tally.history {
      if outcome is :solved(slip) { slip.factor >= F64(verdict.case.required.units) / 100.0 }
    }
}

pub fn Verdict.passes(self) -> Bool {
  claim result == holds(self)

  @tally.weakest is some(slip) and slip.factor >= as_float(@case.required)
}

// The factor over the required one. A case with no factor comes below all that have one.
fn Verdict.margin(self) -> F64 {
  slip = @tally.weakest else return -1.0
  slip.factor / as_float(@case.required)
}

// Returns the position of the case that governs.
pub fn governing(verdicts: [Verdict]) -> Int {
  require not verdicts.is_empty()
  claim 0 <= result < verdicts.size

  // The first case with no solved circle governs.
  claim every at, verdict in verdicts {
    if verdict.tally.weakest is none { result <= at and verdicts[result].tally.weakest is none }
  }

  // Otherwise it's the first with the lowest factor over its required one.
  claim if verdicts[result].tally.weakest is some(worst) {
    lowest = worst.factor / as_float(verdicts[result].case.required)
    every at, verdict in verdicts {
      verdict.tally.weakest is some(slip)
        and lowest <= slip.factor / as_float(verdict.case.required)
        and if at < result { lowest < slip.factor / as_float(verdict.case.required) }
    }
  }

  verdicts.find_min_by(verdict => verdict.margin()) else panic("there's a verdict")
}
