// Searches each design case, and judges it against its required factor.
import ./design { Case, Required }
import ./search { search }
import ./section { Section }
import ./tally { Tally }

// A case, the section as it is in that case, and what the search of it found.
pub data Verdict { case: Case, section: Section, tally: Tally }

pub fn judge(common: Section, case: Case) -> Verdict {
  section = case.applied_to(common)
  Verdict { case, section, tally: search(section) }
}

fn as_float(required: Required) -> F64 { F64(required.units) / 100.0 }

pub fn Verdict.is_unsolved(self) -> Bool { @tally.weakest is none }

pub fn Verdict.passes(self) -> Bool {
  @tally.weakest is some(slip) and slip.factor >= as_float(@case.required)
}

// The factor over the required one. A case with no factor comes below all that have one.
fn Verdict.margin(self) -> F64 {
  slip = @tally.weakest else return -1.0
  slip.factor / as_float(@case.required)
}

// Returns the position of the case that governs.
pub fn governing(verdicts: [Verdict]) -> Int {
  require not verdicts.is_empty()

  verdicts.find_min_by(verdict => verdict.margin()) else panic("there's a verdict")
}
