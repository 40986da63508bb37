// Tries circles, counts how each one ends, and keeps the weakest.
import ./bishop { Factor }
import ./section { Section }
import ./trial { Invalid, Outcome, Slip, Trial, analyse, has_enough_soil }

pub type Tally {
  pub readonly tried: Int = 0,
  pub readonly solved: Int = 0,
  pub readonly invalid: Int = 0,
  pub readonly unconverged: Int = 0,
  pub readonly invalid_by_reason: Map<Invalid, Int> = Map(),
  pub readonly weakest: Slip? = none,
  pub readonly history: ProofOnly<List<Outcome>> = proof_only([]),
}
  // The counts add up, and each is the number of circles that ended that way.
  claim @solved + @invalid + @unconverged == @tried
  claim @tried == @history.size
  claim @solved == @history.count(outcome => outcome is :solved(_))
  claim @invalid == @history.count(outcome => outcome is :invalid(_))
  claim @unconverged == @history.count(outcome => outcome is :unconverged)
  claim @invalid == @invalid_by_reason.values().sum()
  claim every reason: Invalid {
    (@invalid_by_reason.get(reason) else 0)
      == @history.count(outcome => outcome is :invalid(found) and found == reason)
  }

  // No circle that was solved has a lower factor than the weakest, which is one of them.
  claim every outcome in @history {
    if outcome is :solved(slip) { @weakest is some(weakest) and weakest.factor <= slip.factor }
  }
  claim if @weakest is some(weakest) {
    any outcome in @history { outcome is :solved(slip) and identical(slip, weakest) }
  }

pub fn Tally.new() -> Tally { Tally {} }

// The outcome of each circle that the function at hand has analysed so far, in order. `analyse`
// can't fail, so each call has a result.
pub spec fn analysed() -> [Outcome] { analyse.calls.map(call => call.result else :unconverged) }

pub spec fn Tally.keeps_to_min_area(self, section: Section) -> Bool {
  if @weakest is some(slip) { has_enough_soil(section, slip.arc) }
}

// Returns the circle's factor if it was solved. package.stet lets only this module call `analyse`,
// so no circle goes uncounted.
pub fn Tally.try_circle(edit self, section: Section, trial: Trial) -> Factor? {
  claim identical(@history, old @history + [analyse(section, trial)])
  claim identical(@history, old @history + analysed())
  claim if (old self).keeps_to_min_area(section) { @keeps_to_min_area(section) }

  @record(analyse(section, trial))
}

fn Tally.record(edit self, take outcome: Outcome) -> Factor? {
  claim identical(@history, old @history + [old outcome])

  // Of two circles with the same factor, the first is kept.
  claim if old @weakest is some(first)
      and old outcome is :solved(slip)
      and slip.factor == first.factor {
    identical(@weakest, old @weakest)
  }

  @history = proof_only(@history + [outcome])
  @tried += 1
  match take outcome {
    :invalid(reason) => {
      @invalid += 1
      @invalid_by_reason.get_or_insert(reason, 0) += 1
    }
    :unconverged => @unconverged += 1
    :solved(slip) => {
      @solved += 1
      factor = slip.factor
      if @weakest is not some(weakest) or factor < weakest.factor { @weakest = slip }
      return factor
    }
  }

  none
}
