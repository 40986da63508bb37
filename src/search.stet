// Looks for the weakest circle. It scans the section in three ways, and then refines the worst
// circles that those found.
import ./candidates { Candidate, Shortlist }
import ./pair { Reaches }
import ./refining { refine }
import ./scans { scan_details, scan_grid, scan_layer }
import ./section { Section }
import ./tally { Tally, analysed }
import ./trial { analyse }

pub fn search(section: Section) -> Tally {
  // Every circle is analysed on this section, and each is counted by how it ended.
  claim before analyse(given, _) { identical(given, section) }
  claim identical(result.history, analysed())
  claim result.tried == analyse.calls.size
  claim result.solved == analysed().count(outcome => outcome is :solved(_))
  claim result.invalid == analysed().count(outcome => outcome is :invalid(_))
  claim result.unconverged == analysed().count(outcome => outcome is :unconverged)

  // No circle that was solved, on the grid or in refining, is weaker than the one that's returned,
  // which is one of them.
  claim every outcome in analysed() {
    if outcome is :solved(slip) {
      result.weakest is some(weakest) and weakest.factor <= slip.factor
    }
  }

  claim if result.weakest is some(weakest) {
    any outcome in analysed() { outcome is :solved(slip) and identical(slip, weakest) }
  }

  // That circle has at least the section's min-area.
  claim result.keeps_to_min_area(section)

  reaches = Reaches(section)
  var tally = Tally.new()
  grid = scan_grid(edit tally, section, reaches)
  details = scan_details(edit tally, section, reaches)
  var shortlist = Shortlist(grid, details)
  for layer in 0..section.strata.layers.size {
    invariant identical(tally.history, analysed())
    invariant tally.keeps_to_min_area(section)

    shortlist.add_layer(scan_layer(edit tally, section, reaches, layer))
  }

  var refined = List<Candidate>()
  for candidate in shortlist.in_order() {
    invariant identical(tally.history, analysed())
    invariant tally.keeps_to_min_area(section)

    refined.push(refine(edit tally, section, reaches, candidate, refined))
  }

  tally
}
