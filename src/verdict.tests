import ./samples { coarse_slope, line, section_of }
import ./section { Load, Span }

test "a case's water replaces the shared table, and its loads add to the shared ones" {
  verdict = judge(section_of(coarse_slope + "water 0,-1 60,-1\nload 5 from 0 to 9"), Case {
    name: "wet",
    required: 1.3,
    water: line([(0.0, 6.0), (60.0, -2.0)]),
    loads: [Load { pressure: 20.0, span: Span { low: 12.0, high: 18.0 } }],
  })

  alone = section_of(coarse_slope + "water 0,6 60,-2\nload 5 from 0 to 9\nload 20 from 12 to 18")
  expect verdict.tally.weakest == search(alone).weakest
}

// The factor of the plain slope is 1.619, and a min-depth of 1000 leaves it no circle.
fn verdict_on(required: Required, settings: Str = "") -> Verdict {
  judge(section_of(coarse_slope + settings), Case { name: "a", required })
}

test "a case passes if it has a factor, and that's at least the required one" {
  expect verdict_on(1.61).passes() and not verdict_on(1.62).passes()
  expect not verdict_on(0.1, "min-depth 1000").passes()
}

test "the first unsolved case governs, or else the first with the least to spare" {
  (easy, hard) = (verdict_on(1.0), verdict_on(1.5))
  weak_but_easy = verdict_on(0.5, "load 100 from 12 to 20")
  unsolved = verdict_on(1.0, "min-depth 1000")
  expect governing([easy, weak_but_easy, hard, hard]) == 2
  expect governing([hard, unsolved, easy, unsolved]) == 1
}
