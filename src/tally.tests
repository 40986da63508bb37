import ./samples { circle, layered, section_of }

test "the weakest circle is kept wherever it comes, and every circle is counted" {
  section = section_of(layered)
  weak = circle(14.0, 43.0, 0.6)
  var trials: List<Trial> = [circle(0.0, 60.0, 0.4), circle(9.0, 9.0, 0.5), circle(5.0, 50.0, 0.4)]
  trials.insert(each(0..=3), weak)

  var tally = Tally.new()
  for trial in trials { _ = tally.try_circle(section, trial) }
  _ = tally.try_circle(section_of(layered + "iterations 1"), weak)
  expect tally.weakest?.trial == weak
  expect tally.invalid_by_reason == Map.of_pairs([(Invalid.too_thin, 1)])
  expect (tally.tried, tally.solved, tally.invalid, tally.unconverged) == (5, 3, 1, 1)
}
