import ./samples { circle }

fn row_of(factors: [Int]) -> Row {
  factors.map(factor => some(Candidate { trial: circle(0.0, 1.0, 0.5), factor: F64(factor) }))
}

fn factors_in(shortlist: Shortlist) -> Text {
  shortlist.in_order().map(candidate => "{candidate.factor}").join(" ")
}

test "the bottom of each hollow is refined first, from the weakest up, and then the weakest others" {
  cells = row_of([5, 4, 9, 3, 2, 1, 8, 7, 10, 11, 12, 13, 14, 15, 16, 17, 18, 19])
  shortlist =
    each(Shortlist([cells], []), Shortlist(cells.map(cell => [cell]), []), Shortlist([], cells))
  expect factors_in(shortlist) == "1 4 7 2 3 5 8 9 10 11 12 13 14 15 16 17"
}

test "the layers come last, and share eight places among the bottoms of their hollows" {
  var shortlist = Shortlist([row_of([50])], row_of([40]))
  shortlist.add_layer([row_of([1, 2, 30, 5, 30, 9, 30, 13, 30, 17])])
  expect factors_in(shortlist) == "50 40 1 5 9 13 17"
  shortlist.add_layer([row_of([15, 30, 11, 30, 7, 30, 3, 4])])
  expect factors_in(shortlist) == "50 40 1 3 5 7 9 11 13 15"
}
