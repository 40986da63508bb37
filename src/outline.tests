import ./samples { line }

expect millimetres(1.2346) == 1235
expect millimetres(1_000_000.001) is none

test "an outline has to run from left to right" {
  expect Outline.new([]) fails :has_no_width
  expect Outline.new([Vertex { x: 0, y: 0 }, Vertex { x: 0, y: 5 }]) fails :has_no_width
  expect Outline.new([Vertex { x: 1, y: 0 }, Vertex { x: 0, y: 5 }]) fails :runs_backward
}

test "touching a sloping line is told from crossing it by a millimetre" {
  upper = line([(0.0, 0.1), (3.0, 0.4)])
  expect line([(0.0, 0.0), (2.0, 0.3), (3.0, 0.0)]).find_rise_above(upper) is none
  expect line([(0.0, 0.0), (2.0, 0.301), (3.0, 0.0)]).find_rise_above(upper) == 2000
}

test "a dip in the upper line is seen between the lower line's vertices" {
  upper = line([(0.0, 5.0), (4.0, 0.9), (9.0, 5.0)])
  expect line([(0.0, 1.0), (9.0, 1.0)]).find_rise_above(upper) == 4000
}

test "two lines may step down together, as at a fault" {
  upper = line([(0.0, 5.0), (4.0, 5.0), (4.0, 1.0), (9.0, 1.0)])
  expect line([(0.0, 4.0), (4.0, 4.0), (4.0, 0.0), (9.0, 0.0)]).find_rise_above(upper) is none
  expect line([(0.0, 4.0), (4.1, 4.0), (4.1, 0.0), (9.0, 0.0)]).find_rise_above(upper) == 4000
}

test "a step that goes through the other line crosses it, even if it comes straight back" {
  (upper, lower) = (line([(0.0, 5.0), (9.0, 5.0)]), line([(0.0, 0.0), (9.0, 0.0)]))
  (tip, crossing) = each((5.0, none), (5.001, some(4000)))
  spike = line([(0.0, 0.0), (4.0, 0.0), (4.0, tip), (4.0, 0.0), (9.0, 0.0)])
  expect spike.find_rise_above(upper) == crossing
  slot = line([(0.0, 5.0), (4.0, 5.0), (4.0, 5.0 - tip), (4.0, 5.0), (9.0, 5.0)])
  expect lower.find_rise_above(slot) == crossing
  expect line([(0.0, 0.0), (4.0, 0.0), (4.0, tip)]).find_rise_above(upper) == crossing
}

test "a line may end against the wall of a basin" {
  basin = line([(0.0, 9.0), (0.0, 0.0), (9.0, 0.0), (9.0, 9.0)])
  expect basin.find_rise_above(line([(0.0, 5.0), (9.0, 5.0)])) is none
}

test "the largest coordinates don't overflow" {
  falling = line([(-1e6, 1e6), (1e6, -1e6)])
  expect falling.find_rise_above(falling) is none
  expect line([(-1e6, -1e6), (1e6, 1e6)]).find_rise_above(falling) == 1_000_000_000
}

test "heights are interpolated, and a step has the height of its right side" {
  stepped = line([(0.0, 0.0), (4.0, 2.0), (4.0, 7.0), (8.0, 7.0), (8.0, 9.0)])
  expect [-1.0, 0.0, 1.0, 4.0, 6.0, 8.0].map(x => stepped.height_at(x))
    == [0.0, 0.0, 0.5, 7.0, 7.0, 9.0]
}

test "a segment's crossings are on the line, and not where a part of it would lead" {
  ridge = line([(0.0, 0.0), (4.0, 4.0), (8.0, 0.0), (12.0, 0.0)])
  expect ridge.crossings(Point { x: 0.0, y: 2.0 }, Point { x: 8.0, y: 2.0 }) == [2.0, 6.0]
  expect ridge.crossings(Point { x: 0.0, y: 5.0 }, Point { x: 8.0, y: 5.0 }) == []
  expect ridge.crossings(Point { x: 3.0, y: 2.0 }, Point { x: 5.0, y: 2.0 }) == []
}
