import ./samples { section_of }

test "a range that ends at a vertical face takes in the whole face" {
  section =
    section_of("ground 0,5 10,5 10,0 20,0\nlayer a weight 1 cohesion 1 friction 1\nbase 0,-1 20,-1")
  expect Reach(section.ground, Span { low: 10.0, high: 10.0 }) == Reach { low: 10.0, high: 15.0 }
}
