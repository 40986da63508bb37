import ./samples { layer }

test "a layer may pinch out, but its base may not cross the one above" {
  var strata = Strata.new()
  strata.add(layer("fill", [(0.0, 5.0), (10.0, 5.0)]))
  strata.add(layer("lens", [(0.0, 5.0), (5.0, 3.0), (10.0, 5.0)]))
  expect strata.add(layer("clay", [(0.0, 4.0), (10.0, 4.0)])) fails Crossing {
    upper: "lens",
    x: 5000,
  }

  expect strata.layers.size == 2
}

test "layers that are listed from the bottom up are refused" {
  var strata = Strata.new()
  strata.add(layer("clay", [(0.0, 0.0), (10.0, 0.0)]))
  expect strata.add(layer("fill", [(0.0, 5.0), (10.0, 5.0)])) fails Crossing { upper: "clay", x: 0 }
}
