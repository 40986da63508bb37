import ./samples { layered, section_of }

test "the scan tries each pair of stations at each bend" {
  tally = search(section_of("""
    ground 0,5 10,0
    layer sand weight 20 cohesion 1 friction 30
    base 0,-50 10,-50
    left-end from 0 to 0
    right-end from 6 to 9
    grid 3
    """))

  // There are four pairs, each with eight even bends and the one that's just deep enough.
  expect tally.tried == 4 * 9
}

test "level ground has no weakest circle" {
  tally = search(section_of("""
    ground 0,5 7,5 40,5
    layer sand weight 20 cohesion 1 friction 30
    base 0,3 40,3
    layer clay weight 17 cohesion 9 friction 20
    base 0,-9 40,-9
    grid 8
    """))
  expect tally.weakest is none and tally.invalid == tally.tried > 0
}
