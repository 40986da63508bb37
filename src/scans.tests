import ./samples { section_of }

test "the scan tries each pair of stations at each bend" {
  section = section_of("""
    ground 0,5 10,0
    layer sand weight 20 cohesion 1 friction 30
    base 0,-50 10,-50
    left-end from 0 to 0
    right-end from 6 to 9
    grid 3
    """)
  var tally = Tally.new()
  _ = scan_grid(edit tally, section, Reaches(section))

  // There are four pairs, each with eight even bends and the one that's just deep enough.
  expect tally.tried == 4 * 9
}
