# Notes

## Open questions about the spec
- **Is the ground's outline a "soil boundary"?** Taken as no. A cut is dug through the layers, so a
  layer's base may come out through the face. Two bases may touch, but never cross.
- **What does a water table above the ground mean?** Taken as water that seeps out and drains away,
  so the pressure is measured from the ground there. A pond's weight would help to hold the slope
  up, and that help isn't counted. Artesian pressure would weaken it, and that isn't counted either.
  The report says when this applies.
- **What about circles that Bishop's method handles badly?** Some programs discard a circle whose
  m-alpha is below 0.2. That could hide the weakest one, so here it's kept, with a warning.
- **Should a range that leaves out part of the ground be warned of?** Taken as no, unless the circle
  is at its limit. So a `left-end` that leaves out a cliff that fails at 0.42 can report 1.62 with
  no warning. The alternative is to search without the ranges too, and say if that's weaker.
- **Does a wall of no thickness in the last base stop a circle?** Taken as no, which gives the lower
  factor. Circles go through `30,-9 30,4 30,-9`, but not through a wall 1 mm thick.
- **Should bases that cross only after rounding be accepted?** Taken as no. A point that's meant to
  lie on a sloping base can round to just above it, and the file is then refused.

## Rules that must always hold
1. The circle I'm shown has the lowest factor of all the circles that were solved.
2. The solved, invalid and unconverged counts add up to the number of circles tried.
3. A section whose soil boundaries cross is refused, and one whose boundaries only touch isn't.
4. The factor is Bishop's for the slices in the table, and those slices are the soil above the circle.
5. If the weakest circle lies at the search's edge, I'm warned.
6. A line of my file that can't be understood is refused, and never skipped or guessed at.

## Other rules
- Coordinates are rounded to the millimetre, and lie within 1,000,000 m of 0.
- Lines end in LF or CR LF. Any other line break inside a line is refused, even in a comment.
- Unit weights run from 0.01 to 1000, friction from 0 to 89, cohesion and loads from 0 to 1,000,000,
  and `min-depth` from 0.01 to 1000. A saturated weight can't be less than the plain one.
- Bases that cross are refused even where they cross above the ground, or beyond its ends.
- A vertical step that goes through another base crosses it, even if it comes straight back. A base
  that ends against a step only touches it.
- Loads may overlap, and then add up. A load, and a range for an end, has to lie on the ground.
- A slice ends at each point of the ground and each end of a load, and where a base or the water
  table meets the circle. It also ends at each part of those that's steeper than 1 in 4.
- Pore pressure is 9.81 kPa for each metre straight down from the water table. It can cancel a
  slice's friction, but never makes it negative. There's no suction, tension crack or earthquake.
- A circle is invalid if it leaves the ground between its ends, cuts the last base, is thinner than
  `min-depth` or narrower than 1 cm, or is balanced to within 0.1% so that nothing drives it. One
  whose radius is over 1,000,000 km is counted as too thin.
- A mass that no positive factor can balance is solved, with the factor 0.
- The printed factor is rounded down. Of two circles with the same factor, the first tried is kept.
- The search's edges are the ends of the ground, the limits of `left-end` and `right-end`, the last
  base, `min-depth`, the 1 cm limit on width, and the flattest and deepest arcs. Within 1 cm counts
  as at the edge. An end is measured by its x, so all of a vertical step at a limit is at the edge.
  The last base counts whether it's below the circle or beside it, as a wall of rock is. A radius
  of half the largest counts as the flattest arc.
- There's also a warning if any circle was unconverged. Warnings are part of the report.
- A circle that refining comes back to is tried, and counted, again.
- If no circle is solved, the counts are still printed.
