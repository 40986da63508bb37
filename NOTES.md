# Notes

## Rules that must always hold
1. The circle I'm shown has the lowest factor of all the circles that were solved.
2. The solved, invalid and unconverged counts add up to the number of circles tried.
3. A section whose bases cross is refused, and one whose bases only touch isn't. It's refused even if
   they cross above the ground or beyond its ends. A vertical step that goes through another base
   crosses it, even if it comes straight back, but a base that ends against a step only touches it.
4. The factor is Bishop's for the slices in the table, and those slices are the soil above the circle.
5. If the weakest circle lies at the search's edge, or within 1 cm of it, I'm warned. The edges are:
   - The ends of the ground, and the limits of `left-end` and `right-end`. An end is measured by its
     x, so all of a vertical step at a limit is at the edge.
   - The last base, whether it's below the circle or beside it, as a wall of rock is.
   - `min-depth`, and the 1 cm limit on width.
   - `min-area`, whose margin is a strip 1 cm thick along the straight line between the circle's ends.
   - The flattest and deepest arcs. A radius of half the largest counts as the flattest.
6. A line of my file that can't be understood is refused, and never skipped or guessed at.
7. A case passes only if no circle solved for it is below its required factor, and a run with cases
   exits with 0 only if all pass.
8. A case's report is the same whatever other cases the file has, in any order.
9. Without an earthquake, a slope wholly under level standing water has, within 0.5%, the factor of
   a dry one whose unit weights are its saturated ones less 9.81, however deep the water.
10. The circle I'm shown never has less soil above it than the `min-area` that applies.
11. Ground with a crack of no width is refused, even if that's at either of its ends. No other file
    is refused as having one, whatever the shape of its bases or its water table.
12. On cuts with a weak seam, with `min-area` over rock or in layers, or with a raised `min-depth`,
    the default factor is at most 1% above the one with `grid 200`.

## Other rules
### The file
- Lines end in LF or CR LF. Any other line break inside a line is refused, even in a comment.
- Coordinates lie within 1,000,000 m of 0. Unit weights run from 0.01 to 1000, friction from 0 to 89,
  `min-depth` from 0.01 to 1000, and cohesion, undrained strengths and loads from 0 to 1,000,000. A
  saturated weight can't be less than the plain one.
- Loads may overlap, and then add up. A load, and a range for an end, has to lie on the ground.
- A required factor may end in zeros past its two decimals, as `required 1.300` does.
- Names of cases that differ only in capitals are different. One with a control character is refused.

### The forces
- A wall of no thickness counts for nothing. Circles go through `30,-9 30,4 30,-9` in the last base,
  though not through a wall 1 mm thick, and standing water doesn't press on one in the ground.
- A slice ends at each point of the ground and each end of a load, and where a base or the water
  table meets the circle. It also ends at each part of those that's steeper than 1 in 4.
- Pore pressure is 9.81 kPa for each metre straight down from the water table, or from the ground
  where the water above it drains away. It can cancel a slice's friction, but never makes it
  negative. There's no suction or artesian pressure.
- Standing water follows the water table even if that slopes. It presses at right angles on the
  mass's surface, by 9.81 kPa for each metre of depth. If the water table steps at a vertical face,
  the level on the open side presses on it.
- The turning that an earthquake adds to is that of the soil, loads and standing water together, even
  where the other way would give a lower factor. A mass with no turning of its own, as under level
  ground, is pushed both ways, and the lower factor is kept.
- A mass that no positive factor can balance is solved, with the factor 0.

### The circles
- A circle is invalid if it does any of these:
  - It leaves the ground between its ends.
  - It cuts the last base.
  - It's too thin: shallower than `min-depth`, narrower than 1 cm, or over 1,000,000 km in radius.
  - It's too small: its area is less than `min-area`, and not equal to it. It's counted as that only
    if it's none of the above, and even if nothing drives it.
  - Nothing drives it, since it's balanced to within 0.1%. An earthquake's push counts as driving it.
    Under standing water the 0.1% is of the soil's buoyant weight, whatever the water's depth.
- A circle's area is that of the soil between the arc itself and the ground, so `slices` doesn't
  change it. It's printed to the nearest 0.01 m², and compared with `min-area` unrounded.
- A circle that the search comes back to is tried, and counted, again. Of two circles with the same
  factor, the first tried is kept.

### The output
- Apart from the edges, the report warns if any circle was unconverged, if its own circle has an
  m-alpha below 0.2 at the toe, or if the water table is above the ground without `ponded`. A warning
  never rules out a circle or fails a case.
- A `v` is drawn only just above loaded ground. Each load in view has at least one, even if that
  hides a mark of the slip or its centre.
- A run that exits with 4 or 5 also says why on standard error.
- A file that's refused exits with 1, even if it has no cases and `--summary` was given.
