# Notes

## Open questions about the spec
None.

## Rules that must always hold
1. The circle I'm shown has the lowest factor of all the circles that were solved.
2. The solved, invalid and unconverged counts add up to the number of circles tried.
3. A section whose soil boundaries cross is refused, and one whose boundaries only touch isn't.
4. The factor is Bishop's for the slices in the table, and those slices are the soil above the circle.
5. If the weakest circle lies at the search's edge, I'm warned.
6. A line of my file that can't be understood is refused, and never skipped or guessed at.
7. A case passes only if no circle solved for it is below its required factor, and a run with cases
   exits with 0 only if all pass.
8. A case's report is the same whatever other cases the file has, in any order.
9. Without an earthquake, a slope wholly under level standing water has, within 0.5%, the factor of
   a dry one whose unit weights are its saturated ones less 9.81, however deep the water.
10. The circle I'm shown never has less soil above it than the `min-area` that applies.
11. Ground with a crack of no width is refused, and no other file is refused as having one.
12. On cuts with a weak seam, with `min-area` over rock or in layers, or with a raised `min-depth`,
    the default factor is at most 1% above the one with `grid 200`.

## Other rules
- Coordinates are rounded to the millimetre, and lie within 1,000,000 m of 0.
- Lines end in LF or CR LF. Any other line break inside a line is refused, even in a comment.
- Unit weights run from 0.01 to 1000, friction from 0 to 89, cohesion and loads from 0 to 1,000,000,
  and `min-depth` from 0.01 to 1000. A saturated weight can't be less than the plain one. An
  undrained strength is limited like cohesion.
- The ground's outline isn't a soil boundary, so a base may come out through it.
- Bases that cross are refused even where they cross above the ground, or beyond its ends, or only
  after rounding.
- A vertical step that goes through another base crosses it, even if it comes straight back. A base
  that ends against a step only touches it.
- Only the ground is refused for a crack, and it is even at either of its ends.
- A wall of no thickness counts for nothing. Circles go through `30,-9 30,4 30,-9` in the last base,
  though not through a wall 1 mm thick, and standing water doesn't press on one in the ground.
- Loads may overlap, and then add up. A load, and a range for an end, has to lie on the ground.
- A slice ends at each point of the ground and each end of a load, and where a base or the water
  table meets the circle. It also ends at each part of those that's steeper than 1 in 4.
- Pore pressure is 9.81 kPa for each metre straight down from the water table. It can cancel a
  slice's friction, but never makes it negative. There's no suction or tension crack.
- Without `ponded`, water above the ground seeps out and drains away, so the pressure is measured
  from the ground there, and the report warns of it. Artesian pressure isn't counted.
- With `ponded`, water stands wherever the water table is above the ground, even if that slopes. It
  presses at right angles on the mass's surface by 9.81 kPa for each metre of depth. If the water
  table steps at a vertical face, the level on the open side presses on it.
- `quake K` pushes each slice by K times its soil's weight, at that soil's centre of gravity, all
  the way that adds to the turning from soil, loads and standing water together. It does so even
  where the other way would give a lower factor. A mass with no turning of its own, as under level
  ground, is pushed both ways, and the lower factor is kept.
- With `undrained`, a layer that has an undrained strength has it as its cohesion, and no friction.
- A circle is invalid if it leaves the ground between its ends, cuts the last base, is thinner than
  `min-depth` or narrower than 1 cm, or is balanced to within 0.1% so that nothing drives it. One
  whose radius is over 1,000,000 km is counted as too thin.
- A circle is also invalid if its area is less than `min-area`, but not if it's equal. It counts as
  too small unless it leaves the ground, cuts the last base or is too thin, even if nothing drives it.
- A circle's area is that of the soil between the arc itself and the ground, so `slices` doesn't
  change it. It's printed to the nearest 0.01 m², and compared with `min-area` unrounded.
- An earthquake's push counts as driving a circle. Under standing water, the 0.1% is of the soil's
  buoyant weight, so the water's depth doesn't change it.
- A circle whose m-alpha is below 0.2 is kept, with a warning.
- A mass that no positive factor can balance is solved, with the factor 0.
- A `v` is drawn only just above loaded ground. Each load in view has at least one, even if that
  hides a mark of the slip or its centre.
- The printed factor is rounded down. Of two circles with the same factor, the first tried is kept.
- The search's edges are the ends of the ground, the limits of `left-end` and `right-end`, the last
  base, `min-depth`, `min-area`, the 1 cm limit on width, and the flattest and deepest arcs. Within
  1 cm counts as at the edge. An end is measured by its x, so all of a vertical step at a limit is at
  the edge. The last base counts whether it's below the circle or beside it, as a wall of rock is. A
  radius of half the largest counts as the flattest arc. For `min-area`, the margin is a strip 1 cm
  thick and as long as the straight line between the circle's ends.
- A range that leaves out part of the ground is only warned of if the circle is at its limit. A
  separate slip that `min-depth` or `min-area` leaves out gets no warning.
- There's also a warning if any circle was unconverged. Warnings are part of the report.
- A circle that the search comes back to is tried, and counted, again.
- If no circle is solved, the counts are still printed.
- A case is the shared section with its own lines applied, and is searched by itself. It passes if
  its factor is at least the required one, whatever its warnings.
- The first case with no solved circle governs. Otherwise the lowest unrounded factor over its
  required one does, and the first on a tie.
- A required factor may end in zeros past its two decimals, as `required 1.300` does.
- Names of cases that differ only in capitals are different. One with a control character is refused.
- A run that exits with 4 or 5 also says why on standard error.
- A file that's refused exits with 1, even if it has no cases and `--summary` was given.
