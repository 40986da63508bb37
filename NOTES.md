# Notes

## Open questions about the spec
- **Is the ground's outline a "soil boundary"?** Taken as no. A cut is dug through the layers, so a
  layer's base may come out through the face. Two bases may touch, but never cross.
- **What does a water table above the ground mean?** Taken as water that seeps out and drains away,
  so the pressure is measured from the ground there. A pond's weight would help to hold the slope
  up, and that help isn't counted. The report says when this applies.
- **What about circles that Bishop's method handles badly?** Some programs discard a circle whose
  m-alpha is below 0.2. That could hide the weakest one, so here it's kept, with a warning.

## Rules that must always hold
1. The circle I'm shown has the lowest factor of all the circles that were solved.
2. The solved, invalid and unconverged counts add up to the number of circles tried.
3. A section whose soil boundaries cross is refused, and one whose boundaries only touch isn't.
4. The factor is Bishop's for the slices in the table, and those slices are the soil above the circle.
5. If the weakest circle lies at the search's edge, I'm warned.
6. A line of my file that can't be understood is refused, and never skipped or guessed at.
