# Reviews

## 2027-01-07, after `min-area`

**Tried.** 8,000 generated sections (benches, ditches, seams, pockets, water, ponds, earthquakes and
loads, most with `min-area`), each against a separate fine-sliced model with its own search. The
areas agreed, and no factor over 0.3 was more than about 1% above the model's for the printed circle.
Both bugs are circles that the search misses. Nothing was wrong with odd numbers and lines, a section
given twice, far coordinates, ranges of one point, or a `min-area` larger than any circle. 10,000
ground points took 36 s, 100 layers 15 s, and 100 loads 49 s.

### Bug 1. A slip in a weak seam is missed, and a cut at 0.59 passes 1.5 with no warning
A 10 m cut at 1 in 2, with a level seam 1 m thick that comes out halfway down the face:

    ground 0,10 20,10 40,0 60,0
    layer clay weight 19 cohesion 30 friction 25
    base 0,5 60,5
    layer seam weight 18 cohesion 0 friction 12
    base 0,4 60,4
    layer till weight 20 cohesion 50 friction 30
    base 0,-10 60,-10
    case long-term required 1.5

- **Right:** 0.593, so the case fails and the exit code is 5. The circle from (30, 5) to
  (31.818, 4.091), of radius 1.38 m, lies in the seam, is as deep as `min-depth` asks, and has
  0.63 m². A soil with 12° of friction and no cohesion can't stand on a 27° face. The separate model
  gives 0.593, and so does the program with `left-end from 29 to 31` or `grid 60` before the case.
  README.md says that circles are tried around outcrops, and the file has no `min-area`.
- **Got:** `long-term: 1.76, required 1.50, passes`, no warning, and exit code 0. It's 1.766 without
  the `case` line too, and with `min-area 0.5`.
- It isn't rare. Of 2,160 cuts like this, with other heights, slopes and seams, 257 were over 10%
  above what the program found with `left-end` set around the top of the seam.
- It isn't only for tiny slips. This one gives 1.319 with no warning, and misses a slip of 13 m² at
  1.233, which `left-end from 47 to 49` finds:

      ground 0,15 50,15 65,0 115,0
      layer top weight 19 cohesion 20 friction 27
      base 0,6 115,17.5
      layer seam weight 18 cohesion 2 friction 10
      base 0,5 115,16.5
      layer low weight 19 cohesion 20 friction 30
      base 0,-25 115,-25

### Bug 2. With `min-area`, the factor can be 12% too high, and fall when the limit is raised

    ground 0,9 30,9 39,0 69,0
    layer sand weight 19 cohesion 6 friction 31
    base 0,7.5 69,7.5
    layer seam weight 18 cohesion 1 friction 15
    base 0,7 69,7
    layer clay weight 19 cohesion 100 friction 0
    base 0,-25 69,-25
    min-area 10

- **Right:** about 2.62, for the circle of 10.00 m² from (23.873, 9) to (31.905, 7.095). The ticket
  asks for the weakest of the circles that are large enough. The separate model gives 2.62, and the
  program gives 2.618 with `left-end from 23 to 25`.
- **Got:** 2.920. Yet `min-area 10.5` gives 2.734 and `min-area 11` gives 2.886, and both of those
  circles are large enough for `min-area 10`. The only warning is that a *smaller* slip may be weaker.
- It also happens at factors that decide a design. This gives 1.830, and 1.716 with `grid 60`:

      ground 0,14 60,14 81,0 231,0
      layer top weight 18 cohesion 2 friction 30
      base 0,12.7 231,12.7
      layer mid weight 18 cohesion 5 friction 14
      base 0,10.7 231,10.7
      layer rock weight 22 cohesion 50 friction 35
      base 0,-15 231,-15
      min-area 20

### For the owner to decide
These follow the rules as they're written, but could hurt a user. "The plain slope" is the three
lines under "The section file" in README.md, whose factor is 1.619.
- **Should a case pass when circles didn't converge?** The plain slope with `iterations 3` and
  `case a required 1.7` prints `1.71, required 1.70, passes, 1 warning` and exits with 0. A script
  that reads only the exit code accepts a slope that fails.
- **Should a weaker slip that a limit leaves out be warned of?** The default `min-depth` does this
  without being asked. Take the plain slope's ground, with 0.4 m of loose soil (cohesion 0, friction
  20) over a strong one (weight 22, cohesion 50, friction 40). It reports 4.016 with no warning,
  though the whole cover slides at tan 20° / tan 26.6° = 0.73. A range does the same: the ticket's
  cut with `right-end from 30 to 50` reports 1.515 with no warning, and leaves out the ditch's 1.039.
- **Should the circle be printed more exactly?** The weakest often just touches a strong layer, and
  rounding it to the millimetre can put it inside. A checker who enters the printed circle in another
  program may get a much higher factor. The separate model got up to four times the reported one.
