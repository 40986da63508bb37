# Reviews

Bugs 1 to 4 are fixed, and a crack of no width is now refused. The owner has settled the other
questions as the program behaves.

## 2027-01-07, after `min-area`

**Tried.** 8,000 generated sections (benches, ditches, seams, pockets, water, ponds, earthquakes and
loads, most with `min-area`), each against a separate fine-sliced model with its own search. The
areas agreed, and no factor over 0.3 was more than about 1% above the model's for the printed circle.
Both bugs are circles that the search misses. Nothing was wrong with odd numbers and lines, a section
given twice, far coordinates, ranges of one point, or a `min-area` larger than any circle. 10,000
ground points took 36 s, 100 layers 15 s, and 100 loads 49 s.

### Bug 1. A slip in a weak seam is missed, and a cut at 0.59 passes 1.5 with no warning
A 10 m cut at 1 in 2, with a level seam 1 m thick that comes out halfway down the face:

    ground 0,10 20,10 40,0 60,0
    layer clay weight 19 cohesion 30 friction 25
    base 0,5 60,5
    layer seam weight 18 cohesion 0 friction 12
    base 0,4 60,4
    layer till weight 20 cohesion 50 friction 30
    base 0,-10 60,-10
    case long-term required 1.5

- **Right:** 0.593, so the case fails and the exit code is 5. The circle from (30, 5) to
  (31.818, 4.091), of radius 1.38 m, lies in the seam, is as deep as `min-depth` asks, and has
  0.63 m². A soil with 12° of friction and no cohesion can't stand on a 27° face. The separate model
  gives 0.593, and so does the program with `left-end from 29 to 31` or `grid 60` before the case.
  README.md says that circles are tried around outcrops, and the file has no `min-area`.
- **Got:** `long-term: 1.76, required 1.50, passes`, no warning, and exit code 0. It's 1.766 without
  the `case` line too, and with `min-area 0.5`.
- It isn't rare. Of 2,160 cuts like this, with other heights, slopes and seams, 257 were over 10%
  above what the program found with `left-end` set around the top of the seam.
- It isn't only for tiny slips. This one gives 1.319 with no warning, and misses a slip of 13 m² at
  1.233, which `left-end from 47 to 49` finds:

      ground 0,15 50,15 65,0 115,0
      layer top weight 19 cohesion 20 friction 27
      base 0,6 115,17.5
      layer seam weight 18 cohesion 2 friction 10
      base 0,5 115,16.5
      layer low weight 19 cohesion 20 friction 30
      base 0,-25 115,-25

### Bug 2. With `min-area`, the factor can be 12% too high, and fall when the limit is raised

    ground 0,9 30,9 39,0 69,0
    layer sand weight 19 cohesion 6 friction 31
    base 0,7.5 69,7.5
    layer seam weight 18 cohesion 1 friction 15
    base 0,7 69,7
    layer clay weight 19 cohesion 100 friction 0
    base 0,-25 69,-25
    min-area 10

- **Right:** about 2.62, for the circle of 10.00 m² from (23.873, 9) to (31.905, 7.095). The ticket
  asks for the weakest of the circles that are large enough. The separate model gives 2.62, and the
  program gives 2.618 with `left-end from 23 to 25`.
- **Got:** 2.920. Yet `min-area 10.5` gives 2.734 and `min-area 11` gives 2.886, and both of those
  circles are large enough for `min-area 10`. The only warning is that a *smaller* slip may be weaker.
- It also happens at factors that decide a design. This gives 1.830, and 1.716 with `grid 60`:

      ground 0,14 60,14 81,0 231,0
      layer top weight 18 cohesion 2 friction 30
      base 0,12.7 231,12.7
      layer mid weight 18 cohesion 5 friction 14
      base 0,10.7 231,10.7
      layer rock weight 22 cohesion 50 friction 35
      base 0,-15 231,-15
      min-area 20

### For the owner to decide
These follow the rules as they're written, but could hurt a user. "The plain slope" is the three
lines under "The section file" in README.md, whose factor is 1.619.
- **Should a case pass when circles didn't converge?** The plain slope with `iterations 3` and
  `case a required 1.7` prints `1.71, required 1.70, passes, 1 warning` and exits with 0. A script
  that reads only the exit code accepts a slope that fails.
- **Should a weaker slip that a limit leaves out be warned of?** The default `min-depth` does this
  without being asked. Take the plain slope's ground, with 0.4 m of loose soil (cohesion 0, friction
  20) over a strong one (weight 22, cohesion 50, friction 40). It reports 4.016 with no warning,
  though the whole cover slides at tan 20° / tan 26.6° = 0.73. A range does the same: the ticket's
  cut with `right-end from 30 to 50` reports 1.515 with no warning, and leaves out the ditch's 1.039.
- **Should the circle be printed more exactly?** The weakest often just touches a strong layer, and
  rounding it to the millimetre can put it inside. A checker who enters the printed circle in another
  program may get a much higher factor. The separate model got up to four times the reported one.

## 2027-01-07, second review

**Tried.** What the first review didn't: fills, stepped walls, two-sided cuts, hillsides, noisy
surveys, 2 km sections, heavy loads, drawdown, ranges, a raised `min-depth` and thin soil on rock.
6,300 generated sections were compared with a separate model that has its own search. Both bugs are
again circles that the search misses. Bugs 1 and 2 are still open.

Nothing was wrong with these:
- 1,500 sections without `min-area` and their mirror images. 300 of them were also run on the build
  from before the ticket, with the same output and exit code.
- 20,000 files at the limits of size, weight, strength and load. None panicked, or broke a range or
  `min-area`. One slice table didn't add up, for a 2 cm slip with 89° of friction and an m-alpha
  warning.
- A link, a folder, a pipe, empty input, a full disk, and a report piped back in.
- Surveys whose three bases and water table have as many points as the ground. 2,000 points took
  23 s, or 164 s with `grid 100`, and 5,000 took 74 s.

### Bug 3. With `min-area` and soil on rock, a cut at 1.15 passes 1.5, or no circle is solved
A 12 m cut at 1 in 1.5, with 1.5 m of soil on rock:

    ground 0,12 40,12 58,0 98,0
    layer soil weight 19 cohesion 3 friction 28
    base 0,10.5 40,10.5 58,-1.5 98,-1.5
    min-area 19
    case cut required 1.5

- **Right:** 1.155, so the case fails and the exit code is 5. The whole face slides, from
  (39.262, 12) to (58, 0). The program shows that circle with `min-area 18`, and prints its area as
  19.78 m², so 19 doesn't rule it out. `grid 60` finds it too, and the separate model gives 1.156.
- **Got:** `cut: 2.12, required 1.50, passes, 2 warnings`, and exit code 0. The warnings are that the
  circle touches the last base, and that a *smaller* slip may be weaker. The missed one is larger.
- It can also solve nothing, which by the ticket is how it says that no circle is large enough. This
  exits with 4, though the circle of 15.00 m² from (48.025, 10) to (58.804, 1.196) has **0.794**, by
  the separate model and with `left-end from 45 to 50`:

      ground 0,10 50,10 60,0 110,0
      layer soil weight 19 cohesion 3 friction 25
      base 0,8.5 48,8.5 60,0 110,0
      min-area 15

- Of 438 cuts like the first, where ranges around the face found a circle, 13 were over 5% too high
  or unsolved without them. Six of those wrongly reached 1.5. `grid 60` isn't always enough: one
  other cut gave 2.756, then 2.769 with `grid 60`, and 0.695 with `grid 200`.

### Bug 4. With a raised `min-depth`, a slip in the top layer is missed, and a cut at 1.47 passes 1.5
This needs no seam and no `min-area`:

    ground 0,10 100,10 120,0 220,0
    layer top weight 19 cohesion 1 friction 22
    base 0,6 220,6
    layer low weight 19 cohesion 20 friction 22
    base 0,-12 220,-12
    min-depth 3
    case cut required 1.5

- **Right:** 1.474, so the case fails and the exit code is 5. The circle runs from (96.2, 10) to
  (107.26, 6.37), is 3 m deep, and has 21 m². The separate model and `grid 100` both find it.
- **Got:** `cut: 1.75, required 1.50, passes, 1 warning`, and exit code 0. The warning is only that a
  *thinner* slip may be weaker. Yet the stricter `min-depth 3.2` gives a lower factor, 1.568.
- It also happens on a short section, with no warning at all. This gives 1.886 where 1.581 is right,
  for the circle from (28.125, 10) to (33.62, 8.19). The stricter `min-depth 1.6` gives 1.674.

      ground 0,10 30,10 50,0 80,0
      layer top weight 19 cohesion 1 friction 22
      base 0,8 80,8
      layer low weight 19 cohesion 20 friction 22
      base 0,-12 80,-12
      min-depth 1.5

- Of 810 cuts like these, 19 were over 5% above what the program found with ranges around the top
  layer.

### For the owner to decide
- **Should soil slide into a crack of no width?** NOTES.md says that a wall of no thickness counts
  for nothing, but a slot of no width counts as an open trench. Draw a tension crack in the plain
  slope, as `17,10 17,7 17,10`, and 1.619 becomes 0.913, for a block that slides *away* from the face
  and into the crack. That hides the slip which the engineer meant to check.
- **Should each soil have its own mark in the drawing?** There are six marks, so the seventh layer is
  drawn and keyed just like the first. The slice table still names the right soil.
