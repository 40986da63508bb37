#!/bin/sh
# Runs the built program on a densely surveyed section, and on the largest number of slices.
set -eu

awk 'BEGIN {
  printf "ground"
  for (i = 0; i <= 1000; i++) {
    x = i / 10
    y = x < 30 ? 20 : x > 60 ? 5 : 20 - (x - 30) / 2
    printf " %.1f,%.3f", x, y + 0.03 * sin(i * i)
  }
  for (n = 1; n <= 10; n++) {
    printf "\nlayer soil%d weight 19 cohesion 10 friction 25\nbase", n
    for (i = 0; i <= 200; i++) printf " %.1f,%.3f", i / 2, 20 - 3 * n + sin(i / 9 + n)
  }
  print ""
}' > surveyed

cat > plain <<END
ground 0,20 30,20 60,5 100,5
layer soil weight 19 cohesion 10 friction 25
base 0,-10 100,-10
slices 1000
END

"$PROGRAM" surveyed > surveyed.out
"$PROGRAM" plain > plain.out

# The weakest circle of all is smaller than this, so the search ends at the limit.
{ cat surveyed; echo 'min-area 300'; } | "$PROGRAM" - > limited.out
grep -qx 'Area: 300.00 m2' limited.out || { head limited.out; exit 1; }

# All ten layers are of one soil, so both files describe nearly the same slope.
awk '
  /^Lowest factor/ { factor[++reports] = $5 }
  /^Circles tried/ && $3 != $5 + $8 + $11 { print "the counts are wrong: " $0; wrong = 1 }
  END {
    gap = factor[1] - factor[2]
    if (reports != 2 || gap > 0.005 || gap < -0.005) {
      print "the factors differ: " factor[1] " and " factor[2]
      wrong = 1
    }
    exit wrong
  }
' surveyed.out plain.out
