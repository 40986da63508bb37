#!/usr/bin/env python3
"""Compares the default search with `grid 200` on drawn cuts, for the table in README.md.

    PROGRAM=./slope slow/fine_grid.py [CUTS OF EACH KIND]

It draws 600 of each kind unless told otherwise. It prints each cut that's over 1% too high, and
then exits with 1.
"""
import os
import re
import subprocess
import sys
from concurrent.futures import ThreadPoolExecutor
from random import Random


class Cut:
    """A face that falls from (crest, height) to (toe, 0). Each kind of cut adds its own soils."""

    def __init__(self, seed):
        rng = Random(seed)
        self.between, self.one_of = rng.uniform, lambda *choices: rng.choice(choices)
        self.chance = lambda share: rng.random() < share
        self.height = self.one_of(self.between(2, 8), self.between(6, 20), self.between(6, 60))
        self.run = self.height * self.one_of(0, 1, 1.5, 2, self.between(0.1, 1), self.between(1, 5))
        self.crest = self.level_length()
        self.toe = self.crest + self.run
        self.width = self.toe + self.level_length()
        self.ground = [(0, self.height), (self.crest, self.height), (self.toe, 0), (self.width, 0)]
        self.sign = self.one_of(1, -1)
        self.lines = []

    def level_length(self):
        return self.one_of(5 + self.height * self.between(1, 5), self.between(20, 500))

    def plane(self, depth, dip=0):
        """A plane that meets the face `depth` below the crest."""
        x, y = self.crest + self.run * depth / self.height, self.height - depth
        return [(0, y - dip * x), (self.width, y + dip * (self.width - x))]

    def written(self, points):
        return " ".join(f"{self.sign * x:.3f},{y:.3f}" for x, y in points[:: self.sign])

    def layer(self, cohesion, friction, base):
        self.lines += [
            f"layer soil{len(self.lines) // 2} weight {self.between(17, 22):.0f}"
            f" cohesion {self.between(*cohesion):.0f} friction {self.between(*friction):.0f}",
            f"base {self.written(base)}",
        ]

    def weak(self, base):
        self.layer((0, 5), (8, 20), base)

    def loose(self, base):
        self.layer((0.5, 7), (20, 34), base)

    def strong(self, base=None):
        self.layer((12, 100), (20, 40), base or [(0, -400), (self.width, -400)])

    def maybe(self, share, keyword, low, high):
        if self.chance(share):
            self.lines.append(f"{keyword} {self.between(low, high):.2f}")

    def text(self):
        return "\n".join([f"ground {self.written(self.ground)}", *self.lines, ""])


def weak_seam(cut):
    depth, dip = cut.between(0, 1.05) * cut.height, cut.one_of(0, cut.between(-0.25, 0.25))
    cut.strong(cut.plane(depth, dip))
    thickness = cut.one_of(0.5, 1, cut.between(0.05, 3))
    cut.weak([(x, y - thickness) for x, y in cut.plane(depth, dip)])
    cut.strong()
    cut.maybe(0.25, "min-area", 0.3, 15)
    cut.maybe(0.25, "min-depth", 0.1, 2)


def soil_on_rock(cut):
    thickness = cut.between(0.7, 3)
    rock = [(x, y - thickness) for x, y in cut.ground]
    if cut.chance(0.5):
        rock[1] = (cut.crest - cut.between(0, 3), cut.height - thickness)
        rock[2] = (cut.toe, -cut.one_of(0, cut.between(0, 2)))
    cut.loose(rock)
    if cut.chance(0.25):
        cut.strong()
    over_face = thickness * max(cut.run, thickness)
    cut.maybe(1, "min-area", 0.4 * over_face, over_face)


def layers_with_min_area(cut):
    cap = cut.between(0.5, min(3, cut.height / 3))
    depth, dip = cap + cut.between(0.4, 2.5), cut.one_of(0, 0, cut.between(-0.05, 0.05))
    cut.loose(cut.plane(cap, dip))
    cut.weak(cut.plane(depth, dip))
    cut.strong()
    cut.maybe(1, "min-area", 0.8 * depth**2, 4 * depth**2)


def raised_min_depth(cut):
    thickness = cut.between(1, min(6, 0.6 * cut.height))
    cut.layer((0, 3), (16, 30), cut.plane(thickness, cut.one_of(0, 0, cut.between(-0.05, 0.05))))
    cut.layer((10, 40), (18, 32), [(0, -400), (cut.width, -400)])
    cut.maybe(1, "min-depth", 0.4 * thickness, 1.3 * thickness)


def mixed(cut):
    """Up to three seams. There may be a bench, a ditch, water, a load and either limit."""
    if cut.chance(0.4):
        x, y = cut.crest + cut.run / 2, cut.height / 2
        cut.ground[2:2] = [(x - cut.run / 10, y), (x + cut.run / 10, y)]
    if cut.chance(0.3):
        cut.ground[-1:-1] = [(cut.toe + x, y) for x, y in [(1, 0), (2, -1), (3, -1), (4, 0)]]
    depth, dip = 0, cut.one_of(0, cut.between(-0.1, 0.1))
    for _ in range(cut.one_of(1, 2, 3)):
        depth += cut.between(0.08, 0.35) * cut.height
        cut.one_of(cut.strong, cut.strong, cut.loose)(cut.plane(depth, dip))
        depth += cut.between(0.3, 2)
        cut.weak(cut.plane(depth, dip))
    cut.strong()
    if cut.chance(0.3):
        level = cut.between(0.2, 0.7) * cut.height
        water = [(0, level), (cut.crest, level), (cut.toe, -0.5), (cut.width, -0.5)]
        cut.lines.append(f"water {cut.written(water)}")
    if cut.chance(0.3):
        low, high = sorted(cut.sign * (cut.crest - back) for back in (cut.between(0, 2), 4))
        cut.lines.append(f"load {cut.between(10, 50):.0f} from {low:.3f} to {high:.3f}")
    cut.maybe(0.35, "min-area", 1, 40)
    cut.maybe(0.35, "min-depth", 0.2, 3)


def thousandths(text):
    """The printed factor, or infinity if no circle was solved."""
    run = subprocess.run([os.environ["PROGRAM"], "-"], input=text, capture_output=True, text=True)
    if run.returncode == 4:
        return float("inf")
    assert run.returncode == 0, text + run.stderr
    return int(re.search(r"safety: ([\d.]+)", run.stdout)[1].replace(".", ""))


def excess(text):
    """How far the default factor is above the fine grid's, beyond the rounding of the last digit."""
    default, fine = thousandths(text), thousandths(text + "grid 200\n")
    return 0 if default <= fine + 1 else (default - 1) / max(fine, 1) - 1


def main():
    count, misses = int(sys.argv[1]) if len(sys.argv) > 1 else 600, 0
    for kind in [weak_seam, soil_on_rock, layers_with_min_area, raised_min_depth, mixed]:
        cuts = [Cut(f"{kind.__name__} {n}") for n in range(count)]
        for cut in cuts:
            kind(cut)
        with ThreadPoolExecutor(os.cpu_count()) as pool:
            excesses = list(pool.map(lambda cut: excess(cut.text()), cuts))
        print(f"{kind.__name__}: at most {max(excesses):.2%} above, of {count} cuts", flush=True)
        for cut, share in zip(cuts, excesses):
            if share > 0.01:
                misses += 1
                print(f"This one is {share:.1%} above:\n{cut.text()}")
    return 1 if misses else 0


sys.exit(main())
