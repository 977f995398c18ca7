#!/usr/bin/env python3
"""On the screen, just the picked family is bold, the rest are pale, and letting go leaves no trace."""
import math
import sys

from support.pictures import NOISE, Picture, evaluate, levels_apart, pixels_within
from support.pigments import is_tinted

SNOW = (245, 245, 247)

# Most of the herd is still in the gray at 9:40, and most is home at 14:00.
SHOTS = [("cloudberry", 40), ("tarn", 300)]

faults, kinds_seen = [], set()
lines = [f"photograph_picked(:{family}, {minutes})" for family, minutes in SHOTS]
for (picked, _), answer in zip(SHOTS, evaluate("site/src/portraits.tests", lines)):
    edges, *animals = answer.split(";")
    before, during = Picture(f"{picked}-before"), Picture(f"{picked}-picked")
    for animal in animals:
        family, kind, *numbers = animal.split()
        paint, x, y, flank_x, flank_y = map(float, numbers)
        seen = during.color_at(x, y)
        where = f"In {picked}-picked.png, the {family} {kind} at {x}, {y}"
        kinds_seen.add((family == picked, kind))

        if family == picked:
            if not is_tinted(seen, family, paint):
                faults.append(f"{where} is {seen}, not {paint:.0%} {family}.")
            if kind == "calf" and max(during.color_at(flank_x, flank_y)) > 140:
                faults.append(f"{where} has no dark outline.")
        elif paint == 1:
            strength = math.dist(seen, SNOW) / math.dist(before.color_at(x, y), SNOW)
            if not 0.25 < strength < 0.5:
                faults.append(f"{where} has {strength:.0%} of the strength that it had.")

# At 9:40, Chromium shades the crowd's edges in either of two ways, even if nothing is ever picked.
first, last = (pixels_within(f"tarn-{state}", edges) for state in ["before", "after"])
if levels_apart(first, last) > NOISE:
    faults.append("tarn-before.png and tarn-after.png differ.")

assert len(kinds_seen) == 4, f"the animals in these pictures are only {kinds_seen}"
if faults:
    sys.exit("\n".join(faults))
