#!/usr/bin/env python3
"""In the midst of a stir, a flick, Play or Wind back, the picture has the pixels it has at rest."""
import sys

from support.pictures import Picture, evaluate

WAYS = ["stir_forward", "stir_back", "flick_forward", "flick_back", "play", "wind_back"]

# Given the same steps twice, Chromium shades a few pixels differently, by some tens of levels in
# all. One calf in another color would come to thousands.
NOISE = 1_000


def frame_of(name, edges):
    left, right = (3 * round(float(edge)) for edge in edges.split())
    rows = [row[left:right] for row in Picture(name).rows]
    assert len(set(rows)) > len(rows) / 2, f"{name}.png is blank"
    return b"".join(rows)


faults = []
answers = evaluate("site/src/moments.tests", [f"Way.{way}.photograph()" for way in WAYS])
for way, edges in zip(WAYS, answers):
    moving, resting = frame_of(f"{way}-moving", edges), frame_of(f"{way}-resting", edges)
    levels = sum(abs(a - b) for a, b in zip(moving, resting))
    if levels > NOISE:
        faults.append(f"{way}-moving.png and {way}-resting.png differ by {levels} levels in all.")

if faults:
    sys.exit("\n".join(faults))
