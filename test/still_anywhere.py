#!/usr/bin/env python3
"""In any window and font, no control moves, and no words are crowded into others to keep it still."""
import random
import sys

from support.layout import open_screen

# The first steps bring out every sentence about the herd and the calves, and the rest about a pair.
HERD_STEPS = [0, 60, 150, 240, 280, 288, 330, 360, "Cloudberry"]
PAIR_STEPS = ["Follow a calf", "Meets her", "Has its color", "Goes home",
              "Look closer", "Another calf", "Play", "Pause", "Let go"]

FONTS = ["", "DejaVu Serif", "sans-serif", "monospace"]
WIDTHS = [(320, 420), (420, 640), (640, 1100), (1100, 2000)]
HEIGHTS = [(320, 600), (600, 800), (800, 1400)]

chance, faults = random.Random(1), []
for size in [16, 20, 24]:
    for is_touched in [False, True]:
        with open_screen(is_touched, size) as screen:
            for widths, heights in ((widths, heights) for widths in WIDTHS for heights in HEIGHTS):
                window = chance.randrange(*widths), chance.randrange(*heights)
                font, start = chance.choice(FONTS), chance.randrange(240)
                faults += screen.use(window, font, [*HERD_STEPS, start, *PAIR_STEPS], minds_crowding=True)

if faults:
    sys.exit("\n".join(faults))
