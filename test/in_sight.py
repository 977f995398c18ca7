#!/usr/bin/env python3
"""In every window that's at least 600 px each way, the picture and its controls fit together."""
import random
import sys

from support.layout import open_screen

FITTING = """
const faults = [];
const buttons = ["Play", "Wind back", "Another calf", "Look closer", "Let go"].map(button);
for (const part of [...all(".picture, .time, input, .braid, .distance"), ...buttons]) {
  const {top, bottom} = part.getBoundingClientRect();
  if (top < 0 || bottom > innerHeight) faults.push(`${part.className || part.innerText || "the slider"} is out of sight`);
}

const size = one(".picture").getBoundingClientRect().width;
if (size < Math.min(innerWidth, innerHeight) / 2) faults.push(`the picture is only ${size} px across`);
return [...faults, ...collisions()];
"""

# A layout is tightest just to either side of where it gives way to another.
WIDTHS = [600, 639, 640, 768, 824, 825, 900, 999, 1000, 1060, 1440, 3440]
HEIGHTS = [600, 650, 726, 759, 760, 900, 1000, 1400, 2400]

chance = random.Random(1)
windows = [(width, height) for width in WIDTHS for height in HEIGHTS]
windows += [(chance.randrange(600, 1300), chance.randrange(600, 1300)) for _ in range(60)]

# DejaVu Serif is wider than any of the fonts that the page asks for.
faults = []
for is_touched in [False, True]:
    with open_screen(is_touched) as screen:
        screen.tab.run("setMinutes(150); button('Follow a calf').click()")
        for window in windows:
            for font in ["", "DejaVu Serif"]:
                faults += screen.check(window, font, FITTING)

if faults:
    sys.exit("\n".join(faults))
