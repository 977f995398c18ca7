#!/usr/bin/env python3
"""In any window and font, no control moves, and no words are crowded into others to keep it still."""
import random
import sys

from support.browser import open_page
from support.layout import MEASURES

# These minutes bring out every sentence about the herd and the calves, and then about a pair.
USING = MEASURES + """
const inspect = when => { look(when); faults.push(...collisions().map(fault => `${fault} ${when}`)); };

setFont(font);
for (const minutes of [0, 60, 150, 240, 280, 288, 330, 360]) {
  await goTo(minutes);
  inspect(`at minute ${minutes}`);
}

await press("Cloudberry");
inspect("with a family picked");
await goTo(start);
await press("Follow a calf");
for (const milestone of [null, ...all(".milestones button")]) {
  milestone?.click();
  await settled();
  inspect(`on ${one("h2").innerText} at ${one(".time").innerText}`);
}

for (const label of ["Look closer", "Another calf", "Play", "Pause", "Let go"]) {
  await press(label);
  inspect(`after ${label}`);
}
return faults.slice(0, 1);
"""

FONTS = ["", "DejaVu Serif", "sans-serif", "monospace"]
WIDTHS = [(320, 420), (420, 640), (640, 1100), (1100, 2000)]
HEIGHTS = [(320, 600), (600, 800), (800, 1400)]

chance, faults = random.Random(1), []
for size in [16, 20, 24]:
    for is_touched in [False, True]:
        with open_page(390, 800, is_touched=is_touched, font_size=size) as tab:
            for widths, heights in ((widths, heights) for widths in WIDTHS for heights in HEIGHTS):
                width, height = chance.randrange(*widths), chance.randrange(*heights)
                font, start = chance.choice(FONTS), chance.randrange(240)
                tab.resize(width, height)
                for fault in tab.run(f"const font = {font!r}, start = {start};{USING}"):
                    screen = "a touch screen" if is_touched else "a mouse"
                    faults.append(f"At {width}x{height} with {screen} and {size} px {font or 'text'}, {fault}.")

if faults:
    sys.exit("\n".join(faults))
