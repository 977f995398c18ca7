#!/usr/bin/env python3
"""No control moves as the page is used, with larger text, a wider font or a scroll bar."""
import sys

from support.layout import open_screen

EVERY_MINUTE = list(range(361))
STEPS = [150, "Follow a calf", "Look closer", "Tarn", "Escape"]

faults = []
with open_screen() as screen:
    for window in [(390, 800), (360, 700), (640, 1200), (768, 1300)]:
        faults += screen.use(window, "", STEPS)
    faults += screen.use((390, 800), "DejaVu Serif", EVERY_MINUTE + STEPS)

for size in [20, 24]:
    with open_screen(font_size=size) as screen:
        for window in [(390, 800), (1280, 800), (1366, 768)]:
            faults += screen.use(window, "", EVERY_MINUTE + STEPS)

if faults:
    sys.exit("\n".join(faults))
