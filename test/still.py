#!/usr/bin/env python3
"""No control moves as the page is used, with larger text, a wider font or a scroll bar."""
import sys

from support.browser import open_page
from support.layout import MEASURES

USING = MEASURES + """
setFont(font);
for (const minutes of day) {
  await goTo(minutes);
  look(`at minute ${minutes}`);
}

await goTo(150);
for (const label of ["Follow a calf", "Look closer", "Tarn"]) {
  await press(label);
  look(`after ${label}`);
}

await escape();
look("after Escape");
return faults.slice(0, 1);
"""


def faults_in(tab, width, height, size, font, day):
    tab.resize(width, height)
    for fault in tab.run(f"const font = {font!r}, day = {list(day)};{USING}"):
        yield f"At {width}x{height} with {size} px {font or 'text'}, {fault}."


faults = []
with open_page(390, 800) as tab:
    for window in [(390, 800), (360, 700), (640, 1200), (768, 1300)]:
        faults += faults_in(tab, *window, 16, "", [150])
    faults += faults_in(tab, 390, 800, 16, "DejaVu Serif", range(361))

for size in [20, 24]:
    with open_page(390, 800, font_size=size) as tab:
        for window in [(390, 800), (1280, 800), (1366, 768)]:
            faults += faults_in(tab, *window, size, "", range(361))

if faults:
    sys.exit("\n".join(faults))
