"""Compares the page's pixels in the midst of a motion with those that it has at rest."""
import sys

from support.pictures import Picture, evaluate

# Given the same steps twice, Chromium shades a few pixels differently, by some tens of levels in
# all. One calf in another color would come to thousands.
NOISE = 1_000


def pixels_within(name, edges):
    picture, rows = Picture(name), []
    for box in edges.split(";"):
        left, top, right, bottom = (round(float(edge)) for edge in box.split())
        rows += [row[3 * left : 3 * right] for row in picture.rows[top:bottom]]
    assert len(set(rows)) > len(rows) / 2, f"{name}.png is blank"
    return b"".join(rows)


def compare(watching, ways):
    faults = []
    lines = [f"Way.{way}.photograph(:{watching})" for way in ways]
    for way, edges in zip(ways, evaluate("site/src/moments.tests", lines)):
        name = f"{watching}-{way}"
        moving, resting = (pixels_within(f"{name}-{state}", edges) for state in ["moving", "resting"])
        levels = sum(abs(a - b) for a, b in zip(moving, resting))
        if levels > NOISE:
            faults.append(f"{name}-moving.png and {name}-resting.png differ by {levels} levels in all.")

    if faults:
        sys.exit("\n".join(faults))
