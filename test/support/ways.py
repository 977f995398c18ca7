"""Compares the page's pixels in the midst of a motion with those that it has at rest."""
import sys

from support.pictures import NOISE, evaluate, levels_apart, pixels_within


def compare(watching, ways):
    faults = []
    lines = [f"Way.{way}.photograph(:{watching})" for way in ways]
    for way, edges in zip(ways, evaluate("site/src/moments.tests", lines)):
        name = f"{watching}-{way}"
        moving, resting = (pixels_within(f"{name}-{state}", edges) for state in ["moving", "resting"])
        levels = levels_apart(moving, resting)
        if levels > NOISE:
            faults.append(f"{name}-moving.png and {name}-resting.png differ by {levels} levels in all.")

    if faults:
        sys.exit("\n".join(faults))
