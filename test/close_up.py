#!/usr/bin/env python3
"""Up close, lines stay thin, breath shows, neither animal is hidden, and the words are left clear."""
import math
import sys

from support.pictures import Picture, evaluate


class CloseUp:
    """A screenshot, and the places in it that portraits.tests names."""

    def __init__(self, calf, minutes, answer):
        self.picture = Picture(f"close-{calf}-{minutes}")
        told = {name: [*map(float, figures)] for name, *figures in map(str.split, answer.split(";"))}
        [self.left], [self.wide_unit] = told.pop("frame_left"), told.pop("wide_unit")
        self.at = {name: complex(x, y) for name, (x, y) in told.items()}

    def color(self, at):
        return self.picture.color_at(at.real, at.imag)

    def brightness_along(self, start, end, count=200):
        return [sum(self.color(start + (end - start) * i / count)) / 3 for i in range(count)]

    def line_width(self, at, across):
        """How many pixels wide a dark line is, at half its depth."""
        reach = 9 * across / abs(across)
        levels = self.brightness_along(at - reach, at + reach)
        ground = min(levels[0], levels[-1])
        assert ground - min(levels) > 40, f"there's no line at {at}"
        return 18 * sum(level < (ground + min(levels)) / 2 for level in levels) / len(levels)

    def left_margin(self):
        return [row[: 3 * math.floor(self.left)] for row in self.picture.rows]


# Sleet is on its lap at noon. Ladle, already painted, passes right over its mother at 10:35.
SHOTS = [("Sleet", 180), ("Ladle", 95), ("Sleet", 95)]
lines = [f'photograph_closely("{calf}", {minutes})' for calf, minutes in SHOTS]
answers = evaluate("site/src/portraits.tests", lines)
sleet, ladle, sleet_lost = (CloseUp(*shot, answer) for shot, answer in zip(SHOTS, answers))

# In the wide view, the calf's latest stretch is 2.47 units wide, and a ring is 1.
path = sleet.line_width(sleet.at["on_path"], (sleet.at["on_path"] - sleet.at["earlier_on_path"]) * 1j)
ring = sleet.line_width(sleet.at["her_ring"], sleet.at["her_ring"] - sleet.at["mother"])

# From the middle of the calf outward, there's its body, its dark outline and then its light rim.
outward = ladle.brightness_along(ladle.at["calf"], ladle.at["beside_calf"])


def warmth(shot, at):
    """How much redder than blue a pixel is. Cloudberry is warm, and Tarn and ink are cool."""
    red, _, blue = shot.color(at)
    return red - blue


CHECKS = [
    (abs(path - 2.47 * sleet.wide_unit) < 1, f"Sleet's path is {path} pixels wide."),
    (abs(ring - sleet.wide_unit) < 1, f"Its mother's ring is {ring} pixels wide."),
    (min(sleet.color(sleet.at["her_breath"])) > 225, "Her breath doesn't show."),
    (max(outward) - min(outward) > 120, "Ladle can't be told from its mother."),
    (warmth(ladle, ladle.at["her_back"]) < -90, "Ladle's mother is hidden."),
    (warmth(sleet, sleet.at["her_strand"]) > 150, "In the braid, its mother's strand isn't Cloudberry."),
    (warmth(sleet, sleet.at["its_strand"]) < 0 and max(sleet.color(sleet.at["its_strand"])) < 170,
     "In the braid, Sleet's strand isn't plain ink at 9:55."),
    (ladle.left_margin() == sleet_lost.left_margin(), "The ground shows behind the words."),
]

faults = [fault for holds, fault in CHECKS if not holds]
if faults:
    sys.exit("\n".join(faults))
