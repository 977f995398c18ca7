#!/usr/bin/env python3
"""Up close, lines stay thin, breath shows, neither animal is hidden, and the words are left clear."""
import math
import sys

from support.pictures import Picture, evaluate


class CloseUp:
    def __init__(self, calf, minutes, answer):
        self.picture = Picture(f"close-{calf}-{minutes}")
        self.left, self.wide_unit, *rest = map(float, answer.split())
        (self.calf, self.beside_calf, self.her_back, self.her_breath, self.mother, self.her_ring,
         self.on_path, self.earlier_on_path, self.her_strand, self.its_strand,
         ) = map(complex, rest[::2], rest[1::2])

    def color(self, at):
        return self.picture.color_at(at.real, at.imag)

    def brightness_along(self, start, end, count=200):
        return [sum(self.color(start + (end - start) * i / count)) / 3 for i in range(count)]

    def line_width(self, at, across):
        """How many pixels wide a dark line is, at half its depth."""
        reach = 9 * across / abs(across)
        levels = self.brightness_along(at - reach, at + reach)
        ground = min(levels[0], levels[-1])
        assert ground - min(levels) > 40, f"there's no line at {at}"
        return 18 * sum(level < (ground + min(levels)) / 2 for level in levels) / len(levels)

    def left_margin(self):
        return [row[: 3 * math.floor(self.left)] for row in self.picture.rows]


# Sleet is on its lap at noon. Ladle, already painted, passes right over its mother at 10:35.
SHOTS = [(41, 180), (3, 95), (41, 95)]
answers = evaluate("site/src/portraits.tests", [f"photograph_closely{shot}" for shot in SHOTS])
sleet, ladle, sleet_lost = (CloseUp(*shot, answer) for shot, answer in zip(SHOTS, answers))

# In the wide view, the calf's latest stretch is 2.47 units wide, and a ring is 1.
path = sleet.line_width(sleet.on_path, (sleet.on_path - sleet.earlier_on_path) * 1j)
ring = sleet.line_width(sleet.her_ring, sleet.her_ring - sleet.mother)

# From the middle of the calf outward, there's its body, its dark outline and then its light rim.
outward = ladle.brightness_along(ladle.calf, ladle.beside_calf)


def warmth(shot, at):
    """How much redder than blue a pixel is. Cloudberry is warm, and Tarn and ink are cool."""
    red, _, blue = shot.color(at)
    return red - blue


CHECKS = [
    (abs(path - 2.47 * sleet.wide_unit) < 1, f"Sleet's path is {path} pixels wide."),
    (abs(ring - sleet.wide_unit) < 1, f"Its mother's ring is {ring} pixels wide."),
    (min(sleet.color(sleet.her_breath)) > 225, "Her breath doesn't show."),
    (max(outward) - min(outward) > 120, "Ladle can't be told from its mother."),
    (warmth(ladle, ladle.her_back) < -90, "Ladle's mother is hidden."),
    (warmth(sleet, sleet.her_strand) > 150, "In the braid, its mother's strand isn't Cloudberry."),
    (warmth(sleet, sleet.its_strand) < 0 and max(sleet.color(sleet.its_strand)) < 170,
     "In the braid, Sleet's strand isn't plain ink at 9:55."),
    (ladle.left_margin() == sleet_lost.left_margin(), "The ground shows behind the words."),
]

faults = [fault for holds, fault in CHECKS if not holds]
if faults:
    sys.exit("\n".join(faults))
