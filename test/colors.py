#!/usr/bin/env python3
"""On the screen, a calf is white until its lap ends, and then takes on its mother's color."""
import colorsys
import sys

from support.pictures import Picture, evaluate
from support.pigments import PIGMENTS, is_tinted

DUSK = 360

# At minute 20 no calf has met its mother, and the opening hint no longer shades any of them.
MINUTES = [20, 129, 230, DUSK]


def family_by_hue(color):
    """The family whose pigment a translucent dab is nearest to, or None if it's nearly gray."""
    hue, saturation, _ = colorsys.rgb_to_hsv(*color)

    def distance(family):
        return abs((colorsys.rgb_to_hsv(*PIGMENTS[family])[0] - hue + 0.5) % 1 - 0.5)

    return min(PIGMENTS, key=distance) if saturation > 0.25 else None


faults, stages_seen = [], set()
answers = evaluate("site/src/portraits.tests", [f"photograph({minutes})" for minutes in MINUTES])
for minutes, answer in zip(MINUTES, answers):
    picture, pairs = Picture(f"herd-{minutes}"), answer.split(";")
    assert len(pairs) >= 45, f"only {len(pairs)} calves are in plain view at minute {minutes}"
    for pair in pairs:
        name, family, *numbers = pair.split()
        paint, calf_x, calf_y, mother_x, mother_y = map(float, numbers)
        stages_seen.add("bare" if paint == 0 else "painted" if paint == 1 else "soaking")

        seen = picture.color_at(calf_x, calf_y)
        if not is_tinted(seen, family, paint):
            faults.append(f"In herd-{minutes}.png, {name} is {seen}, not {paint:.0%} {family}.")

        # In the corral, other families' dabs lie over hers.
        if minutes == DUSK and family_by_hue(picture.color_at(mother_x, mother_y)) != family:
            faults.append(f"In herd-{minutes}.png, {name}'s mother isn't {family}.")

assert len(stages_seen) == 3, f"the calves in these pictures are only {stages_seen}"
if faults:
    sys.exit("\n".join(faults))
