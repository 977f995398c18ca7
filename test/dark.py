#!/usr/bin/env python3
"""The families' names can be read, whatever the browser does to the page's colors."""
import sys

from support.browser import open_page
from support.pictures import NOISE, Picture, levels_apart

FAMILIES = ["Cloudberry", "Lingon", "Heather", "Tarn", "Juniper"]


def luminance(color):
    linear = [part / 3294.6 if part <= 10 else ((part / 255 + 0.055) / 1.055) ** 2.4 for part in color]
    return 0.2126 * linear[0] + 0.7152 * linear[1] + 0.0722 * linear[2]


def contrast(color, other):
    darker, lighter = sorted([luminance(color), luminance(other)])
    return (lighter + 0.05) / (darker + 0.05)


def photograph(tab, element):
    """The colors of the pixels in an element's box, row by row."""
    box = tab.run(f"return {element}.getBoundingClientRect().toJSON()")
    tab.screenshot("dark", clip={**{side: box[side] for side in ["x", "y", "width", "height"]}, "scale": 1})
    picture = Picture("dark")
    return [[picture.color_at(x, y) for x in range(picture.width)] for y in range(len(picture.rows))]


def legibility(rows):
    """The contrast between a word's boldest strokes and what's behind it, which is most of its box."""
    colors = sorted((color for row in rows for color in row), key=luminance)
    ground = colors[len(colors) // 2]
    return max(contrast(ground, colors[12]), contrast(ground, colors[-12]))


def has_rule(rows):
    """Whether a line stands out along a row of the count, between the name and its figure."""
    across = [row[len(row) * 3 // 4] for row in rows]
    return any(contrast(color, across[len(across) // 2]) >= 3 for color in across[len(across) // 2 :])


def point_at(tab, at, *presses):
    tab.call("Input.dispatchMouseEvent", type="mouseMoved", x=at.real, y=at.imag)
    for press in presses:
        tab.call("Input.dispatchMouseEvent", type=press, x=at.real, y=at.imag, button="left", clickCount=1)
    tab.run("await drawn(); await Promise.all(document.getAnimations().map(fade => fade.finished))")


def check_theme(tab, theme):
    """Every name can be read, in the count and at its pen, and just the picked one is marked."""
    tab.set_media({"forced-colors": "active", "prefers-color-scheme": theme})
    for picked in ["Tarn", "Cloudberry", None]:
        point_at(tab, tab.middle(f"button('{picked or 'Cloudberry'}')"), "mousePressed", "mouseReleased")
        if picked == "Tarn":
            point_at(tab, 5 + 5j)

        where = f"In a {theme} theme with {picked} picked,"
        for name in FAMILIES:
            for part in [f"button('{name}')", f"one('text.{name.lower()}')"]:
                if (seen := legibility(photograph(tab, part))) < 4.5:
                    yield f"{where} the contrast of {part} is {seen:.1f}."
            if has_rule(photograph(tab, f"button('{name}').closest('div')")) != (name == picked):
                yield f"{where} the mark on {name} is wrong."


def check_darkening(tab):
    """Neither dark mode nor automatic darkening changes a pixel of the page."""
    for label in ["Tarn", "Follow a calf", "Look closer", "Let go"]:
        point_at(tab, tab.middle(f"button('{label}')"), "mousePressed", "mouseReleased")
        point_at(tab, 5 + 5j)
        looks = []
        for scheme, is_darkened in [("light", False), ("dark", False), ("dark", True)]:
            tab.set_media({"prefers-color-scheme": scheme})
            tab.call("Emulation.setAutoDarkModeOverride", enabled=is_darkened)
            tab.screenshot("dark", clip={"x": 0, "y": 0, "width": 1440, "height": 900, "scale": 0.25})
            looks.append(b"".join(Picture("dark").rows))
        if any(levels_apart(looks[0], look) > NOISE for look in looks[1:]):
            yield f"After a click on {label}, the page is darkened."


with open_page(1440, 900) as tab:
    tab.run("setMinutes(300)")
    faults = [*check_theme(tab, "dark"), *check_theme(tab, "light"), *check_darkening(tab)]

if faults:
    sys.exit("\n".join(faults))
