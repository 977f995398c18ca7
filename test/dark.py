#!/usr/bin/env python3
"""The families' names can be read, whatever the browser does to the page's colors."""
import sys

from support.browser import open_page
from support.pictures import Picture


def luminance(color):
    linear = [part / 3294.6 if part <= 10 else ((part / 255 + 0.055) / 1.055) ** 2.4 for part in color]
    return 0.2126 * linear[0] + 0.7152 * linear[1] + 0.0722 * linear[2]


def contrast(color, other):
    darker, lighter = sorted([luminance(color), luminance(other)])
    return (lighter + 0.05) / (darker + 0.05)


def photograph(tab, element):
    """The colors of the pixels in an element's box, row by row."""
    box = tab.run(f"return {element}.getBoundingClientRect().toJSON()")
    tab.screenshot("dark", clip={**{side: box[side] for side in ["x", "y", "width", "height"]}, "scale": 1})
    picture = Picture("dark")
    return [[picture.color_at(x, y) for x in range(picture.width)] for y in range(len(picture.rows))]


def legibility(rows):
    """The contrast between a word's boldest strokes and what's behind it, which is most of its box."""
    colors = sorted((color for row in rows for color in row), key=luminance)
    ground = colors[len(colors) // 2]
    return max(contrast(ground, colors[12]), contrast(ground, colors[-12]))


def has_rule(rows):
    """Whether a line stands out along a row of the count, between the name and its figure."""
    across = [row[len(row) * 3 // 4] for row in rows]
    return any(contrast(color, across[len(across) // 2]) >= 3 for color in across[len(across) // 2 :])


def point_at(tab, at, *presses):
    tab.call("Input.dispatchMouseEvent", type="mouseMoved", x=at.real, y=at.imag)
    for press in presses:
        tab.call("Input.dispatchMouseEvent", type=press, x=at.real, y=at.imag, button="left", clickCount=1)
    tab.run("await drawn(); await Promise.all(document.getAnimations().map(fade => fade.finished))")


FAMILIES = ["Cloudberry", "Lingon", "Heather", "Tarn", "Juniper"]

faults = []
with open_page(1440, 900) as tab:
    tab.run("setMinutes(300)")
    for theme in ["dark", "light"]:
        tab.set_media({"forced-colors": "active", "prefers-color-scheme": theme})
        point_at(tab, tab.middle("button('Tarn')"), "mousePressed", "mouseReleased")
        point_at(tab, 5 + 5j)
        if (seen := legibility(photograph(tab, "button('Tarn')"))) < 4.5:
            faults.append(f"In a {theme} theme, Tarn's contrast is {seen:.1f} when it's picked.")
        marked = [name for name in FAMILIES if has_rule(photograph(tab, f"button('{name}').closest('div')"))]
        if marked != ["Tarn"]:
            faults.append(f"In a {theme} theme, Tarn is picked and {marked} are marked.")
        tab.run("button('Tarn').click()")

    tab.set_media({})
    for part in ["one('.sun')", "one('text.tarn')"]:
        looks = []
        for is_darkened in [False, True]:
            tab.call("Emulation.setAutoDarkModeOverride", enabled=is_darkened)
            looks.append(photograph(tab, part))
        if looks[0] != looks[1]:
            faults.append(f"Automatic darkening changes {part}, or the snow behind it.")

if faults:
    sys.exit("\n".join(faults))
