#!/usr/bin/env python3
"""On a phone, two fingers zoom the page in and out again, and leave the day as it was."""
import cmath
import math
import time

from support.browser import open_page


def pinch(tab, middle, start, end):
    """Puts two fingers down so far to each side of a point, and slides them. Gives the new zoom."""
    tab.fingers("Start", middle - start, middle + start)
    for step in range(1, 7):
        aside = start + (end - start) * step / 6
        tab.fingers("Move", middle - aside, middle + aside)
    tab.fingers("End")
    return tab.run("return visualViewport.scale")


def zooms_out(tab, middle):
    """Chromium stops zooming once two fingers are close together, so it may take a few pinches."""
    return any(pinch(tab, middle, 100, 10) == 1 for _ in range(6))


def expect_clock(tab, *words):
    shown = tab.run("return all('.time, .caption').map(part => part.innerText)")
    assert tuple(shown[: len(words)]) == words, f"The clock says {shown}."


with open_page(390, 800, is_phone=True) as tab:
    tab.run("setMinutes(300); button('Tarn').click()")
    middle = tab.middle("one('.picture')")
    assert pinch(tab, middle, 20, 180) > 2.1, "Spreading two fingers on the picture doesn't zoom in."
    assert tab.run("""
        const box = one(".picture").getBoundingClientRect(), {offsetTop, height} = visualViewport;
        return box.top <= offsetTop && offsetTop + height <= box.bottom;
    """), "The picture doesn't fill the screen."
    assert zooms_out(tab, 195 + 400j), "A pinch on the picture doesn't zoom out."
    expect_clock(tab, "14:00", "Tarn: 12 circling, 92 home.")

    # The corral's middle is bare snow.
    middle = tab.middle("one('.picture')")
    tab.fingers("Start", middle)
    tab.fingers("Start", middle, middle + 150)
    for aside in [130, 110, 90]:
        tab.fingers("Move", middle, middle + aside)
    tab.fingers("End")
    expect_clock(tab, "14:00", "Tarn: 12 circling, 92 home.")

    # The circle is a hair over a full one, since a finger's place is rounded.
    circle = [middle + cmath.rect(120, math.radians(degrees)) for degrees in range(0, 362, 19)]
    tab.fingers("Start", circle[0])
    for place in circle[1:]:
        tab.fingers("Move", place)
    time.sleep(0.5)
    tab.fingers("End")
    expect_clock(tab, "14:36")

# Whatever the page is zoomed in on, a pinch there gets the whole of it back.
for width, height in [(390, 800), (844, 390)]:
    with open_page(width, height, is_phone=True) as tab:
        tab.run("setMinutes(150); button('Follow a calf').click()")
        parts = "all('main *').filter(part => !part.parentElement.closest('svg'))"
        blocking = tab.run(f"""
            return {parts}
                .filter(part => !/auto|manipulation|pinch-zoom/.test(getComputedStyle(part).touchAction))
                .map(part => part.getAttribute("aria-label") ?? part.tagName);
        """)
        assert not blocking, f"A pinch can't zoom on {blocking}."

        for part in ["header", ".picture", ".caption", ".braid", ".stage", "dl"]:
            tab.run(f"one('{part}').scrollIntoView({{block: 'center'}})")
            middle = tab.middle(f"one('{part}')")
            assert pinch(tab, middle, 15, 100) > 1.3, f"At {width}x{height}, {part} doesn't zoom in."
            assert zooms_out(tab, middle), f"At {width}x{height}, {part} doesn't zoom out."
