# Unstirring the Herd

A day of reindeer sorting, seen from high above, that you can wind forward and back. At nine, 450
reindeer circle as one gray whirl. By three they've parted into five families' pens, like the petals
of a flower. The families are invented, and their colors stand in for earmarks.

- **Drag around the corral** to stir the herd. Clockwise winds the day forward, and a flick spins it.
- **Touch a calf** to see its path and its mother's. Touch bare snow, or press Escape, to let go.
- The slider, the buttons and the keys ←, →, Home and End also move through the day.

It's HTML and SVG, written in Stet. Stet's pages are experimental, and this one has only been tried
in Chromium.

    stet run --watch    # serves the page, with Node 22.15 or later
    stet test
    stet prove

## The rules that it keeps

Nothing is simulated. An animal's place is a formula of the time, and the day has 360,000 ticks. The
proofs cover every tick, and any route or pair that the types allow. They treat an animal as a
point, so its dab or its wash may overlap a fence or another animal.

**Any moment looks the same from either direction.** The herd, the light and the weather are all
drawn from the time alone. That's how the code is built, and no claim states it. A test reaches the
same moment from both sides and compares what's drawn. The opening hint and the marks on a calf that
you point at or follow depend on you as well.

**The corral and the pens add up to the whole herd.** It's proved that the six counts add up to the
number of animals, that each is the number standing inside that fence, and that no two enclosures
overlap.

**Animals pass only through gates.** It's proved that an animal is always in the corral or in its own
family's pen, and that when it changes between them from one tick to the next, it's in that family's
gateway at both. That it never jumps within an enclosure is only tested.

**Every calf ends in its mother's pen.** It's proved that both are in the corral at dawn, and in her
family's pen at dusk. That each calf's mother is in the page's herd is only tested.

**A calf takes on color only after a lap beside its mother.** It's proved that a calf with any color
has already gone a full turn, within a meter across and 2.5 degrees along of its mother at every
tick. It's also proved to be unpainted at dawn and fully painted at dusk.

The drawing, the words and the gestures are only tested. Page tests read the picture back: they count
the dabs inside each drawn fence, for example, and compare that with the figures on the page.

## Choices that the brief left open

- A circle of the pointer is 36 minutes, which is about one lap of the herd. The day stops at its ends.
- Everyone sees the same herd and the same day. Nothing is saved.
- The view rises as the pens spread. South is at the top, so the sun crosses from left to right.
- The gray is partly the five colors overlapping, and partly a gray glaze that thins as the corral
  empties.
- If your device asks for less motion, nothing moves by itself until you press Play.

## The code

It's all in site/src.

| Part | Files |
|-|-|
| The rules, with their claims | share, ground, route, pair, animal, reel |
| The day and its cast | day, family, herd, sun, story |
| The state | winding, hand, following |
| The picture | picture, camera, point, shapes, reindeer, fences, stains, trails, light, woods, weather, invitation |
| The page around it | app, clock_panel, tally_panel, calf_panel |

Of Stet's own parts it uses the look, icons, widgets/shortcuts and extra/gestures. It leaves out
extra/zoomable, because a drag here stirs and so can't also pan, and extra/data_table, because the
count is a key to the colors, in a fixed order, with nothing to sort or select.
