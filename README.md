# Unstirring the Herd

This page shows a day of reindeer sorting from high above, and lets you wind it forward and back. At
9:00, 450 reindeer circle in a corral as one gray whirl. By 15:00 they've parted into five families'
pens, like the petals of a flower. The families are invented, and their colors stand in for earmarks.

## Run it

The page is HTML and SVG, written in Stet. Stet's pages are experimental, and this one has only been
tried in Chromium. With Stet and Node 22.15 or later, run this in the project's folder:

    stet run --watch

1. Open http://127.0.0.1:8080. The herd turns for a few seconds, and comes to rest at about 9:06.
   An arrow over it, the opening hint, shows which way to drag.
2. Press on the herd, drag one full circle clockwise around the corral, pause, and let go.
3. The clock now reads about 9:42, and says "One by one, the colors find their gates." The first
   few amber animals are in the pen at the upper right, which is the Cloudberry family's.

## Use it

- **Stir** by dragging around the corral. Clockwise winds the day forward, and a flick spins it. The
  slider, Play, Wind back and the keys ←, →, Home and End also move through the day.
- **Follow a calf** by touching it, to see its path and its mother's. Its story appears too, with a
  button for each of its three milestones.
- **The braid** is a strip in that story, whose two strands show how far apart the pair is all day.
  Press it or drag along it to go to a minute.
- **Look closer** goes from the wide view of the whole herd to a close view of the pair, and **See
  it all** goes back.
- **Pick a family** out of the gray by touching its name, at its pen or in the count, which lists
  how many animals are in each enclosure.
- **Let go** of a calf or a family by touching bare snow or pressing Escape.

## What is proved, and what is only tested

Nothing is simulated. An animal's place is a formula of the time, which is counted in ticks, a
thousand to a minute. The proofs are about those formulas, for every animal at every tick. They show
that the counts add up, that animals pass only through gates, and that a calf takes its color only
after its lap and ends in its mother's pen. **A rule below is proved only where it says so, and is
otherwise only tested.**

Every proof stops short of the drawing, and treats an animal as a point. So what the page shows is
only tested, even for a proved rule, and so are the gestures and the layout. The tests read back the
shapes, words and pixels at chosen times and in chosen windows, and phones are only emulated. It isn't
proved that the page never stops with an error.

    stet prove
    stet test --scripts         # The scripts need Python 3 and Chromium.
    slow/planted_mistakes.py    # This plants mistakes in a copy, and fails if one goes uncaught.

## The rules

### Everything is drawn where its formula puts it

- Each animal has its own family's color and the right amount of paint. Animals may overlap, and the
  faint wash behind one may brush over a fence.

### Any moment looks the same from either direction

- A moment is one tick. The clock shows only minutes, so two moments that both read 11:34 can differ,
  and it may show a milestone's minute before that milestone is reached.
- The time, the count and the sun depend on the tick alone, however the day is moving. The page's code
  never asks for the real time, or for chance that could differ between visits (both proved).
- A moment's picture is the same in motion as at rest. Only the opening hint, the buttons, the view,
  the picked family and the marks on a calf that you point at or follow depend on you as well.
- Everyone sees the same herd and the same day, and nothing is saved.

### Winding goes where you send it

- A circle of the pointer is 36 minutes, which is about one lap of the herd. The day stops at its ends.
- A stroke counts for just as much when it's retraced (proved).
- The part of a drag that crosses the very middle counts for nothing, and a flick that's aimed through
  it doesn't spin.
- When the day is running toward a moment, it never overshoots, or comes to rest anywhere else by
  itself (proved). Each button aims for the right moment, and gets there.
- Any touch on the picture stops Play, even on a pen's name. Picking a family in the count doesn't,
  and neither does holding the slider.
- If your device asks for less motion, nothing moves by itself until you press Play.

### No gesture leaves you unable to get back to the controls

- Two fingers zoom the page, on the picture and the braid as on the words. From when a second finger
  lands, anywhere, until all have lifted, neither of them winds, spins, picks or lets go of anything.
- A pinch that starts on the slider moves the slider, but that's too thin ever to fill the screen.

### The corral and the pens add up to the whole herd

- The six counts add up to 450, each is the number standing inside that fence, and no two enclosures
  overlap (proved).

### Animals pass only through gates

- An animal is always in the corral or in its own family's pen, and goes from one to the other only
  through that family's gateway (proved).
- It never jumps. In a tick it moves at most 5 cm toward or away from the corral's middle, and an
  eighth of a degree around it (proved).
- A grown animal's whole outline stays within the drawn fences.

### Every calf ends in its mother's pen

- Each of the 60 calves has a mother of its own in the herd. Both are in the corral at dawn and in her
  family's pen at dusk, and they leave on the same tick (all proved).
- Once they've met, a calf in the corral stays at most a meter to her side, and a meter ahead or
  behind (proved). In their pen they stay within two meters, though the proof allows several.

### A calf takes on color only after a lap beside its mother

- A calf with any color has already run a full lap, beside its mother all the way. It's unpainted at
  dawn, never loses color as the day goes on, and is fully painted when it leaves (all proved).
- The words say that every calf has its color once all are fully painted, and never before (proved).

### Following a calf shows the pair's paths

- In the wide view, a path is faint where it's yet to be run, and stops at the pen's wall until that
  has spread. Up close, it's just the last 20 minutes.

### A touch acts on what's drawn under it

One rule serves both views, and the first of these that applies decides.

1. A touch on a pen's name picks that family. So does one within 20 pixels of it, unless a calf or the
   followed calf's mother is nearer. No calf ever reaches a name.
2. A touch on a calf follows it. Where calves overlap, the uppermost counts, and the followed one or a
   picked family's are drawn over the others.
3. A touch on the followed calf's mother keeps the pair.
4. The nearest calf within 20 pixels counts, with that mother standing for her calf.
5. Anything else in the picture is bare snow, including the other grown animals.

The rule goes by each shape as it's drawn, up to the middle of the line around it, and a ring is no
part of an animal. A drag stirs wherever it starts, even on a name. The picture is a square, and the
snow outside it takes no touch.

### The braid and the words agree with where the two are drawn

- The braid runs from 9:00 to 15:00, and its gap is the pair's distance, on one scale for all pairs.
  So its strands never cross. It's as tall as the corral is wide.
- The calf's strand takes the family's color only as the calf does.
- The distance is given to the nearest meter, halves up, or as "Side by side" under 1.5 m. Before they
  meet, a calf that's under 3 m from its mother is "So close", and otherwise "Lost in the whirl". (Both
  are proved, given the distance in millimeters. Measuring it is only tested.)

### Up close, the pair is always in the picture

- The close view shows a patch of ground that's centered midway between the two, and is as wide as
  their distance plus 16 m. Both are at least 7 m inside its edges. (All of that is proved, given where
  the two stand, anywhere within 100 m of the corral's middle.)
- They're 7 m inside even its torn edge. The patch never turns, and in a tick it moves, grows or
  shrinks by under 10 cm.
- Paths and rings are as thin as in the wide view, and neither animal nor its ring hides the other.
  Nothing on the ground passes behind the page's words.
- Going on to another calf stays close. Letting go in any way returns to the wide view.

### Just the picked family stands out, and the sentence agrees

- All of its animals stand out, each where it would be drawn anyway. The rest are paled, but can be
  seen. A calf that has no color yet stays white, and stands out by a dark outline.
- The sentence by the time gives how many of the family stand in the corral and how many in its pen,
  and those add up to the whole family (proved).
- Picking doesn't change the time, and the family stays picked as the day is wound. Another name
  changes the family, and the same name lets go of it. The picture is then as it was.
- Picking a family lets go of any calf, and following any calf ends the picking. Either one hides the
  opening hint.
- In the count, a name's whole row can be touched. The names there work by keyboard, and show which
  one is picked.

### The picture and its controls are in sight together

- At the usual text size, the whole picture, the time, the slider, Play, the braid, the distance,
  Another calf, Look closer and Let go fit in every window that's at least 600 px each way. The picture
  is at least half the window's shorter side. They also fit at 390x800 and 844x390.
- The count and a calf's milestones may need scrolling. With larger text, so may anything, and a window
  gets the layout of a smaller one.
- A wide window has the words in its corners. In an upright or squarish one under 1000 px wide, the
  controls are below the picture. In one that's under 600 px high and at least 640 wide, they're beside
  it, and the count is below it.
- On an upright phone, the count is below the braid and beside the rest of a calf's story. Under 360 px
  wide, it's below the story's room.

### No control moves as the page is used

- This holds in any font, with the browser's font size at up to 24 px. Words that change keep the room
  of their longest sentence, and a calf's story keeps its room while no calf is followed. So the page's
  length doesn't change either, and no scroll bar comes or goes.

### The families' names can be read, whatever the browser's colors

- The page stays light in dark mode, and under the browser's automatic darkening.
- In a high-contrast theme, the names take the theme's colors, and the picked one's row is ringed.

## Choices in the painting

- The view rises as the pens spread. South is at the top, so the sun crosses from left to right.
- The gray is partly the five colors overlapping, and partly a glaze that thins as the corral empties.
- A family's tracks in the snow deepen as its pen fills, so some show faintly before they've been run.
- Up close, the sun's disc, the pens' names and those tracks are left out. Washes are blots that stay
  where they're laid, and the pair and one grown animal in nine are seen to breathe.

## The code

The modules are in site/src, each with any styles and tests beside it under the same name.

| Part | Files |
|-|-|
| The rules that have claims | share, ground, route, pair, animal, reel, scene, span, camera, and longer proofs in proofs/ |
| The day and its cast | day, family, herd, sun, story |
| The state | winding, following, hand |
| What a touch lands on, and which pointer has hold | touch, grip |
| The picture, and which layers each view has | picture, layers, invitation |
| The layers | reindeer, trails, fences, pen_name, stains, watercolor, light, woods, breath, weather |
| Their geometry | point, pose, shapes, outline |
| The page around the picture | app, clock_panel, tally_panel, calf_panel, braid, room |
| The layouts, and the colors and type | site/layouts.css, site/style.css |
| Tests of the whole page | layout.tests, stillness.tests, moments.tests |
| Helpers that use the page, read it and photograph it | driving.tests, reading.tests, portraits.tests |

A page test can't see pixels, so the scripts in test/ look at screenshots. Those that need a zoomed
page, larger text, a scroll bar or a high-contrast theme drive Chromium themselves, through
test/support/browser.py.

Of Stet's own parts, the page uses the look, icons, widgets/shortcuts and extra/gestures. It leaves
out extra/zoomable, because a drag here stirs and so can't also pan, and the pair sets the close view.
It leaves out widgets/range_slider, because the braid sets one time and not a range. It leaves out
extra/data_table, because the count is a key to the colors with nothing to sort, and a plain button
does for picking a family.
