# Unstirring the Herd

A day of reindeer sorting, seen from high above, that you can wind forward and back. At nine, 450
reindeer circle as one gray whirl. By three they've parted into five families' pens, like the petals
of a flower. The families are invented, and their colors stand in for earmarks.

- **Drag around the corral** to stir the herd. Clockwise winds the day forward, and a flick spins it.
  The part of a drag that crosses the very middle counts for nothing, and a flick that's aimed through
  it doesn't spin.
- **Touch a calf** to see its path and its mother's. Touch bare snow, or press Escape, to let go.
- **Their braid** shows how far apart the two are, all day. Press it or drag along it to go to a minute.
- **Look closer** brings the view down to the pair, and **See it all** goes back.
- **Touch a family's name,** in the count or at its pen, to pick its animals out of the gray.
- **Pinch** to zoom the page, on the picture as on the words.
- The slider, the buttons and the keys ←, →, Home and End also move through the day.

It's HTML and SVG, written in Stet. Stet's pages are experimental, and this one has only been tried
in Chromium.

    stet run --watch    # serves the page, with Node 22.15 or later
    stet test --scripts # the scripts in test/ need Python 3 and Chromium
    stet prove

## The rules that it keeps

Nothing is simulated. An animal's place is a formula of the time, which is counted in ticks, a
thousand to each minute on the clock. The proofs cover every animal at every tick. They treat an
animal as a point, so dabs overlap one another, and the faint wash behind one may brush over a fence.

**Every proof stops short of the drawing.** What the page shows is only tested. At each half hour, a
test finds all 450 animals drawn where the formulas put them, with the right family and amount of
paint.

The words, the gestures and the layout are only tested too, except where a rule below says
"Proved". Nor is it proved that the page never stops with an error.

### Any moment looks the same from either direction

- A moment is one tick. The clock shows only minutes, so two moments that both read 11:34 can differ.
- **Proved:** the time, the count and the sun depend on the tick alone, however the day is moving.
  The page's code never asks for the real time, or for chance that could differ between visits.
- **Only tested:** that the picture is the same. Moments are caught during a stir and a flick each way,
  Play and Wind back, and compared with a new page at rest. That's done for the whole herd, a followed
  calf, the close view and a picked family, and some of them are compared by their pixels.
- The opening hint, the buttons, how close the view is, which family is picked, and the marks on a calf
  that you point at or follow depend on you as well.

### Winding goes where you send it

- **Proved:** a stroke counts for just as much when it's retraced. When the day is running toward a
  moment, as it is for Play or Wind back, it never overshoots, or comes to rest anywhere else by itself.
- **Only tested:** how far your drag winds the day, and that each button aims for the right moment and
  gets there.

### No gesture leaves you unable to get back to the controls

- One finger stirs, and two zoom the page, on the picture and the braid as on the words.
- From when a second finger lands, anywhere, until all have lifted, the picture and the braid don't
  wind, spin, pick or let go of anything.
- A pinch that starts on the slider moves the slider, but that's too thin ever to fill the screen.
- **Only tested,** on an emulated phone: six parts of the page are zoomed in on and out of, and drawn
  gestures of two and three fingers leave the day as it was.

### The corral and the pens add up to the whole herd

- **Proved:** the six counts add up to 450, each is the number standing inside that fence, and no two
  enclosures overlap.
- **Only tested:** that the figures on the page match the animals drawn inside each drawn fence.

### Animals pass only through gates

- **Proved:** an animal is always in the corral or in its own family's pen. It goes from one to the
  other only through that family's gateway. It never jumps: in a tick it moves at most 5 cm toward or
  away from the corral's middle, and an eighth of a degree around it.
- **Only tested:** that the fences in those proofs are the ones that are drawn. At every minute, each
  grown animal is seen within the drawn fences, and it crosses once, between its own gateposts. Each
  calf is watched for the four minutes around its crossing. At every minute, a grown animal's whole
  outline is within the fences too.

### Every calf ends in its mother's pen

- **Proved:** both are in the corral at dawn and in her family's pen at dusk, and they leave on the
  same tick. Each of the 60 calves has a mother of its own in the herd.
- **Proved:** once they've met, a calf in the corral stays beside its mother: at most a meter to her
  side, and a meter ahead or behind.
- **Only tested:** that they stay within two meters in their pen. There the proof allows several.

### A calf takes on color only after a lap beside its mother

- **Proved:** a calf with any color has already run a full lap, beside its mother all the way. It's
  unpainted at dawn, never loses color as the day goes on, and is fully painted by the time it leaves
  the corral.
- **Proved:** the words say that every calf has its color once all are fully painted, and never before.
- **Only tested:** how the calves look. Each is drawn bare in the last minute of its lap, and tinted
  in the next. One from each family is watched all the way around, beside one drawn animal. The
  calves' colors are read from screenshots at four times of day, and their mothers' at dusk.

### Touching a calf shows the pair's paths

- **Only tested:** both paths of all 60 pairs are read back, point by point, at three times of day.

### A touch acts on the animal that's drawn under it

- One rule serves both views. A calf under the touch comes first: the followed one, or else the
  uppermost. Next, the followed calf's mother keeps the pair. Failing that, the nearest within 20 pixels
  counts, with that mother standing for her calf. Any other grown animal counts as bare snow.
- It goes by each shape as it's drawn, up to the middle of the line around it. A ring is no part of an
  animal. A picked family's calves are drawn over the others, and so are uppermost.
- A touch on a pen's name comes before all that. So does one within 20 pixels of the name, unless a
  calf or the followed calf's mother is nearer.
- So a touch on a calf that overlaps no other, and no pen's name, follows that calf.
- **Only tested:** some 700 touches on and around the animals, in a phone's window and a large one, are
  compared with what the browser says is under them. At every minute, no calf reaches a name.

### The braid and the words agree with where the two are drawn

- The gap between the strands is in proportion to the distance on the ground, on one scale for all
  pairs, from 9:00 to 15:00. The calf's strand takes the family's color only as the calf does.
- The distance is given to the nearest meter, halves up, or as "Side by side" under 1.5 m. Before they
  meet, a calf that's under 3 m from its mother is "So close", and otherwise "Lost in the whirl".
- **Proved:** given the distance in millimeters, the words follow those two rules.
- **Only tested:** measuring that distance, and all of the braid. For each of the 60 pairs, the gap and
  the words are compared with the two drawn animals at four times of day. The marks, and when the
  strand takes its color, are read back for one calf.

### Up close, the pair is always in the picture

- The square is centered midway between the two, is as wide as their distance plus 16 m, and never
  turns. Both stand at least 7 m inside its edges, and it never jumps as the day is wound.
- Each path is its last 20 minutes. Paths and rings are as thin as in the wide view, and neither animal
  nor its ring hides the other. Nothing on the ground passes behind the page's words.
- Going on to another calf stays close. Letting go in any way returns to the wide view.
- **Proved:** given where the two stand, anywhere within 100 m of the corral's middle, the square is
  centered between them, has that width, and holds both at least 7 m inside its edges.
- **Only tested,** but at every tick for all 60 pairs: that they stand 7 m inside even the picture's
  torn edge, and that in a tick the square moves, grows or shrinks by under 10 cm.
- **Only tested:** the rest. Every pair is found drawn about the middle at three times of day. The
  width of a path and a ring, the breath, a calf that's right over its mother, and the clear margin
  behind the title are read from screenshots. Each of the 60 mothers is touched all around her outline,
  at one time of day.

### Just the picked family stands out, and the sentence agrees

- All of its animals stand out, each where it would be drawn anyway. The rest are paled, but can be
  seen. The sentence by the time says how many of the family are circling, and how many are home.
- A calf that has no color yet stands out by a dark outline, and stays white until it has run its lap.
- The family stays picked as the day is wound. Picking doesn't change the time, and picking in the
  count doesn't stop Play. The names there work by keyboard, and show which one is picked.
- A touch on a pen's name comes before a calf nearby, and a drag that starts there stirs.
- Another name changes the family. The same name, bare snow or Escape ends the picking, and the
  picture is then as it was.
- Picking a family lets go of any calf, and following any calf ends the picking.
- **Proved:** at every tick, the sentence gives the number of that family standing in the corral and
  the number standing in its pen, and those add up to the whole family.
- **Only tested:** the rest, and that the page shows that sentence. For each family at seven times of
  day, the bold animals are compared with the ordinary ones and with the sentence. For two families,
  the bold colors, the calves' outlines and the paling are read from screenshots.

### The picture and its controls are in sight together

- At the usual text size, the whole picture, the time, the slider, Play, the braid, the distance,
  Another calf, Look closer and Let go fit in every window that's at least 600 px each way. The picture
  is at least half the window's shorter side. They also fit at 390x800 and 844x390.
- The count and a calf's milestones may need scrolling. With larger text, so may anything.
- **Only tested,** with a mouse and with a touch screen: in those two windows, and in 168 larger ones
  with the page's own font and a wider one.

### No control moves as the page is used

- That holds in any font, with the browser's font size at up to 24 px. Words that change keep the room
  of their longest sentence, and a calf's story keeps its room while no calf is followed. So the page's
  length doesn't change either, and no scroll bar comes or goes.
- With larger text, a window gets the layout of a smaller one.
- **Only tested:** in 72 windows, with four fonts at three sizes, and at every minute in seven more.

### The families' names can be read, whatever the browser's colors

- The page stays light in dark mode, and under the browser's automatic darkening.
- In a high-contrast theme, the names take the theme's colors, and the picked one's row is ringed.
- **Only tested,** by screenshots with those settings emulated.

To see that the checks still bite, run slow/planted_mistakes.py. It plants mistakes in a copy of the
project, one at a time, and fails if any goes uncaught.

## Limits

- Snow outside the picture's square takes no touch.
- A milestone can fall partway through its minute, so the clock may show that minute before it's reached.
- Holding the slider doesn't stop Play.

## Choices that the brief left open

- A circle of the pointer is 36 minutes, which is about one lap of the herd. The day stops at its ends.
- Everyone sees the same herd and the same day. Nothing is saved.
- The view rises as the pens spread. South is at the top, so the sun crosses from left to right.
- The gray is partly the five colors overlapping, and partly a gray glaze that thins as the corral
  empties.
- A family's tracks in the snow deepen as its pen fills, so some show faintly before they've been run.
- A pair's path is faint where it's yet to be run, and stops at the pen's wall until that has spread.
- The braid is as tall as the corral is wide. Its strands never cross, since the gap is the distance.
- Up close, the sun's disc, the pens' names and the tracks in the snow are left out. Washes are blots
  that stay where they're laid, and the pair and one grown animal in nine are seen to breathe.
- Like any touch on the picture, one on a pen's name stops Play. In the count, a name's whole row can
  be touched.
- The opening hint is hidden while a family is picked, as it is while a calf is followed.
- In an upright or squarish window under 1000 pixels wide, the controls are below the picture.
- On an upright phone, the count is below the braid and beside the rest of a calf's story. Under 360
  pixels wide, it's below the story's room.
- In a window that's under 600 pixels high and at least 640 wide, the count is below the picture.
- If your device asks for less motion, nothing moves by itself until you press Play.

## The code

It's in site/src, with the longer proofs in site/src/proofs. The scripts in test/ look at screenshots,
since a page test can't see pixels. Those that need a zoomed page, larger text, a scroll bar or a
high-contrast theme drive Chromium themselves, through test/support/browser.py.

| Part | Files |
|-|-|
| The rules, with their claims | share, ground, route, pair, animal, reel, scene, span, camera |
| The day and its cast | day, family, herd, sun, story |
| The state | winding, hand, following |
| The picture | picture, point, shapes, outline, reindeer, fences, pen_name, stains, trails, light, woods, weather, invitation |
| The picture up close | watercolor, breath |
| The page around it | app, clock_panel, tally_panel, calf_panel, braid, room |

Of Stet's own parts it uses the look, icons, widgets/shortcuts and extra/gestures. It leaves out
extra/zoomable, because a drag here stirs and so can't also pan, and the close view is set by the pair
and not by hand; widgets/range_slider, because the braid sets one time and not a range; and
extra/data_table, because the count is a key to the colors, in a fixed order, with nothing to sort,
and a plain button does for picking a family.
