# Reviews

## 2027-01-08, at f4867a0

Two small bugs, both in the page around the picture. I found no break in the spec's rules about
counts, gates, calves or direction, and no panic.

### What I tried

All of it was on the built page, in headless Chromium.

- At every minute: the count against the drawn animals, one family's bold animals and sentence, the
  calves' paint, and the tips of calves and of the close view's antlers against the fences.
- All 60 pairs up close, at 12 times each: the distance words, the braid's beads, the square's width
  and the 7 m margin. Also 177 clicks on a mother's back, and 84 on a picked family's calves.
- 25 runs of random clicks, drags and keys, each then compared with a new page at the same minute.
- Stirring by mouse and by finger: retraced, past dusk, let go outside, canceled, with a second finger,
  and with a key pressed midway. The keys with the focus on the slider, or on a button that goes away.
- The first and last letter of each pen's name at five times, in a large window and a phone's.
- 65 windows, from 320x568 to 1080x1800, for controls that move or overlap. Dark mode, high contrast
  and less motion.

### Bugs

1. **In a dark high-contrast theme, the picked family's name all but vanishes from the count.**
   - Input: with `forced-colors: active` and `prefers-color-scheme: dark`, which I emulated, open the
     page at 1440x900. Click Tarn in the count, and move the mouse away.
   - Right: Tarn can be read, and is marked. README.md says that the names "show which one is picked".
   - Seen: the other names are white on black. Tarn is rgb(44, 51, 71) on black, a contrast of about
     1.7 to 1, and its row has no tint. It looks disabled, if it's seen at all.
2. **In a tall window with a scroll bar that takes up room, following a calf moves the controls.**
   - Input: in a 640x1200 desktop window at 11:30, click "Follow a calf".
   - Right: the picture, the slider and the buttons stay put. README.md says "No control moves as the
     page is used", and excepts only the count, under 600 pixels wide.
   - Seen: a scroll bar appears, and the picture shrinks by 15 px. The slider, Play, Wind back, the
     button that was clicked and the count's names all jump up by 15 px, which is half a button.
     The picture and the buttons also move at 500x1050, 560x1300, 768x1300 and 900x1450. Nothing moved
     in the 28 windows with a touch screen.

### For the owner to decide

- **Should snow outside the picture's square count as bare snow?** At 1440x900 and 9:40, pick Tarn and
  click among the spruce at (215, 385) or (1240, 430). Tarn stays picked. At (1150, 430) it's let go.
  In the wide view, nothing shows where the square ends.
- **Should a milestone's minute show it as reached?** Sleet's says "Meets her 11:34". Set the slider to
  11:34, and the page says "they haven’t found each other yet". Press the milestone, and it's also
  11:34, with "Found her!". The clock drops the seconds. 12:14 and 13:12 fall short in the same way.
- **Should two fingers count as a touch?** With Tarn picked on a phone, rest one finger on the snow,
  move a second as if to pinch, and lift both. The picking ends.
- **Should holding the slider's thumb stop Play?** Held still for two seconds, it ran on from 10:40 to
  10:48, out from under the mouse. A press on the picture or the braid does stop it.
- **Is a few pixels beside a calf "its body"?** At 1440x900, close on Sleet at 13:44, click its
  mother's back at (730, 455). That's about 5 px clear of any calf's shape, and Flurry is followed.

## 2027-01-08, second review, at b4c5f5d

One bug that can strand a visitor on a phone, and two small ones. I found no break in the spec's rules,
and no panic. The code hasn't changed since the review above, so its bugs and questions still stand.

### What I tried

I looked where that review didn't, on the built page in headless Chromium. Phones were emulated.

- Pinching the page larger, the browser's font size at 20 and 24 px, a machine with none of the page's
  fonts, windows from 260x533 to 3440x1300, and the browser's automatic darkening.
- Back and reload. The slider dragged out and back, canceled, scrolled from, and clicked during Play.
- Stirring with a stylus, in tiny steps, with the text selected, with the right button pressed midway,
  and through a resize. Shaky and long touches, Escape while dragging the braid, held keys, and Tab.
- All 180 milestones, each pressed after "Another calf", against the clock, the words and the paint.
- Every pixel of every calf in the wide view, at five times, for which calf is nearest.
- The herd's sentence at every minute. By `stet eval`: that no path already run lies outside a pen
  that has since spread, how far apart a pair gets, and how sharply the animals turn.
- Three whole days of Play: wide, up close and with a family picked. Each took 90 seconds, at 46 frames
  a second or more on average, and the heap stayed under 5 MB.

### Bugs

1. **On a phone, zooming in can leave you stuck in the picture.**
   - Input: at 390x800 with a touch screen, spread two fingers on the sentence by the time, until the
     page is about 2.7 times as large. Swipe down from there, 250 px in a fifth of a second, to bring the
     herd into view. The page glides, and stops with the picture filling the screen. A much faster or
     slower swipe leaves some words in sight, and you can pinch on those.
   - Right: a pinch or a swipe gets you back to the time, the count and the buttons. Zooming is a
     natural way to look at animals this small, and the page allows it.
   - Seen, three times out of three: pinching at the top, middle or bottom doesn't zoom out, and swiping
     up or down doesn't scroll. Each just winds the day. A double tap doesn't help either, and a reload
     keeps the zoom.
2. **With larger or wider text, the controls move as the page is used.**
   - Input: set the browser's font size to 20 px, which is Chromium's "Large". At 390x800, wind the day
     past 12:03, 14:22 and 14:44. Then follow a calf at 11:30.
   - Right: README.md says that "No control moves as the page is used", and that the braid fits in a
     window of this size. It makes no exception for the size of the text.
   - Seen: the slider and every button below it jump 23 px down, up and down again at those times. Only
     the top 29 px of the braid's 92 are in the window. At 1366x768, clicking "Follow a calf" at 11:30
     moves Play and that button down 22 px. With 24 px text, they move 23 px at 1440x900 and 83 px at
     1280x800.
   - Also at the usual size, if the machine's only serif is DejaVu: at 390x800, with no calf followed,
     the names in the count jump up 23 px at 13:27.
3. **In the wide view, a click on one calf's tip can follow its neighbor.**
   - Input: at 1440x900 and 9:00, click (532, 587). That's inside Tussock's shape, and no other calf's.
   - Right: Tussock is followed. README.md says "A touch picks the calf that's under it".
   - Seen: Gust is followed. Likewise (904, 273) at 14:00 is on Sleet, and follows Flurry. It's rare:
     about 1 in 500 of the pixels on calves is nearer to another calf's middle.

### For the owner to decide

- **Should a touch on the ringed mother keep the pair in the wide view too?** At 1440x900, follow Sleet,
  go to 9:55 and click her at (710, 596). Sleet is let go. README.md says that she counts as bare snow
  there, but she's ringed just as her calf is, and up close the same touch keeps the pair.
- **Should the time be in sight in half of a desktop screen?** At 960x950 the picture is 945 px tall,
  so the time, Play and the count all start below the window. The clock can't be seen while stirring
  without scrolling part of the picture away.
- **Should the page opt out of the browser's automatic darkening?** With that emulated, the snow and the
  sun turn black, and the pens' names can hardly be read. Ordinary dark mode leaves the page light.
