# Reviews

## 2027-01-08, at f4867a0

Two small bugs, both in the page around the picture. I found no break in the spec's rules about
counts, gates, calves or direction, and no panic.

### What I tried

All of it was on the built page, in headless Chromium.

- At every minute: the count against the drawn animals, one family's bold animals and sentence, the
  calves' paint, and the tips of calves and of the close view's antlers against the fences.
- All 60 pairs up close, at 12 times each: the distance words, the braid's beads, the square's width
  and the 7 m margin. Also 177 clicks on a mother's back, and 84 on a picked family's calves.
- 25 runs of random clicks, drags and keys, each then compared with a new page at the same minute.
- Stirring by mouse and by finger: retraced, past dusk, let go outside, canceled, with a second finger,
  and with a key pressed midway. The keys with the focus on the slider, or on a button that goes away.
- The first and last letter of each pen's name at five times, in a large window and a phone's.
- 65 windows, from 320x568 to 1080x1800, for controls that move or overlap. Dark mode, high contrast
  and less motion.

### Bugs

1. **In a dark high-contrast theme, the picked family's name all but vanishes from the count.**
   - Input: with `forced-colors: active` and `prefers-color-scheme: dark`, which I emulated, open the
     page at 1440x900. Click Tarn in the count, and move the mouse away.
   - Right: Tarn can be read, and is marked. README.md says that the names "show which one is picked".
   - Seen: the other names are white on black. Tarn is rgb(44, 51, 71) on black, a contrast of about
     1.7 to 1, and its row has no tint. It looks disabled, if it's seen at all.
2. **In a tall window with a scroll bar that takes up room, following a calf moves the controls.**
   - Input: in a 640x1200 desktop window at 11:30, click "Follow a calf".
   - Right: the picture, the slider and the buttons stay put. README.md says "No control moves as the
     page is used", and excepts only the count, under 600 pixels wide.
   - Seen: a scroll bar appears, and the picture shrinks by 15 px. The slider, Play, Wind back, the
     button that was clicked and the count's names all jump up by 15 px, which is half a button.
     The picture and the buttons also move at 500x1050, 560x1300, 768x1300 and 900x1450. Nothing moved
     in the 28 windows with a touch screen.

### For the owner to decide

- **Should snow outside the picture's square count as bare snow?** At 1440x900 and 9:40, pick Tarn and
  click among the spruce at (215, 385) or (1240, 430). Tarn stays picked. At (1150, 430) it's let go.
  In the wide view, nothing shows where the square ends.
- **Should a milestone's minute show it as reached?** Sleet's says "Meets her 11:34". Set the slider to
  11:34, and the page says "they haven’t found each other yet". Press the milestone, and it's also
  11:34, with "Found her!". The clock drops the seconds. 12:14 and 13:12 fall short in the same way.
- **Should two fingers count as a touch?** With Tarn picked on a phone, rest one finger on the snow,
  move a second as if to pinch, and lift both. The picking ends.
- **Should holding the slider's thumb stop Play?** Held still for two seconds, it ran on from 10:40 to
  10:48, out from under the mouse. A press on the picture or the braid does stop it.
- **Is a few pixels beside a calf "its body"?** At 1440x900, close on Sleet at 13:44, click its
  mother's back at (730, 455). That's about 5 px clear of any calf's shape, and Flurry is followed.
