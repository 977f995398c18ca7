"""Reads where the controls and the words are laid out, in any window and font."""
import contextlib
import json

from support.browser import open_page

MEASURES = """
// Each control is known by its place in the markup, since some change their labels.
function places() {
  const found = {"the page's end": String(document.documentElement.scrollHeight)};
  for (const selector of [".picture", "input", "[aria-label='The day'] button", "dl button", ".braid",
                          "[aria-label='The calves'] .row button", ".milestones button"]) {
    all(selector).forEach((control, i) => {
      const {x, y, width, height} = control.getBoundingClientRect();
      found[`${selector} ${i + 1}`] = [x, y, width, height].map(side => side.toFixed(1)).join(" ");
    });
  }
  return found;
}

// The box of each line of words that's shown, less the room above and below its letters.
function lines() {
  const texts = document.createTreeWalker(one("main"), NodeFilter.SHOW_TEXT), found = [];
  for (let text; (text = texts.nextNode()); ) {
    if (text.parentElement.closest("svg") || !text.data.trim()) continue;
    if (!text.parentElement.checkVisibility({visibilityProperty: true})) continue;
    const range = new Range();
    range.selectNode(text);
    for (const {x, y, width, height} of range.getClientRects()) {
      found.push({part: text.parentElement, name: text.data, box: new DOMRect(x, y + height / 5, width, height * 0.6)});
    }
  }
  return found;
}

// Words that run into other words, a control, the picture or the window's side. In a wide font, the
// title may reach over the snow in the picture's corner.
function collisions() {
  const solids = all(".picture, input, button, .braid > svg")
    .map(part => ({part, name: part.innerText || part.tagName, box: part.getBoundingClientRect()}));
  const parts = [...lines(), ...solids], found = [];
  parts.forEach(({part, name, box}, i) => {
    if (box.left < -0.5 || box.right > document.documentElement.clientWidth + 0.5) found.push(`"${name}" is cut off`);
    for (const other of parts.slice(0, i)) {
      const across = Math.min(box.right, other.box.right) - Math.max(box.left, other.box.left);
      const down = Math.min(box.bottom, other.box.bottom) - Math.max(box.top, other.box.top);
      if (part.matches(".picture") && other.part.matches("h1")) continue;
      if (across > 0.5 && down > 0.5 && !part.contains(other.part)) found.push(`"${name}" overlaps "${other.name}"`);
    }
  });
  return found;
}
"""

# This takes each step, and stops at the first control that isn't where it was first seen.
USING = """
const first = {};
for (const step of steps) {
  if (typeof step == "number") setMinutes(step);
  else if (step == "Escape") pressEscape();
  else all("button").find(found => found.innerText.startsWith(step)).click();
  await settled();

  const faults = minds_crowding ? collisions() : [];
  for (const [control, place] of Object.entries(places())) {
    first[control] ??= place;
    if (place != first[control]) faults.push(`${control} moves from ${first[control]} to ${place}`);
  }

  const calf = one("h2")?.innerText ?? "no calf";
  if (faults.length) return [`${faults[0]} after the step ${step}, with ${calf} at ${one(".time").innerText}`];
}
return [];
"""


class Screen:
    """The page on one kind of screen, with one size of text."""

    def __init__(self, tab, is_touched, font_size):
        self.tab = tab
        self.description = f"{'a touch screen' if is_touched else 'a mouse'} and {font_size} px"

    def check(self, window, font, script, **values):
        """Runs a script that returns faults, and gives the first. The font "" is the page's own."""
        self.tab.resize(*window)
        names = "".join(f"const {name} = {json.dumps(value)};" for name, value in values.items())
        faults = self.tab.run(f"""
            document.documentElement.style.setProperty("--font-sans", {json.dumps(font)});
            {names}{MEASURES}{script}
        """)
        where = "At {}x{}".format(*window) + f" with {self.description} {font or 'text'}"
        return [f"{where}, {fault}." for fault in faults[:1]]

    def use(self, window, font, steps, minds_crowding=False):
        """Gives the first fault that some steps bring out. Each is a minute of the day to go to, the
        start of a button's label, or "Escape"."""
        return self.check(window, font, USING, steps=steps, minds_crowding=minds_crowding)


@contextlib.contextmanager
def open_screen(is_touched=False, font_size=16):
    with open_page(390, 800, is_touched=is_touched, font_size=font_size) as tab:
        tab.run("stopPainting()")
        yield Screen(tab, is_touched, font_size)
