"""Reads where the controls and the words are laid out."""

MEASURES = """
// Nothing here looks at pixels, and painting every step would take most of the time.
one("main").style.opacity = 0;
const settled = () => scheduler.yield();
const setFont = family => document.documentElement.style.setProperty("--font-sans", family);
const press = async label => { button(label).click(); await settled(); };
const goTo = async minutes => { setMinutes(minutes); await settled(); };
const escape = async () => {
  one("main").dispatchEvent(new KeyboardEvent("keydown", {key: "Escape", bubbles: true}));
  await settled();
};

// Each control is known by its place in the markup, since some change their labels.
function places() {
  const found = {"the page's end": String(document.documentElement.scrollHeight)};
  for (const selector of [".picture", "input", "[aria-label='The day'] button", "dl button", ".braid",
                          "[aria-label='The calves'] .row button", ".milestones button"]) {
    all(selector).forEach((control, i) => {
      const {x, y, width, height} = control.getBoundingClientRect();
      found[`${selector} ${i + 1}`] = [x, y, width, height].map(side => side.toFixed(1)).join(" ");
    });
  }
  return found;
}

// The box of each line of words that's shown, less the room above and below its letters.
function lines() {
  const texts = document.createTreeWalker(one("main"), NodeFilter.SHOW_TEXT), found = [];
  for (let text; (text = texts.nextNode()); ) {
    if (text.parentElement.closest("svg") || !text.data.trim()) continue;
    if (!text.parentElement.checkVisibility({visibilityProperty: true})) continue;
    const range = new Range();
    range.selectNode(text);
    for (const {x, y, width, height} of range.getClientRects()) {
      found.push({part: text.parentElement, name: text.data, box: new DOMRect(x, y + height / 5, width, height * 0.6)});
    }
  }
  return found;
}

// Words that run into other words, a control, the picture or the window's side. In a wide font, the
// title may reach over the snow in the picture's corner.
function collisions() {
  const solids = all(".picture, input, button, .braid > svg")
    .map(part => ({part, name: part.innerText || part.tagName, box: part.getBoundingClientRect()}));
  const parts = [...lines(), ...solids], found = [];
  parts.forEach(({part, name, box}, i) => {
    if (box.left < -0.5 || box.right > document.documentElement.clientWidth + 0.5) found.push(`"${name}" is cut off`);
    for (const other of parts.slice(0, i)) {
      const across = Math.min(box.right, other.box.right) - Math.max(box.left, other.box.left);
      const down = Math.min(box.bottom, other.box.bottom) - Math.max(box.top, other.box.top);
      if (part.matches(".picture") && other.part.matches("h1")) continue;
      if (across > 0.5 && down > 0.5 && !part.contains(other.part)) found.push(`"${name}" overlaps "${other.name}"`);
    }
  });
  return found;
}

// Notes any control that isn't where it was first seen.
const first = {}, faults = [];
function look(when) {
  for (const [control, place] of Object.entries(places())) {
    first[control] ??= place;
    if (place != first[control]) faults.push(`${control} moves from ${first[control]} to ${place} ${when}`);
  }
}
"""
