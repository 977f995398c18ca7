"""Reads where the controls and the words are laid out."""

MEASURES = """
// Nothing here looks at pixels, and painting every step would take most of the time.
one("main").style.opacity = 0;
const settled = () => scheduler.yield();
const setFont = family => document.documentElement.style.setProperty("--font-sans", family);
const press = async label => { button(label).click(); await settled(); };
const goTo = async minutes => { setMinutes(minutes); await settled(); };
const escape = async () => {
  one("main").dispatchEvent(new KeyboardEvent("keydown", {key: "Escape", bubbles: true}));
  await settled();
};

// Each control is known by its place in the markup, since some change their labels.
function places() {
  const found = {"the page's end": String(document.documentElement.scrollHeight)};
  for (const selector of [".picture", "input", "[aria-label='The day'] button", "dl button", ".braid",
                          "[aria-label='The calves'] .row button", ".milestones button"]) {
    all(selector).forEach((control, i) => {
      const {x, y, width, height} = control.getBoundingClientRect();
      found[`${selector} ${i + 1}`] = [x, y, width, height].map(side => side.toFixed(1)).join(" ");
    });
  }
  return found;
}
"""
