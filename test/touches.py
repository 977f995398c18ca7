#!/usr/bin/env python3
"""A touch acts on what's drawn under it, as the browser itself judges the shapes."""
import collections
import sys

from support.browser import open_page

# This touches the picture around and on the animals, and reports what should have happened and what
# did. It reads the shapes from the page, and knows nothing of how the page finds them.
TOUCHING = """
const frame = one("svg[role=img]"), square = frame.getBoundingClientRect();
let seed = 1;
const chance = () => (seed = seed * 48271 % 2147483647) / 2147483647;
const anyOf = items => items[Math.floor(chance() * items.length)];
const within = (shape, at) => at.matrixTransform(shape.getScreenCTM().inverse());
const onScreen = (shape, x, y) => new DOMPoint(x, y).matrixTransform(shape.getScreenCTM());

const edges = new Map();
function edgeOf(shape) {
  const path = shape.getAttribute("d");
  if (!edges.has(path)) {
    const steps = Array.from({length: shape.getTotalLength() * 10}, (_, i) => i / 10 + 0.01);
    edges.set(path, steps.map(along => shape.getPointAtLength(along)).map(({x, y}) => ({x, y})));
  }
  return edges.get(path);
}

// The gap is in pixels. Within 6 mm of an outline, it's too fine to say which side a point is on.
function measure(shape, at) {
  const local = within(shape, at), {x, y} = local, {a, b} = shape.getScreenCTM();
  const gap = Math.min(...edgeOf(shape).map(point => Math.hypot(point.x - x, point.y - y)));
  const calf = shape.matches(".calf") ? shape : one(".trails .calf");
  return {place: calf.getAttribute("transform"), isCalf: calf == shape,
          isOn: shape.isPointInFill(local), isFine: gap < 0.06, gap: gap * Math.hypot(a, b)};
}

function gapToName(name, at) {
  const {x, y} = within(name, at), box = name.getBBox(), {a, b} = name.getScreenCTM();
  return Math.hypot(a, b) * Math.hypot(Math.max(box.x - x, 0, x - box.x - box.width),
                                       Math.max(box.y - y, 0, y - box.y - box.height));
}

// What's drawn last is uppermost, and the followed calf is drawn last of all.
function judge(at) {
  const animals = all(".calf, .trails .mother").map(shape => measure(shape, at));
  const names = [...frame.querySelectorAll("text")];
  const name = names.find(name => gapToName(name, at) == 0);
  if (name) return ["on a name", name.textContent];
  if (animals.some(animal => animal.isFine)) return null;

  const under = animals.filter(animal => animal.isOn), calves = under.filter(animal => animal.isCalf);
  const isHeap = calves.some(calf => calf.place != calves[0].place);
  if (calves.length) return [isHeap ? "on several calves" : "on a calf", calves.at(-1).place];
  if (under.length) return ["on the mother", under[0].place];

  const [nearest, ...others] = animals.sort((one, other) => one.gap - other.gap);
  const rival = others.find(other => other.place != nearest.place);
  if (names.some(name => gapToName(name, at) < 30)) return null;
  if (Math.abs(nearest.gap - 20) < 0.2 || rival.gap - nearest.gap < 0.2) return null;
  if (nearest.gap > 20) return ["on the snow", "nothing"];
  return [nearest.isCalf ? "near a calf" : "near the mother", nearest.place];
}

const isInPicture = at => Math.min(at.x - square.left, square.right - at.x,
                                   at.y - square.top, square.bottom - at.y) > 20;

const calvesInPicture = () => all(".calves .calf").filter(calf => isInPicture(onScreen(calf, 0, 0)));

// Each calf that has a later one on top of it.
function covered() {
  const calves = calvesInPicture(), unit = one(".ground").getScreenCTM().a;
  const middles = calves.map(calf => onScreen(calf, 0, 0));
  return calves.filter((_, i) => middles.slice(i + 1).some(other =>
    Math.hypot(other.x - middles[i].x, other.y - middles[i].y) < 4 * unit));
}

function somewhere(hard) {
  const names = [...frame.querySelectorAll("text")], mother = one(".trails .mother");
  if (names.length && chance() < 0.1) {
    const name = anyOf(names), box = name.getBBox();
    return onScreen(name, box.x + chance() * box.width, box.y + chance() * box.height);
  }

  if (hard && chance() < 0.5) return onScreen(hard, 5 * chance() - 2.5, 12 * chance() - 6);
  const shape = mother && chance() < 0.6 ? mother : anyOf(calvesInPicture());
  const edge = anyOf(edgeOf(shape)), at = onScreen(shape, edge.x, edge.y);
  const stray = anyOf([1, 3, 25]) * one(".ground").getScreenCTM().a;
  return new DOMPoint(at.x + stray * (2 * chance() - 1), at.y + stray * (2 * chance() - 1));
}

const outcome = () => one(".trails .calf")?.getAttribute("transform")
  ?? one("[aria-pressed=true]")?.innerText ?? "nothing";

stopPainting();
const reports = [];
for (let turn = 0; turn < 400; turn++) {
  const watching = ["herd", "family", "calf", "close"][turn % 4];
  if (turn % 16 == 0) setMinutes(Math.floor(chance() * 361));
  pressEscape();
  await settled();
  if (watching == "calf" || watching == "close") button("Follow a calf").click();
  await settled();
  if (watching == "close") button("Look closer").click();
  await settled();

  // Picking the family of a calf that's covered brings it to the top.
  const hard = anyOf(covered()), family = (hard ?? one(".calf")).classList[1];
  if (watching == "family") one(`dl .${family} button`).click();
  await settled();

  const at = somewhere(hard), verdict = isInPicture(at) && judge(at), before = outcome();
  if (!verdict) continue;
  for (const type of ["pointerdown", "pointerup"]) {
    frame.dispatchEvent(new PointerEvent(type, {bubbles: true, pointerId: 1, clientX: at.x, clientY: at.y}));
  }
  await settled();

  const [kind, right] = verdict;
  reports.push({kind, right: kind == "on a name" && right == before ? "nothing" : right, seen: outcome(),
                where: `${watching} at ${one(".time").innerText}, ${kind} at ${at.x}, ${at.y}`});
}
return reports;
"""

faults, kinds_seen = [], collections.Counter()
for width, height in [(390, 800), (1440, 900)]:
    with open_page(width, height) as tab:
        for touch in tab.run(TOUCHING):
            kinds_seen[touch["kind"]] += 1
            if touch["seen"] != touch["right"]:
                faults.append("At {}x{}, {where} gave {seen}, not {right}.".format(width, height, **touch))

assert len(kinds_seen) == 7 and min(kinds_seen.values()) >= 10, f"the touches are only {kinds_seen}"
if faults:
    sys.exit("\n".join(faults))
