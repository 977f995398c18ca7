// Helpers for page tests, which read back what the page shows. To use the page, see driving.tests.
import test_tabs { BrowserTab, css }
import ./family { Family }
import ./point { Point }

pub const picture: Text = css("svg[role=img]")

pub fn attribute(tab: BrowserTab, selector: Str, name: Str) -> Text {
  tab.attribute(css(selector), name) else panic("{selector} has no {name}")
}

pub fn time_shown(tab: BrowserTab) -> Text { tab.texts(css(".time")).join("") }

pub fn sentence(tab: BrowserTab) -> Text { tab.texts(css(".caption")).join("") }

// The names in the count that are shown as picked.
pub fn names_picked(tab: BrowserTab) -> List<Text> { tab.texts(css("dl [aria-pressed=true]")) }

// The numbers in a path or a transform.
pub fn numbers(text: Str) -> List<F64> {
  spaced = text.bytes.map(c => if c is '0'..='9' | '.' | '-' { c } else { ' ' })
  spaced.utf8_lossy().words().list().filter_map(word => word.to_float())
}

pub fn points(text: Str) -> List<Point> {
  all = numbers(text)
  List.filled_by(all.size / 2, i => Point { x: all[2 * i], y: all[2 * i + 1] })
}

pub fn position(tab: BrowserTab, selector: Str) -> Point {
  points(attribute(tab, selector, "transform"))[0]
}

// Where a point on the ground is drawn in the picture's frame.
pub fn in_frame(tab: BrowserTab, point: Point) -> Point {
  [zoom, x, y] =
    numbers(attribute(tab, ".ground", "transform")) else panic("it's no scale and shift")
  (point + Point { x, y }) * zoom
}

// Where an animal is in the picture's frame, which is what the pointer's steps take.
pub fn position_in_frame(tab: BrowserTab, selector: Str) -> Point {
  in_frame(tab, position(tab, selector))
}

// Where a family's name is written at its pen, in the picture's frame.
pub fn name_at(tab: BrowserTab, family: Family) -> Point { position(tab, "text.{family.name}") }

// How wide the picture's square is on the ground.
pub fn meters_across(tab: BrowserTab) -> F64 {
  100.0 / numbers(attribute(tab, ".ground", "transform"))[0]
}

// Each grown animal's own part of its coat's path, and the classes that color it.
pub fn dab_paths(tab: BrowserTab, layer: Str = ".dabs") -> List<(Text, Text)> {
  var found = List<(Text, Text)>()
  for number in 1..=tab.count(css("{layer} path")) {
    coat = "{layer} path:nth-child({number})"
    color = attribute(tab, coat, "class")
    for path in attribute(tab, coat, "d").split('M') {
      if not path.is_empty() { found.push((path, color)) }
    }
  }

  found
}

// Where each grown animal is drawn, and the classes that color it.
pub fn dabs(tab: BrowserTab) -> List<(Point, Text)> {
  dab_paths(tab).map(((path, color)) => (points(path.cut('m').0)[0], color))
}

// The calf that has this place in herd.pairs.
pub fn calf_numbered(index: Int) -> Text { ".calves .calf:nth-child({index + 1})" }

// Where each animal that stands out is drawn, with the calves last.
pub fn bold_animals(tab: BrowserTab) -> List<Point> {
  dab_paths(tab, layer: ".bold .grown").map(((path, _)) => points(path.cut('m').0)[0])
    + List.filled_by(tab.count(css(".bold .calf")), i => position(tab, bold_calf(i)))
}

pub fn bold_calf(index: Int) -> Text { ".bold .calf:nth-child({index + 1})" }

// How much of its color a calf is given, from 0 to 1.
pub fn paint(tab: BrowserTab, calf: Str) -> F64 { numbers(attribute(tab, calf, "style"))[0] }

// The corners of a grown animal's outline, which its path gives as steps from where it stands.
pub fn corners(dab: Str) -> List<Point> {
  steps = points(dab)
  var found = List<Point>(), at = steps[0]
  for step in steps[1..] {
    at += step
    found.push(at)
  }

  found
}

// The points at which the curves of a rounded outline join.
pub fn curve_ends(outline: Str) -> List<Point> {
  steps = points(outline)
  var found = List<Point>(), at = steps[0] + steps[1]
  for i in 3..steps.size by 2 {
    at += steps[i]
    found.push(at)
  }

  found
}

// The figures beside the corral, each pen, and the whole herd.
pub fn counts_shown(tab: BrowserTab) -> List<Int> {
  tab.texts(css("dl dd")).filter_map(text => text.to_int())
}

// A point is inside an outline if a ray from it crosses an odd number of edges.
pub fn is_inside(point: Point, outline: [Point]) -> Bool {
  var crossings = 0
  for i, a in outline {
    b = outline[(i + 1) % outline.size]
    if (a.y > point.y) == (b.y > point.y) { continue }
    if point.x < a.x + (b.x - a.x) * (point.y - a.y) / (b.y - a.y) { crossings += 1 }
  }

  crossings % 2 == 1
}
