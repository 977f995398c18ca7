// A page test can't see pixels, so this takes pictures for the scripts in test/ to look at.
import test_tabs { BoundingBox, css, open_tab, wait }
import ./camera
import ./day { minute }
import ./driving { place_of, set_minutes }
import ./family { Family }
import ./herd
import ./point { Point }
import ./pose { heading }
import ./reading { attribute, in_frame, numbers, picture }
import ./share { fraction }
import ./span { Span }

with test_tabs

// At this size a calf is several pixels wide, even at dusk.
const pixel_ratio = 1.5

// Saves herd-MINUTES.png. For each calf that's in plain view, it returns the name, the family, the
// paint that the rules give it, and the pixels where they put it and its mother.
fn photograph(minutes: Int) -> Text {
  tab = open_tab("/")
  tab.resize(990, 1420, pixel_ratio: pixel_ratio)
  set_minutes(tab, minutes)
  tab.screenshot("herd-{minutes}")

  now = minutes * minute
  frame = tab.bounding_box(picture)
  sun = Point {
    x: numbers(attribute(tab, ".sun", "cx"))[0],
    y: numbers(attribute(tab, ".sun", "cy"))[0],
  }

  glare = numbers(attribute(tab, ".sun", "r"))[0]
  calves = herd.pairs.map(pair => Point.of(pair.calf_spot_at(now)))
  zoom = camera.zoom_at(now)

  var in_view = List<Text>()
  for i, pair in herd.pairs {
    is_covered = calves[i + 1..].any(other => other.distance_to(calves[i]) < 8.0)
    if is_covered or (calves[i] * zoom).distance_to(sun) < glare { continue }
    calf = pixel(calves[i] * zoom, frame).coordinates()
    mother = pixel(Point.of(pair.mother.spot_at(now)) * zoom, frame).coordinates()
    paint = fraction(pair.paint_at(now))
    in_view.push("{pair.calf_name} {pair.mother.family.name} {paint} {calf} {mother}")
  }

  in_view.join(";")
}

// Saves close-NAME-MINUTES.png, up close on that calf, for test/close_up.py. It returns some named
// things to look for, each with its figures in pixels, as in "wide_unit 0.8;calf 823.6 505.0".
fn photograph_closely(name: Str, minutes: Int) -> Text {
  calf = place_of(name)
  tab = open_tab("/")
  tab.resize(1100, 640, pixel_ratio: pixel_ratio)
  set_minutes(tab, 0)
  tab.click("Follow a calf")
  for _ in 0..calf { tab.click("Another calf") }
  set_minutes(tab, minutes)
  tab.click("Look closer")
  wait(1s)
  tab.screenshot("close-{name}-{minutes}")

  (pair, now, frame) = (herd.pairs[calf], minutes * minute, tab.bounding_box(picture))
  here = Point.of(pair.calf_spot_at(now))
  beside = Point.toward(heading(:calf(pair), now) + 90.0)
  mother = Point.of(pair.mother.spot_at(now))
  her_nose = Point.toward(heading(:grown(pair.mother), now))
  on_ground: List<(Text, Point)> = [
    ("calf", here),
    ("beside_calf", here + beside * 2.6),
    ("mother", mother),
    ("her_back", mother - her_nose * 6.5),
    ("her_breath", mother + her_nose * 23.0),
    ("her_ring", mother + Point.toward((mother - here).degrees()) * 17.0),
    ("on_path", Point.of(pair.calf_spot_at(now - 2_000))),
    ("earlier_on_path", Point.of(pair.calf_spot_at(now - 2_100))),
  ]

  var pixels = on_ground.map(((what, spot)) => (what, pixel(in_frame(tab, spot), frame)))

  // The strip is 42 m tall, and the pair is at its widest near 9:55.
  strip = tab.bounding_box(css(".braid > svg"))
  gap = Span.of(pair, 55 * minute).length() / 420.0
  for (what, down) in [("her_strand", 0.5 - gap / 2.0), ("its_strand", 0.5 + gap / 2.0)] {
    at = Point { x: strip.x + strip.width * 55.0 / 360.0, y: strip.y + strip.height * down }
    pixels.push((what, at * pixel_ratio))
  }

  // This is how wide a unit of the wide view is.
  wide_unit = camera.zoom_at(now) * frame.width / (2.0 * camera.reach) * pixel_ratio
  places = pixels.map(((what, at)) => "{what} {at.coordinates()}")
  "frame_left {frame.x * pixel_ratio};wide_unit {wide_unit};{places.join(";")}"
}

// Saves FAMILY-before.png, FAMILY-picked.png and FAMILY-after.png, for test/picked.py. It returns
// the frame's edges. Then for each animal that has no other on it, it returns the family, whether
// it's grown, the paint that the rules give it, and the pixels of its middle and of its flank.
fn photograph_picked(family: Family, minutes: Int) -> Text {
  tab = open_tab("/")
  tab.resize(1440, 900, pixel_ratio: pixel_ratio)
  set_minutes(tab, minutes)
  for state in ["before", "picked", "after"] {
    if state != "before" { tab.click(family.title) }
    wait(1s)
    tab.screenshot("{family.name}-{state}")
  }

  (now, frame) = (minutes * minute, tab.bounding_box(picture))
  zoom = camera.zoom_at(now)
  spots = herd.animals.map(animal => Point.of(animal.spot_at(now)))
  corners = [-1.0, 1.0].map(side => pixel(Point { x: side, y: side } * camera.reach, frame))
  var found: List<Text> = [corners.map(corner => corner.coordinates()).join(" ")]
  for i, animal in herd.animals {
    if spots.count(other => other.distance_to(spots[i]) < 14.0) > 1 { continue }
    kind = match animal {
      :grown(route) => "{route.family.name} grown 1"
      :calf(pair) => "{pair.mother.family.name} calf {fraction(pair.paint_at(now))}"
    }

    flank = spots[i] + Point.toward(heading(animal, now) + 90.0) * 2.7
    places = [spots[i], flank].map(spot => pixel(spot * zoom, frame).coordinates())
    found.push("{kind} {places.join(" ")}")
  }

  found.join(";")
}

fn pixel(point: Point, frame: BoundingBox) -> Point {
  middle = Point { x: frame.x + frame.width / 2.0, y: frame.y + frame.height / 2.0 }
  (middle + point * (frame.width / (2.0 * camera.reach))) * pixel_ratio
}
