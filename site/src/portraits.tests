// A page test can't see pixels, so this takes pictures for test/colors.py to look at.
import test_tabs { BoundingBox, open_tab }
import ./camera
import ./day { minute }
import ./herd
import ./point { Point }
import ./reading { attribute, numbers, picture, set_minutes }
import ./share { fraction }

with test_tabs

// At this size a calf is several pixels wide, even at dusk.
const pixel_ratio = 1.5

// Saves herd-MINUTES.png. For each calf that's in plain view, it returns the name, the family, the
// paint that the rules give it, and the pixels where they put it and its mother.
fn photograph(minutes: Int) -> Text {
  tab = open_tab("/")
  tab.resize(990, 1200, pixel_ratio: pixel_ratio)
  set_minutes(tab, minutes)
  tab.screenshot("herd-{minutes}")

  now = minutes * minute
  frame = tab.bounding_box(picture)
  sun = Point {
    x: numbers(attribute(tab, ".sun", "cx"))[0],
    y: numbers(attribute(tab, ".sun", "cy"))[0],
  }

  glare = numbers(attribute(tab, ".sun", "r"))[0]
  calves = herd.pairs.map(pair => Point.of(pair.calf_spot_at(now)))
  zoom = camera.zoom_at(now)

  var in_view = List<Text>()
  for i, pair in herd.pairs {
    is_covered = calves[i + 1..].any(other => other.distance_to(calves[i]) < 8.0)
    if is_covered or (calves[i] * zoom).distance_to(sun) < glare { continue }
    calf = pixel(calves[i] * zoom, frame).coordinates()
    mother = pixel(Point.of(pair.mother.spot_at(now)) * zoom, frame).coordinates()
    paint = fraction(pair.paint_at(now))
    in_view.push("{pair.calf_name} {pair.mother.family.name} {paint} {calf} {mother}")
  }

  in_view.join(";")
}

fn pixel(point: Point, frame: BoundingBox) -> Point {
  middle = Point { x: frame.x + frame.width / 2.0, y: frame.y + frame.height / 2.0 }
  (middle + point * (frame.width / (2.0 * camera.reach))) * pixel_ratio
}
