import random
import test_tabs { BrowserTab, css, open_tab, wait }
import ./driving {
  around, at_pixel, click_at, drag, flick, look_closely_at_sleet, open_in, point_toward,
  set_minutes, stir,
}
import ./reading { attribute, calf_numbered, name_at, picture, position_in_frame, time_shown }

with test_tabs

fn open_at_noon() -> BrowserTab {
  tab = open_tab("/")
  tab.set_frame_rate(5)
  set_minutes(tab, 180)
  tab
}

test "stirring clockwise winds the day forward, and the other way winds it back" {
  tab = open_at_noon()
  stir(tab, around([0.0, 120.0, 240.0, 365.0]))
  expect time_shown(tab) == "12:36"
  stir(tab, around([200.0, 100.0, 0.0, -100.0, -200.0]))
  expect time_shown(tab) == "11:56"
  point_toward(tab, 0.0)
  expect time_shown(tab) == "11:56"
}

test "stirring back past dawn leaves no slack to take up" {
  tab = open_at_noon()
  set_minutes(tab, 5)
  stir(tab, around([0.0, -120.0, -240.0, -135.0]))
  expect time_shown(tab) == "9:10"
}

test "a flick leaves the herd spinning, and a touch stops it" {
  tab = open_at_noon()
  flick(tab, around([0.0, -9.0, -18.0, -27.0, -36.0, -45.0]))
  expect time_shown(tab) == "11:55"
  wait(800ms)
  tab.pointer_down()
  caught_at = time_shown(tab)
  expect "11:20" < caught_at < "11:50"
  wait(1s)
  expect time_shown(tab) == caught_at
}

test "a drag straight through the middle doesn't lurch" {
  tab = open_at_noon()
  tab.point_at(picture, -20.0, 3.0)
  tab.pointer_down()
  tab.point_at(picture, 20.0, 3.0)
  expect time_shown(tab) == "12:00"
}

test "a drag across the middle winds as little in a few long strokes as in many short ones" {
  tab = open_at_noon()
  set_minutes(tab, 100)
  long_strokes: List<Int> = [-200, -120, -40, 40, 120]
  stops = each(long_strokes, [300], List.filled_by(60, step => -290 + 10 * step))
  tab.point_at(picture, -300.0, 5.0)
  tab.pointer_down()
  for x in stops { tab.point_at(picture, F64(x), 5.0) }
  expect time_shown(tab) == "10:38"
}

// A straight path for a drag that comes to its end at so many units a millisecond.
fn line_to(end: Point, velocity: Point) -> List<Point> {
  [80.0, 60.0, 40.0, 20.0, 0.0].map(milliseconds_left => end - velocity * milliseconds_left)
}

test "a quick drag that's let go just past the middle doesn't lurch" {
  tab = open_at_noon()
  flick(tab, line_to(Point { x: 35.0, y: 10.0 }, Point { x: 2.0 }))
  expect time_shown(tab) == "11:58"
  wait(6s)
  expect time_shown(tab) == "11:58"
}

test "any flick spins the herd the way that it passes the middle, unless it's aimed through it" {
  set_time_limit(480s)
  tab = open_at_noon()
  degrees = each(0.0, 110.0, 235.0)
  (forward, left) = (Point.toward(degrees), Point.toward(degrees - 90.0))
  for aside in [-250, -35, -25, -4, 0, 10, 25, 35, 250] {
    for past in [-100.0, -35.0, 0.0, 35.0, 150.0] {
      set_minutes(tab, 180)
      flick(tab, line_to(left * F64(aside) + forward * past, forward * 2.0))
      let_go_at = time_shown(tab)
      wait(600ms)

      // To pass on the left of the middle is to go clockwise.
      expect (time_shown(tab) > let_go_at) == (aside > 30)
      expect (time_shown(tab) < let_go_at) == (aside < -30)
    }
  }
}

test "a stir that's interrupted, by the device or by a second finger, stays where it was" {
  tab = open_at_noon()
  tab.finger_down(picture, 0.0, -300.0)
  tab.finger_move(picture, 300.0, -300.0)
  if each(false, true) {
    tab.finger_down(picture, -300.0, 0.0, finger: 2)
    tab.finger_up(finger: 2)
    tab.finger_move(picture, 0.0, 300.0)
  }

  tab.cancel_touch()
  wait(1s)
  expect time_shown(tab) == "12:04" and tab.count(css(".held")) == 0

  tab.finger_down(picture, 300.0, 0.0)
  tab.finger_move(picture, 0.0, 300.0)
  expect time_shown(tab) == "12:13" and tab.count(css(".held")) == 1
}

// The time to the tick, and whatever is picked or followed.
fn state_of(tab: BrowserTab) -> (Text, List<Text>) {
  (attribute(tab, ".daylight", "style"), tab.texts(css(".caption, h2, .closer")))
}

test "from when a second finger lands until all have lifted, nothing is wound, spun, picked or let go" {
  set_time_limit(240s)
  tab = open_at_noon()
  subject = each("Tarn", "Follow a calf")
  tab.click(subject)
  var rng = random.new(subject.size)
  for round in 0..12 {
    // A finger lands on a calf, a name or bare snow, or on the words beside the picture.
    places: List<(Text, Point)> = [
      (picture, position_in_frame(tab, calf_numbered(rng.below(60)))),
      (picture, name_at(tab, :heather)),
      (picture, Point { x: -300.0, y: 400.0 }),
      (css("h1"), Point { x: 20.0, y: 20.0 }),
    ]

    (first, second) = (places[round % 4], places[(round % 4 + 1 + round / 4) % 4])
    tab.finger_down(first.0, first.1.x, first.1.y)
    if first.0 == picture and rng.chance(0.3) { tab.finger_move(picture, 0.0, -300.0) }
    tab.finger_down(second.0, second.1.x, second.1.y, finger: 2)
    before = state_of(tab)

    // Each step moves a finger, lifts one, or lands a third.
    var down: List<Int> = [1, 2]
    while not down.is_empty() {
      (chosen, at) = (rng.below(down.size), Point.toward(360.0 * rng.float()) * 100.0)
      match rng.below(5) {
        0 => tab.finger_move(picture, at.x, at.y, finger: down[chosen])
        1 if not down.has(3) => {
          tab.finger_down(picture, at.x, at.y, finger: 3)
          down.push(3)
        }
        else => tab.finger_up(finger: down.remove(chosen))
      }

      expect state_of(tab) == before
    }

    wait(1s)
    expect state_of(tab) == before and tab.count(css(".held")) == 0
  }
}

// If a menu opens during a drag, it takes the button's release, and this is all that the page
// hears.
test "a mouse whose release was never reported stops stirring" {
  tab = open_at_noon()
  drag(tab, around([0.0, 90.0]))
  tab.fire_event(picture, "lostpointercapture")
  point_toward(tab, 180.0)
  expect time_shown(tab) == "12:09"
}

test "however a press ends, the day stays where it was, and another pointer can take over" {
  tab = open_at_noon()
  drag(tab, around([0.0, each(0.0, 90.0)]))
  left_at = time_shown(tab)
  wait(1s)
  ending = each("pointerup", "pointercancel", "lostpointercapture")
  if ending == "pointerup" { tab.pointer_up() } else { tab.fire_event(picture, ending) }

  point_toward(tab, 200.0)
  wait(1s)
  expect time_shown(tab) == left_at and tab.count(css(".held")) == 0

  set_minutes(tab, 180)
  tab.finger_down(picture, 0.0, -300.0)
  tab.finger_move(picture, 300.0, -300.0)
  expect time_shown(tab) == "12:04"
}

test "the arrow shows until the first stir, and doesn't come back" {
  tab = open_tab("/")
  set_minutes(tab, 0)
  expect tab.count(css(".invitation")) == 1
  stir(tab, around([0.0, 60.0, 0.0]))
  expect time_shown(tab) == "9:00" and tab.count(css(".invitation")) == 0
}

test "up close, a circle around the picture's middle is still 36 minutes, and can be retraced" {
  tab = open_at_noon()
  look_closely_at_sleet(tab, minutes: 180)
  at_noon = attribute(tab, ".ground", "transform")
  stir(tab, around([0.0, 90.0, 180.0, 270.0, 360.0]))
  expect time_shown(tab) == "12:36" and attribute(tab, ".ground", "transform") != at_noon
  stir(tab, around([360.0, 270.0, 180.0, 90.0, 0.0]))
  expect time_shown(tab) == "12:00" and attribute(tab, ".ground", "transform") == at_noon

  flick(tab, line_to(Point { y: -250.0 }, Point { x: 2.0 }))
  wait(1s)
  expect time_shown(tab) > "12:10" and tab.is_visible("See it all")
}

test "the arrow doesn't cover a family that's picked out" {
  tab = open_tab("/")
  set_minutes(tab, 0)
  for arrows in [0, 1] {
    tab.click("Heather")
    expect tab.count(css(".invitation")) == arrows
  }
}

test "with Ctrl held, a click follows no calf and a drag doesn't stir" {
  tab = open_in(1440, 900)
  tab.press("home")  // This ends the opening spin.
  is_held = each(true, false)
  if is_held { tab.key_down("ctrl") }
  click_at(tab, at_pixel(532.0, 587.0))
  expect tab.texts(css("h2")) == if is_held { [] } else { ["Tussock"] }
  stir(tab, [at_pixel(720.0, 150.0), at_pixel(1020.0, 450.0)])
  expect time_shown(tab) == if is_held { "9:00" } else { "9:09" }
}
