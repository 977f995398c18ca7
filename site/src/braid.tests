import test_tabs { BrowserTab, css, open_tab, wait }
import ./driving { follow_sleet, set_minutes }
import ./herd
import ./reading { attribute, numbers, picture, points, position, time_shown }

with test_tabs

// For each point of the strands, the minutes since dawn and the gap between them.
fn gaps(tab: BrowserTab) -> List<(F64, F64)> {
  hers = points(attribute(tab, ".her-strand", "d"))
  its = points(attribute(tab, ".its-strand", "d"))
  expect hers.map(point => point.x) == its.map(point => point.x)
  List.filled_by(hers.size, i => (hers[i].x, its[i].y - hers[i].y))
}

fn gap_at(drawn: [(F64, F64)], minutes: Int) -> F64 {
  (drawn.first_where(((x, _)) => x == F64(minutes)) else panic("no point at {minutes}")).1
}

// The minute of the day that a mark's percentage of the strip stands for.
fn minutes_at(tab: BrowserTab, selector: Str, name: Str) -> F64 {
  numbers(attribute(tab, selector, name))[0] * 3.6
}

test "Sleet's braid is widest near 9:55, pinches, opens once more, and then stays closed" {
  tab = open_tab("/")
  follow_sleet(tab)
  drawn = gaps(tab)
  (widest_at, widest) = drawn.max_by(((_, gap)) => gap) else panic("there are no strands")
  expect drawn[0].0 == 0.0 and drawn[drawn.size - 1].0 == 360.0
  expect widest_at.is_near(55.0, 1.0)
  expect gap_at(drawn, 134) < 0.07 * widest
  expect 0.5 * widest < gap_at(drawn, 141) < 0.6 * widest

  // Closed means under two meters, which is as far as they ever drift apart in the pen.
  expect drawn.all(((x, gap)) => x < 148.0 or gap < 20.0)

  for minutes in [0, 360] {
    set_minutes(tab, minutes)
    expect gaps(tab) == drawn
  }
}

test "Sleet's braid marks its milestones and the present, and has no color before its lap ends" {
  tab = open_tab("/")
  follow_sleet(tab)
  marks = [1, 2, 3].map(n => minutes_at(tab, ".milestone:nth-child({n}) circle", "cx").floor())
  expect marks == [154.0, 194.0, 252.0]
  expect minutes_at(tab, "#soaking .bare", "offset").is_near(189.77, 0.001)
  expect minutes_at(tab, "#soaking .painted", "offset").is_near(194.77, 0.001)

  for (minutes, reached, paint) in [(0, 0, 0.0), (189, 1, 0.0), (195, 2, 1.0), (360, 3, 1.0)] {
    set_minutes(tab, minutes)
    expect minutes_at(tab, ".present line", "x1").is_near(F64(minutes), 0.001)
    expect tab.count(css(".reached")) == reached
    expect numbers(attribute(tab, ".its-bead", "style")) == [paint]
  }
}

// This goes by the picture alone, and one scale serves for all the pairs.
test "every pair's braid and words agree with where the two are drawn" {
  set_time_limit(180s)
  tab = open_tab("/")
  set_minutes(tab, 0)
  tab.click("Follow a calf")
  for i, pair in herd.pairs {
    drawn = gaps(tab)
    expect drawn.all(((_, gap)) => 0.0 <= gap < 420.0)
    meets = pair.meets / minute
    for minutes in [i % 20, meets - 1 - i % 12, meets + 1, 360 - i] {
      set_minutes(tab, minutes)
      mother = points(attribute(tab, ".trails .mother", "d"))[0]
      apart = position(tab, ".trails .calf").distance_to(mother)
      expect gap_at(drawn, minutes).is_near(apart, 0.25)
      beads = [".her-bead", ".its-bead"].map(bead => numbers(attribute(tab, bead, "cy"))[0])
      expect ((beads[1] - beads[0]) * 4.2).is_near(apart, 0.2)

      // Each is drawn to the nearest centimeter, which may tip a distance either way.
      words = tab.texts(css(".distance, .stage"))
      expect [apart - 0.15, apart + 0.15].any(length => {
        meters = (length / 10.0 + 0.5).floor()
        words[0] == (if length < 15.0 { "Side by side" } else { "{meters.to_fixed(0)} m apart" })
          and words[1].starts_with("So close") == (minutes < meets and length < 30.0)
          and words[1].starts_with("Lost") == (minutes < meets and length >= 30.0)
      })
    }

    tab.click("Another calf")
  }
}

const braid: Text = css(".braid")

// How many pixels from the strip's left end a minute of the day is.
fn pixels_to(tab: BrowserTab, minutes: F64) -> F64 {
  tab.bounding_box(braid).width * minutes / 360.0
}

test "a press on the braid stops the day at that minute, and a drag stops at its ends" {
  tab = open_tab("/")
  tab.set_frame_rate(5)
  follow_sleet(tab)
  tab.click(each("Play", "Wind back"))
  tab.point_at(braid, pixels_to(tab, 180.0), 30.0)
  tab.pointer_down()
  wait(1s)
  expect time_shown(tab) == "12:00" and tab.is_visible("Play")

  for (minutes, time) in [(400.0, "15:00"), (99.7, "10:40"), (100.3, "10:40"), (-90.0, "9:00")] {
    tab.point_at(braid, pixels_to(tab, minutes), -40.0)
    expect time_shown(tab) == time
    expect minutes_at(tab, ".present line", "x1").is_near(minutes.round().clamp(0.0, 360.0), 0.001)
  }

  tab.pointer_up()
  expect tab.texts(css("h2")) == ["Sleet"]
}

test "however a press on the braid ends, the bare pointer no longer moves the day" {
  tab = open_tab("/")
  follow_sleet(tab)
  tab.point_at(braid, pixels_to(tab, 60.0), 30.0)
  expect time_shown(tab) == "11:30"
  tab.pointer_down()
  ending = each("pointerup", "pointercancel", "lostpointercapture")
  if ending == "pointerup" { tab.pointer_up() } else { tab.fire_event(braid, ending) }
  tab.point_at(braid, pixels_to(tab, 300.0), 30.0)
  expect time_shown(tab) == "10:00"
}

test "a finger drags along the braid until a second one lands, and a right click is ignored" {
  tab = open_tab("/")
  follow_sleet(tab)
  tab.right_click(braid)
  expect time_shown(tab) == "11:30"

  tab.finger_down(braid, pixels_to(tab, 60.0), 30.0)
  expect time_shown(tab) == "10:00"
  tab.finger_move(braid, pixels_to(tab, 120.0), -60.0)
  expect time_shown(tab) == "11:00"

  tab.finger_down(each(braid, picture), pixels_to(tab, 300.0), 30.0, finger: 2)
  tab.finger_move(braid, pixels_to(tab, 330.0), 30.0, finger: 2)
  tab.finger_up(finger: 2)
  tab.finger_move(braid, pixels_to(tab, 200.0), 30.0)
  tab.finger_up()
  expect time_shown(tab) == "11:00"

  tab.tap(braid)
  expect time_shown(tab) == "12:00"
}

test "a drag ends if the braid goes away, and doesn't carry over to the next one" {
  tab = open_tab("/")
  follow_sleet(tab)
  tab.point_at(braid, pixels_to(tab, 60.0), 30.0)
  tab.pointer_down()
  tab.press("escape")
  tab.pointer_up()
  follow_sleet(tab)
  tab.point_at(braid, pixels_to(tab, 300.0), 30.0)
  expect time_shown(tab) == "11:30"
}
