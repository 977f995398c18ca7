import test_tabs { BrowserTab, css, open_tab, wait }
import ./driving { follow_sleet, look_closely_at_sleet, place_of, set_minutes, touch }
import ./point { Point }
import ./reading {
  attribute, calf_numbered, counts_shown, in_frame, is_inside, meters_across, names_picked, picture,
  points, position_in_frame, sentence, time_shown,
}

with test_tabs

fn is_wide(tab: BrowserTab) -> Bool {
  in_frame(tab, Point {}) == Point {}
    and meters_across(tab) > 58.0
    and tab.count(css("svg text")) == 5
}

// The two are on opposite sides of the middle, and the square is 16 m wider than they're apart.
fn expect_close(tab: BrowserTab) {
  calf = position_in_frame(tab, ".trails .calf")
  mother = position_in_frame(tab, ".trails .mother")
  across = meters_across(tab)
  expect (calf + mother).length() < 0.1
  expect (across * (1.0 - calf.distance_to(mother) / 1000.0)).is_near(16.0, 0.002)
}

test "Look closer goes with Sleet and its mother through the whirl and into their pen" {
  tab = open_tab("/")
  follow_sleet(tab)
  set_minutes(tab, 55)
  expect is_wide(tab)
  tab.click("Look closer")
  expect time_shown(tab) == "9:55" and meters_across(tab).to_fixed(1) == "46.8"
  expect_close(tab)
  expect tab.count(css("svg text")) == 0

  set_minutes(tab, 180)
  expect meters_across(tab).to_fixed(1) == "17.0"

  set_minutes(tab, 360)
  walls = points(attribute(tab, ".cloudberry .cloth", "d")).map(point => in_frame(tab, point))
  expect is_inside(Point {}, walls) and counts_shown(tab) == [0, 99, 84, 77, 104, 86, 450]
  tab.click("See it all")
  expect is_wide(tab) and time_shown(tab) == "15:00" and tab.texts(css("h2")) == ["Sleet"]
}

test "every pair is drawn about the middle of its square, in the whirl, the gate and the pen" {
  set_time_limit(180s)
  tab = open_tab("/")
  set_minutes(tab, 0)
  tab.click("Follow a calf")
  tab.click("Look closer")
  for i, pair in herd.pairs {
    for minutes in [i, pair.mother.leaves / 1_000, 360 - i] {
      set_minutes(tab, minutes)
      expect_close(tab)
    }

    tab.click("Another calf")
  }
}

test "neither Look closer nor See it all stops Play" {
  tab = open_tab("/")
  tab.set_frame_rate(5)
  follow_sleet(tab)
  tab.click("Play")
  for button in ["Look closer", "See it all"] {
    tab.click(button)
    before = time_shown(tab)
    wait(1s)
    expect time_shown(tab) > before and tab.is_visible("Pause")
  }
}

test "Another calf stays close, and after letting go in any way, the next calf starts wide" {
  tab = open_tab("/")
  look_closely_at_sleet(tab)
  sleets = attribute(tab, ".its-strand", "d")
  tab.click("Another calf")
  expect tab.texts(css(".tarn h2")) == ["Skip"] and attribute(tab, ".its-strand", "d") != sleets
  expect_close(tab)

  match each("key", "button", "snow") {
    "key" => tab.press("escape")
    "button" => tab.click("Let go")
    else => {
      corral_middle = in_frame(tab, Point {})
      tab.finger_down(
        picture,
        corral_middle.x.clamp(-490.0, 490.0),
        corral_middle.y.clamp(-490.0, 490.0),
      )
      tab.finger_up()
    }
  }

  expect is_wide(tab) and time_shown(tab) == "11:30" and tab.count(css(".braid, .closer")) == 0
  tab.click("Follow a calf")
  expect is_wide(tab) and tab.texts(css("h2")) == ["Sleet"] and tab.is_visible("Look closer")
}

test "following a paled calf ends the picking, and picking a family lets go of the calf" {
  set_time_limit(120s)
  tab = open_tab("/")
  set_minutes(tab, 300)
  tab.click("Tarn")
  touch(tab, position_in_frame(tab, calf_numbered(place_of("Birch"))))
  expect tab.texts(css(".juniper h2")) == ["Birch"] and names_picked(tab) == []
  expect sentence(tab).starts_with("The gray")

  tab.click("Look closer")
  tab.click("Heather")
  expect is_wide(tab) and time_shown(tab) == "14:00" and tab.count(css(".trails, h2")) == 0
  expect sentence(tab) == "Heather: 0 circling, 77 home."
}

test "one of the family's own calves, Follow a calf and the snow in the middle each end the picking" {
  set_time_limit(120s)
  tab = open_tab("/")
  set_minutes(tab, 300)
  tab.click("Tarn")
  touch(tab, position_in_frame(tab, calf_numbered(place_of("Toggle"))))
  expect names_picked(tab) == [] and tab.texts(css(".tarn h2")) == ["Toggle"]

  tab.click("Tarn")
  tab.click("Follow a calf")
  expect names_picked(tab) == [] and tab.count(css(".trails")) == 1 and is_wide(tab)

  tab.click("Lingon")
  expect names_picked(tab) == ["Lingon"]
  touch(tab, Point {})
  expect names_picked(tab) == [] and tab.count(css(".trails")) == 0 and time_shown(tab) == "14:00"
}
