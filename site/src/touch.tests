// A touch acts on the animal that it's seen to land on.
import test_tabs { BrowserTab, css, open_tab }
import ./driving { follow_sleet, look_closely_at_sleet, set_minutes }
import ./point { Point }
import ./reading { picture }

with test_tabs

fn click(tab: BrowserTab, in_frame: Point) {
  tab.point_at(picture, in_frame.x, in_frame.y)
  tab.pointer_down()
  tab.pointer_up()
}

// In a window of 1440 by 900, the picture is in the middle and is as tall as the window.
fn click_pixel(tab: BrowserTab, x: F64, y: F64) {
  click(tab, Point { x: x - 720.0, y: y - 450.0 } / 0.9)
}

test "a click on a calf's tip follows it, though another's middle is nearer" {
  (minutes, x, y, name) = each((0, 532.0, 587.0, "Tussock"), (300, 904.0, 273.0, "Sleet"))
  tab = open_tab("/")
  tab.resize(1440, 900)
  set_minutes(tab, minutes)
  click_pixel(tab, x, y)
  expect tab.texts(css("h2")) == [name]
}

test "in the wide view, a click on Sleet's ringed mother keeps the pair" {
  tab = open_tab("/")
  tab.resize(1440, 900)
  follow_sleet(tab)
  set_minutes(tab, 55)
  click_pixel(tab, 710.0, 596.0)
  expect tab.texts(css("h2, .closer")) == ["Sleet", "Look closer"]
}

test "up close, a click on its mother's back stays with Sleet, though Flurry is just beside it" {
  tab = open_tab("/")
  tab.resize(1440, 900)
  look_closely_at_sleet(tab)
  set_minutes(tab, 284)
  click_pixel(tab, 730.0, 455.0)
  expect tab.texts(css("h2, .closer")) == ["Sleet", "See it all"]
}
