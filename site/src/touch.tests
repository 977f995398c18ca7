// A touch acts on the animal that it's seen to land on.
import test_tabs { css }
import ./driving {
  at_pixel, click_at, follow_sleet, look_closely_at_sleet, move_mouse, open_in, set_minutes,
}
import ./point { Point }
import ./reading { attribute, numbers, position }

with test_tabs

test "a click on a calf's tip follows it, though another's middle is nearer" {
  (minutes, x, y, name) = each((0, 532.0, 587.0, "Tussock"), (300, 904.0, 273.0, "Sleet"))
  tab = open_in(1440, 900)
  set_minutes(tab, minutes)
  click_at(tab, at_pixel(x, y))
  expect tab.texts(css("h2")) == [name]
}

test "in the wide view, a click on Sleet's ringed mother keeps the pair" {
  tab = open_in(1440, 900)
  follow_sleet(tab)
  set_minutes(tab, 55)
  click_at(tab, at_pixel(710.0, 596.0))
  expect tab.texts(css("h2, .closer")) == ["Sleet", "Look closer"]
}

test "up close, a click on its mother's back stays with Sleet, though Flurry is just beside it" {
  tab = open_in(1440, 900)
  look_closely_at_sleet(tab)
  set_minutes(tab, 284)
  click_at(tab, at_pixel(730.0, 455.0))
  expect tab.texts(css("h2, .closer")) == ["Sleet", "See it all"]
}

test "the mouse on the followed calf's mother points at her calf, and rings it once more" {
  tab = open_in(1440, 900)
  follow_sleet(tab)
  set_minutes(tab, 55)
  expect tab.count(css(".halo")) == 2 and tab.count(css(".over-target")) == 0
  move_mouse(tab, at_pixel(710.0, 596.0))
  expect tab.count(css(".halo")) == 3 and tab.count(css(".over-target")) == 1

  ring = ["cx", "cy", "r"].map(name => numbers(attribute(tab, ".ground > g > .halo", name))[0])
  expect Point { x: ring[0], y: ring[1] }.distance_to(position(tab, ".trails .calf")) < 0.08
  expect ring[2] == 10.0
}
