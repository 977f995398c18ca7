import test_tabs { open_tab, wait }
import ./driving { click_at, open_in, set_minutes }
import ./reading { name_at, sentence, time_shown }

with test_tabs

test "Play runs the day at four minutes a second, until it's paused" {
  tab = open_tab("/")
  tab.set_frame_rate(5)
  set_minutes(tab, 60)
  tab.click("Play")
  wait(3s)
  tab.click("Pause")
  paused_at = time_shown(tab)
  expect "10:10" <= paused_at <= "10:12"
  wait(1s)
  expect time_shown(tab) == paused_at
}

test "playing stops at dusk, and Wind back then returns to dawn" {
  tab = open_tab("/")
  tab.set_frame_rate(5)
  set_minutes(tab, 358)
  tab.click("Play")
  wait(2s)
  expect time_shown(tab) == "15:00" and tab.is_disabled("Play")

  tab.click("Wind back")
  wait(4s)
  expect "12:00" <= time_shown(tab) <= "12:30"
  wait(5s)
  expect time_shown(tab) == "9:00" and tab.is_disabled("Wind back")
  expect tab.value("Time of day") == "0"
}

test "the slider takes over from Play" {
  tab = open_tab("/")
  tab.click("Play")
  set_minutes(tab, 200)
  wait(1s)
  expect time_shown(tab) == "12:20" and tab.is_visible("Play")
}

test "each key takes one step, whether or not the slider has the focus" {
  tab = open_tab("/")
  tab.press("end")
  tab.press("right")
  tab.press("left")
  expect time_shown(tab) == "14:59"
  tab.press("home")
  tab.press_in("Time of day", "right")
  expect time_shown(tab) == "9:01"
}

test "a second click where Play was pauses the day" {
  tab = open_tab("/")
  tab.set_frame_rate(5)
  set_minutes(tab, 180)
  tab.point_at("Play", 40.0, 16.0)
  for _ in 0..2 {
    tab.pointer_down()
    tab.pointer_up()
    wait(1s)
  }

  expect "12:02" <= time_shown(tab) <= "12:04" and tab.is_visible("Play")
}

test "a click on a name at its pen stops Play, and picks that family" {
  tab = open_in(1440, 900)
  set_minutes(tab, 340)
  tab.click("Play")
  expect tab.is_visible("Pause")
  click_at(tab, name_at(tab, :heather))
  wait(1s)
  expect time_shown(tab) == "14:40" and tab.is_visible("Play")
  expect sentence(tab) == "Heather: 0 circling, 77 home."
}

test "holding the slider's knob still doesn't stop Play" {
  tab = open_in(1440, 900)
  set_minutes(tab, 180)
  tab.click("Play")
  slider = tab.bounding_box("Time of day")
  tab.point_at("Time of day", slider.width / 2.0, slider.height / 2.0)
  tab.pointer_down()
  for _ in 0..10 {
    wait(200ms)
    expect tab.is_visible("Pause")
  }

  expect "12:06" <= time_shown(tab) <= "12:08"
}
