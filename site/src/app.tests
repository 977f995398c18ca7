import test_tabs { css, open_blank_tab, open_tab, wait }
import ./driving { set_minutes }
import ./reading { time_shown }

with test_tabs

test "the page opens with the herd turning, and it soon comes to rest" {
  tab = open_tab("/")
  tab.set_frame_rate(10)
  wait(4s)
  expect time_shown(tab) == "9:06"
  wait(1m)
  expect time_shown(tab) == "9:06"
}

test "for someone who prefers less motion, nothing spins or rushes" {
  tab = open_blank_tab()
  tab.set_reduced_motion(true)
  tab.visit("/")
  wait(1s)
  expect time_shown(tab) == "9:00"
  set_minutes(tab, 300)
  tab.click("Wind back")
  expect time_shown(tab) == "9:00"
}

test "it survives being used at random" {
  set_time_limit(180s)
  tab = open_tab("/")
  tab.set_frame_rate(4)
  tab.run_random_steps(25)
  expect tab.texts(css(".total dd")) == ["450"]
}
