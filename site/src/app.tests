import test_tabs { css, open_blank_tab, open_tab, wait }
import ./driving { around, flick, follow_sleet, open_in, set_minutes, stir }
import ./reading { counts_shown, sentence, time_shown }

with test_tabs

test "the page opens with the herd turning, and it soon comes to rest" {
  tab = open_tab("/")
  tab.set_frame_rate(10)
  wait(4s)
  expect time_shown(tab) == "9:06"
  wait(1m)
  expect time_shown(tab) == "9:06"
}

test "the first stir goes as README.md tells it" {
  tab = open_tab("/")
  tab.set_frame_rate(10)
  wait(5s)
  expect time_shown(tab) == "9:06" and tab.count(css(".invitation")) == 1
  stir(tab, around([0.0, 90.0, 180.0, 270.0, 360.0]))
  expect time_shown(tab) == "9:42" and sentence(tab) == "One by one, the colors find their gates."

  // Where in its minute the opening spin ends depends on the frame rate, and so does this figure.
  expect counts_shown(tab) == [442, 8, 0, 0, 0, 0, 450]
}

test "for someone who prefers less motion, nothing spins or rushes" {
  tab = open_blank_tab()
  tab.set_reduced_motion(true)
  tab.visit("/")
  wait(1s)
  expect time_shown(tab) == "9:00"
  set_minutes(tab, 300)
  tab.click("Wind back")
  expect time_shown(tab) == "9:00"
}

test "with less motion, a milestone is reached at once and a flick stays put, but Play still runs" {
  tab = open_in(1440, 900)
  tab.set_reduced_motion(true)
  follow_sleet(tab)
  tab.click("Goes home 13:12")
  expect time_shown(tab) == "13:12"

  set_minutes(tab, 180)
  flick(tab, around([0.0, 9.0, 18.0, 27.0, 36.0, 45.0]))
  expect time_shown(tab) == "12:04"
  wait(2s)
  expect time_shown(tab) == "12:04"

  tab.click("Play")
  wait(2s)
  expect "12:10" <= time_shown(tab) <= "12:12"
}

test "it survives being used at random" {
  set_time_limit(180s)
  tab = open_tab("/")
  tab.set_frame_rate(4)
  tab.run_random_steps(25)
  expect tab.texts(css(".total dd")) == ["450"]
}
