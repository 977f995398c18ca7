import test_tabs { css, open_tab, wait }
import ./driving { follow_sleet, open_in, set_minutes }
import ./herd
import ./reading { attribute, calf_numbered, numbers, paint, points, position, time_shown }

with test_tabs

test "Follow a calf picks the next to be found, and each milestone winds to that moment" {
  tab = open_tab("/")
  tab.set_frame_rate(5)
  set_minutes(tab, 90)
  tab.click("Follow a calf")
  expect tab.texts(css("h2")) == ["Nettle"]
  expect tab.has_text(css(".stage"), "So close") and tab.count(css(".passed")) == 0

  tab.click("Goes home 11:45")
  wait(3s)
  expect time_shown(tab) == "11:45" and tab.has_text(css(".stage"), "Home in the Cloudberry pen")
  expect position(tab, ".trails .calf").length().is_near(210.0, 0.1)

  tab.click("Meets her 10:30")
  wait(3s)
  expect time_shown(tab) == "10:30" and tab.has_text(css(".stage"), "Found her!")
  mother = points(attribute(tab, ".trails .mother", "d"))[0]
  expect position(tab, ".trails .calf").distance_to(mother) < 12.0
  expect numbers(attribute(tab, ".trails .calf", "style")) == [0.0]

  tab.click("Has its color 11:11")
  wait(2s)
  expect tab.has_text(css(".stage"), "A Cloudberry calf")
  expect numbers(attribute(tab, ".trails .calf", "style")) == [1.0]
  expect tab.texts(css(".passed")) == ["Meets her 10:30", "Has its color 11:11"]
}

test "Another calf goes through every calf, and then starts again" {
  tab = open_tab("/")
  set_minutes(tab, 360)
  tab.click("Follow a calf")
  for i in 0..=60 {
    expect tab.texts(css("h2")) == [herd.pairs[i % 60].calf_name]
    tab.click("Another calf")
  }
}

test "Let go and Escape both stop following" {
  tab = open_tab("/")
  tab.click("Follow a calf")
  expect tab.count(css(".trails")) == 1
  if each(true, false) { tab.click("Let go") } else { tab.press("escape") }
  expect tab.count(css(".trails")) == 0 and tab.is_visible("Follow a calf")
}

test "the page doesn't say that every calf has its color while the last is still nearly white" {
  tab = open_tab("/")
  set_minutes(tab, 286)
  expect herd.pairs[59].calf_name == "Toggle" and paint(tab, calf_numbered(59)) < 0.15
  expect not tab.has_text(css("main"), "Every calf now wears")
  set_minutes(tab, 291)
  expect tab.has_text(css("main"), "Every calf now wears")
}

test "the words say how far Sleet is from its mother, and when it just misses her" {
  tab = open_tab("/")
  follow_sleet(tab)
  for (minutes, distance, stage) in [
    (55, "31 m apart", "Lost in the whirl, and calling for its mother."),
    (134, "2 m apart", "So close, but they haven’t found each other yet."),
    (141, "17 m apart", "Lost in the whirl, and calling for its mother."),
    (150, "Side by side", "So close, but they haven’t found each other yet."),
    (180, "Side by side", "Found her! They’re running their lap side by side."),
    (360, "Side by side", "Home in the Cloudberry pen, at its mother’s flank."),
  ] {
    set_minutes(tab, minutes)
    expect tab.texts(css(".distance, .stage")) == [distance, stage]
  }
}

test "the clock can show a milestone's minute before it's reached, and its button goes the rest" {
  tab = open_in(1440, 900)
  follow_sleet(tab)
  set_minutes(tab, 154)
  expect time_shown(tab) == "11:34" and tab.count(css(".passed, .reached")) == 0
  expect tab.texts(css(".stage")) == ["So close, but they haven’t found each other yet."]

  tab.click("Meets her 11:34")
  wait(1s)
  expect time_shown(tab) == "11:34" and tab.texts(css(".passed")) == ["Meets her 11:34"]
  expect tab.texts(css(".stage")) == ["Found her! They’re running their lap side by side."]
}
