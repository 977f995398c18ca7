// What fits in a window, and which layout the window gets.
import test_tabs { css, open_tab }
import ./driving { follow_sleet, look_closely_at_sleet, open_in, set_minutes }
import ./reading { picture, time_shown }

with test_tabs

test "the picture is square and fits the window, and no panel covers it" {
  set_time_limit(120s)
  tab = open_tab("/")
  set_minutes(tab, 360)
  tab.click("Follow a calf")
  for (width, height) in [(320, 600), (844, 390), (1000, 700), (1920, 1080)] {
    tab.resize(width, height)
    frame = tab.bounding_box(picture)
    expect frame.width == frame.height and frame.width <= F64(min(width, height))
    for panel in tab.bounding_boxes(css("header, section")) {
      expect not panel.overlaps(frame) and panel.x + panel.width <= F64(width)
    }
  }
}

test "the picture, the time, the braid, the distance and the buttons are all in sight together" {
  set_time_limit(120s)
  (width, height) = each(
    (390, 800),
    (844, 390),
    (1440, 900),
    (600, 600),
    (700, 900),
    (768, 1024),
    (900, 650),
    (960, 950),
    (999, 900),
  )
  tab = open_in(width, height, is_touched: each(false, true))
  look_closely_at_sleet(tab)
  tab.finger_down(css(".braid"), 10.0, 30.0)
  tab.finger_move(css(".braid"), tab.bounding_box(css(".braid")).width / 2.0, 10.0)
  expect time_shown(tab) == "12:00"

  buttons: List<Text> = ["Time of day", "Play", "Another calf", "See it all", "Let go"]
  parts = buttons + [picture, css(".time"), css(".braid"), css(".distance")]
  boxes = parts.map(part => tab.bounding_box(part))
  for i, box in boxes {
    expect 0.0 <= box.x and box.x + box.width <= F64(width)
    expect 0.0 <= box.y and box.y + box.height <= F64(height)
    expect not boxes[..i].any(other => other.overlaps(box))
  }

  expect tab.bounding_box(picture).width >= F64(min(width, height)) / 2.0
}

test "the picture changes its size just where one layout gives way to another" {
  set_time_limit(120s)
  tab = open_in(390, 800, is_touched: true)
  for (width, height, across) in [
    (599, 800, 599.0), (600, 800, 552.0), (639, 500, 288.0), (640, 500, 216.0), (824, 600, 352.0),
    (825, 600, 337.0), (999, 900, 630.0), (1000, 900, 508.0),
  ] {
    tab.resize(width, height)
    expect tab.bounding_box(picture).width.round() == across
  }
}

test "on a phone, the count is beside a calf's milestones from 360 pixels wide, and else below" {
  (width, is_beside) = each((360, true), (359, false))
  tab = open_in(width, 700, is_touched: true)
  follow_sleet(tab)
  (count, milestones) = (tab.bounding_box(css("dl")), tab.bounding_box(css(".milestones")))
  expect (count.x + count.width <= milestones.x) == is_beside
  expect (count.y < milestones.y + milestones.height) == is_beside
}
