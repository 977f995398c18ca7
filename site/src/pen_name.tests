import test_tabs { css, open_tab }
import ./driving { around, open_in, set_minutes, stir, touch }
import ./reading { bold_animals, name_at, names_picked, sentence, time_shown }

with test_tabs

test "a name at its pen picks that family, and a second touch leaves the page as it was" {
  set_time_limit(120s)
  tab = open_tab("/")
  set_minutes(tab, 300)
  before = (tab.screen(), tab.count(css("svg *")))
  tab.click("Tarn")
  touch(tab, name_at(tab, :juniper))
  expect sentence(tab) == "Juniper: 18 circling, 68 home." and names_picked(tab) == ["Juniper"]
  expect bold_animals(tab).size == 86 and tab.count(css(".bold .tarn")) == 0

  touch(tab, name_at(tab, :juniper))
  expect sentence(tab) == "The gray is thinning, and snow shows through the middle."
  expect (tab.screen(), tab.count(css("svg *"))) == before
}

test "a drag that starts on a name stirs, and the picked family stays picked" {
  set_time_limit(120s)
  tab = open_tab("/")
  tab.set_frame_rate(5)
  set_minutes(tab, 300)
  tab.click("Juniper")
  before = (tab.screen(), bold_animals(tab))

  start = name_at(tab, :tarn)
  bearings = List.filled_by(9, step => start.degrees() + 45.0 * F64(step))
  stir(tab, around(bearings, distance: start.length()))
  expect time_shown(tab) == "14:36" and sentence(tab) == "Juniper: 6 circling, 80 home."
  tab.press("end")
  expect sentence(tab) == "Juniper: 0 circling, 86 home."
  set_minutes(tab, 300)
  expect (tab.screen(), bold_animals(tab)) == before
}

test "on a phone held either way, a name at its pen shows the family and the sentence unscrolled" {
  set_time_limit(120s)
  (width, height) = each((390, 800), (844, 390))
  tab = open_in(width, height, is_touched: true)
  set_minutes(tab, 360)
  touch(tab, name_at(tab, :cloudberry))
  expect sentence(tab) == "Cloudberry: 0 circling, 99 home." and bold_animals(tab).size == 99
  expect tab.bounding_box(css("main")).y == 0.0
  for box in tab.bounding_boxes(css(".bold, .caption")) {
    expect 0.0 <= box.x and box.x + box.width <= F64(width)
    expect 0.0 <= box.y and box.y + box.height <= F64(height)
  }
}
