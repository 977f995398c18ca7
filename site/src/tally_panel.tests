import test_tabs { BrowserTab, css, open_tab, wait }
import ./driving { open_in, set_minutes }
import ./reading {
  attribute, counts_shown, dabs, is_inside, names_picked, numbers, points, position, sentence,
  time_shown,
}

with test_tabs

test "the count moves from the corral to the pens, and the gray goes with it" {
  tab = open_tab("/")
  set_minutes(tab, 0)
  expect counts_shown(tab) == [450, 0, 0, 0, 0, 0, 450]
  expect attribute(tab, ".storm", "fill-opacity") == "1"
  expect attribute(tab, ".petal.tarn", "fill-opacity") == "0"

  set_minutes(tab, 360)
  expect tab.texts(css("dl div")) == [
    "In the corral 0", "Cloudberry 99", "Lingon 84", "Heather 77", "Tarn 104", "Juniper 86",
    "The whole herd 450",
  ]
  expect attribute(tab, ".storm", "fill-opacity") == "0"
  expect attribute(tab, ".petal.tarn", "fill-opacity") == "0.12"
  expect numbers(attribute(tab, ".tarn dt", "style")) == [100.0]
}

test "each figure is the number of animals that are drawn inside that fence" {
  set_time_limit(120s)
  tab = open_tab("/")
  set_minutes(tab, each(70, 185, 300))
  var drawn = dabs(tab)
  for number in 1..=60 {
    calf = ".calf:nth-child({number})"
    drawn.push((position(tab, calf), attribute(tab, calf, "class")))
  }

  outside = drawn.filter(((point, _)) => point.length() >= 210.0)
  var counted: List<Int> = [drawn.size - outside.size]
  for family in Family.all {
    walls = points(attribute(tab, ".{family.name} .cloth", "d"))
    penned = outside.filter(((point, _)) => is_inside(point, walls))
    expect penned.all(((_, color)) => color.contains(family.name))
    counted.push(penned.size)
  }

  expect counted.sum() == 450
  expect counts_shown(tab) == counted + [450]
}

test "a name in the count picks its family, another changes it, and the same one ends it" {
  tab = open_tab("/")
  set_minutes(tab, 300)
  expect names_picked(tab) == []
  tab.click("Tarn")
  expect names_picked(tab) == ["Tarn"] and sentence(tab) == "Tarn: 12 circling, 92 home."
  expect counts_shown(tab) == [30, 99, 84, 77, 92, 68, 450] and time_shown(tab) == "14:00"

  tab.click("Juniper")
  expect names_picked(tab) == ["Juniper"] and sentence(tab) == "Juniper: 18 circling, 68 home."
  tab.click("Juniper")
  expect names_picked(tab) == []
  expect sentence(tab) == "The gray is thinning, and snow shows through the middle."
}

test "a name is picked by keyboard while the day plays on, and Escape ends it" {
  tab = open_tab("/")
  tab.set_frame_rate(5)
  set_minutes(tab, 300)
  tab.click("Play")
  for _ in 0..4 { tab.press("tab") }
  expect tab.is_focused("Lingon")
  tab.press(each("enter", "space"))
  picked_at = time_shown(tab)
  wait(1s)
  expect time_shown(tab) > picked_at and tab.is_visible("Pause")
  expect names_picked(tab) == ["Lingon"] and sentence(tab) == "Lingon: 0 circling, 84 home."

  tab.press("escape")
  expect names_picked(tab) == [] and sentence(tab).starts_with("The gray")
}

// Clicks whatever is at this pixel.
fn click_window(tab: BrowserTab, x: F64, y: F64) {
  tab.point_at(css("main"), x, y)
  tab.pointer_down()
  tab.pointer_up()
}

test "a name's figure picks it too, and neither the corral's figure nor outer snow ends that" {
  tab = open_in(1440, 900)
  set_minutes(tab, 300)
  for (row, figure) in [(".tarn", "92"), (".corral", "30")] {
    expect tab.texts(css("{row} dd")) == [figure]
    box = tab.bounding_box(css("{row} dd"))
    click_window(tab, box.x + box.width / 2.0, box.y + box.height / 2.0)
    expect sentence(tab) == "Tarn: 12 circling, 92 home."
  }

  click_window(tab, 150.0, 450.0)
  expect names_picked(tab) == ["Tarn"]
  click_window(tab, 720.0, 450.0)
  expect names_picked(tab) == []
}
