import test_tabs { css, open_tab }
import ./reading {
  attribute, counts_shown, dabs, is_inside, numbers, points, position, set_minutes,
}

with test_tabs

test "the count moves from the corral to the pens, and the gray goes with it" {
  tab = open_tab("/")
  set_minutes(tab, 0)
  expect counts_shown(tab) == [450, 0, 0, 0, 0, 0, 450]
  expect attribute(tab, ".storm", "fill-opacity") == "1"
  expect attribute(tab, ".petal.tarn", "fill-opacity") == "0"

  set_minutes(tab, 360)
  expect tab.texts(css("dl div")) == [
    "In the corral 0", "Cloudberry 99", "Lingon 84", "Heather 77", "Tarn 104", "Juniper 86",
    "The whole herd 450",
  ]
  expect attribute(tab, ".storm", "fill-opacity") == "0"
  expect attribute(tab, ".petal.tarn", "fill-opacity") == "0.12"
  expect numbers(attribute(tab, ".tarn dt", "style")) == [100.0]
}

test "each figure is the number of animals that are drawn inside that fence" {
  set_time_limit(120s)
  tab = open_tab("/")
  set_minutes(tab, each(70, 185, 300))
  var drawn = dabs(tab)
  for number in 1..=60 {
    calf = ".calf:nth-child({number})"
    drawn.push((position(tab, calf), attribute(tab, calf, "class")))
  }

  outside = drawn.filter(((point, _)) => point.length() >= 210.0)
  var counted: List<Int> = [drawn.size - outside.size]
  for family in Family.all {
    walls = points(attribute(tab, ".{family.name} .cloth", "d"))
    penned = outside.filter(((point, _)) => is_inside(point, walls))
    expect penned.all(((_, color)) => color.contains(family.name))
    counted.push(penned.size)
  }

  expect counted.sum() == 450
  expect counts_shown(tab) == counted + [450]
}
