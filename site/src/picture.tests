import test_tabs { css, open_tab }
import ./herd
import ./reading { attribute, dabs, is_inside, numbers, points, position, set_minutes, time_shown }

with test_tabs

test "every calf is drawn unpainted in the corral at dawn, and painted in its mother's pen at dusk" {
  tab = open_tab("/")
  set_minutes(tab, 0)
  expect dabs(tab).size == 390 and tab.count(css(".calf")) == 60
  for number in 1..=60 {
    calf = ".calf:nth-child({number})"
    expect position(tab, calf).length() < 210.0
    expect numbers(attribute(tab, calf, "style")) == [0.0]
  }

  set_minutes(tab, 360)
  expect time_shown(tab) == "15:00"
  for i, pair in herd.pairs {
    family = pair.mother.family.name
    calf = ".calf.{family}:nth-child({i + 1})"
    expect is_inside(position(tab, calf), points(attribute(tab, ".{family} .cloth", "d")))
    expect numbers(attribute(tab, calf, "style")) == [1.0]
  }
}

test "the sun crosses from left to right, and the shadows swing the other way" {
  tab = open_tab("/")
  (minutes, side) = each((0, -1.0), (360, 1.0))
  set_minutes(tab, minutes)
  expect numbers(attribute(tab, ".sun", "cx"))[0] * side > 400.0
  expect points(attribute(tab, ".of-herd", "d"))[1].x * side < -15.0
}
