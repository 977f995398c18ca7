import test_tabs { css, open_tab }
import ./driving { set_minutes }
import ./family { Family }
import ./herd
import ./point { Point }
import ./reading { attribute, dabs, is_inside, numbers, points, position, time_shown }

with test_tabs

test "every calf is drawn unpainted in the corral at dawn, and painted in its mother's pen at dusk" {
  tab = open_tab("/")
  set_minutes(tab, 0)
  expect dabs(tab).size == 390 and tab.count(css(".calf")) == 60
  for number in 1..=60 {
    calf = ".calf:nth-child({number})"
    expect position(tab, calf).length() < 210.0
    expect numbers(attribute(tab, calf, "style")) == [0.0]
  }

  set_minutes(tab, 360)
  expect time_shown(tab) == "15:00"
  for i, pair in herd.pairs {
    family = pair.mother.family.name
    calf = ".calf.{family}:nth-child({i + 1})"
    expect is_inside(position(tab, calf), points(attribute(tab, ".{family} .cloth", "d")))
    expect numbers(attribute(tab, calf, "style")) == [1.0]
  }
}

test "the sun crosses from left to right, and the shadows swing the other way" {
  tab = open_tab("/")
  (minutes, side) = each((0, -1.0), (360, 1.0))
  set_minutes(tab, minutes)
  expect numbers(attribute(tab, ".sun", "cx"))[0] * side > 400.0
  expect points(attribute(tab, ".of-herd", "d"))[1].x * side < -15.0
}

test "the corral's fence is drawn with a gap at each gate, where that pen's walls join it" {
  tab = open_tab("/")
  for i, family in Family.all {
    next = Family.all[(i + 1) % 5]
    rails = points(attribute(tab, ".{family.name} .rails", "d"))
    expect rails.all(post => post.length().is_near(210.0, 0.1))
    expect rails[0].distance_to(Point.toward(F64(43 + 72 * i)) * 210.0) < 0.1
    expect rails.first() == points(attribute(tab, ".{family.name} .cloth", "d")).last()
    expect rails.last() == points(attribute(tab, ".{next.name} .cloth", "d")).first()
  }
}

test "each family's name is just beyond the tip of its own pen" {
  tab = open_tab("/")
  set_minutes(tab, 150)
  zoom = numbers(attribute(tab, ".ground", "transform"))[0]
  for family in Family.all {
    walls = points(attribute(tab, ".{family.name} .cloth", "d"))
    tip = walls[walls.size / 2] * zoom
    expect tab.texts(css("text.{family.name}")) == [family.title]
    expect position(tab, "text.{family.name}").distance_to(tip).is_near(20.0, 0.2)
  }
}
