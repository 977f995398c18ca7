import test_tabs { BrowserTab, css, open_tab }
import ./driving { follow_sleet, look_closely_at_sleet, move_mouse, set_minutes, sleet, touch }
import ./herd
import ./reading {
  attribute, is_inside, numbers, picture, points, position, position_in_frame, time_shown,
}

with test_tabs

const a_calf = ".calves .calf:nth-child(30)"

test "touching a calf shows its trail without moving the day, and touching bare snow hides it" {
  set_time_limit(120s)
  tab = open_tab("/")
  set_minutes(tab, each(0, 340))
  time = time_shown(tab)
  touch(tab, position_in_frame(tab, a_calf))
  expect position(tab, ".trails .calf") == position(tab, a_calf)
  expect points(attribute(tab, ".of-calf .behind", "d")).last() == position(tab, a_calf)
  expect time_shown(tab) == time

  touch(tab, Point { x: 0.0, y: -480.0 })
  expect tab.count(css(".trails")) == 0
}

test "a stir that starts on a calf doesn't follow it, and a stir doesn't lose one either" {
  set_time_limit(120s)
  tab = open_tab("/")
  set_minutes(tab, 0)
  for followed in [0, 1] {
    start = position_in_frame(tab, a_calf)
    if followed == 1 { touch(tab, start) }
    tab.finger_down(picture, start.x, start.y)
    tab.finger_move(picture, start.x + 90.0, start.y + 90.0)
    tab.finger_up()
    set_minutes(tab, 0)
    expect tab.count(css(".trails")) == followed
  }
}

test "the two trails start apart in the corral, and end together in the pen" {
  tab = open_tab("/")
  set_minutes(tab, 0)
  start = position(tab, a_calf)
  touch(tab, position_in_frame(tab, a_calf))
  set_minutes(tab, 360)
  calf = points(attribute(tab, ".of-calf .behind", "d"))
  mother = points(attribute(tab, ".of-mother .behind", "d"))
  expect calf[0] == start and start.distance_to(mother[0]) > 80.0
  expect 0.0 < calf[900].distance_to(mother[900]) < 15.0 and calf[900].length() > 210.0
}

fn expect_trail(tab: BrowserTab, trail: Str, animal: Animal, now: Tick, walls: [Point]) {
  behind = points(attribute(tab, "{trail} .behind", "d"))
  ahead = points(attribute(tab, "{trail} .ahead", "d"))
  expect behind.last() == ahead[0] and ahead[0].distance_to(Point.of(animal.spot_at(now))) < 0.08
  expect points(attribute(tab, "{trail} .fresh", "d")) == behind[max(0, behind.size - 51)..]

  passed = behind[..behind.size - 1]
  expect (passed.size - 1) * stride <= now < passed.size * stride
  whole_way = passed + ahead[1..]
  for step, point in whole_way {
    expect point.distance_to(Point.of(animal.spot_at(step * stride))) < 0.08
  }

  // It stops short of dusk only where it's about to meet the pen's wall.
  end = ahead[ahead.size - 1]
  expect whole_way.size * stride > dusk or walls.any(point => point.distance_to(end) < 30.0)
}

test "each pair's trails go just where the two have been, and where they will go" {
  set_time_limit(120s)
  tab = open_tab("/")
  set_minutes(tab, 0)
  tab.click("Follow a calf")
  for i, pair in herd.pairs {
    for minutes in [i, 100 + 2 * i, 360 - i] {
      set_minutes(tab, minutes)
      walls = points(attribute(tab, ".{pair.mother.family.name} .cloth", "d"))
      expect_trail(tab, ".of-calf", :calf(pair), minutes * minute, walls)
      expect_trail(tab, ".of-mother", :grown(pair.mother), minutes * minute, walls)
    }

    tab.click("Another calf")
  }
}

test "the way ahead leads into the mother's pen, and is never drawn through its wall" {
  tab = open_tab("/")
  set_minutes(tab, 0)
  touch(tab, position_in_frame(tab, a_calf))
  walls = points(attribute(tab, ".{herd.pairs[29].mother.family.name} .cloth", "d"))
  beyond_gate =
    points(attribute(tab, ".of-calf .ahead", "d")).filter(point => point.length() > 210.0)
  expect beyond_gate.size > 0
  expect beyond_gate.filter(point => not is_inside(point, walls)) == []
}

test "the calf under the mouse is ringed, until one of them moves away" {
  tab = open_tab("/")
  set_minutes(tab, 0)
  move_mouse(tab, position_in_frame(tab, a_calf))
  expect tab.count(css(".halo")) == 1
  tab.press("end")
  expect tab.count(css(".halo")) == 0
  tab.press("home")
  expect tab.count(css(".halo")) == 1
  tab.hover("Play")
  expect tab.count(css(".halo")) == 0
}

test "up close, each path is just its last 20 minutes, or as much as there's been since dawn" {
  tab = open_tab("/")
  look_closely_at_sleet(tab)
  pair = herd.pairs[sleet]
  for minutes in [0, 7, 20, 141, 260, 360] {
    set_minutes(tab, minutes)
    expect tab.count(css(".of-calf path, .of-mother path")) == 2
    for (trail, animal) in [(".of-calf", Animal.calf(pair)), (".of-mother", :grown(pair.mother))] {
      drawn = points(attribute(tab, "{trail} .fresh", "d"))
      (start, end) = (max(minutes - 20, 0) * minute, minutes * minute)
      expect drawn[0].distance_to(Point.of(animal.spot_at(start))) < 0.01
      expect drawn[drawn.size - 1].distance_to(Point.of(animal.spot_at(end))) < 0.01

      way = List.filled_by(
        (end - start) / 40 + 1,
        step => Point.of(animal.spot_at(start + 40 * step)),
      )
      expect drawn.all(point => way.any(other => other.distance_to(point) < 0.01))
      expect way.all(point => drawn.any(other => other.distance_to(point) < 5.0))
    }
  }
}

// What the styles make of this is seen by test/close_up.py.
test "up close, paths and rings are thinned by as much as the view is enlarged" {
  tab = open_tab("/")
  follow_sleet(tab)
  set_minutes(tab, each(0, 55, 360))
  widths = ["Look closer", "See it all"].map(button => {
    tab.click(button)
    numbers(attribute(tab, ".ground", "transform"))[0]
      * numbers(attribute(tab, ".ground > :last-child", "style"))[0]
  })

  expect widths[0].is_near(widths[1], 1e-6)
}
