import test_tabs { css, open_tab }
import ./day { minute }
import ./driving { follow_sleet, set_minutes }
import ./herd
import ./reading { attribute, curve_ends, in_frame, is_inside, numbers }

test "a blot comes from nothing and dries to nothing, without a step" {
  expect wetness(0) == 0.0 and wetness(blot_life) == 0.0 and wetness(blot_life / 7) == 1.0
  for age in 0..blot_life { expect wetness(age).is_near(wetness(age + 1), 0.005) }
}

test "a blot covers a spot on its animal's track, and is only a few meters across" {
  time = each(-5_000, 100_000, 350_000)
  for route in herd.grown {
    (spot, edge) = (Point.of(track(route, time)), curve_ends(Blot.of(route, time).path))
    expect is_inside(spot, edge) and edge.all(point => point.distance_to(spot) < blot_radius)
  }
}

test "up close, blots take the ribbons' place, and stay where they're laid as they dry"
    with test_tabs {
  tab = open_tab("/")
  follow_sleet(tab)
  expect tab.count(css(".washes")) == 1 and tab.count(css(".blots")) == 0
  tab.click("Look closer")
  expect tab.count(css(".washes")) == 0

  // The first layer's blots were laid at 11:48, and those that are in the picture are drawn.
  laid = coats[0].routes.map(route => Blot.of(route, 168 * minute - lag))
  strengths = [170, 172].map(minutes => {
    set_minutes(tab, minutes)
    drawn = attribute(tab, ".blots path:first-child", "d")
    expect drawn != ""
      and drawn == laid.map(blot => blot.path).filter(path => drawn.contains(path)).join("")
    for blot in laid {
      is_in_picture = curve_ends(blot.path).any(point => in_frame(tab, point).length() < 500.0)
      expect drawn.contains(blot.path) or not is_in_picture
    }

    numbers(attribute(tab, ".blots path:first-child", "fill-opacity"))[0]
  })

  expect strengths[0] > strengths[1] > 0.0
}

// The pair stands 8 m inside a square that's at most 58 m wide, so this leaves it over 7 m.
test "the sheet is torn off inside the frame, and takes under 1.7% of its width from any side" {
  edge = curve_ends(sheet_outline)
  expect edge.all(point => 483.0 < max(point.x.abs(), point.y.abs()) < 500.0)
}
