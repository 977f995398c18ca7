import test_tabs { css, open_tab }
import ./driving { follow_sleet, sleet }

test "a puff starts unseen at the nose, and fades away within its plume's radius" {
  pair = herd.pairs[each(0, sleet)]
  (animal, nose) = each((Animal.grown(pair.mother), 14.0), (Animal.calf(pair), 5.6))
  var last = Puff.of(animal, dawn, 0), born = 0
  for now in 1..=12_000 {
    (puff, here) = (Puff.of(animal, now, 0), Point.of(animal.spot_at(now)))
    expect puff.at.distance_to(here) + puff.radius < plume_radius
    expect puff.thickness.is_near(last.thickness, 0.01)
    if puff.radius < last.radius {
      expect puff.thickness == 0.0
      expect puff.at.distance_to(here + Point.toward(heading(animal, now)) * nose) < 0.01
      born += 1
    }

    last = puff
  }

  expect born == 4
}

test "the pair's breath is drawn up close, and only there" with test_tabs {
  tab = open_tab("/")
  follow_sleet(tab)
  expect tab.count(css(".plume")) == 0
  tab.click("Look closer")
  expect tab.count(css(".trails .plume")) == 2 and tab.count(css(".plume")) > 2
}
