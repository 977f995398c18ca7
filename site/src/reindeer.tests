import ./reading { points }

test "an animal's nose points the way that it's going, and its wash trails behind it" {
  now = each(0, 100_000, 350_000)
  for route in herd.grown {
    here = Point.of(route.spot_at(now))
    step = Point.of(route.spot_at(now + 100)) - here
    nose = points(dab(route, now))[1]
    expect nose.x * step.x + nose.y * step.y > 0.0

    [start, _, end] = points(wash(route, now)) else panic("a wash is one curve")
    expect end.distance_to(here) < 0.1 and start != end
  }
}
