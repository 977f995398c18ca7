import ./ground { degree }
import ./point { Point }

const runner = Route {
  family: :lingon,
  leaves: 200 * minute,
  lap_time: 40 * minute,
  lane: 6_000,
  gate_side: 5_000,
  sway: 0,
}

test "an animal runs clockwise, once around in each lap time" {
  start = runner.spot_at(dawn).bearing
  expect runner.spot_at(10 * minute).bearing - start == 90 * degree
  expect runner.spot_at(80 * minute).bearing - start == 720 * degree
}

test "it reaches its gate on time, and goes on well into the pen" {
  expect runner.spot_at(200 * minute) == Spot { bearing: 108 * degree, radius: 21_000 }
  expect runner.spot_at(each(215, 260, 360) * minute).radius > 26_000
}

// This asks for shorter steps than `never_jumps` does, and measures them in the picture.
test "no animal ever jumps, or moves over 5 cm in a tick" (route: Route, sometime: Departure) {
  now = each(sometime, route.leaves, max(1, route.leaves - turn_time))
  expect Point.of(route.spot_at(now - 1)).distance_to(Point.of(route.spot_at(now))) < 0.5
}
