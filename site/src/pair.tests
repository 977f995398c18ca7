import ./point { Point }

const thimble = Pair {
  calf_name: "Thimble",
  mother: Route {
    family: :tarn,
    leaves: 200 * minute,
    lap_time: 40 * minute,
    lane: 6_000,
    gate_side: 5_000,
    sway: 0,
  },
  meets: 90 * minute,
  head_start: 150 * degree,
}

fn meters_apart(minutes: Int) -> F64 {
  now = minutes * minute
  Point.of(thimble.calf_spot_at(now)).distance_to(Point.of(thimble.mother.spot_at(now))) / 10.0
}

test "a calf is far from its mother while it searches, and stays with her once they've met" {
  for minutes in 0..50 { expect meters_apart(minutes) > 8.0 }
  for minutes in 90..=360 { expect meters_apart(minutes) < 1.5 }
}

test "its color starts as their lap ends, and soaks in over five minutes" {
  expect thimble.paint_at(130 * minute - 1) == 0
  expect 0 < thimble.paint_at(130 * minute) < thimble.paint_at(134 * minute) < whole
  expect thimble.paint_at(135 * minute) == whole
}
