import ./day { dawn, dusk }

test "a pen spreads from a bud at dawn to a full petal at dusk" {
  family = each(Family.all)
  far_out = Spot { bearing: gate_bearing(family) + 15 * degree, radius: 36_000 }
  expect not far_out.is_in_pen(pen_at(family, dawn))
  expect far_out.is_in_pen(pen_at(family, dusk))
}

test "a pen's walls start at its gateposts and meet at its tip" (pen: Pen) {
  middle = gate_bearing(pen.family)
  expect pen.spot(0, 0) == Spot { bearing: middle - 7 * degree, radius: corral_radius }
  expect pen.spot(0, whole) == Spot { bearing: middle + 7 * degree, radius: corral_radius }
  expect pen.spot(whole, 0) == pen.spot(whole, whole)
}

test "the snow between two pens belongs to nobody" {
  between = Spot { bearing: 72 * degree, radius: 35_000 }
  expect not between.is_in_corral()
  expect not between.is_in_pen(pen_at(each(Family.all), dusk))
}

test "a gateway is the same on every lap, and the fence beside it isn't one" {
  bearing = 36 * degree + each(-2, 0, 3) * full_turn
  expect Spot { bearing, radius: corral_radius }.is_in_gateway(:cloudberry)
  expect not Spot { bearing, radius: corral_radius }.is_in_gateway(:lingon)
  expect not Spot { bearing: bearing + 7 * degree, radius: corral_radius }.is_in_gateway(
    :cloudberry
  )
}
