import ./day { minute }

test "a quarter turn is nine minutes, forward if it's clockwise, wherever it starts" {
  degrees = each(0.0, 135.0, 180.0, 300.0)
  (from, to) = (Point.toward(degrees) * 80.0, Point.toward(degrees + 90.0) * 400.0)
  expect ticks_stirred(from, to) == 9 * minute
  expect ticks_stirred(to, from) == -9 * minute
}

test "a spin carries on the same way, and comes to rest" {
  speed = each(-10.0, 10.0)
  var reel = Reel { now: 100 * minute }
  reel.spin(speed)
  for _ in 0..400 { reel.advance(10.0) }
  expect reel.drive is :still
  expect F64(reel.now - 100 * minute).is_near(speed * 800.0, 200.0)
}

test "even the wildest spin stops at the end of the day" {
  var reel = Reel { now: dusk - minute }
  reel.spin(F64.infinity())
  reel.advance(16.0)
  expect reel == Reel { now: dusk, drive: :still }
}

test "a run never overshoots, and stops on its very tick" (from: Tick, to: Tick) {
  var reel = Reel { now: from }
  reel.run(to, 45.0)
  for _ in 0..200 {
    reel.advance(41.0)
    expect min(from, to) <= reel.now <= max(from, to)
  }

  expect reel == Reel { now: to, drive: :still }
}
