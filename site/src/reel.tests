import ./day { minute }

test "a quarter turn is nine minutes, forward if it's clockwise, wherever it starts" {
  degrees = each(0.0, 135.0, 180.0, 300.0)
  (from, to) = (Point.toward(degrees) * 80.0, Point.toward(degrees + 90.0) * 400.0)
  expect ticks_stirred(from, to) == 9 * minute
  expect ticks_stirred(to, from) == -9 * minute
}

test "a stroke through the very middle winds nothing, wherever it starts and ends" {
  stops = [-300.0, -31.0, -30.0, -10.0, 0.0, 29.0, 30.0, 120.0]
  line = Point.toward(each(0.0, 37.0, 90.0, 225.0))
  expect ticks_stirred(line * each(stops), line * each(stops)) == 0
}

// Strokes are drawn from near the middle, so that many of them meet the eye.
type Near = Int where -90 <= it <= 90

test "a stroke winds as far in one move as in many" (start: (Near, Near), end: (Near, Near)) {
  from = Point { x: F64(start.0), y: F64(start.1) }
  to = Point { x: F64(end.0), y: F64(end.1) }

  // The model adds up the angles of tiny moves outside the eye, at ten degrees to the minute.
  move = (to - from) / 20_000.0
  var radians = 0.0
  for i in 0..20_000 {
    at = from + move * (F64(i) + 0.5)
    if at.length() > 30.0 {
      radians += (at.x * move.y - at.y * move.x) / at.length().powi(2)
    }
  }

  expect F64(ticks_stirred(from, to)).is_near(radians.to_degrees() / 10.0 * F64(minute), 4.0)
}

test "a spin carries on the same way, and comes to rest" {
  speed = each(-10.0, 10.0)
  var reel = Reel { now: 100 * minute }
  reel.spin(speed)
  for _ in 0..400 { reel.advance(10.0) }
  expect reel.drive is :still
  expect F64(reel.now - 100 * minute).is_near(speed * 800.0, 200.0)
}

test "even the wildest spin stops at the end of the day" {
  var reel = Reel { now: dusk - minute }
  reel.spin(F64.infinity())
  reel.advance(16.0)
  expect reel == Reel { now: dusk, drive: :still }
}

test "a run never overshoots, and stops on its very tick" (from: Tick, to: Tick) {
  var reel = Reel { now: from }
  reel.run(to, 45.0)
  for _ in 0..200 {
    reel.advance(41.0)
    expect min(from, to) <= reel.now <= max(from, to)
  }

  expect reel == Reel { now: to, drive: :still }
}
