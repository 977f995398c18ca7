import ./day { dusk }
import ./family { Family }
import ./ground { pen_at }
import ./herd
import ./point { units }

test "every pen stays in the frame" {
  for minutes in 0..=360 {
    now = minutes * minute
    expect Family.all.all(family => units(pen_at(family, now).tip()) * zoom_at(now) < reach)
  }
}

// The prover can't follow a sine, so this goes through every tick of every pair's day.
test "up close, both are always 7 m inside the square, which never moves or grows 10 cm in a tick" {
  set_time_limit(120s)
  pair = herd.pairs[each(0..60)]
  var last = Camera.close_on(Span.of(pair, dawn))
  for now in dawn..=dusk {
    lens = Camera.close_on(Span.of(pair, now))
    expect lens.middle.distance_to(last.middle) < 1.0
    expect (1_000.0 / lens.zoom).is_near(1_000.0 / last.zoom, 1.0)

    // This leaves room for what the sheet's torn edge takes.
    for spot in [pair.calf_spot_at(now), pair.mother.spot_at(now)] {
      expect Point.of(spot).distance_to(lens.middle) + 70.0 <= 483.0 / lens.zoom
    }

    last = lens
  }
}
