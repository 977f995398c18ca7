// Each reindeer is a translucent dab, which drags a thinner wash of its color behind it. Where the
// five colors' washes overlap, they make gray.
import ./animal { Animal }
import ./day { Tick, dawn, dusk }
import ./ground { Spot, full_turn }
import ./herd
import ./pair { Pair }
import ./point { Point }
import ./route { Route }
import ./shapes
import ./share { fraction }

// An animal faces the way that it moves over this many ticks before and after.
const glance = 150

// Its wash covers the ground that it has crossed in this many ticks.
const wash_time = 4_400

pub view Herd(now: Tick) {
  <g class="grown">
    for i, route in herd.grown key i { <Dab route={route} now={now}/> }
  </g>
  <g class="washes">
    for i, route in herd.grown key i { <path class="{route.family.name}" d={wash(route, now)}/> }
  </g>
  <g class="calves">
    for pair in herd.pairs key pair.calf_name { <Calf pair={pair} now={now}/> }
  </g>
}

view Dab(route: Route, now: Tick) {
  <path
    class="dab {route.family.name}"
    d={shapes.reindeer}
    transform={placement(:grown(route), now)}
  />
}

view Calf(pair: Pair, now: Tick) {
  <path
    class="calf {pair.mother.family.name}"
    d={shapes.calf}
    transform={placement(:calf(pair), now)}
    style.--paint={fraction(pair.paint_at(now))}
  />
}

fn placement(animal: Animal, now: Tick) -> Text {
  behind = Point.of(animal.spot_at(max(now - glance, dawn)))
  ahead = Point.of(animal.spot_at(min(now + glance, dusk)))
  heading = (ahead - behind).degrees()
  "translate({Point.of(animal.spot_at(now)).coordinates()}) rotate({heading.to_fixed(0)})"
}

// A curve through three spots on the animal's track.
fn wash(route: Route, now: Tick) -> Text {
  start = Point.of(track(route, now - wash_time))
  middle = Point.of(track(route, now - wash_time / 2))
  end = Point.of(track(route, now))
  control = middle * 2.0 - (start + end) / 2.0
  "M{start.coordinates()}Q{control.coordinates()} {end.coordinates()}"
}

// The herd was already circling when the day began, so a track runs on back before dawn.
fn track(route: Route, time: Int) -> Spot {
  if time >= dawn { return route.spot_at(time) }
  first = route.spot_at(dawn)
  Spot { ..first, bearing: first.bearing + time * full_turn / route.lap_time }
}
