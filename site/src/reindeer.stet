// Each reindeer is a translucent dab, which drags a thinner wash of its color behind it. Where the
// five colors' washes overlap, they make gray.
import ./animal { Animal }
import ./camera { Camera }
import ./day { Tick, dawn, dusk }
import ./family { Family }
import ./ground { Spot, full_turn }
import ./herd
import ./pair { Pair }
import ./point { Point }
import ./route { Route }
import ./shapes
import ./share { fraction }

// An animal faces the way that it moves over this many ticks before and after.
const glance = 150

// Its wash covers the ground that it has crossed in this many ticks.
const wash_time = 4_400

// A shape for each animal would be too many for the browser to move, so the herd is painted in
// coats, each of one color. The families take turns, so that no color ends up on top.
pub data Coat { family: Family, routes: List<Route> }

const coats_per_family = 6
pub const coats: List<Coat> = List.filled_by(coats_per_family * Family.all.size, Coat.numbered)

fn Coat.numbered(number: Size) -> Coat {
  family = Family.all[number % Family.all.size]
  members = herd.grown.filter(route => route.family == family)
  var routes = List<Route>()
  for i in number / Family.all.size..members.size by coats_per_family { routes.push(members[i]) }

  Coat { family, routes }
}

fn Coat.dabs(self, now: Tick) -> Text { @routes.map(route => dab(route, now)).join("") }

pub view Herd(now: Tick) {
  <g class="washes">
    for i, coat in coats key i {
      <path class="{coat.family.name}" d={coat.routes.map(route => wash(route, now)).join("")}/>
    }
  </g>
  <g class="dabs">
    for i, coat in coats key i {
      <path class="{coat.family.name}" d={coat.dabs(now)}/>
    }
  </g>
}

// A family that's picked out is drawn a second time, over the veil and in full color.
pub view BoldFamily(family: Family, now: Tick) {
  <g class="bold">
    <g class="grown">
      for i, coat in coats.filter(coat => coat.family == family) key i {
        <path class="{coat.family.name}" d={coat.dabs(now)}/>
      }
    </g>
    <g>
      for pair in herd.pairs.filter(pair => pair.mother.family == family) key pair.calf_name {
        <Calf pair={pair} now={now}/>
      }
    </g>
  </g>
}

// Up close, the coats' outlines would be seen to turn by steps, so each animal that's in view has
// a shape of its own.
pub view CloseHerd(now: Tick, lens: Camera) {
  <g class="likenesses">
    for i, route in herd.grown key i {
      if lens.sees(Point.of(route.spot_at(now)), shapes.reindeer_radius) {
        <path
          class="{route.family.name}"
          d={shapes.close_reindeer}
          transform={close_placement(:grown(route), now)}
        />
      }
    }
  </g>
}

pub view Calves(now: Tick, is_close: Bool) {
  <g class="calves">
    for pair in herd.pairs key pair.calf_name { <Calf pair={pair} now={now} is_close={is_close}/> }
  </g>
}

pub view Calf(pair: Pair, now: Tick, is_close: Bool = false) {
  live paint = fraction(pair.paint_at(now))

  <path
    class="calf {pair.mother.family.name}"
    d={if is_close { shapes.close_calf[..] } else { shapes.calf }}
    transform={if is_close { close_placement(:calf(pair), now) } else { placement(pair, now) }}
    style.--paint={@paint}
  />
}

fn placement(pair: Pair, now: Tick) -> Text {
  at = Point.of(pair.calf_spot_at(now))
  "translate({at.coordinates()}) rotate({heading(:calf(pair), now).to_fixed(0)})"
}

pub fn close_placement(animal: Animal, now: Tick) -> Text {
  at = Point.of(animal.spot_at(now))
  "translate({at.fine_coordinates()}) rotate({heading(animal, now).to_fixed(1)})"
}

// Up close a calf is larger than a fingertip, so a touch goes by its body and not by its middle.
// This gives the calf that's drawn uppermost at the point, or else the nearest that's within reach.
// Where no calf's body is, the followed calf's mother counts as her calf.
pub fn calf_drawn_at(point: Point, reach: F64, now: Tick, lens: Camera, followed: Int) -> Int? {
  var distances = herd.pairs.map(pair => {
    if not lens.sees(Point.of(pair.calf_spot_at(now)), shapes.calf_radius) { return F64.infinity() }
    shapes.distance_from_calf(as_seen_by(:calf(pair), point, now))
  })

  if distances[followed] <= 0.0 { return followed }
  if distances.find_last_where(distance => distance <= 0.0) is some(uppermost) { return uppermost }

  mother = Animal.grown(herd.pairs[followed].mother)
  from_mother = shapes.distance_from_reindeer(as_seen_by(mother, point, now))
  distances[followed] = min(distances[followed], from_mother)
  nearest = try distances.min()
  if nearest <= reach { distances.find(nearest) } else { none }
}

// Where the point would be if the animal stood at the origin and faced the top, as its shape does.
fn as_seen_by(animal: Animal, point: Point, now: Tick) -> Point {
  offset = point - Point.of(animal.spot_at(now))
  Point.toward(offset.degrees() - heading(animal, now)) * offset.length()
}

pub fn dab(route: Route, now: Tick) -> Text {
  shapes.reindeer(Point.of(route.spot_at(now)), heading(:grown(route), now))
}

pub fn heading(animal: Animal, now: Tick) -> F64 {
  behind = Point.of(animal.spot_at(max(now - glance, dawn)))
  ahead = Point.of(animal.spot_at(min(now + glance, dusk)))
  (ahead - behind).degrees()
}

// A curve through three spots on the animal's track.
fn wash(route: Route, now: Tick) -> Text {
  start = Point.of(track(route, now - wash_time))
  middle = Point.of(track(route, now - wash_time / 2))
  end = Point.of(track(route, now))
  control = middle * 2.0 - (start + end) / 2.0
  "M{start.coordinates()}Q{control.coordinates()} {end.coordinates()}"
}

// The herd was already circling when the day began, so a track runs on back before dawn.
pub fn track(route: Route, time: Int) -> Spot {
  if time >= dawn { return route.spot_at(time) }
  first = route.spot_at(dawn)
  Spot { ..first, bearing: first.bearing + time * full_turn / route.lap_time }
}
