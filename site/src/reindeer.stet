// Each reindeer is a translucent dab, which drags a thinner wash of its color behind it. Where the
// five colors' washes overlap, they make gray.
import ./camera { Camera, Framing }
import ./day { Tick, dawn }
import ./family { Family }
import ./ground { Spot, full_turn }
import ./herd
import ./pair { Pair }
import ./point { Point }
import ./pose { Pose, heading }
import ./route { Route }
import ./shapes
import ./share { fraction }

// An animal's wash covers the ground that it has crossed in this many ticks.
const wash_time = 4_400

// A shape for each animal would be too many for the browser to move, so the herd is painted in
// coats, each of one color. The families take turns, so that no color ends up on top.
pub data Coat { family: Family, routes: List<Route> }

const coats_per_family = 6
pub const coats: List<Coat> = List.filled_by(coats_per_family * Family.all.size, Coat.numbered)

fn Coat.numbered(number: Size) -> Coat {
  family = Family.all[number % Family.all.size]
  members = herd.grown.filter(route => route.family == family)
  var routes = List<Route>()
  for i in number / Family.all.size..members.size by coats_per_family { routes.push(members[i]) }

  Coat { family, routes }
}

fn Coat.dabs(self, now: Tick) -> Text { @routes.map(route => dab(route, now)).join("") }

pub view Herd(now: Tick) {
  <g class="washes">
    for i, coat in coats key i {
      <path class="{coat.family.name}" d={coat.routes.map(route => wash(route, now)).join("")}/>
    }
  </g>
  <g class="dabs">
    for i, coat in coats key i {
      <path class="{coat.family.name}" d={coat.dabs(now)}/>
    }
  </g>
}

// A family that's picked out is drawn a second time, over the veil and in full color.
pub view BoldFamily(family: Family, now: Tick) {
  <g class="bold">
    <g class="grown">
      for i, coat in coats.filter(coat => coat.family == family) key i {
        <path class="{coat.family.name}" d={coat.dabs(now)}/>
      }
    </g>
    <g>
      for pair in herd.pairs.filter(pair => pair.mother.family == family) key pair.calf_name {
        <Calf pair={pair} now={now} framing={:wide}/>
      }
    </g>
  </g>
}

// Up close, the coats' outlines would be seen to turn by steps, so each animal that's in view has
// a shape of its own.
pub view CloseHerd(now: Tick, lens: Camera) {
  <g class="likenesses">
    for i, route in herd.grown key i {
      if lens.sees(Point.of(route.spot_at(now)), shapes.reindeer_radius) {
        <path
          class="{route.family.name}"
          d={shapes.close_reindeer}
          transform={Pose.of(:grown(route), now, :close).transform()}
        />
      }
    }
  </g>
}

pub view Calves(now: Tick, framing: Framing) {
  <g class="calves">
    for pair in herd.pairs key pair.calf_name { <Calf pair={pair} now={now} framing={framing}/> }
  </g>
}

pub view Calf(pair: Pair, now: Tick, framing: Framing) {
  live paint = fraction(pair.paint_at(now))

  <path
    class="calf {pair.mother.family.name}"
    d={if framing is :close { shapes.close_calf[..] } else { shapes.calf }}
    transform={Pose.of(:calf(pair), now, framing).transform()}
    style.--paint={@paint}
  />
}

pub fn dab(route: Route, now: Tick) -> Text {
  shapes.reindeer(Point.of(route.spot_at(now)), heading(:grown(route), now))
}

// A curve through three spots on the animal's track.
fn wash(route: Route, now: Tick) -> Text {
  start = Point.of(track(route, now - wash_time))
  middle = Point.of(track(route, now - wash_time / 2))
  end = Point.of(track(route, now))
  control = middle * 2.0 - (start + end) / 2.0
  "M{start.coordinates()}Q{control.coordinates()} {end.coordinates()}"
}

// The herd was already circling when the day began, so a track runs on back before dawn.
pub fn track(route: Route, time: Int) -> Spot {
  if time >= dawn { return route.spot_at(time) }
  first = route.spot_at(dawn)
  Spot { ..first, bearing: first.bearing + time * full_turn / route.lap_time }
}
