// Clouds of breath hang over the herd in both views, and up close, plumes are also seen leaving the
// animals' noses. Both are worked out from the time, so winding back draws them in again.
import ./animal { Animal }
import ./camera { Camera }
import ./day { Tick, dawn, minute }
import ./herd
import ./pair { Pair }
import ./point { Point }
import ./pose { heading }
import ./route { Route }
import ./shapes
import ./share { ease, fraction, progress, wave, whole }
import ./weather { wind }

const cloud_count = 22
const cloud_life = 14 * minute

// A plume is made of puffs, which last this long. The pair has several in the air at once, so
// there's always one to see.
const puff_life = 3_000

// Besides the pair, one grown animal in this many has a plume.
const breather_spacing = 9

// How far a puff drifts before it's gone.
const breeze = Point { x: 9.0, y: -4.0 }

// No part of a puff is further than this from the animal that breathed it.
const plume_radius = 55.0

pub view BreathClouds(now: Tick) {
  <radialGradient id="breath">
    <stop offset="0" stop-color="white" stop-opacity="0.5"/>
    <stop offset="0.5" stop-color="white" stop-opacity="0.2"/>
    <stop offset="1" stop-color="white" stop-opacity="0"/>
  </radialGradient>
  <g class="breath" fill="url(#breath)">
    for i in 0..cloud_count {
      <Cloud route={herd.grown[i * herd.grown.size / cloud_count]} now={now}/>
    }
  </g>
}

// A cloud stays behind where it was breathed, and swells and fades as the wind takes it.
view Cloud(route: Route, now: Tick) {
  live ticks_old = (now + route.sway) % cloud_life
  live age = F64(@ticks_old) / F64(cloud_life)
  live at = Point.of(route.spot_at(max(now - @ticks_old, dawn))) + wind * @age

  <circle
    cx={@at.x}
    cy={@at.y}
    r={8.0 + 34.0 * @age}
    fill-opacity={fraction(wave(@ticks_old, cloud_life))}
  />
}

pub view HerdPlumes(now: Tick, lens: Camera) {
  <radialGradient id="puff" fy="0.4">
    <stop offset="0" stop-color="white" stop-opacity="0.9"/>
    <stop offset="0.5" stop-color="white" stop-opacity="0.6"/>
    <stop offset="0.8" stop-color="#a9b8e2" stop-opacity="0.24"/>
    <stop offset="1" stop-color="#a9b8e2" stop-opacity="0"/>
  </radialGradient>
  for i in 0..herd.grown.size by breather_spacing {
    route = herd.grown[i]
    if lens.sees(Point.of(route.spot_at(now)), plume_radius) {
      <Plume animal={:grown(route)} now={now} puffs={5}/>
    }
  }
}

pub view PairPlumes(pair: Pair, now: Tick) {
  <Plume animal={:grown(pair.mother)} now={now} puffs={14}/>
  <Plume animal={:calf(pair)} now={now} puffs={11}/>
}

view Plume(animal: Animal, now: Tick, puffs: Size) {
  <g class="plume" fill="url(#puff)">
    for number in 0..puffs {
      puff = Puff.of(animal, now, number * puff_life / puffs)
      <circle cx={puff.at.x} cy={puff.at.y} r={puff.radius} fill-opacity={puff.thickness}/>
    }
  </g>
}

data Puff { at: Point, radius: F64, thickness: F64 }

// A puff is blown ahead from the nose, and then swells, curls aside and drifts off as it thins.
fn Puff.of(animal: Animal, now: Tick, head_start: Int) -> Puff {
  (nose, size, sway) = match animal {
    :grown(route) => (shapes.reindeer_nose, 1.0, route.sway)
    :calf(pair) => (shapes.calf_nose, 0.62, pair.meets)
  }

  ticks_old = (now + sway + head_start) % puff_life
  age = F64(ticks_old) / F64(puff_life)
  curl = F64(now - ticks_old).sin()

  // The air around a running animal carries its breath along, but is slow to follow a turn.
  facing = heading(animal, max(now - ticks_old / 8, dawn))
  blown = Point.toward(facing) * (nose + 26.0 * size * age * (1.0 - 0.35 * age))
    + Point.toward(facing + 90.0) * (8.0 * size * age * curl)

  Puff {
    at: Point.of(animal.spot_at(now)) + blown + breeze * (age * age),
    radius: size * (1.6 + 10.0 * age),
    thickness: fraction(ease(progress(ticks_old, 0, puff_life / 12)))
      * fraction(whole - ease(progress(ticks_old, puff_life / 4, puff_life))),
  }
}
