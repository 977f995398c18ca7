// Breath and snowfall. Like the herd they're worked out from the time, so winding back draws the
// breath in again and makes the snow rise.
import random
import ./day { Tick, dawn, minute }
import ./herd
import ./point { Point }
import ./route { Route }
import ./share { fraction, progress, wave, whole }

const breathers = 22
const breath_time = 14 * minute

// How far a breath drifts before it's gone.
const wind = Point { x: 46.0, y: -20.0 }

pub const snow_starts = 190 * minute
pub const snow_ends = 280 * minute
const fall_time = 16 * minute

data Flake { lands: Point, delay: Int }

const flakes = scatter_flakes()

fn scatter_flakes() -> List<Flake> {
  var rng = random.new(3)
  List.filled_by(320, _ => Flake {
    lands: Point.toward(360.0 * rng.float()) * (560.0 * rng.float().sqrt()),
    delay: rng.below(fall_time),
  })
}

pub view Weather(now: Tick) {
  <radialGradient id="breath">
    <stop offset="0" stop-color="white" stop-opacity="0.5"/>
    <stop offset="0.5" stop-color="white" stop-opacity="0.2"/>
    <stop offset="1" stop-color="white" stop-opacity="0"/>
  </radialGradient>
  <g class="breath" fill="url(#breath)">
    for i in 0..breathers {
      <Breath route={herd.grown[i * herd.grown.size / breathers]} now={now}/>
    }
  </g>
  <path class="snowfall" d={snowfall(now)} stroke="white" stroke-width="3.6" stroke-opacity="0.85"/>
}

// A puff stays behind where it was breathed, and swells and fades as the wind takes it.
view Breath(route: Route, now: Tick) {
  live ticks_old = (now + route.sway) % breath_time
  live age = F64(@ticks_old) / F64(breath_time)
  live at = Point.of(route.spot_at(max(now - @ticks_old, dawn))) + wind * @age

  <circle
    cx={@at.x}
    cy={@at.y}
    r={8.0 + 34.0 * @age}
    fill-opacity={fraction(wave(@ticks_old, breath_time))}
  />
}

// From above, a falling flake seems to close in on the middle of the picture.
fn snowfall(now: Tick) -> Text {
  falling = flakes.size * wave(progress(now, snow_starts, snow_ends), whole) / whole
  var path = ""
  for flake in flakes[..falling] {
    height = 1.0 - F64((now + flake.delay) % fall_time) / F64(fall_time)
    at = flake.lands * (1.0 + 0.4 * height) - wind * (3.0 * height)
    path.add("M{at.coordinates()}h0")
  }

  path
}

expect snowfall(snow_starts) == "" and snowfall(snow_ends) == ""
expect snowfall(235 * minute).bytes.count(c => c == 'M') == 320
