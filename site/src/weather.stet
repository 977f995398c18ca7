// The wind and the snowfall. Like the herd, the snow is worked out from the time, so winding back
// makes it rise.
import random
import ./day { Tick, minute }
import ./point { Point }
import ./share { progress, wave, whole }

// How far a cloud of breath drifts before it's gone. The snow slants the same way.
pub const wind = Point { x: 46.0, y: -20.0 }

pub const snow_starts = 190 * minute
pub const snow_ends = 280 * minute
const fall_time = 16 * minute

data Flake { lands: Point, delay: Int }

const flakes = scatter_flakes()

fn scatter_flakes() -> List<Flake> {
  var rng = random.new(3)
  List.filled_by(320, _ => Flake {
    lands: Point.toward(360.0 * rng.float()) * (560.0 * rng.float().sqrt()),
    delay: rng.below(fall_time),
  })
}

pub view Snowfall(now: Tick) {
  <path class="snowfall" d={snowfall(now)} stroke="white" stroke-width="3.6" stroke-opacity="0.85"/>
}

// From above, a falling flake seems to close in on the middle of the picture.
fn snowfall(now: Tick) -> Text {
  falling = flakes.size * wave(progress(now, snow_starts, snow_ends), whole) / whole
  var path = ""
  for flake in flakes[..falling] {
    height = 1.0 - F64((now + flake.delay) % fall_time) / F64(fall_time)
    at = flake.lands * (1.0 + 0.4 * height) - wind * (3.0 * height)
    path.add("M{at.coordinates()}h0")
  }

  path
}

expect snowfall(snow_starts) == "" and snowfall(snow_ends) == ""
expect snowfall(235 * minute).bytes.count(c => c == 'M') == 320
