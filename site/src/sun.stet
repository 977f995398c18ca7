// The low sun. South is at the top of the picture, so it crosses from left to right.
import ./day { Tick, dawn, dusk }
import ./point { Point }
import ./share { fraction, progress }

// Its bearing is in degrees clockwise from the top. Its height is 0 at dawn and dusk, and 1 at
// noon.
pub data Sun { bearing: F64, height: F64 }

pub fn Sun.at(now: Tick) -> Sun {
  from_noon = 2.0 * fraction(progress(now, dawn, dusk)) - 1.0
  Sun { bearing: 68.0 * from_noon, height: 1.0 - from_noon * from_noon }
}

// From the foot of something this tall to the tip of its shadow.
pub fn Sun.shadow(self, tallness: F64) -> Point {
  Point.toward(@bearing + 180.0) * (tallness * (3.0 - 1.5 * @height))
}

test "shadows fall away from the sun, and are shortest at noon" {
  shadows = [dawn, dusk / 2, dusk].map(now => Sun.at(now).shadow(10.0).coordinates())
  expect shadows == ["27.8 11.2", "0.0 15.0", "-27.8 11.2"]
}
