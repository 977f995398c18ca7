// The picture's coordinates. The corral's middle is the origin, y points down, and a unit is 10 cm.
import ./ground { Spot, degree }

pub const millimeters_per_unit = 100.0

pub data Point { x: F64 = 0.0, y: F64 = 0.0 }
pub Point is vector

pub fn units(millimeters: Int) -> F64 { F64(millimeters) / millimeters_per_unit }

pub fn Point.of(spot: Spot) -> Point {
  Point.toward(F64(spot.bearing) / F64(degree)) * units(spot.radius)
}

// One unit from the origin, at so many degrees clockwise from the top.
pub fn Point.toward(degrees: F64) -> Point {
  angle = degrees.to_radians()
  Point { x: angle.sin(), y: -angle.cos() }
}

// How far clockwise from the top it is, from -180 to 180.
pub fn Point.degrees(self) -> F64 { @x.atan2(-@y).to_degrees() }

pub fn Point.length(self) -> F64 { (@x * @x + @y * @y).sqrt() }
pub fn Point.distance_to(self, other: Point) -> F64 { (self - other).length() }
pub fn Point.dot(self, other: Point) -> F64 { @x * other.x + @y * other.y }

pub fn Point.round_to(self, places: Int) -> Point {
  require 0 <= places <= 15

  Point { x: @x.round_to(places), y: @y.round_to(places) }
}

// How far the origin lies to the right of a step from this point, times the step's length.
pub fn Point.cross(self, step: Point) -> F64 { @x * step.y - @y * step.x }

// The point as SVG reads it.
pub fn Point.coordinates(self) -> Text { "{@x.to_fixed(1)} {@y.to_fixed(1)}" }

// Up close, a centimeter is enough to see.
pub fn Point.fine_coordinates(self) -> Text { "{@x.to_fixed(2)} {@y.to_fixed(2)}" }

// An SVG path through these spots.
pub fn path_through(spots: [Spot]) -> Text {
  if spots.is_empty() { return "" }
  "M" + spots.map(spot => Point.of(spot).coordinates()).join("L")
}

expect Point.of(Spot { bearing: 30 * degree, radius: 2_000 }).coordinates() == "10.0 -17.3"
expect Point { x: -3.0, y: 3.0 }.degrees().is_near(-135.0, 1e-9)
