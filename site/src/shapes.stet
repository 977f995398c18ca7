// The animals' outlines, as seen from above.
import ./point { Point }

// It faces the top of the picture.
pub const calf = "M0-5.5C2-5.5 3.6 5 0 5C-3.6 5-2-5.5 0-5.5Z"

// Up close there's room for ears and tines. Each is as long as it is from afar.
pub const close_calf: Text = mirrored([
  (0.35, -5.6), (0.65, -4.7), (0.9, -3.8), (2.4, -3.7), (2.1, -2.9), (0.7, -3.0), (0.7, -2.1),
  (1.8, -1.1), (1.7, 0.9), (2.2, 2.9), (1.5, 4.4), (0.4, 4.4), (0.3, 5.1),
])

// About how far a point is from the outline of a calf that stands at the origin and faces the top.
// It's negative inside.
pub fn distance_from_calf(point: Point) -> F64 {
  point.distance_to(Point { y: point.y.clamp(-3.5, 3.0) }) - 2.1
}

pub const close_reindeer: Text = mirrored([
  (0.8, -14.1), (1.1, -12.2), (1.6, -10.2), (1.4, -8.9), (3.7, -8.2), (3.0, -7.3), (1.3, -7.9),
  (1.8, -5.8), (3.6, -3.6), (3.1, 0.6), (4.0, 5.4), (3.0, 8.8), (0.8, 8.8), (0.5, 10.0),
])
  + antler_outline(1.0)
  + antler_outline(-1.0)

// The same for a grown reindeer, which is a body with a pair of antlers across its head.
pub fn distance_from_reindeer(point: Point) -> F64 {
  from_body = point.distance_to(Point { y: point.y.clamp(-10.0, 6.0) }) - 4.1
  from_antlers = point.distance_to(Point { x: point.x.clamp(-4.8, 4.8), y: -11.5 }) - 3.1
  min(from_body, from_antlers)
}

// No part of an animal is further than this from where it stands.
pub const calf_radius = 5.6
pub const reindeer_radius = 16.0

// An antler is one sweeping beam, with three tines in front.
fn antler_outline(side: F64) -> Text {
  corners = [
    (1.0, -10.4), (2.2, -10.2), (1.9, -13.6), (2.9, -10.0), (4.1, -9.8), (3.9, -13.2), (4.8, -9.8),
    (5.9, -10.3), (5.7, -14.4), (6.5, -10.8), (7.8, -13.4), (7.1, -10.0), (5.0, -8.8), (1.0, -9.3),
  ].map(((x, y)) => Point { x: side * x, y })

  // Both go clockwise, as the body does, so that they leave no hole where they overlap it.
  "M0 0{rounded(if side > 0.0 { corners } else { corners.reversed() })}"
}

fn mirrored(right: [(F64, F64)]) -> Text {
  left = right.reversed().map(((x, y)) => Point { x: -x, y })
  "M0 0{rounded(right.map(((x, y)) => Point { x, y }) + left)}"
}

// A closed curve that cuts each of these corners, given in steps so that it can start anywhere.
pub fn rounded(corners: [Point]) -> Text {
  middles = List.filled_by(corners.size + 1, i => {
    between = (corners[(i + corners.size - 1) % corners.size] + corners[i % corners.size]) / 2.0
    Point { x: between.x.round_to(1), y: between.y.round_to(1) }
  })

  curves = List.filled_by(corners.size, i => {
    "{(corners[i] - middles[i]).coordinates()} {(middles[i + 1] - middles[i]).coordinates()}"
  })

  "m{middles[0].coordinates()}q{curves.join(" ")}z"
}

// The right half of a grown reindeer, from its nose around an antler to its tail.
const head = [(0.7, -14.0), (1.5, -10.0)]
const antler = [(3.2, -8.8), (3.9, -11.6), (4.2, -8.4), (7.8, -9.6), (5.0, -7.2), (1.5, -8.6)]
const body = [(1.7, -6.0), (3.4, -3.4), (3.5, 1.0), (3.7, 5.6), (2.8, 8.5), (1.0, 9.8)]

const headings = 120
const degrees_per_heading = 3.0

// Turning hundreds of outlines on every frame would be slow, so they're turned in advance.
const outlines: List<Text> = List.filled_by(headings, i => outline(F64(i) * degrees_per_heading))

// An SVG path for a grown reindeer, facing so many degrees clockwise from the top.
pub fn reindeer(at: Point, degrees: F64) -> Text {
  heading = (degrees / degrees_per_heading).round().to_int_clamped().floor_mod(headings)
  "M{at.coordinates()}{outlines[heading]}"
}

// Each corner is given as a step from the one before, so that the outline can start anywhere.
fn outline(degrees: F64) -> Text {
  (right, back) = (Point.toward(degrees + 90.0), Point.toward(degrees + 180.0))
  side = head[..] + antler + body
  corners = side.map(((x, y)) => back * y + right * x)
    + side.reversed().map(((x, y)) => back * y - right * x)

  var steps = List<Text>(), last = Point {}
  for corner in corners {
    rounded = Point { x: corner.x.round_to(1), y: corner.y.round_to(1) }
    steps.push((rounded - last).coordinates())
    last = rounded
  }

  "m{steps.join(" ")}z"
}
