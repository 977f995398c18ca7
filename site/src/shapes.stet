// The animals' outlines, as seen from above.
import ./point { Point }

// It faces the top of the picture.
pub const calf = "M0-5.5C2-5.5 3.6 5 0 5C-3.6 5-2-5.5 0-5.5Z"

// The right half of a grown reindeer, from its nose around an antler to its tail.
const head = [(0.7, -14.0), (1.5, -10.0)]
const antler = [(3.2, -8.8), (3.9, -11.6), (4.2, -8.4), (7.8, -9.6), (5.0, -7.2), (1.5, -8.6)]
const body = [(1.7, -6.0), (3.4, -3.4), (3.5, 1.0), (3.7, 5.6), (2.8, 8.5), (1.0, 9.8)]

const headings = 120
const degrees_per_heading = 3.0

// Turning hundreds of outlines on every frame would be slow, so they're turned in advance.
const outlines: List<Text> = List.filled_by(headings, i => outline(F64(i) * degrees_per_heading))

// An SVG path for a grown reindeer, facing so many degrees clockwise from the top.
pub fn reindeer(at: Point, degrees: F64) -> Text {
  heading = (degrees / degrees_per_heading).round().to_int_clamped().floor_mod(headings)
  "M{at.coordinates()}{outlines[heading]}"
}

// Each corner is given as a step from the one before, so that the outline can start anywhere.
fn outline(degrees: F64) -> Text {
  (right, back) = (Point.toward(degrees + 90.0), Point.toward(degrees + 180.0))
  side = head[..] + antler + body
  corners = side.map(((x, y)) => back * y + right * x)
    + side.reversed().map(((x, y)) => back * y - right * x)

  var steps = List<Text>(), last = Point {}
  for corner in corners {
    rounded = Point { x: corner.x.round_to(1), y: corner.y.round_to(1) }
    steps.push((rounded - last).coordinates())
    last = rounded
  }

  "m{steps.join(" ")}z"
}
