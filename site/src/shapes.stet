// The animals' shapes, as seen from above. Each has a path to draw and an outline to touch, which
// are made from the same points.
import ./outline { Outline, along_curve }
import ./point { Point }

// How far ahead of where it stands an animal's nose is, which is where its breath comes from. Its
// shapes in the two views differ there by a centimeter, a tenth of a unit.
pub const calf_nose = 5.6
pub const reindeer_nose = 14.0

// A calf faces the top of the picture, and has one curve for each flank.
const calf_curves: List<List<Point>> = [
  [(0.0, -5.5), (2.0, -5.5), (3.6, 5.0), (0.0, 5.0)],
  [(0.0, 5.0), (-3.6, 5.0), (-2.0, -5.5), (0.0, -5.5)],
].map(curve => curve.map(((x, y)) => Point { x, y }))

pub const calf: Text = "M{calf_curves[0][0].coordinates()}C"
  + calf_curves.flat_map(curve => curve[1..].map(point => point.coordinates())).join(" ")
  + "Z"

pub const calf_outline = Outline { parts: [calf_curves.flat_map(curve => along_curve(curve, 32))] }

// Up close there's room for ears and tines. Each is as long as it is from afar.
const close_calf_parts: List<List<Point>> = [
  mirrored([
    (0.35, -calf_nose), (0.65, -4.7), (0.9, -3.8), (2.4, -3.7), (2.1, -2.9), (0.7, -3.0),
    (0.7, -2.1), (1.8, -1.1), (1.7, 0.9), (2.2, 2.9), (1.5, 4.4), (0.4, 4.4), (0.3, 5.1),
  ]),
]

const close_reindeer_parts: List<List<Point>> = [
  mirrored([
    (0.8, -reindeer_nose - 0.1), (1.1, -12.2), (1.6, -10.2), (1.4, -8.9), (3.7, -8.2),
    (3.0, -7.3), (1.3, -7.9), (1.8, -5.8), (3.6, -3.6), (3.1, 0.6), (4.0, 5.4), (3.0, 8.8),
    (0.8, 8.8), (0.5, 10.0),
  ]),
  close_antler(1.0),
  close_antler(-1.0),
]

pub const close_calf: Text = rounded_path(close_calf_parts)
pub const close_calf_outline: Outline = rounded_outline(close_calf_parts)
pub const close_reindeer: Text = rounded_path(close_reindeer_parts)
pub const close_reindeer_outline: Outline = rounded_outline(close_reindeer_parts)

// No part of an animal is further than this from where it stands.
pub const calf_radius: F64 = calf_nose
pub const reindeer_radius = 16.0

// An antler is one sweeping beam, with three tines in front.
fn close_antler(side: F64) -> List<Point> {
  corners = [
    (1.0, -10.4), (2.2, -10.2), (1.9, -13.6), (2.9, -10.0), (4.1, -9.8), (3.9, -13.2), (4.8, -9.8),
    (5.9, -10.3), (5.7, -14.4), (6.5, -10.8), (7.8, -13.4), (7.1, -10.0), (5.0, -8.8), (1.0, -9.3),
  ].map(((x, y)) => Point { x: side * x, y })

  // Both go clockwise, as the body does, so that they leave no hole where they overlap it.
  if side > 0.0 { corners } else { corners.reversed() }
}

fn mirrored(right: [(F64, F64)]) -> List<Point> {
  right.map(((x, y)) => Point { x, y }) + right.reversed().map(((x, y)) => Point { x: -x, y })
}

fn rounded_path(parts: [List<Point>]) -> Text {
  parts.map(corners => "M0 0{rounded(corners)}").join("")
}

fn rounded_outline(parts: [List<Point>]) -> Outline {
  Outline {
    parts: parts.map(corners => curves_cutting(corners).flat_map(curve => along_curve(curve, 8))),
  }
}

// A closed curve that cuts each of these corners, given in steps so that it can start anywhere.
pub fn rounded(corners: [Point]) -> Text {
  curves = curves_cutting(corners)
  steps = curves.map(curve => {
    "{(curve[1] - curve[0]).coordinates()} {(curve[2] - curve[0]).coordinates()}"
  })

  "m{curves[0][0].coordinates()}q{steps.join(" ")}z"
}

// Each goes from the middle of one side, toward a corner, and on to the middle of the next.
fn curves_cutting(corners: [Point]) -> List<[Point; 3]> {
  middles = List.filled_by(corners.size + 1, i => {
    ((corners[(i + corners.size - 1) % corners.size] + corners[i % corners.size]) / 2.0).round_to(1)
  })

  List.filled_by(corners.size, i => [middles[i], corners[i], middles[i + 1]])
}

// The right half of a grown reindeer, from its nose around an antler to its tail.
const head = [(0.7, -reindeer_nose), (1.5, -10.0)]
const antler = [(3.2, -8.8), (3.9, -11.6), (4.2, -8.4), (7.8, -9.6), (5.0, -7.2), (1.5, -8.6)]
const body = [(1.7, -6.0), (3.4, -3.4), (3.5, 1.0), (3.7, 5.6), (2.8, 8.5), (1.0, 9.8)]

const headings = 120
const degrees_per_heading = 3.0

// Turning hundreds of shapes on every frame would be slow, so they're turned in advance.
const turned_paths: List<Text> = List.filled_by(headings, heading => in_steps(turned(heading)))

// An SVG path for a grown reindeer, facing so many degrees clockwise from the top.
pub fn reindeer(at: Point, degrees: F64) -> Text {
  "M{at.coordinates()}{turned_paths[nearest_heading(degrees)]}"
}

// The outline of the same reindeer, if it stands at the origin.
pub fn reindeer_outline(degrees: F64) -> Outline {
  Outline { parts: [turned(nearest_heading(degrees))] }
}

fn nearest_heading(degrees: F64) -> Int {
  (degrees / degrees_per_heading).round().to_int_clamped().floor_mod(headings)
}

fn turned(heading: Int) -> List<Point> {
  degrees = F64(heading) * degrees_per_heading
  (right, back) = (Point.toward(degrees + 90.0), Point.toward(degrees + 180.0))
  mirrored(head[..] + antler + body).map(corner => (back * corner.y + right * corner.x).round_to(1))
}

// Each corner is given as a step from the one before, so that the path can start anywhere.
fn in_steps(corners: [Point]) -> Text {
  var steps = List<Text>(), last = Point {}
  for corner in corners {
    steps.push((corner - last).coordinates())
    last = corner
  }

  "m{steps.join(" ")}z"
}
