// The edge of a shape that's drawn, in straight steps, for telling what a touch is on.
import ./point { Point }

// Each part is a closed ring of corners. The parts may overlap.
pub data Outline { parts: List<List<Point>> }

// How far a point is from the shape. It's zero inside.
pub fn Outline.gap_to(self, point: Point) -> F64 {
  var gap = F64.infinity()
  for corners in @parts {
    // This counts how often the edge goes around the point.
    var windings = 0
    for i, corner in corners {
      (from, to) = (corner - point, corners[(i + 1) % corners.size] - point)
      if from.y <= 0.0 < to.y and from.cross(to) > 0.0 { windings += 1 }
      if to.y <= 0.0 < from.y and from.cross(to) < 0.0 { windings -= 1 }
      gap = min(gap, nearest_approach(from, to))
    }

    if windings != 0 { return 0.0 }
  }

  gap
}

// How near a straight step comes to the origin.
fn nearest_approach(from: Point, to: Point) -> F64 {
  step = to - from
  if from.dot(step) >= 0.0 { return from.length() }
  if to.dot(step) <= 0.0 { return to.length() }
  from.cross(step).abs() / step.length()
}

// Points along a Bézier curve, up to its end, which is left for the next curve. They go to the
// millimeter, since more digits would only add to the download.
pub fn along_curve(controls: [Point], steps: Size) -> List<Point> {
  List.filled_by(steps, step => {
    share = F64(step) / F64(steps)
    var points: List<Point> = controls
    for left in reverse 1..points.size {
      for i in 0..left { points[i] += (points[i + 1] - points[i]) * share }
    }

    points[0].round_to(2)
  })
}

test "a point is inside either part, and otherwise as far as the nearest side or corner" {
  wedge: List<Point> = [Point {}, Point { x: 4.0 }, Point { y: 4.0 }]
  shape = Outline { parts: [wedge, wedge.reversed().map(corner => corner + Point { x: 1.0 })] }
  for (x, y, gap) in [
    (0.5, 1.0, 0.0), (1.5, 1.0, 0.0), (4.2, 0.5, 0.0), (2.0, -2.0, 2.0), (-3.0, 8.0, 5.0),
  ] {
    expect shape.gap_to(Point { x, y }) == gap
  }
}
