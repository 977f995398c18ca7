// Which square of the ground is in the picture. It's the whole flower, or else one pair up close.
import ./day { Tick, dawn, minute }
import ./point { Point }
import ./share { ease_out, fraction, progress }
import ./span { Span }

// The frame is a square, which reaches this far each way from the picture's middle.
pub const reach = 500.0

// Up close, the square is 16 m wider than the two are apart.
const elbow_room = 160.0

// Which of the picture's two views is shown.
pub type Framing = wide | close

// The zoom is how many of the frame's units there are to one on the ground.
pub data Camera { middle: Point, zoom: F64 }

pub fn Camera.wide(now: Tick) -> Camera { Camera { middle: Point {}, zoom: zoom_at(now) } }

pub fn Camera.close_on(span: Span) -> Camera {
  claim if span.is_on_the_map() {
    result.keeps_well_inside(span.calf) and result.keeps_well_inside(span.mother)
  }

  claim if span.is_on_the_map() { (result.width() - span.length() - 160.0).abs() <= 1e-6 }
  claim if span.is_on_the_map() {
    ((span.calf.x - result.middle.x) + (span.mother.x - result.middle.x)).abs() <= 1e-6
      and ((span.calf.y - result.middle.y) + (span.mother.y - result.middle.y)).abs() <= 1e-6
  }

  Camera {
    middle: (span.calf + span.mother) / 2.0,
    zoom: 2.0 * reach / (span.length() + elbow_room),
  }
}

spec fn Camera.width(self) -> F64 { 2.0 * reach / @zoom }

// The point is at least 7 m inside every edge of the square.
spec fn Camera.keeps_well_inside(self, point: Point) -> Bool {
  (point.x - @middle.x).abs() + 70.0 <= reach / @zoom
    and (point.y - @middle.y).abs() + 70.0 <= reach / @zoom
}

// The point on the ground that's drawn at this point of the frame.
pub fn Camera.ground_under(self, in_frame: Point) -> Point { @middle + in_frame / @zoom }

// Whether anything within this distance of a point on the ground could be in the frame.
pub fn Camera.sees(self, point: Point, radius: F64) -> Bool {
  max((point.x - @middle.x).abs(), (point.y - @middle.y).abs()) - radius < reach / @zoom
}

// An SVG transform from the ground to the frame.
pub fn Camera.transform(self) -> Text {
  "scale({@zoom}) translate({(-@middle.x).to_fixed(3)} {(-@middle.y).to_fixed(3)})"
}

// The wide view starts over the whirl, and rises through the day to keep the flower in its frame.
pub fn zoom_at(now: Tick) -> F64 {
  risen = fraction(ease_out(progress(now, dawn, 260 * minute)))
  reach / (292.0 + 280.0 * risen)
}
