// Which square of the ground is in the picture. It's the whole flower, or else one pair up close.
import ./day { Tick, dawn, minute }
import ./point { Point }
import ./share { ease_out, fraction, progress }
import ./span { Span }

// The frame is a square, which reaches this far each way from the picture's middle.
pub const reach = 500.0

// Up close, the square is 16 m wider than the two are apart.
const elbow_room = 160.0

// The zoom is how many of the frame's units there are to one on the ground.
pub data Camera { middle: Point, zoom: F64 }

pub fn Camera.wide(now: Tick) -> Camera { Camera { middle: Point {}, zoom: zoom_at(now) } }

pub fn Camera.close_on(span: Span) -> Camera {
  Camera {
    middle: (span.calf + span.mother) / 2.0,
    zoom: 2.0 * reach / (span.length() + elbow_room),
  }
}

// The point on the ground that's drawn at this point of the frame.
pub fn Camera.ground_under(self, in_frame: Point) -> Point { @middle + in_frame / @zoom }

// Whether anything within this distance of a point on the ground could be in the frame.
pub fn Camera.sees(self, point: Point, radius: F64) -> Bool {
  max((point.x - @middle.x).abs(), (point.y - @middle.y).abs()) - radius < reach / @zoom
}

// An SVG transform from the ground to the frame.
pub fn Camera.transform(self) -> Text {
  "scale({@zoom}) translate({(-@middle.x).to_fixed(3)} {(-@middle.y).to_fixed(3)})"
}

// The wide view starts over the whirl, and rises through the day to keep the flower in its frame.
pub fn zoom_at(now: Tick) -> F64 {
  risen = fraction(ease_out(progress(now, dawn, 260 * minute)))
  reach / (292.0 + 280.0 * risen)
}
