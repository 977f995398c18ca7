// The view starts close over the whirl, and rises through the day to keep the flower in its frame.
import ./day { Tick, dawn, minute }
import ./share { ease_out, fraction, progress }

// The frame is a square, which reaches this far each way from the corral's middle.
pub const reach = 500.0

// How many of the frame's units there are to one on the ground.
pub fn zoom_at(now: Tick) -> F64 {
  risen = fraction(ease_out(progress(now, dawn, 260 * minute)))
  reach / (292.0 + 280.0 * risen)
}
