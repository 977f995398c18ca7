// The day as a reel, which a hand can turn or spin, and which can also run by itself.
import ./day { Tick, dawn, dusk, typical_lap }
import ./point { Point }

// Speeds are in ticks a millisecond.
const top_spin = 90.0
const least_spin = 0.2

// A spin loses about two thirds of its speed in this many milliseconds.
const spin_life = 800.0

// This close to the middle, a tiny move would be a huge turn, so it counts for nothing.
const eye_radius = 30.0

pub type Drive = still | spinning(speed: F64) | running(to: Tick, speed: F64)

pub data Reel { now: Tick = dawn, drive: Drive = :still }

// Turns it by hand. It stops at either end of the day, and doesn't store up the rest of the turn.
pub fn Reel.turn(edit self, ticks: Int) {
  claim @now == max(dawn, min(old @now + ticks, dusk)) and @drive is :still

  @now = (@now + ticks).clamp(dawn, dusk)
  @drive = :still
}

pub fn Reel.spin(edit self, speed: F64) {
  claim @now == old @now

  has_room = if speed > 0.0 { @now < dusk } else { @now > dawn }
  is_lively = speed.abs() >= least_spin
  @drive = if has_room and is_lively { :spinning(speed.clamp(-top_spin, top_spin)) } else { :still }
}

// It's running to this tick, or has come to rest on it.
spec fn Reel.is_bound_for(self, tick: Tick) -> Bool {
  if @drive is :running(to, _) { to == tick } else { @drive is :still and @now == tick }
}

pub fn Reel.run(edit self, to: Tick, speed: F64) {
  claim @now == old @now
  claim @is_bound_for(to)

  @drive = if to == @now { :still } else { :running(to, speed) }
}

pub fn Reel.advance(edit self, milliseconds: F64) {
  // A reel at rest stays there, and a run never backs up, overshoots or gives up.
  claim if old @drive is :still { identical(self, old self) }
  claim if old @drive is :running(to, _) { min(old @now, to) <= @now <= max(old @now, to) }
  claim if old @drive is :running(to, _) { @is_bound_for(to) }

  match @drive {
    :still => return
    :spinning(speed) => {
      @turn((speed * milliseconds).round().to_int_clamped(-dusk, dusk))
      @spin(speed * (-milliseconds / spin_life).exp())
    }
    :running(to, speed) => {
      stride = (speed * milliseconds).round().to_int_clamped(0, dusk)
      @turn((to - @now).clamp(-stride, stride))
      @run(to, speed)
    }
  }
}

// How far a hand winds the day as it goes straight from one point to another. A full circle is a
// typical lap, so that the herd keeps pace with the hand. The stretch within the eye is left out,
// even if the hand is so quick that both points lie outside it.
pub fn ticks_stirred(from: Point, to: Point) -> Int {
  match (first_in_eye(from, to), first_in_eye(to, from)) {
    (some(entry), some(exit)) => ticks_between(from, entry) + ticks_between(exit, to)
    else => ticks_between(from, to)
  }
}

// How fast a hand leaves the day spinning, if it lets go while moving so far in a millisecond. A
// flick that's aimed through the eye goes across the whirl and not around it, so it spins nothing.
pub fn speed_flicked(at: Point, velocity: Point) -> F64 {
  if at.cross(velocity).abs() < eye_radius * velocity.length() { return 0.0 }
  F64(ticks_stirred(at - velocity, at))
}

// The first point of a straight stroke that's in the eye, if any is.
fn first_in_eye(from: Point, to: Point) -> Point? {
  if from.length() <= eye_radius { return from }
  length = from.distance_to(to)
  if length == 0.0 { return none }

  // The middle lies this far ahead along the stroke's line, and this far to its side.
  forward = (to - from) / length
  ahead = -(from.x * forward.x + from.y * forward.y)
  aside = from.cross(forward)
  if ahead <= 0.0 or aside.abs() >= eye_radius { return none }

  to_rim = ahead - (eye_radius * eye_radius - aside * aside).sqrt()
  if to_rim <= length { from + forward * to_rim } else { none }
}

// This goes by the shorter way around the corral's middle.
fn ticks_between(from: Point, to: Point) -> Int {
  ticks = ticks_around(to) - ticks_around(from)
  if ticks > typical_lap / 2 { return ticks - typical_lap }
  if ticks < -typical_lap / 2 { return ticks + typical_lap }
  ticks
}

// Each point is rounded by itself, so a stir that's retraced comes back to the very same tick.
fn ticks_around(point: Point) -> Int {
  (point.degrees() / 360.0 * F64(typical_lap)).round().to_int_clamped(-typical_lap, typical_lap)
}

pub proof fn a_retraced_stroke_winds_back_as_far(from: Point, to: Point) {
  claim ticks_stirred(to, from) == -ticks_stirred(from, to)
}
