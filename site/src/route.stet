// One animal's way through the day. Nothing is simulated step by step: a route is a formula from
// the time to a spot, which is why winding back retraces the day exactly.
import ./day { Tick, dawn, dusk, minute }
import ./family { Family }
import ./ground { Spot, corral_radius, full_turn, gate_bearing, gate_half_width, pen_at }
import ./share { Share, ease, ease_in, ease_out, gap, mix, progress, wave, whole }

part proofs/route

// An animal first drifts to the edge of the whirl, and then turns out through the gate.
pub const drift_time = 20 * minute
const turn_time = 3 * minute

// Once it's through, it takes this long to join the others in the pen.
const entry_time = 11 * minute

pub type Departure = Int where dawn < it <= dusk
pub type LapTime = Int where 26 * minute <= it <= 44 * minute

// A share of the way from one gatepost to the other, which keeps clear of both.
pub type GateSide = Int where 2_000 <= it <= 8_000

pub type Inset = Int where 0 <= it <= 900

pub data Route {
  family: Family,
  leaves: Departure,  // When it goes through the gate.
  lap_time: LapTime,
  lane: Share,  // How far out it runs, from the eye of the whirl to the fence.
  gate_side: GateSide,
  sway: Tick,        // Keeps its weaving out of step with the others'.
  inset: Inset = 0,  // How far inside its lane it keeps, as a calf does at its mother's flank.
}

pub fn Route.has_left(self, now: Tick) -> Bool { now >= @leaves }

pub fn Route.spot_at(self, now: Tick) -> Spot {
  claim result.is_in_corral() == not @has_left(now)
  claim result.is_in_pen(pen_at(@family, now)) == @has_left(now)

  if @has_left(now) { return @spot_in_pen(now) }
  Spot { bearing: @bearing_in_corral(now), radius: @radius_in_corral(now) }
}

// This is worked back from the gate, so that the last lap ends just in front of it.
fn Route.bearing_in_corral(self, now: Tick) -> Int {
  middle = gate_bearing(@family)
  mix(middle - gate_half_width, middle + gate_half_width, @gate_side) - @angle_left(now)
}

fn Route.angle_left(self, now: Tick) -> Int {
  time_at_full_speed(@leaves - now) * full_turn / @lap_time
}

// The animal's circling slows evenly to nothing as it turns toward the gate.
fn time_at_full_speed(time_left: Int) -> Int {
  if time_left >= turn_time { return time_left - turn_time / 2 }
  time_left * time_left / (2 * turn_time)
}

fn Route.radius_in_corral(self, now: Tick) -> Int {
  drifted = ease(progress(now, @leaves - drift_time, @leaves - turn_time))
  turned = ease_in(progress(now, @leaves - turn_time, @leaves))
  edge = mix(15_500, 18_000, @lane)
  mix(mix(@radius_in_whirl(now), edge, drifted) - @inset, corral_radius - 1, turned)
}

// Each animal weaves about its lane, the whole whirl bulges and rolls, and its eye slowly opens.
fn Route.radius_in_whirl(self, now: Tick) -> Int {
  weaving = mix(@lane, wave(now + @sway, 23 * minute), 900)
  bearing = gate_bearing(@family) - @angle_left(now)
  rolling = mix(weaving, wave(bearing - 4 * now + 9 * @lane, full_turn / 3), 700)
  mix(1_500, 20_200, mix(rolling, whole, progress(now, dawn, 2 * dusk)))
}

// In the pen it joins a slower eddy, whose loops take the shape of the walls.
fn Route.spot_in_pen(self, now: Tick) -> Spot {
  loop_time = 2 * @lap_time
  phase = now - @leaves + loop_time / 6

  // The loops keep further in while the pen is small, so that a whole animal fits.
  pen = pen_at(@family, now)
  size = mix(700, mix(2_200, 4_200, pen.spread), @lane) - @inset / 3
  along = mix(5_200 - size, 5_200 + size, wave(phase, loop_time))
  across = mix(5_000 + size, 5_000 - size, ease(wave(phase + loop_time / 4, loop_time)))

  entered = progress(now, @leaves, @leaves + entry_time)
  pen.spot(mix(0, along, ease_out(entered)), mix(@gate_side, across, ease(entered)))
}

// Whenever an animal is in the corral at one tick and out of it at the next, or the other way
// about, it stands in its own family's gateway at both.
pub proof fn passes_only_through_its_gate(route: Route, now: Tick, next: Tick) {
  require next == now + 1
  require route.spot_at(now).is_in_corral() != route.spot_at(next).is_in_corral()
  claim route.spot_at(now).is_in_gateway(route.family)
  claim route.spot_at(next).is_in_gateway(route.family)
}

pub proof fn never_jumps(route: Route, now: Tick, next: Tick) {
  require next == now + 1
  claim route.spot_at(now).is_a_step_from(route.spot_at(next))

  if route.has_left(now) {
    eddies_gently(route, now, next)
  } else if route.has_left(next) {
    steps_through_the_gate(route, now, next)
  } else {
    whirls_gently(route, now, next)
  }
}

pub proof fn runs_a_turn_in_a_lap_time(route: Route, start: Tick, end: Tick) {
  require end == start + route.lap_time and end + drift_time <= route.leaves
  claim route.spot_at(end).bearing - route.spot_at(start).bearing == full_turn

  one_more_lap(time_at_full_speed(route.leaves - end), route.lap_time)
}

proof fn one_more_lap(time: Int, lap_time: LapTime) {
  require time >= 0
  claim (time + lap_time) * full_turn / lap_time == time * full_turn / lap_time + full_turn
}

// Two routes that differ only in their inset and their side of the gate run close together.
pub proof fn keeps_alongside(route: Route, other: Route, now: Tick) {
  require other == Route { ..route, inset: other.inset, gate_side: other.gate_side }
  require now + drift_time <= route.leaves
  claim other.spot_at(now).radius + other.inset == route.spot_at(now).radius + route.inset
}
