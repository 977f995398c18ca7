// A calf and its mother. They're apart at dawn, find each other, run a lap, and leave together.
import ./day { Tick, dawn, dusk, minute }
import ./ground { Spot, degree, full_turn, pen_at }
import ./route { Route, drift_time }
import ./share { Share, ease, ease_out, gap, mix, progress, wave, whole }

part proofs/pair

// How long a calf's color takes to soak in.
const soak_time = 5 * minute

// A searching calf doubles back this often.
const search_loop_time = 17 * minute

pub type Meeting = Int where dawn < it <= dusk
pub type HeadStart = Int where -180 * degree <= it <= 180 * degree

pub data Pair {
  calf_name: Text,
  mother: Route,
  meets: Meeting,
  head_start: HeadStart,  // How far around the whirl the lost calf is from its mother.
} where mother.inset == 0 and meets + mother.lap_time + drift_time <= mother.leaves

// When the two have run a lap side by side.
pub fn Pair.lap_ends(self) -> Tick { @meets + @mother.lap_time }

// When the calf's color has soaked in.
pub fn Pair.fully_painted(self) -> Tick { @lap_ends() + soak_time }

// How much of its family's color the calf has taken on. The first trace shows as the lap ends.
pub fn Pair.paint_at(self, now: Tick) -> Share { progress(now + 1, @lap_ends(), @fully_painted()) }

pub fn Pair.calf_spot_at(self, now: Tick) -> Spot {
  claim result.is_in_corral() == not @mother.has_left(now)
  claim result.is_in_pen(pen_at(@mother.family, now)) == @mother.has_left(now)

  at_flank = @flank_route().spot_at(now)
  if now >= @meets { at_flank } else { @stray_from(at_flank, @meets - now) }
}

// The route that stays at the mother's side.
fn Pair.flank_route(self) -> Route {
  side = @mother.gate_side
  Route {
    ..@mother,
    inset: 900,
    gate_side: if side >= 3_200 { side - 1_200 } else { side + 1_200 },
  }
}

// A lost calf casts about in loops, which close in on its mother's flank as the meeting nears.
fn Pair.stray_from(self, flank: Spot, time_left: Tick) -> Spot {
  lost = ease(progress(time_left, 0, 14 * minute))
  lead = mix(0, @head_start, ease(progress(time_left, 0, 50 * minute)))

  phase = @mother.sway - time_left
  back_and_forth = mix(-42 * degree, 42 * degree, wave(phase, search_loop_time))
  in_and_out = mix(0, 6_500, wave(phase + search_loop_time / 4, search_loop_time))
  range = mix(4_000, 13_000, wave(phase, 5 * search_loop_time))
  Spot {
    bearing: flank.bearing + lead + mix(0, back_and_forth, lost),
    radius: mix(flank.radius, range + in_and_out, lost),
  }
}

// Side by side means within a meter across, and 2.5 degrees (under a meter) ahead or behind.
spec fn are_side_by_side(pair: Pair, now: Tick) -> Bool {
  (calf, mother) = (pair.calf_spot_at(now), pair.mother.spot_at(now))
  (calf.radius - mother.radius).abs() <= 1_000 and (calf.bearing - mother.bearing).abs() <= 2_500
}

// If a calf has any color, it has already gone a full turn, beside its mother at every tick.
pub proof fn takes_color_only_after_a_lap(pair: Pair, now: Tick, during: Tick) {
  require pair.paint_at(now) > 0

  spec (start, end) = (pair.meets, pair.lap_ends())
  claim start < end <= now
  claim pair.calf_spot_at(end).bearing - pair.calf_spot_at(start).bearing >= full_turn
  claim if start <= during <= end { are_side_by_side(pair, during) }

  // Once they've met, the calf is on the flank route, which laps with its mother.
  route.runs_a_turn_in_a_lap_time(pair.flank_route(), start, end)

  // That route stays by her all the way around.
  if during <= end {
    route.keeps_alongside(pair.mother, pair.flank_route(), during)
  }
}

// From their meeting until dusk they're never parted. A pen is wider than its gate, so there's more
// leeway there, and most of all while they're coming in.
pub proof fn stays_by_its_mother(pair: Pair, now: Tick) {
  require now >= pair.meets

  spec (calf, mother) = (pair.calf_spot_at(now), pair.mother.spot_at(now))
  claim gap(calf.radius, mother.radius) <= 1_000 and gap(calf.bearing, mother.bearing) <= 8_500
  claim if mother.is_in_corral() { are_side_by_side(pair, now) }
  claim if now >= pair.mother.leaves + 11 * minute { gap(calf.bearing, mother.bearing) <= 4_000 }

  // The pen and the corral have their own formulas, and so their own lemmas.
  if pair.mother.has_left(now) {
    route.eddies_alongside(pair.mother, pair.flank_route(), now)
  } else {
    route.whirls_alongside(pair.mother, pair.flank_route(), now)
  }
}

// No fence ever stands between the two, no calf goes home without its full color, and going
// forward, none loses any color or comes back out of the pen.
pub proof fn is_never_set_back(pair: Pair, now: Tick, later: Tick) {
  require now <= later

  spec is_out = not pair.calf_spot_at(now).is_in_corral()
  claim is_out == not pair.mother.spot_at(now).is_in_corral()
  claim if is_out { pair.paint_at(now) == whole }
  claim pair.paint_at(now) <= pair.paint_at(later)
  claim if is_out {
    pair.calf_spot_at(later).is_in_pen(pen_at(pair.mother.family, later))
  }
}

pub proof fn begins_unpainted_and_ends_with_its_mother(pair: Pair) {
  spec pen = pen_at(pair.mother.family, dusk)
  claim pair.paint_at(dawn) == 0 and pair.paint_at(dusk) == whole
  claim pair.mother.spot_at(dawn).is_in_corral() and pair.calf_spot_at(dawn).is_in_corral()
  claim pair.mother.spot_at(dusk).is_in_pen(pen) and pair.calf_spot_at(dusk).is_in_pen(pen)
}

// A calf's wandering never takes it through a fence either.
pub proof fn passes_only_through_its_mothers_gate(pair: Pair, now: Tick, next: Tick) {
  require next == now + 1
  require pair.calf_spot_at(now).is_in_corral() != pair.calf_spot_at(next).is_in_corral()
  claim pair.calf_spot_at(now).is_in_gateway(pair.mother.family)
  claim pair.calf_spot_at(next).is_in_gateway(pair.mother.family)
}

// Nor does a calf jump, even as it finds its mother.
pub proof fn never_jumps(pair: Pair, now: Tick, next: Tick) {
  require next == now + 1
  claim pair.calf_spot_at(now).is_a_step_from(pair.calf_spot_at(next))

  if now >= pair.meets {
    route.never_jumps(pair.flank_route(), now, next)
  } else {
    spec (flank, next_flank) = (pair.flank_route().spot_at(now), pair.flank_route().spot_at(next))
    route.whirls_gently(pair.flank_route(), now, next)
    strays_gently_around(pair, flank, pair.meets - now, next_flank, pair.meets - next)
    strays_gently_across(pair, flank, pair.meets - now, next_flank, pair.meets - next)

    // The search ends exactly at her flank.
    prove pair.stray_from(next_flank, 0) == next_flank
  }
}
