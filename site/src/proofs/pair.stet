// How far a lost calf can move in a tick. This follows `stray_from`, one mix at a time.
part of pair

spec fn lostness(time_left: Tick) -> Share { ease(progress(time_left, 0, 14 * minute)) }

// No route has time for twenty laps. Saying so rules out overflow.
spec fn is_in_the_whirl(spot: Spot) -> Bool {
  spot.is_in_corral() and spot.bearing.abs() <= 20 * full_turn
}

proof fn is_found_gently(left: Tick, less: Tick) {
  require left == less + 1
  claim gap(lostness(left), lostness(less)) <= 3

  share.ease_moves(progress(left, 0, 14 * minute), progress(less, 0, 14 * minute))
}

proof fn strays_gently_around(pair: Pair, flank: Spot, left: Tick, next_flank: Spot, less: Tick) {
  require left == less + 1 and gap(flank.bearing, next_flank.bearing) <= 14
  require is_in_the_whirl(flank) and is_in_the_whirl(next_flank)

  spec (here, there) = (pair.stray_from(flank, left), pair.stray_from(next_flank, less))
  claim gap(here.bearing, there.bearing) <= 125

  spec (far, nearer) = (progress(left, 0, 50 * minute), progress(less, 0, 50 * minute))
  share.progress_moves(less, 0, 50 * minute, 1)
  share.ease_moves(far, nearer)
  share.mix_slides(0, pair.head_start, ease(far), ease(nearer), 180 * degree)

  spec (phase, next_phase) = (pair.mother.sway - left, pair.mother.sway - less)
  spec (swing, next_swing) = (wave(phase, search_loop_time), wave(next_phase, search_loop_time))
  share.wave_moves(phase, next_phase, search_loop_time, 148)
  share.mix_slides(-42 * degree, 42 * degree, swing, next_swing, 84 * degree)
  is_found_gently(left, less)
  share.mix_moves(
    (0, mix(-42 * degree, 42 * degree, swing), lostness(left)),
    (0, mix(-42 * degree, 42 * degree, next_swing), lostness(less)),
    42 * degree,
  )
}

proof fn strays_gently_across(pair: Pair, flank: Spot, left: Tick, next_flank: Spot, less: Tick) {
  require left == less + 1 and gap(flank.radius, next_flank.radius) <= 34
  require is_in_the_whirl(flank) and is_in_the_whirl(next_flank)

  spec (here, there) = (pair.stray_from(flank, left), pair.stray_from(next_flank, less))
  claim gap(here.radius, there.radius) <= 50

  spec (phase, next_phase) = (pair.mother.sway - left, pair.mother.sway - less)
  searches_gently(phase, next_phase)
  is_found_gently(left, less)
  share.mix_moves(
    (flank.radius, search_radius(phase), lostness(left)),
    (next_flank.radius, search_radius(next_phase), lostness(less)),
    ground.corral_radius,
  )
}

spec fn search_radius(phase: Int) -> Int {
  require -dusk <= phase <= dusk

  mix(4_000, 13_000, wave(phase, 5 * search_loop_time))
    + mix(0, 6_500, wave(phase + search_loop_time / 4, search_loop_time))
}

proof fn searches_gently(phase: Int, next: Int) {
  require next == phase + 1 and -dusk <= phase < dusk
  claim gap(search_radius(phase), search_radius(next)) <= 4

  spec (period, quarter) = (search_loop_time, search_loop_time / 4)
  share.wave_moves(phase, next, 5 * period, 30)
  share.mix_slides(4_000, 13_000, wave(phase, 5 * period), wave(next, 5 * period), 9_000)
  share.wave_moves(phase + quarter, next + quarter, period, 148)
}
