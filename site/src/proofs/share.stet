// A small change to the inputs of these functions makes only a small change to their results.
part of share

pub proof fn mix_moves(a: (Amount, Amount, Share), b: (Amount, Amount, Share), widest: Int) {
  require gap(a.0, a.1) <= widest
  claim gap(mix(a.0, a.1, a.2), mix(b.0, b.1, b.2))
    <= max(gap(a.0, b.0), gap(a.1, b.1)) + (widest * gap(a.2, b.2)).ceil_div(whole)

  mix_slides(a.0, a.1, a.2, b.2, widest)   // First the share changes,
  mix_shifts((a.0, a.1), (b.0, b.1), b.2)  // and then the ends.
}

// If only the ends move, the result moves no further than they do.
pub proof fn mix_shifts(a: (Amount, Amount), b: (Amount, Amount), share: Share) {
  claim gap(mix(a.0, a.1, share), mix(b.0, b.1, share)) <= max(gap(a.0, b.0), gap(a.1, b.1))
}

// If only the share changes, the result moves by that part of the span, rounded up.
pub proof fn mix_slides(from: Amount, to: Amount, a: Share, b: Share, widest: Int) {
  require gap(from, to) <= widest
  claim gap(mix(from, to, a), mix(from, to, b)) <= (widest * gap(a, b)).ceil_div(whole)

  mul_monotonic(gap(from, to), widest, gap(a, b))
}

pub proof fn ease_moves(a: Share, b: Share) {
  claim gap(ease_in(a), ease_in(b)) <= 2 * gap(a, b)
  claim gap(ease_out(a), ease_out(b)) <= 2 * gap(a, b)
  claim gap(ease(a), ease(b)) <= 3 * gap(a, b)

  ease_in_moves(whole - a, whole - b)
  mix_moves((ease_in(a), ease_out(a), a), (ease_in(b), ease_out(b), b), whole)
}

proof fn ease_in_moves(a: Share, b: Share) { claim gap(ease_in(a), ease_in(b)) <= 2 * gap(a, b) }

// `stride` is how far the change goes through the table, as a share of one of its steps.
pub proof fn wave_moves(a: Int, b: Int, period: Period, stride: Share) {
  require gap(a, b) * wave_steps * whole <= stride * period
  claim gap(wave(a, period), wave(b, period)) <= steepest_swing * stride / whole + 2

  spec (from, to) = (place_in_table(a, period), place_in_table(b, period))
  wave_wraps(a, period)
  wave_wraps(b, period)  // So it doesn't matter if a period ends between the two.
  prove gap(from, to) <= stride
  swing_moves(min(from, to), max(from, to))
}

// These two are a wave as if its table were repeated without end.
spec fn place_in_table(value: Int, period: Period) -> Int {
  (value * wave_steps * whole).floor_div(period)
}

spec fn swing_at(place: Int) -> Int {
  step = place.floor_div(whole).floor_mod(wave_steps)
  mix(swings[step], swings[step + 1], place.floor_mod(whole))
}

proof fn wave_wraps(value: Int, period: Period) {
  claim wave(value, period) == swing_at(place_in_table(value, period))

  spec place = value.floor_mod(period) * wave_steps * whole / period
  prove place_in_table(value, period) == place + value.floor_div(period) * wave_steps * whole
}

proof fn swing_moves(from: Int, to: Int) {
  require from <= to <= from + whole
  claim gap(swing_at(from), swing_at(to)) <= steepest_swing * (to - from) / whole + 2

  spec step = from.floor_div(whole).floor_mod(wave_steps)
  spec next = to.floor_div(whole).floor_mod(wave_steps)
  spec (start, end) = (from.floor_mod(whole), to.floor_mod(whole))
  if from.floor_div(whole) == to.floor_div(whole) {
    mix_slides(swings[step], swings[step + 1], start, end, steepest_swing)
  } else {
    mix_slides(swings[step], swings[step + 1], start, whole, steepest_swing)
    mix_slides(swings[next], swings[next + 1], 0, end, steepest_swing)
  }
}

pub proof fn progress_moves(value: Amount, from: Amount, to: Amount, stride: Share) {
  require from < to and stride * (to - from) >= whole and value < 1_000_000_000
  claim gap(progress(value, from, to), progress(value + 1, from, to)) <= stride
}
