// Fractions as whole numbers. All movement is built from these, so that it's exact and can be
// proved to stay within bounds.
import math { pi }

part proofs/share

pub const whole = 10_000
pub const half = 5_000

pub type Share = Int where 0 <= it <= whole

// A length, an angle or a time. The limit is far beyond any of them, and rules out overflow.
type Amount = Int where -1_000_000_000 <= it <= 1_000_000_000
type Period = Int where 0 < it <= 1_000_000_000

pub spec fn gap(a: Int, b: Int) -> Int { (a - b).abs() }

// The number that lies `share` of the way from one number to another.
pub fn mix(from: Amount, to: Amount, share: Share) -> Int {
  claim min(from, to) <= result <= max(from, to)
  claim if share == 0 { result == from }
  claim if share == whole { result == to }

  from + (to - from) * share / whole
}

// How far `value` has come on its way from one number to a larger one.
pub fn progress(value: Amount, from: Amount, to: Amount) -> Share {
  require from < to
  claim if value <= from { result == 0 }
  claim (result == whole) == (value >= to)

  if value <= from { return 0 }
  if value >= to { return whole }
  (value - from) * whole / (to - from)
}

// Starts slowly.
pub fn ease_in(share: Share) -> Share {
  claim result <= share
  claim if share == whole { result == whole }

  share * share / whole
}

// Ends slowly.
pub fn ease_out(share: Share) -> Share { whole - ease_in(whole - share) }

// Starts and ends slowly.
pub fn ease(share: Share) -> Share { mix(ease_in(share), ease_out(share), share) }

// The prover can't follow a cosine, so a wave is read from a table. The build checks that the table
// has no steep step, and the proofs go on from there.
const wave_steps = 250
const steepest_swing = 130

type Swings = List<Share>
  where it.size == wave_steps + 1
    and it[0] == it[wave_steps]
    and every step in 0..wave_steps { (it[step + 1] - it[step]).abs() <= steepest_swing }

const swings: Swings = List.filled_by(wave_steps + 1, step => {
  angle = 2.0 * pi * F64(step) / F64(wave_steps)
  (F64(half) * (1.0 - angle.cos())).round().to_int_clamped(0, whole)
})

// Swings from 0 up to the whole and back again, once in each period.
pub fn wave(value: Int, period: Period) -> Share {
  place = value.floor_mod(period) * wave_steps * whole / period
  step = place / whole
  mix(swings[step], swings[step + 1], place % whole)
}

pub fn fraction(share: Share) -> F64 { F64(share) / F64(whole) }

expect mix(10, 20, half) == 15 and mix(20, 0, 2_500) == 15
expect progress(15, 10, 30) == 2_500
expect (ease_in(half), ease(half), ease_out(half)) == (2_500, half, 7_500)
expect [0, 25, 50, 100, -50].map(value => wave(value, 100)) == [0, half, whole, 0, whole]

test "a wave follows a cosine, to within two parts in the whole" {
  period = each(whole, 17_000, 87_998)
  for value in -period..=period {
    cosine = (2.0 * pi * F64(value) / F64(period)).cos()
    expect fraction(wave(value, period)).is_near((1.0 - cosine) / 2.0, 0.0002)
  }
}
