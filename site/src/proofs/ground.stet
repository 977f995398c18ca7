// Spots at nearly the same shares of nearly the same pen are near each other.
part of ground

pub proof fn pen_spreads_gently(family: Family, now: Tick, next: Tick) {
  require next == now + 1
  claim gap(pen_at(family, now).spread, pen_at(family, next).spread) <= 2

  spec (start, end) = ((family.opens - 8) * minute, family.closes * minute)
  share.progress_moves(now, start, end, 1)
}

// Each place is a share along its pen, and a share across.
pub proof fn spot_moves(pen: Pen, a: (Share, Share), other: Pen, b: (Share, Share)) {
  require pen.family == other.family and gap(pen.spread, other.spread) <= 2

  spec (here, there) = (pen.spot(a.0, a.1), other.spot(b.0, b.1))
  claim gap(here.radius, there.radius) <= 16 * gap(a.0, b.0) / 5 + 7
  claim gap(here.bearing, there.bearing) <= 8 * gap(a.0, b.0) + 5 * gap(a.1, b.1) + 21

  share.mix_moves((corral_radius, pen.tip(), a.0), (corral_radius, other.tip(), b.0), 32_000)

  reads_back_along(pen.tip(), a.0)
  reads_back_along(other.tip(), b.0)
  width_moves(pen, here.radius, other, there.radius)

  spec middle = gate_bearing(pen.family)
  spec (reach, other_reach) = (pen.half_width(here.radius), other.half_width(there.radius))
  share.mix_moves(
    (middle - reach, middle + reach, a.1),
    (middle - other_reach, middle + other_reach, b.1),
    50 * degree,
  )
}

// A share along a pen survives being rounded to millimeters, even in the shortest pen.
proof fn reads_back_along(tip: Int, along: Share) {
  require 5_500 <= tip - corral_radius <= 32_000
  claim along - 2 <= progress(mix(corral_radius, tip, along), corral_radius, tip) <= along
}

proof fn width_moves(pen: Pen, radius: Int, other: Pen, other_radius: Int) {
  require gap(pen.spread, other.spread) <= 2
  require 0 <= radius <= pen.tip() and 0 <= other_radius <= other.tip()

  spec a = progress(radius, corral_radius, pen.tip())
  spec b = progress(other_radius, corral_radius, other.tip())
  claim gap(pen.half_width(radius), other.half_width(other_radius)) <= 8 * gap(a, b) + 5
  claim pen.half_width(radius) <= 25 * degree

  spec (rise, other_rise) = (2 * min(a, whole - a), 2 * min(b, whole - b))
  spec belly = mix(4 * degree, 18 * degree, pen.spread)
  spec other_belly = mix(4 * degree, 18 * degree, other.spread)
  share.mix_slides(gate_half_width, 0, a, b, gate_half_width)
  share.mix_slides(4 * degree, 18 * degree, pen.spread, other.spread, 14 * degree)
  share.ease_moves(rise, other_rise)
  share.mix_moves((0, belly, ease_out(rise)), (0, other_belly, ease_out(other_rise)), 18 * degree)
}
