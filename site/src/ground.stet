// Where the fences stand: a round corral with five gates, and a pen like a petal beyond each gate.
// Lengths are in millimeters, and angles are in thousandths of a degree.
import ./day { Tick, minute }
import ./family { Family }
import ./share { Share, ease_out, gap, mix, progress, whole }

part proofs/ground

pub const degree = 1_000
pub const full_turn = 360 * degree

pub const corral_radius = 21_000
pub const gate_half_width = 7 * degree

// A gateway reaches this far to each side of the line between its posts.
const gateway_depth = 100

// A place, as seen from the middle of the corral. The bearing runs clockwise from the top of the
// picture, and may go past a full turn, so that it also counts laps.
pub data Spot { bearing: Int, radius: Int }

pub fn gate_bearing(family: Family) -> Int { family.gate_degrees * degree }

// A pen's walls are cloth, and are let out as its family's animals come in.
pub data Pen { family: Family, spread: Share }

pub fn pen_at(family: Family, now: Tick) -> Pen {
  filled = progress(now, (family.opens - 8) * minute, family.closes * minute)
  Pen { family, spread: ease_out(filled) }
}

// The distance from the middle of the corral to the pen's far end.
pub fn Pen.tip(self) -> Int { corral_radius + mix(5_500, 32_000, @spread) }

// The angle from the pen's center line to either wall, at this distance from the corral's middle.
pub fn Pen.half_width(self, radius: Int) -> Int {
  claim 0 <= result <= 30 * degree
  claim if radius == corral_radius { result == gate_half_width }

  along = progress(radius, corral_radius, @tip())
  belly = mix(4 * degree, 18 * degree, @spread)
  bulge = ease_out(2 * min(along, whole - along))
  mix(gate_half_width, 0, along) + mix(0, belly, bulge)
}

// The spot that's `along` the way from the gate to the tip, and `across` from wall to wall.
pub fn Pen.spot(self, along: Share, across: Share) -> Spot {
  claim result.is_in_pen(self)

  radius = mix(corral_radius, @tip(), along)
  (middle, reach) = (gate_bearing(@family), @half_width(radius))
  Spot { bearing: mix(middle - reach, middle + reach, across), radius }
}

pub fn Spot.is_in_corral(self) -> Bool { 0 <= @radius < corral_radius }

pub fn Spot.is_in_pen(self, pen: Pen) -> Bool {
  corral_radius <= @radius <= pen.tip() and @angle_from_gate(pen.family) <= pen.half_width(@radius)
}

// Whether the spot is between the posts of a gate, with two degrees (70 cm) to spare.
pub fn Spot.is_in_gateway(self, family: Family) -> Bool {
  (@radius - corral_radius).abs() <= gateway_depth
    and @angle_from_gate(family) <= gate_half_width - 2 * degree
}

// A step is at most 5 cm in or out, and an eighth of a degree around, which is 5 cm at the corral's
// fence and 12 cm at the tip of a full pen.
pub spec fn Spot.is_a_step_from(self, other: Spot) -> Bool {
  gap(@radius, other.radius) <= 50 and gap(@bearing, other.bearing) <= 125
}

fn Spot.angle_from_gate(self, family: Family) -> Int {
  (@bearing.floor_mod(full_turn) - gate_bearing(family)).abs()
}

// However far the pens have spread, none overlaps another or the corral.
pub proof fn enclosures_are_apart(spot: Spot, pen: Pen, other: Pen) {
  claim not (spot.is_in_pen(pen) and spot.is_in_corral())
  claim if spot.is_in_pen(pen) and spot.is_in_pen(other) { pen.family == other.family }
}
