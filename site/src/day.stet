// A short winter day, from nine to three, counted in ticks.

pub const minute = 1_000
pub const dawn = 0
pub const dusk = 360 * minute

// A typical reindeer runs once around the corral in this time.
pub const typical_lap = 36 * minute

const hour_of_dawn = 9

pub type Tick = Int where dawn <= it <= dusk

// The time as a clock shows it, such as "13:05".
pub fn clock(now: Tick) -> Text {
  minutes = now / minute
  "{hour_of_dawn + minutes / 60}:{(minutes % 60).zero_pad(2)}"
}

expect clock(dawn) == "9:00" and clock(dusk) == "15:00"
expect clock(245 * minute + 999) == "13:05"
