// The moment that the page shows.
import ./day { Tick, dawn }

pub var now: Tick = dawn

pub fn jump_to(tick: Tick) { @now = tick }
