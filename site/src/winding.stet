// The moment that the page shows, and all that moves it.
import ./day { Tick, dusk }
import ./reel { Reel }
import ./scene { Scene }

// Speeds are in ticks a millisecond. Playing the whole day takes a minute and a half.
const play_speed = 4.0
const rush_speed = 45.0
const opening_speed = 8.0

var day_reel = Reel {}

// Views learn of the day through the scene, which is proved not to depend on how the reel moves.
live shown = Scene.on(@day_reel)
pub live now: Tick = @shown.now
pub live tally = @shown.tally
pub live sun_now = @shown.sun

pub live is_playing = @day_reel.drive == :running(dusk, play_speed)
live is_moving = @day_reel.drive is not :still

pub fn turn(ticks: Int) { @day_reel.turn(ticks) }
pub fn stop() { turn(0) }
pub fn jump_to(tick: Tick) { turn(tick - @now) }
pub fn play() { @day_reel.run(dusk, play_speed) }

pub fn rush_to(tick: Tick) {
  if prefers_stillness() { jump_to(tick) } else { @day_reel.run(tick, rush_speed) }
}

pub fn spin(speed: F64) {
  if not prefers_stillness() { @day_reel.spin(speed) }
}

fn prefers_stillness() -> Bool { Window.matches_media("(prefers-reduced-motion: reduce)") }

// The herd is still turning as the page opens, which shows that it can be moved.
task open_with_a_spin { spin(opening_speed) }

task keep_moving {
  run while @is_moving

  var last_frame = await Window.next_frame()
  loop {
    frame = await Window.next_frame()

    // A hidden tab gets no frames, so a long gap counts as a short one.
    @day_reel.advance(min(frame - last_frame, 200.0))
    last_frame = frame
  }
}
