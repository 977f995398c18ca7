// All that the picture, the count and the story are told about the day.
import ./animal { Tally }
import ./day { Tick, dawn, dusk }
import ./herd
import ./reel { Reel }
import ./sun { Sun }

pub data Scene { now: Tick, tally: Tally, sun: Sun }

pub fn Scene.on(reel: Reel) -> Scene {
  claim result.now == reel.now
  claim result.tally.total() == 450 and animal.is_true_count(result.tally, herd.animals, result.now)

  Scene { now: reel.now, tally: Tally.of(herd.animals, reel.now), sun: Sun.at(reel.now) }
}

// Two reels at the same tick show the same scene, however each came there, and whether it's still,
// spinning or running, either way and at any speed.
pub proof fn is_the_same_from_either_direction(reel: Reel, other: Reel) {
  require reel.now == other.now
  claim identical(Scene.on(reel), Scene.on(other))
}
