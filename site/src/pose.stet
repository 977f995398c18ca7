// Where an animal is drawn, and which way it faces.
import ./animal { Animal }
import ./camera { Framing }
import ./day { Tick, dawn, dusk }
import ./point { Point }

// An animal faces the way that it moves over this many ticks before and after.
const glance = 150

pub data Pose { at: Point, degrees: F64 }

// Up close, it's ten times as fine.
pub fn Pose.of(animal: Animal, now: Tick, framing: Framing) -> Pose {
  places = if framing is :close { 1 } else { 0 }
  Pose {
    at: Point.of(animal.spot_at(now)).round_to(places + 1),
    degrees: heading(animal, now).round_to(places),
  }
}

pub fn Pose.transform(self) -> Text { "translate({@at.x} {@at.y}) rotate({@degrees})" }

pub fn heading(animal: Animal, now: Tick) -> F64 {
  behind = Point.of(animal.spot_at(max(now - glance, dawn)))
  ahead = Point.of(animal.spot_at(min(now + glance, dusk)))
  (ahead - behind).degrees()
}
