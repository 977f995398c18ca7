// Where each family's name is written in the picture's frame, which is across the tip of its pen.
import ./camera
import ./day { Tick }
import ./family { Family }
import ./ground { pen_at }
import ./point { Point, units }

// How far a name's middle is beyond the tip. The name is taken to reach back as far as that.
const clearance = 20.0

// About how wide a letter is. It's wider in a small window, but there a finger reaches further.
const letter_width = 11.0

pub fn middle(family: Family, now: Tick) -> Point {
  distance = units(pen_at(family, now).tip()) * camera.zoom_at(now) + clearance
  Point.toward(F64(family.gate_degrees)) * distance
}

// A name lies across its pen's tip, whichever way up is easier to read.
pub view PenName(family: Family, now: Tick) {
  live at = middle(family, now)
  live tilt = (family.gate_degrees + 90) % 180 - 90

  <text class="{family.name}" transform="translate({@at.coordinates()}) rotate({@tilt})">
    {family.title}
  </text>
}

// How far a point of the frame is from the box around a name. It's zero inside.
pub fn distance(point: Point, family: Family, now: Tick) -> F64 {
  offset = point - middle(family, now)
  along = offset.cross(Point.toward(F64(family.gate_degrees))).abs()
  across = offset.cross(Point.toward(F64(family.gate_degrees + 90))).abs()
  half_length = F64(family.title.size) * letter_width / 2.0
  Point { x: max(along - half_length, 0.0), y: max(across - clearance, 0.0) }.length()
}
