// What a touch on the picture lands on. One rule serves both views, and goes by the drawn shapes.
import ./animal { Animal }
import ./camera { Camera, Framing }
import ./day { Tick }
import ./family { Family }
import ./following { Subject }
import ./herd
import ./pen_name
import ./point { Point }
import ./pose { Pose, heading }
import ./shapes

// A calf is a speck, so a touch within this many pixels of one counts. So it does for a name.
const reach_in_pixels = 20.0

// A calf is given by its place in herd.pairs.
pub type Target = name(Family) | calf(Int) | snow

// A circle in the picture's frame.
pub data Fingertip { at: Point, reach: F64 }

pub fn Fingertip.new(at: Point, pixel_size: F64) -> Fingertip {
  Fingertip { at, reach: reach_in_pixels * pixel_size }
}

// The nearest thing within reach counts. Whatever is under the touch is at no distance, so it comes
// before any near miss, and a calf comes before the mother that it's drawn over.
pub fn Fingertip.target(self, now: Tick, lens: Camera, subject: Subject) -> Target {
  (on_ground, reach) = (lens.ground_under(@at), @reach / lens.zoom)
  name = nearest_name(@at, now, lens, subject.framing())
  calf = nearest_calf(on_ground, reach, now, lens, subject)
  mother = followed_mother(on_ground, now, subject)

  if min(name.gap, min(calf.gap, mother.gap)) > reach { return :snow }
  if name.gap < min(calf.gap, mother.gap) { return name.target }
  if calf.gap <= mother.gap { calf.target } else { mother.target }
}

// Something that a touch might land on, and how far it is from the touch, in the ground's units.
data Candidate { target: Target, gap: F64 }

const nothing = Candidate { target: :snow, gap: F64.infinity() }

// The names aren't written up close.
fn nearest_name(in_frame: Point, now: Tick, lens: Camera, framing: Framing) -> Candidate {
  if framing is :close { return nothing }
  names = Family.all.map(family => Candidate {
    target: :name(family),
    gap: pen_name.distance(in_frame, family, now) / lens.zoom,
  })

  names.min_by(name => name.gap) else nothing
}

// Of several calves under the touch, this is the uppermost. Those that are out of the picture are
// left out, and so are those that are too far off to be worth measuring.
fn nearest_calf(point: Point, reach: F64, now: Tick, lens: Camera, subject: Subject) -> Candidate {
  var gaps = List<(Int, F64)>()
  for index, pair in herd.pairs {
    at = Point.of(pair.calf_spot_at(now))
    if at.distance_to(point) <= reach + shapes.calf_radius and lens.sees(at, shapes.calf_radius) {
      gaps.push((index, gap_to(:calf(pair), point, now, subject.framing())))
    }
  }

  (index, gap) = gaps.min_by(((index, gap)) => (gap, -height(index, subject))) else return nothing
  Candidate { target: :calf(index), gap }
}

// Later calves are drawn over earlier ones, and the followed one or a picked family's over those.
fn height(calf: Int, subject: Subject) -> Int {
  is_raised = match subject {
    :whole_herd => false
    :calf(followed, _) => calf == followed
    :family(picked) => herd.pairs[calf].mother.family == picked
  }

  if is_raised { herd.pairs.size + calf } else { calf }
}

// She stands for her calf, and so keeps the pair. Any other grown animal counts as bare snow.
fn followed_mother(point: Point, now: Tick, subject: Subject) -> Candidate {
  :calf(index, framing) = subject else return nothing
  Candidate {
    target: :calf(index),
    gap: gap_to(:grown(herd.pairs[index].mother), point, now, framing),
  }
}

// How far a point on the ground is from an animal's shape, as that's drawn. It's zero inside.
fn gap_to(animal: Animal, point: Point, now: Tick, framing: Framing) -> F64 {
  pose = Pose.of(animal, now, framing)
  offset = point - pose.at
  unturned = Point.toward(offset.degrees() - pose.degrees) * offset.length()
  match (animal, framing) {
    (:calf(_), :wide) => shapes.calf_outline.gap_to(unturned)
    (:calf(_), :close) => shapes.close_calf_outline.gap_to(unturned)
    (:grown(_), :wide) => shapes.reindeer_outline(heading(animal, now)).gap_to(offset)
    (:grown(_), :close) => shapes.close_reindeer_outline.gap_to(unturned)
  }
}
