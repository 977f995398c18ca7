// What the pointer does to the picture.
import extra/gestures { Flick, Motion, Pointers }
import ./camera
import ./following
import ./grip { Grip }
import ./point { Point }
import ./reel { speed_flicked, ticks_stirred }
import ./touch { Fingertip, Target }
import ./winding

var hold = Grip()
var pointers = Pointers()
var flick = Flick()
var hovering: Fingertip? = none

pub var has_stirred = false
pub live is_holding = @hold.is_held()

pub live hovered: Target = if @hovering is some(tip) { target_under(tip) } else { :snow }

pub fn press(event: PointerEvent) {
  if not @hold.press(event) { return }
  @pointers = Pointers()  // A pinch leaves its first finger there.
  @pointers.press(event)
  @flick = Flick()
  winding.stop()
}

pub fn move(event: PointerEvent) {
  if not @is_holding and not event.touch { @hovering = fingertip(event) }
  if not @hold.is_held_by(event) { return }
  motion = @pointers.move(event) else return
  @hovering = none
  @has_stirred = true
  @flick.add(motion, event.time_stamp)
  winding.turn(ticks_in_stroke(event, Point { x: motion.dx, y: motion.dy }))
}

pub fn lift(event: PointerEvent) {
  if not @hold.lift(event) { return }
  if @pointers.lift(event) {
    match target_under(fingertip(event)) {
      :name(family) => following.toggle_family(family)
      :calf(calf) => following.follow(calf)
      :snow => following.follow(none)
    }
  } else if @flick.speed(event.time_stamp) is some((x, y)) {
    winding.spin(speed_flicked(in_frame(event), Point { x, y } * pixel_size(event)))
  }
}

pub fn cancel(event: PointerEvent) {
  if @hold.lift(event) { @pointers.cancel(event) }
}

pub fn leave() { @hovering = none }

fn fingertip(event: PointerEvent) -> Fingertip { Fingertip(in_frame(event), pixel_size(event)) }

fn target_under(tip: Fingertip) -> Target {
  tip.target(winding.now, following.camera_now, following.subject)
}

// How far the day is wound by a stroke of so many pixels, which ends at the event.
fn ticks_in_stroke(event: PointerEvent, stroke: Point) -> Int {
  to = in_frame(event)
  ticks_stirred(to - stroke * pixel_size(event), to)
}

fn in_frame(event: PointerEvent) -> Point {
  Point { x: event.x - event.width / 2.0, y: event.y - event.height / 2.0 } * pixel_size(event)
}

// The picture may be drawn at any size, and events are in the screen's pixels.
fn pixel_size(event: PointerEvent) -> F64 { 2.0 * camera.reach / event.width }
