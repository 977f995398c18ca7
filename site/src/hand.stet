// What the pointer does to the picture.
import browser
import extra/gestures { Flick, Motion, Pointers }
import ./camera
import ./following
import ./point { Point }
import ./reel { speed_flicked, ticks_stirred }
import ./touch { Fingertip, Target }
import ./winding

var pointers = Pointers()
var flick = Flick()
var hovering: Fingertip? = none

// The pointer that holds the herd, until it lets go or a pinch begins. Any others are ignored.
var holder: Int? = none

// The latest press was by a second finger, so the gesture is the browser's, to zoom with.
pub var is_pinching = false

pub var has_stirred = false
pub live is_holding = @holder is not none

pub live hovered: Target = if @hovering is some(tip) { target_under(tip) } else { :snow }

// A press that opens a menu, as Ctrl and a click does on a Mac, may never be reported as lifted.
pub fn can_take_hold(event: PointerEvent, held_by: Int?) -> Bool {
  is_free = held_by is none or held_by == event.id
  is_free and event.button == 0 and not event.ctrl and not joins_a_finger(event)
}

// A finger is primary only if no other was down as it landed, anywhere on the screen.
fn joins_a_finger(event: PointerEvent) -> Bool {
  event.touch and browser.event_of(event.handle)?.as<browser.PointerEvent>()?.is_primary == false
}

// This hears of every press on the page, since either finger of a pinch may be off the picture.
pub fn watch_for_pinch(event: PointerEvent) {
  @is_pinching = joins_a_finger(event)
  if not @is_pinching { return }
  @holder = none
  @pointers = Pointers()
}

pub fn press(event: PointerEvent) {
  if not can_take_hold(event, @holder) { return }
  @holder = event.id
  @pointers.press(event)
  @flick = Flick()
  winding.stop()
}

pub fn move(event: PointerEvent) {
  if not @is_holding and not event.touch { @hovering = fingertip(event) }
  if @holder != event.id { return }
  motion = @pointers.move(event) else return
  @hovering = none
  @has_stirred = true
  @flick.add(motion, event.time_stamp)
  winding.turn(ticks_in_stroke(event, Point { x: motion.dx, y: motion.dy }))
}

pub fn lift(event: PointerEvent) {
  if @holder != event.id { return }
  @holder = none
  if @pointers.lift(event) {
    match target_under(fingertip(event)) {
      :name(family) => following.toggle_family(family)
      :calf(calf) => following.follow(calf)
      :snow => following.follow(none)
    }
  } else if @flick.speed(event.time_stamp) is some((x, y)) {
    winding.spin(speed_flicked(in_frame(event), Point { x, y } * pixel_size(event)))
  }
}

pub fn cancel(event: PointerEvent) {
  if @holder != event.id { return }
  @holder = none
  @pointers.cancel(event)
}

pub fn leave() { @hovering = none }

fn fingertip(event: PointerEvent) -> Fingertip { Fingertip(in_frame(event), pixel_size(event)) }

fn target_under(tip: Fingertip) -> Target {
  tip.target(winding.now, following.camera_now, following.subject)
}

// How far the day is wound by a stroke of so many pixels, which ends at the event.
fn ticks_in_stroke(event: PointerEvent, stroke: Point) -> Int {
  to = in_frame(event)
  ticks_stirred(to - stroke * pixel_size(event), to)
}

fn in_frame(event: PointerEvent) -> Point {
  Point { x: event.x - event.width / 2.0, y: event.y - event.height / 2.0 } * pixel_size(event)
}

// The picture may be drawn at any size, and events are in the screen's pixels.
fn pixel_size(event: PointerEvent) -> F64 { 2.0 * camera.reach / event.width }
