// Which pointer holds something that can be dragged. The picture and the braid each have a grip.
import browser

// How often a second finger has landed. From then on the gesture is the browser's, to zoom with, so
// each landing ends every grip that was taken before it.
var pinches = 0

// This hears of every press on the page, since either finger of a pinch may land anywhere.
pub fn watch_for_pinch(event: PointerEvent) {
  if joins_a_finger(event) { @pinches += 1 }
}

// A finger is primary only if no other was down as it landed, anywhere on the screen.
fn joins_a_finger(event: PointerEvent) -> Bool {
  event.touch and browser.event_of(event.handle)?.as<browser.PointerEvent>()?.is_primary == false
}

// One pointer holds it, until that lets go or a pinch begins. Any others are ignored meanwhile.
pub type Grip { pointer: Int?, pinches_before: Int }

pub fn Grip.new() -> Grip { Grip { pointer: none, pinches_before: 0 } }

pub fn Grip.is_held(self) -> Bool { @pointer is not none and @pinches_before == grip.pinches }
pub fn Grip.is_held_by(self, event: PointerEvent) -> Bool { @is_held() and @pointer == event.id }

// Returns whether the press took hold. One that opens a menu, as Ctrl and a click does on a Mac,
// doesn't, since it may never be reported as lifted.
pub fn Grip.press(edit self, event: PointerEvent) -> Bool {
  is_free = not @is_held() or @is_held_by(event)
  if not is_free or event.button != 0 or event.ctrl or joins_a_finger(event) { return false }
  @pointer = event.id
  @pinches_before = grip.pinches
  true
}

// Returns whether this pointer was the one that held it.
pub fn Grip.lift(edit self, event: PointerEvent) -> ignorable Bool {
  if not @is_held_by(event) { return false }
  @pointer = none
  true
}
