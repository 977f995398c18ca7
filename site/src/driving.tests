// Helpers for page tests, which open the page and use it as a visitor would.
import test_tabs { BrowserTab, css, open_blank_tab, wait }
import ./herd
import ./point { Point }
import ./reading { picture }

// A calf's place in herd.pairs.
pub fn place_of(calf_name: Str) -> Int {
  herd.pairs.find_where(pair => pair.calf_name == calf_name) else panic("there's no such calf")
}

// Most tests of a pair follow this calf, which is the one that the button picks at 11:30.
pub const sleet: Int = place_of("Sleet")

// A touch screen has larger buttons.
pub fn open_in(width: Int, height: Int, is_touched: Bool = false) -> BrowserTab {
  tab = open_blank_tab()
  if is_touched { tab.add_touch_screen() }
  tab.resize(width, height)
  tab.visit("/")
  tab.set_frame_rate(5)
  tab
}

pub fn set_minutes(tab: BrowserTab, minutes: Int) { tab.type("Time of day", "{minutes}") }

// The point is in the picture's frame.
pub fn touch(tab: BrowserTab, point: Point) {
  tab.finger_down(picture, point.x, point.y)
  tab.finger_up()
}

// This leaves the day at 11:30.
pub fn follow_sleet(tab: BrowserTab) {
  set_minutes(tab, 150)
  tab.click("Follow a calf")
  expect tab.texts(css("h2")) == ["Sleet"]
}

// This first lets go of whatever is followed or picked.
pub fn look_closely_at_sleet(tab: BrowserTab, minutes: Int = 150) {
  tab.press("escape")
  follow_sleet(tab)
  set_minutes(tab, minutes)
  tab.click("Look closer")
}

// Points around the picture's middle, at so many degrees clockwise from the top.
pub fn around(bearings: [F64], distance: F64 = 300.0) -> List<Point> {
  bearings.map(degrees => Point.toward(degrees) * distance)
}

pub fn move_mouse(tab: BrowserTab, to: Point) { tab.point_at(picture, to.x, to.y) }

pub fn point_toward(tab: BrowserTab, degrees: F64) { move_mouse(tab, around([degrees])[0]) }

// Presses at the path's first point, and goes on to another every 20 ms. The button stays down.
pub fn drag(tab: BrowserTab, path: [Point]) {
  move_mouse(tab, path[0])
  tab.pointer_down()
  for point in path[1..] {
    wait(20ms)
    move_mouse(tab, point)
  }
}

// Drags, and rests before letting go, so that nothing spins.
pub fn stir(tab: BrowserTab, path: [Point]) {
  drag(tab, path)
  wait(1s)
  tab.pointer_up()
  wait(1s)
}

// Drags, and lets go without slowing down.
pub fn flick(tab: BrowserTab, path: [Point]) {
  drag(tab, path)
  tab.pointer_up()
}

// The point of the frame that's at this pixel of a window of 1440 by 900. There the picture is in
// the middle, and is as tall as the window.
pub fn at_pixel(x: F64, y: F64) -> Point { Point { x: x - 720.0, y: y - 450.0 } / 0.9 }

pub fn click_at(tab: BrowserTab, point: Point) {
  move_mouse(tab, point)
  tab.pointer_down()
  tab.pointer_up()
}
