// A moment looks the same, however it's reached.
import test_tabs { BrowserTab, css, open_tab, wait }
import ./day { Tick, minute }
import ./herd
import ./point { Point }
import ./reading { attribute, dabs, numbers, picture, set_minutes }

with test_tabs

// The clock only shows minutes, but a breath's size tells its age to the tick.
fn tick_shown(tab: BrowserTab) -> Tick {
  start = (tab.value("Time of day").to_int() else panic("the slider has no value")) * minute
  radius = numbers(attribute(tab, ".breath circle:first-child", "r"))[0]
  age = ((radius - 8.0) / 34.0 * F64(14 * minute)).round().to_int_clamped()
  start + (age - herd.grown[0].sway).floor_mod(minute)
}

fn point_toward(tab: BrowserTab, degrees: F64, distance: F64 = 300.0) {
  point = Point.toward(degrees) * distance
  tab.point_at(picture, point.x, point.y)
}

// The slider goes to the minute, and one small stir goes the rest of the way.
fn set_tick(tab: BrowserTab, tick: Tick) {
  set_minutes(tab, tick / minute)
  point_toward(tab, 0.0)
  tab.pointer_down()
  point_toward(tab, F64(tick % minute) / 100.0, distance: 480.0)
  wait(1s)
  tab.pointer_up()
}

// One attribute that moves from each layer of the picture.
const moving_parts = [
  (".daylight", "style"),
  (".ground", "transform"),
  (".sun", "cx"),
  (".of-herd", "d"),
  (".storm", "fill-opacity"),
  (".petal.lingon", "fill-opacity"),
  (".tarn .cloth", "d"),
  (".washes path:first-child", "d"),
  (".snowfall", "d"),
  (".breath circle:first-child", "r"),
  (".calves .calf:last-child", "transform"),
  (".calves .calf:last-child", "style"),
]

fn drawing(tab: BrowserTab) -> (Text, List<(Point, Text)>, List<Text>) {
  (tab.screen(), dabs(tab), moving_parts.map(((selector, name)) => attribute(tab, selector, name)))
}

test "a moment looks the same whether it's reached from dawn or from dusk" {
  set_time_limit(120s)
  tab = open_tab("/")
  minutes = each(45, 230)
  set_minutes(tab, minutes - 2)
  for _ in 0..2 { tab.press("right") }
  going_forward = drawing(tab)

  tab.press("end")
  set_minutes(tab, minutes + 2)
  expect drawing(tab) != going_forward
  for _ in 0..2 { tab.press("left") }
  wait(10s)
  expect drawing(tab) == going_forward
}

// Each way starts so many minutes into the day, and ends where snow is falling and calves are still
// taking on color.
table Way       | start: Int | is_forward: Bool {
  stir_forward  | 190        | true
  stir_back     | 270        | false
  flick_forward | 205        | true
  flick_back    | 255        | false
  play          | 226        | true
  wind_back     | 275        | false
}

// This leaves the day in motion, with the hand still down or the reel still turning.
fn Way.travel(self, tab: BrowserTab) {
  sign = if @is_forward { 1.0 } else { -1.0 }
  set_minutes(tab, @start)
  match self {
    :stir_forward | :stir_back => drag(tab, degrees_a_move: 81.3 * sign)
    :flick_forward | :flick_back => {
      drag(tab, degrees_a_move: 9.0 * sign)
      tab.pointer_up()
    }
    :play => tab.click("Play")
    :wind_back => tab.click("Wind back")
  }

  wait(1s)
}

// The pointer ends over bare snow, where it rings no calf.
fn drag(tab: BrowserTab, degrees_a_move: F64) {
  point_toward(tab, -5.0 * degrees_a_move)
  tab.pointer_down()
  for moves_left in reverse 0..5 {
    wait(20ms)
    point_toward(tab, -F64(moves_left) * degrees_a_move)
  }
}

fn open_following(is_following: Bool) -> BrowserTab {
  tab = open_tab("/")
  tab.set_frame_rate(5)
  set_minutes(tab, 190)
  if is_following { tab.click("Follow a calf") }
  wait(1s)
  tab
}

// Looks at the page as it passes through a moment this way, and then at a new page that's been set
// to the same tick and left to rest.
fn Way.compare(self, is_following: Bool, look: fn(BrowserTab, Str)) {
  moving = open_following(is_following)
  @travel(moving)
  tick = tick_shown(moving)
  expect (tick > @start * minute) == @is_forward and (tick - 230 * minute).abs() < 15 * minute
  look(moving, "moving")
  moving.close()

  resting = open_following(is_following)
  set_tick(resting, tick)
  wait(10s)
  look(resting, "resting")
}

// The buttons are left out, since Play says Pause while it plays.
fn words_and_trails(tab: BrowserTab) -> List<Text> {
  var found = tab.texts(css("h2, p, dl div, .passed"))
  if tab.count(css(".trails")) == 0 { return found }
  for animal in [".of-calf", ".of-mother"] {
    for stretch in [".ahead", ".behind", ".fresh"] {
      found.push(attribute(tab, "{animal} {stretch}", "d"))
    }
  }

  found.push(attribute(tab, ".trails .mother", "d"))
  for name in ["transform", "style"] { found.push(attribute(tab, ".trails .calf", name)) }

  found
}

test "a moment looks the same in the midst of a stir, a flick, Play or Wind back as it does at rest" {
  set_time_limit(120s)
  var looks = List<(List<Text>, List<(Point, Text)>, List<Text>)>()
  each(Way.all).compare(each(false, true), (tab, _) => {
    (_, animals, layers) = drawing(tab)
    looks.push((words_and_trails(tab), animals, layers))
  })

  expect looks[0] == looks[1]
}

// A page test can't see pixels, so this takes both pictures for test/either_way.py to compare. A
// calf is followed, so that every layer is drawn. It returns the left and right edges of the frame.
fn Way.photograph(self) -> Text {
  var edges = ""
  @compare(true, (tab, state) => {
    tab.screenshot("{@name}-{state}")
    frame = tab.bounding_box(picture)
    edges = "{frame.x} {frame.x + frame.width}"
  })

  edges
}
