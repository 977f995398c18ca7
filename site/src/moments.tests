// A moment looks the same, however it's reached.
import test_tabs { BrowserTab, css, open_tab, wait }
import ./day { Tick, minute }
import ./driving { around, drag, flick, look_closely_at_sleet, set_minutes, stir }
import ./herd
import ./point { Point }
import ./reading { attribute, bold_animals, dabs, numbers }

with test_tabs

// The clock only shows minutes, but a breath's size tells its age to the tick.
fn tick_shown(tab: BrowserTab) -> Tick {
  start = (tab.value("Time of day").to_int() else panic("the slider has no value")) * minute
  radius = numbers(attribute(tab, ".breath circle:first-child", "r"))[0]
  age = ((radius - 8.0) / 34.0 * F64(14 * minute)).round().to_int_clamped()
  start + (age - herd.grown[0].sway).floor_mod(minute)
}

// The slider goes to the minute, and one small stir goes the rest of the way.
fn set_tick(tab: BrowserTab, tick: Tick) {
  set_minutes(tab, tick / minute)
  stir(tab, around([0.0]) + around([F64(tick % minute) / 100.0], distance: 480.0))
}

// One attribute that moves from each layer of the picture.
const moving_parts = [
  (".daylight", "style"),
  (".ground", "transform"),
  (".of-herd", "d"),
  (".storm", "fill-opacity"),
  (".petal.lingon", "fill-opacity"),
  (".tarn .cloth", "d"),
  (".snowfall", "d"),
  (".breath circle:first-child", "r"),
  (".calves .calf:last-child", "transform"),
  (".calves .calf:last-child", "style"),
]

const wide_parts = [(".sun", "cx"), (".washes path:first-child", "d")]

const close_parts = [
  (".ground > :last-child", "style"),
  (".blots path:first-child", "d"),
  (".blots path:last-child", "fill-opacity"),
  (".likenesses path:first-child", "transform"),
  (".likenesses path:last-child", "transform"),
  (".trails .plume:nth-of-type(3) circle:first-child", "cx"),
  (".trails .plume:nth-of-type(4) circle:first-child", "r"),
]

fn is_close(tab: BrowserTab) -> Bool { tab.count(css(".close")) == 1 }

fn drawing(tab: BrowserTab) -> (Text, List<(Point, Text)>, List<Text>) {
  parts = moving_parts[..] + if is_close(tab) { close_parts[..] } else { wide_parts[..] }
  (tab.screen(), dabs(tab), parts.map(((selector, name)) => attribute(tab, selector, name)))
}

test "a moment looks the same whether it's reached from dawn or from dusk" {
  set_time_limit(120s)
  tab = open_tab("/")
  minutes = each(45, 230)
  set_minutes(tab, minutes - 2)
  for _ in 0..2 { tab.press("right") }
  going_forward = drawing(tab)

  tab.press("end")
  set_minutes(tab, minutes + 2)
  expect drawing(tab) != going_forward
  for _ in 0..2 { tab.press("left") }
  wait(10s)
  expect drawing(tab) == going_forward
}

// Each way starts so many minutes into the day, and ends where snow is falling and calves are still
// taking on color.
table Way       | start: Int | is_forward: Bool {
  stir_forward  | 190        | true
  stir_back     | 270        | false
  flick_forward | 205        | true
  flick_back    | 255        | false
  play          | 226        | true
  wind_back     | 275        | false
}

// This leaves the day in motion, with the hand still down or the reel still turning.
fn Way.travel(self, tab: BrowserTab) {
  sign = if @is_forward { 1.0 } else { -1.0 }
  set_minutes(tab, @start)
  match self {
    :stir_forward | :stir_back => drag(tab, arc_to_the_top(degrees_a_move: 81.3 * sign))
    :flick_forward | :flick_back => flick(tab, arc_to_the_top(degrees_a_move: 9.0 * sign))
    :play => tab.click("Play")
    :wind_back => tab.click("Wind back")
  }

  wait(1s)
}

// The pointer ends over bare snow, where it rings no calf.
fn arc_to_the_top(degrees_a_move: F64) -> List<Point> {
  around([5.0, 4.0, 3.0, 2.0, 1.0, 0.0].map(moves_left => -moves_left * degrees_a_move))
}

type Watching = the_herd | a_family | a_calf | up_close

fn open_watching(watching: Watching) -> BrowserTab {
  tab = open_tab("/")
  tab.set_frame_rate(5)
  set_minutes(tab, 190)
  if watching is :a_family { tab.click("Tarn") }
  if watching is :a_calf | :up_close { tab.click("Follow a calf") }
  if watching is :up_close { tab.click("Look closer") }
  wait(1s)
  tab
}

// Looks at the page as it passes through a moment this way, and then at a new page that's been set
// to the same tick and left to rest.
fn Way.compare(self, watching: Watching, look: fn(BrowserTab, Str)) {
  moving = open_watching(watching)
  @travel(moving)
  tick = tick_shown(moving)
  expect (tick > @start * minute) == @is_forward and (tick - 230 * minute).abs() < 15 * minute
  look(moving, "moving")
  moving.close()

  resting = open_watching(watching)
  set_tick(resting, tick)
  wait(10s)
  look(resting, "resting")
}

const braid_parts = [
  (".her-strand", "d"),
  (".its-strand", "d"),
  (".present line", "x1"),
  (".her-bead", "cy"),
  (".its-bead", "style"),
]

// The buttons are left out, since Play says Pause while it plays.
fn words_and_trails(tab: BrowserTab) -> List<Text> {
  var found = tab.texts(css("h2, p, dl div, .passed"))
  if tab.count(css(".trails")) == 0 { return found }
  for animal in [".of-calf", ".of-mother"] {
    for stretch in [".ahead", ".behind", ".fresh"] {
      if is_close(tab) and stretch != ".fresh" { continue }
      found.push(attribute(tab, "{animal} {stretch}", "d"))
    }
  }

  found.push(attribute(tab, ".trails .mother", if is_close(tab) { "transform" } else { "d" }))
  for name in ["transform", "style"] { found.push(attribute(tab, ".trails .calf", name)) }
  for (selector, name) in braid_parts { found.push(attribute(tab, selector, name)) }

  found
}

test "a moment looks the same in the midst of a stir, a flick, Play or Wind back as it does at rest" {
  set_time_limit(120s)
  var looks = List<(List<Text>, List<(Point, Text)>, List<Text>, List<Point>)>()
  each(Way.all).compare(each(Watching.all), (tab, _) => {
    (_, animals, layers) = drawing(tab)
    looks.push((words_and_trails(tab), animals, layers, bold_animals(tab)))
  })

  expect looks[0] == looks[1]
}

test "up close, noon looks the same from dawn, from dusk, after a stir and at the first look" {
  set_time_limit(120s)
  tab = open_tab("/")
  look_closely_at_sleet(tab, minutes: 180)
  at_first = (words_and_trails(tab), drawing(tab))

  for key in ["home", "end"] {
    tab.press(key)
    expect drawing(tab) != at_first.1
    set_minutes(tab, 180)
    expect (words_and_trails(tab), drawing(tab)) == at_first
  }

  stir(tab, around([0.0, 120.0, 240.0, 360.0, 240.0, 120.0, 0.0]))
  expect (words_and_trails(tab), drawing(tab)) == at_first
}

// A page test can't see pixels, so this takes both pictures for the scripts in test/ to compare. It
// returns the left, top, right and bottom edges of the frame, and then of the braid.
fn Way.photograph(self, watching: Watching) -> Text {
  var edges = ""
  @compare(watching, (tab, state) => {
    tab.screenshot("{watching.name}-{@name}-{state}")
    edges = tab.bounding_boxes(css(".picture, .braid"))
      .map(box => "{box.x} {box.y} {box.x + box.width} {box.y + box.height}")
      .join(";")
  })

  edges
}
