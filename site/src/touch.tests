// A touch acts on what it's seen to land on. These follow the rule's order, and test/touches.py
// checks the whole of it against the browser's own idea of what's under a touch.
import test_tabs { BrowserTab, css, open_tab }
import ./day { dusk, minute }
import ./driving {
  at_pixel, click_at, follow_sleet, look_closely_at_sleet, move_mouse, open_in, set_minutes, sleet,
  touch,
}
import ./reading {
  attribute, calf_numbered, curve_ends, in_frame, name_at, names_picked, numbers, picture, position,
  position_in_frame, time_shown,
}
import ./span { Span }

// The calf that a touch stands for, given its place and its reach on the ground.
fn calf_touched(at: Point, reach: F64, now: Tick, lens: Camera, subject: Subject) -> Int? {
  tip = Fingertip { at: (at - lens.middle) * lens.zoom, reach: reach * lens.zoom }
  match tip.target(now, lens, subject) {
    :calf(index) => index
    :snow => none
    :name(_) => panic("no name is written up close")
  }
}

// The point of the frame that's so many units ahead of a calf's middle, and so many to its right.
fn on_calf(tab: BrowserTab, calf: Str, ahead: F64, aside: F64 = 0.0) -> Point {
  heading = numbers(attribute(tab, calf, "transform"))[2]
  offset = Point.toward(heading) * ahead + Point.toward(heading + 90.0) * aside
  in_frame(tab, position(tab, calf) + offset)
}

// The calves in the picture whose middles are further than this from any other's.
fn calves_in_the_clear(tab: BrowserTab, room: F64) -> List<Int> {
  all = List.filled_by(60, i => position(tab, calf_numbered(i)))
  List.filled_by(60, i => Int(i)).filter(i => {
    in_frame(tab, all[i]).length() < 440.0
      and all.count(other => other.distance_to(all[i]) < room) == 1
  })
}

// A pen's name comes first.

test "in any window, a name can be touched from its first letter to its last, but not far beyond"
    with test_tabs {
  set_time_limit(180s)
  tab = open_tab("/")
  (width, height) = each((360, 700), (599, 900), (1920, 1080))
  tab.resize(width, height)
  set_minutes(tab, 360)
  pixel = 1_000.0 / tab.bounding_box(picture).width
  for family in [Family.cloudberry, :heather, :tarn] {
    // A name is tilted, so its length is worked out from the upright box around it.
    box = tab.bounding_box(css("text.{family.name}"))
    along = Point.toward(F64(family.gate_degrees + 90))
    (x, y) = (along.x.abs(), along.y.abs())
    half_length = (box.width * x - box.height * y) / (x * x - y * y) * pixel / 2.0

    touch(tab, name_at(tab, family) + along * half_length)
    expect names_picked(tab) == [family.title]
    touch(tab, name_at(tab, family) + along * (half_length + 32.0 * pixel))
    expect names_picked(tab) == []
    touch(tab, name_at(tab, family) - along * half_length)
    expect names_picked(tab) == [family.title]
  }
}

test "a name comes before a calf that's within a finger's reach, but that calf can still be touched"
    with test_tabs {
  set_time_limit(120s)
  tab = open_tab("/")
  tab.resize(360, 700)
  reach = 20.0 * 1_000.0 / tab.bounding_box(picture).width

  // This finds the calf that comes nearest to a name all day.
  var closest = (F64.infinity(), 0, 0)
  for minutes in 0..=360 {
    now = minutes * minute
    for i, pair in herd.pairs {
      calf = Point.of(pair.calf_spot_at(now)) * camera.zoom_at(now)
      gap = calf.distance_to(pen_name.middle(pair.mother.family, now))
      if gap < closest.0 { closest = (gap, minutes, i) }
    }
  }

  (_, minutes, index) = closest
  pair = herd.pairs[index]
  set_minutes(tab, minutes)
  (name, calf) = (name_at(tab, pair.mother.family), position_in_frame(tab, calf_numbered(index)))
  expect name.distance_to(calf) < reach

  // The second touch is on the edge of the letters that's toward the calf.
  for inward in [0.0, 15.0] {
    at = name * (1.0 - inward / name.length())
    move_mouse(tab, at)
    expect tab.count(css(".over-target")) == 1 and tab.count(css(".halo")) == 0
    touch(tab, at)
    expect names_picked(tab) == [pair.mother.family.title] and tab.count(css(".trails")) == 0
    tab.press("escape")
  }

  touch(tab, calf)
  expect tab.texts(css("h2")) == [pair.calf_name]
}

// A name is taken to be a little larger than it is, so it might have hidden a calf.
test "no part of a calf is ever where a touch would be on a pen's name" {
  for minutes in 0..=360 {
    now = minutes * minute
    zoom = camera.zoom_at(now)
    for pair in herd.pairs {
      at = Point.of(pair.calf_spot_at(now)) * zoom
      expect Family.all.all(
        family => pen_name.distance(at, family, now) > shapes.calf_radius * zoom
      )
    }
  }
}

test "up close, the places where the names were pick no family" with test_tabs {
  set_time_limit(120s)
  tab = open_tab("/")
  follow_sleet(tab)
  at = name_at(tab, :heather)
  tab.click("Look closer")
  touch(tab, at)
  expect names_picked(tab) == []
}

// Next comes a calf that's under the touch.

test "in a small window or a large one, a touch picks the very calf that's under it"
    with test_tabs {
  set_time_limit(180s)
  tab = open_tab("/")
  (width, height) = each((360, 700), (1920, 1080))
  tab.resize(width, height)
  for i in 0..herd.pairs.size by 3 {
    set_minutes(tab, 6 * i)
    touch(tab, position_in_frame(tab, calf_numbered(i)))
    expect tab.texts(css("h2")) == [herd.pairs[i].calf_name]
  }
}

test "a click on a calf's tip follows it, though another's middle is nearer" with test_tabs {
  (minutes, x, y, name) = each((0, 532.0, 587.0, "Tussock"), (300, 904.0, 273.0, "Sleet"))
  tab = open_in(1440, 900)
  set_minutes(tab, minutes)
  click_at(tab, at_pixel(x, y))
  expect tab.texts(css("h2")) == [name]
}

test "up close, a touch anywhere on another calf follows it, and stays close" with test_tabs {
  set_time_limit(180s)
  tab = open_tab("/")
  (width, height, minutes) = each((390, 800, 55), (1920, 1080, 180))
  tab.resize(width, height)
  look_closely_at_sleet(tab, minutes: minutes)
  others = calves_in_the_clear(tab, 11.0).filter(i => i != sleet)
  for turn, ahead in [0.0, 5.0, -4.5] {
    look_closely_at_sleet(tab, minutes: minutes)
    touch(tab, on_calf(tab, calf_numbered(others[turn]), ahead))
    expect tab.texts(css("h2")) == [herd.pairs[others[turn]].calf_name]
    expect position(tab, ".trails .calf") == position(tab, calf_numbered(others[turn]))
    expect tab.is_visible("See it all")
  }
}

test "where two calves overlap up close, a touch picks the one that's drawn on top" {
  var overlaps = 0
  for minutes in 0..=360 {
    now = minutes * minute
    spots = herd.pairs.map(pair => Point.of(pair.calf_spot_at(now)))
    for under, at in spots {
      crowd = List.filled_by(60, i => Int(i)).filter(i => spots[i].distance_to(at) < 8.0)
      [first, over] = crowd else continue

      // At its waist, a calf reaches a little over 16 cm to each side.
      if first != under or spots[over].distance_to(at) > 1.6 { continue }

      // The touch is on the very middle of the lower calf, which is only on top while it's
      // followed.
      lens = Camera { middle: at, zoom: 5.0 }
      stranger = spots.find_where(spot => spot.distance_to(at) > 20.0) else panic("all in a heap")
      expect calf_touched(at, 4.0, now, lens, :calf(stranger, :close)) == over
      expect calf_touched(at, 4.0, now, lens, :calf(under, :close)) == under
      overlaps += 1
    }
  }

  expect overlaps > 5
}

// Then comes the followed calf's mother.

test "in the wide view, a click on Sleet's ringed mother keeps the pair" with test_tabs {
  tab = open_in(1440, 900)
  follow_sleet(tab)
  set_minutes(tab, 55)
  click_at(tab, at_pixel(710.0, 596.0))
  expect tab.texts(css("h2, .closer")) == ["Sleet", "Look closer"]
}

test "the mouse on the followed calf's mother points at her calf, and rings it once more"
    with test_tabs {
  tab = open_in(1440, 900)
  follow_sleet(tab)
  set_minutes(tab, 55)
  expect tab.count(css(".halo")) == 2 and tab.count(css(".over-target")) == 0
  move_mouse(tab, at_pixel(710.0, 596.0))
  expect tab.count(css(".halo")) == 3 and tab.count(css(".over-target")) == 1

  ring = ["cx", "cy", "r"].map(name => numbers(attribute(tab, ".ground > g > .halo", name))[0])
  expect Point { x: ring[0], y: ring[1] }.distance_to(position(tab, ".trails .calf")) < 0.08
  expect ring[2] == 10.0
}

test "up close, a touch on the middle of its mother's back stays with Sleet" with test_tabs {
  set_time_limit(120s)
  tab = open_tab("/")
  tab.resize(1440, 900)
  look_closely_at_sleet(tab, minutes: 55)
  for minutes in [55, 180, 360] {
    set_minutes(tab, minutes)
    touch(tab, position_in_frame(tab, ".trails .mother"))
    expect tab.texts(css("h2")) == ["Sleet"] and tab.is_visible("See it all")
  }
}

test "up close, a click on its mother's back stays with Sleet, though Flurry is just beside it"
    with test_tabs {
  tab = open_in(1440, 900)
  look_closely_at_sleet(tab)
  set_minutes(tab, 284)
  click_at(tab, at_pixel(730.0, 455.0))
  expect tab.texts(css("h2, .closer")) == ["Sleet", "See it all"]
}

test "up close, a touch anywhere on the mother keeps the pair, unless it's on another calf's body" {
  set_time_limit(120s)
  outline =
    shapes.close_reindeer.split_text("M0 0").list()[1..].flat_map(part => curve_ends("M0 0{part}"))
  var beside_another = 0, on_another = 0
  for followed, pair in herd.pairs {
    now = (followed * 6 + 3) * minute
    lens = Camera.close_on(Span.of(pair, now))
    pose = Pose.of(:grown(pair.mother), now, :close)
    for part in outline + [Point {}] {
      at = pose.at + Point.toward(pose.degrees + part.degrees()) * part.length()
      gaps = herd.pairs.map(other => gap_to(:calf(other), at, now, :close))
      picked =
        calf_touched(at, 12.0, now, lens, :calf(followed, :close)) else panic("the pair is let go")
      expect calf_touched(at, 1e-9, now, lens, :calf(followed, :close)) == picked
      if gaps.any(gap => gap <= 0.0) {
        expect gaps[picked] <= 0.0
        if picked != followed { on_another += 1 }
      } else {
        expect picked == followed
        if gaps.count(gap => gap < min(gaps[followed], 3.0)) > 0 { beside_another += 1 }
      }
    }
  }

  expect beside_another > 20 and on_another > 20
}

// Failing those, a near miss counts.

test "up close, a touch just beside a calf counts, and one that's well away from any lets go"
    with test_tabs {
  tab = open_tab("/")
  look_closely_at_sleet(tab, minutes: 55)
  lone = calves_in_the_clear(tab, 30.0)[0]
  touch(tab, on_calf(tab, calf_numbered(lone), 0.0, aside: 10.0))
  expect tab.texts(css("h2")) == [herd.pairs[lone].calf_name]

  look_closely_at_sleet(tab, minutes: 55)
  touch(tab, on_calf(tab, calf_numbered(lone), 0.0, aside: 15.0))
  expect tab.count(css(".trails, .close")) == 0 and time_shown(tab) == "9:55"
}

test "up close, a touch just beside the mother counts, and one that's well away lets go" {
  (pair, now) = (herd.pairs[sleet], 55 * minute)
  mother = Point.of(pair.mother.spot_at(now))
  beside = Point.toward(heading(:grown(pair.mother), now) + 90.0)
  lens = Camera.close_on(Span.of(pair, now))
  expect calf_touched(mother + beside * 7.0, 4.0, now, lens, :calf(sleet, :close)) == sleet
  expect calf_touched(mother + beside * 9.0, 4.0, now, lens, :calf(sleet, :close)) is none

  // She's only special while her own calf is followed.
  expect calf_touched(mother, 4.0, now, lens, :calf(sleet - 1, :close)) is none
}

test "up close, a calf that's out of the picture can't be touched" {
  at = Point.of(herd.pairs[0].calf_spot_at(dusk))
  for (beyond, is_picked) in [(3.0, true), (6.0, false)] {
    lens = Camera { middle: at + Point { x: 100.0 + beyond }, zoom: 5.0 }
    expect (calf_touched(at + Point { x: beyond }, 8.0, dusk, lens, :calf(59, :close)) == 0)
      == is_picked
  }
}
