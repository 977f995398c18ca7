// A touch acts on the animal that it's seen to land on.
import test_tabs { css }
import ./day { dusk, minute }
import ./driving {
  at_pixel, click_at, follow_sleet, look_closely_at_sleet, move_mouse, open_in, set_minutes, sleet,
}
import ./reading { attribute, curve_ends, numbers, position }
import ./span { Span }

test "a click on a calf's tip follows it, though another's middle is nearer" with test_tabs {
  (minutes, x, y, name) = each((0, 532.0, 587.0, "Tussock"), (300, 904.0, 273.0, "Sleet"))
  tab = open_in(1440, 900)
  set_minutes(tab, minutes)
  click_at(tab, at_pixel(x, y))
  expect tab.texts(css("h2")) == [name]
}

test "in the wide view, a click on Sleet's ringed mother keeps the pair" with test_tabs {
  tab = open_in(1440, 900)
  follow_sleet(tab)
  set_minutes(tab, 55)
  click_at(tab, at_pixel(710.0, 596.0))
  expect tab.texts(css("h2, .closer")) == ["Sleet", "Look closer"]
}

test "up close, a click on its mother's back stays with Sleet, though Flurry is just beside it"
    with test_tabs {
  tab = open_in(1440, 900)
  look_closely_at_sleet(tab)
  set_minutes(tab, 284)
  click_at(tab, at_pixel(730.0, 455.0))
  expect tab.texts(css("h2, .closer")) == ["Sleet", "See it all"]
}

test "the mouse on the followed calf's mother points at her calf, and rings it once more"
    with test_tabs {
  tab = open_in(1440, 900)
  follow_sleet(tab)
  set_minutes(tab, 55)
  expect tab.count(css(".halo")) == 2 and tab.count(css(".over-target")) == 0
  move_mouse(tab, at_pixel(710.0, 596.0))
  expect tab.count(css(".halo")) == 3 and tab.count(css(".over-target")) == 1

  ring = ["cx", "cy", "r"].map(name => numbers(attribute(tab, ".ground > g > .halo", name))[0])
  expect Point { x: ring[0], y: ring[1] }.distance_to(position(tab, ".trails .calf")) < 0.08
  expect ring[2] == 10.0
}

// The calf that a touch stands for, given its place and its reach on the ground.
fn calf_touched(at: Point, reach: F64, now: Tick, lens: Camera, subject: Subject) -> Int? {
  tip = Fingertip { at: (at - lens.middle) * lens.zoom, reach: reach * lens.zoom }
  match tip.target(now, lens, subject) {
    :calf(index) => index
    :snow => none
    :name(_) => panic("no name is written up close")
  }
}

test "where two calves overlap up close, a touch picks the one that's drawn on top" {
  var overlaps = 0
  for minutes in 0..=360 {
    now = minutes * minute
    spots = herd.pairs.map(pair => Point.of(pair.calf_spot_at(now)))
    for under, at in spots {
      crowd = List.filled_by(60, i => Int(i)).filter(i => spots[i].distance_to(at) < 8.0)
      [first, over] = crowd else continue

      // At its waist, a calf reaches a little over 16 cm to each side.
      if first != under or spots[over].distance_to(at) > 1.6 { continue }

      // The touch is on the very middle of the lower calf, which is only on top while it's
      // followed.
      lens = Camera { middle: at, zoom: 5.0 }
      stranger = spots.find_where(spot => spot.distance_to(at) > 20.0) else panic("all in a heap")
      expect calf_touched(at, 4.0, now, lens, :calf(stranger, :close)) == over
      expect calf_touched(at, 4.0, now, lens, :calf(under, :close)) == under
      overlaps += 1
    }
  }

  expect overlaps > 5
}

// A pen's name comes first, but is taken to be a little larger than it is.
test "no part of a calf is ever where a touch would be on a pen's name" {
  for minutes in 0..=360 {
    now = minutes * minute
    zoom = camera.zoom_at(now)
    for pair in herd.pairs {
      at = Point.of(pair.calf_spot_at(now)) * zoom
      expect Family.all.all(
        family => pen_name.distance(at, family, now) > shapes.calf_radius * zoom
      )
    }
  }
}

test "up close, a calf that's out of the picture can't be touched" {
  at = Point.of(herd.pairs[0].calf_spot_at(dusk))
  for (beyond, is_picked) in [(3.0, true), (6.0, false)] {
    lens = Camera { middle: at + Point { x: 100.0 + beyond }, zoom: 5.0 }
    expect (calf_touched(at + Point { x: beyond }, 8.0, dusk, lens, :calf(59, :close)) == 0)
      == is_picked
  }
}

test "up close, a touch anywhere on the mother keeps the pair, unless it's on another calf's body" {
  set_time_limit(120s)
  outline =
    shapes.close_reindeer.split_text("M0 0").list()[1..].flat_map(part => curve_ends("M0 0{part}"))
  var beside_another = 0, on_another = 0
  for followed, pair in herd.pairs {
    now = (followed * 6 + 3) * minute
    lens = Camera.close_on(Span.of(pair, now))
    pose = Pose.of(:grown(pair.mother), now, :close)
    for part in outline + [Point {}] {
      at = pose.at + Point.toward(pose.degrees + part.degrees()) * part.length()
      gaps = herd.pairs.map(other => gap_to(:calf(other), at, now, :close))
      picked =
        calf_touched(at, 12.0, now, lens, :calf(followed, :close)) else panic("the pair is let go")
      expect calf_touched(at, 1e-9, now, lens, :calf(followed, :close)) == picked
      if gaps.any(gap => gap <= 0.0) {
        expect gaps[picked] <= 0.0
        if picked != followed { on_another += 1 }
      } else {
        expect picked == followed
        if gaps.count(gap => gap < min(gaps[followed], 3.0)) > 0 { beside_another += 1 }
      }
    }
  }

  expect beside_another > 20 and on_another > 20
}

test "up close, a touch just beside the mother counts, and one that's well away lets go" {
  (pair, now) = (herd.pairs[sleet], 55 * minute)
  mother = Point.of(pair.mother.spot_at(now))
  beside = Point.toward(heading(:grown(pair.mother), now) + 90.0)
  lens = Camera.close_on(Span.of(pair, now))
  expect calf_touched(mother + beside * 7.0, 4.0, now, lens, :calf(sleet, :close)) == sleet
  expect calf_touched(mother + beside * 9.0, 4.0, now, lens, :calf(sleet, :close)) is none

  // She's only special while her own calf is followed.
  expect calf_touched(mother, 4.0, now, lens, :calf(sleet - 1, :close)) is none
}
