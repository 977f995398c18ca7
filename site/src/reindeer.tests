import test_tabs { BrowserTab, css, open_tab }
import ./day { minute }
import ./driving { look_closely_at_sleet, set_minutes }
import ./reading {
  attribute, bold_animals, bold_calf, calf_numbered, corners, curve_ends, dab_paths, dabs, in_frame,
  is_inside, meters_across, paint, picture, points, position, sentence,
}

test "an animal's nose points the way that it's going, and its wash trails behind it" {
  now = each(0, 100_000, 350_000)
  for route in herd.grown {
    here = Point.of(route.spot_at(now))
    step = Point.of(route.spot_at(now + 100)) - here
    nose = points(dab(route, now))[1]
    expect nose.x * step.x + nose.y * step.y > 0.0

    [start, _, end] = points(wash(route, now)) else panic("a wash is one curve")
    expect end.distance_to(here) < 0.1 and start != end
  }
}

test "an animal's outline surrounds the spot where it stands" {
  now = each(0, 100_000, 350_000)
  for route in herd.grown {
    expect is_inside(Point.of(route.spot_at(now)), corners(dab(route, now)))
  }
}

// This is what carries the proofs about routes and pairs over to the picture.
test "every animal is drawn once, where the rules put it and in their colors" with test_tabs {
  set_time_limit(120s)
  tab = open_tab("/")
  for minutes in 0..=360 by 30 {
    set_minutes(tab, minutes)
    now = minutes * minute

    var unmatched = dabs(tab)
    for route in herd.grown {
      spot = Point.of(route.spot_at(now))
      found = unmatched.find_where(
        ((at, color)) => at.distance_to(spot) < 0.08 and color.contains(route.family.name)
      )
      unmatched.swap_remove(
        found else panic("at minute {minutes}, one is missing from {spot.coordinates()}")
      )
    }

    expect unmatched == []
    for i, pair in herd.pairs {
      calf = "{calf_numbered(i)}.{pair.mother.family.name}"
      expect position(tab, calf).distance_to(Point.of(pair.calf_spot_at(now))) < 0.08
      expect paint(tab, calf) == fraction(pair.paint_at(now))
    }
  }
}

test "every calf is drawn bare in the last minute of its lap, and tinted in the next"
    with test_tabs {
  set_time_limit(120s)
  tab = open_tab("/")
  set_minutes(tab, 0)
  tab.click("Follow a calf")
  for i, pair in herd.pairs {
    // A calf that's followed is drawn a second time, over the veil.
    copies = [calf_numbered(i), ".trails .calf"]
    last_minute = (pair.meets + pair.mother.lap_time - 1) / minute
    set_minutes(tab, last_minute)
    for calf in copies { expect paint(tab, calf) == 0.0 }
    set_minutes(tab, last_minute + 1)
    for calf in copies { expect 0.0 < paint(tab, calf) <= 0.2 }
    tab.click("Another calf")
  }
}

// This judges by the picture alone, as a visitor would. It isn't told which animal is the mother.
test "a calf is seen to go a full turn beside one animal before it takes her color" with test_tabs {
  set_time_limit(120s)
  family = each(Family.all)
  index = herd.pairs.find_where(pair => pair.mother.family == family) else panic("no such calf")
  calf = "{calf_numbered(index)}.{family.name}"
  tab = open_tab("/")
  set_minutes(tab, herd.pairs[index].meets / minute - 5)

  // For each grown animal, this is how far around the calf has gone without leaving its side.
  var degrees_beside = List.filled(390, 0.0), last = position(tab, calf)
  while paint(tab, calf) == 0.0 {
    tab.press("right")
    here = position(tab, calf)
    turned = here.degrees() - last.degrees()
    for i, (at, color) in dabs(tab) {
      is_beside = at.distance_to(here) < 12.0 and color.contains(family.name)
      degrees_beside[i] += if turned < -180.0 { turned + 360.0 } else { turned }
      if not is_beside { degrees_beside[i] = 0.0 }
    }

    last = here
  }

  expect degrees_beside.any(degrees => degrees >= 360.0)
}

const style_sheet: Str = embed "reindeer.css"

// This is an early warning. What the styles really do to a calf is seen by test/colors.py.
test "the style sheet gives a calf its pigment only in proportion to its paint" {
  rule = style_sheet.cut_text(`.calf {`).1 else panic("there's no rule for a calf")
  colored = rule.cut('}').0.split(';').list().filter(line => line.contains("--pigment"))
  expect colored.any(line => line.trim().starts_with("fill:"))
  expect colored.filter(line => not line.contains("var(--pigment) calc(var(--paint) * ")) == []
}

test "up close, every animal that's in the square is drawn where the rules put it" with test_tabs {
  set_time_limit(120s)
  tab = open_tab("/")
  look_closely_at_sleet(tab)
  for minutes in [55, 180, 252, 360] {
    set_minutes(tab, minutes)
    now = minutes * minute

    var unmatched = List.filled_by(tab.count(css(".likenesses path")), i => {
      likeness = ".likenesses path:nth-child({i + 1})"
      (position(tab, likeness), attribute(tab, likeness, "class"))
    })

    // An animal that stands a meter and a half outside the square may still reach into it.
    edge = 500.0 + 1_500.0 / meters_across(tab)
    for route in herd.grown {
      spot = Point.of(route.spot_at(now))
      found = unmatched.find_where(
        ((at, color)) => at.distance_to(spot) < 0.008 and color.contains(route.family.name)
      )
      if found is some(index) {
        unmatched.swap_remove(index)
      } else {
        expect max(in_frame(tab, spot).x.abs(), in_frame(tab, spot).y.abs()) > edge
      }
    }

    expect unmatched == []
    for i, pair in herd.pairs {
      expect position(tab, calf_numbered(i)).distance_to(Point.of(pair.calf_spot_at(now))) < 0.008
      expect paint(tab, calf_numbered(i)) == fraction(pair.paint_at(now))
    }
  }
}

test "up close on a phone, Sleet is over 20 pixels long" with test_tabs {
  tab = open_tab("/")
  tab.resize(390, 800)
  look_closely_at_sleet(tab, minutes: 180)

  // Its box is turned with it, so this goes by its outline and the picture's size.
  depths = curve_ends(attribute(tab, ".trails .calf", "d")).map(point => point.y)
  meters = ((depths.max() else 0.0) - (depths.min() else 0.0)) / 10.0
  expect meters / meters_across(tab) * tab.bounding_box(picture).width > 20.0
}

// Each calf's shape, place, color and paint.
fn looks_of(tab: BrowserTab, calves: [Text]) -> List<List<Text>> {
  calves.map(calf => ["d", "transform", "class", "style"].map(name => attribute(tab, calf, name)))
}

test "just the picked family stands out, each where it's drawn anyway, and the sentence agrees"
    with test_tabs {
  set_time_limit(120s)
  family = each(Family.all)
  tab = open_tab("/")
  tab.click(family.title)

  // At the last of these, one of the family is right in its gateway.
  for minutes in [0, 75, 150, 225, 300, 360, family.closes] {
    set_minutes(tab, minutes)
    expect dab_paths(tab, layer: ".bold .grown")
      == dab_paths(tab).filter(((_, color)) => color.contains(family.name))

    own_calves = List
      .filled_by(60, i => calf_numbered(i))
      .filter(calf => tab.count(css("{calf}.{family.name}")) == 1)
    bold_calves = List.filled_by(tab.count(css(".bold .calf")), i => bold_calf(i))
    expect looks_of(tab, bold_calves) == looks_of(tab, own_calves)

    // A place is drawn to the centimeter, so an animal that's on the line may be just short of it.
    bold = bold_animals(tab)
    circling = bold.count(at => at.length() < 209.92)
    expect bold.size == family.head_count()
    expect sentence(tab) == "{family.title}: {circling} circling, {bold.size - circling} home."
  }
}

test "at 14:00, 92 of Tarn stand out in its pen, and 12 in the corral with Toggle" with test_tabs {
  tab = open_tab("/")
  set_minutes(tab, 300)
  expect tab.count(css(".bold, .veil")) == 0
  tab.click("Tarn")
  bold = bold_animals(tab)
  walls = points(attribute(tab, ".tarn .cloth", "d"))
  circling = bold.filter(at => at.length() < 210.0)
  expect bold.size == 104 and bold.count(at => is_inside(at, walls)) == 92 and circling.size == 12
  expect herd.pairs[59].calf_name == "Toggle" and circling.has(position(tab, calf_numbered(59)))
  expect tab.count(css(".veil + .bold")) == 1
}
