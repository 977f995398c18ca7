import test_tabs { BrowserTab, css, open_tab }
import ./herd
import ./point { Point }
import ./reading { attribute, follow_sleet, numbers, points, position, set_minutes }

with test_tabs

// For each point of the strands, the minutes since dawn and the gap between them.
fn gaps(tab: BrowserTab) -> List<(F64, F64)> {
  hers = points(attribute(tab, ".her-strand", "d"))
  its = points(attribute(tab, ".its-strand", "d"))
  expect hers.map(point => point.x) == its.map(point => point.x)
  List.filled_by(hers.size, i => (hers[i].x, its[i].y - hers[i].y))
}

fn gap_at(drawn: [(F64, F64)], minutes: Int) -> F64 {
  (drawn.first_where(((x, _)) => x == F64(minutes)) else panic("no point at {minutes}")).1
}

// The minute of the day that a mark's percentage of the strip stands for.
fn minutes_at(tab: BrowserTab, selector: Str, name: Str) -> F64 {
  numbers(attribute(tab, selector, name))[0] * 3.6
}

test "Sleet's braid is widest near 9:55, pinches, opens once more, and then stays closed" {
  tab = open_tab("/")
  follow_sleet(tab)
  drawn = gaps(tab)
  (widest_at, widest) = drawn.max_by(((_, gap)) => gap) else panic("there are no strands")
  expect drawn[0].0 == 0.0 and drawn[drawn.size - 1].0 == 360.0
  expect widest_at.is_near(55.0, 1.0)
  expect gap_at(drawn, 134) < 0.07 * widest
  expect 0.5 * widest < gap_at(drawn, 141) < 0.6 * widest

  // Closed means under two meters, which is as far as they ever drift apart in the pen.
  expect drawn.all(((x, gap)) => x < 148.0 or gap < 20.0)

  for minutes in [0, 360] {
    set_minutes(tab, minutes)
    expect gaps(tab) == drawn
  }
}

test "Sleet's braid marks its milestones and the present, and has no color before its lap ends" {
  tab = open_tab("/")
  follow_sleet(tab)
  marks = [1, 2, 3].map(n => minutes_at(tab, ".milestone:nth-child({n}) circle", "cx").floor())
  expect marks == [154.0, 194.0, 252.0]
  expect minutes_at(tab, "#soaking .bare", "offset").is_near(189.77, 0.001)
  expect minutes_at(tab, "#soaking .painted", "offset").is_near(194.77, 0.001)

  for (minutes, reached, paint) in [(0, 0, 0.0), (189, 1, 0.0), (195, 2, 1.0), (360, 3, 1.0)] {
    set_minutes(tab, minutes)
    expect minutes_at(tab, ".present line", "x1").is_near(F64(minutes), 0.001)
    expect tab.count(css(".reached")) == reached
    expect numbers(attribute(tab, ".its-bead", "style")) == [paint]
  }
}

// This goes by the picture alone, and one scale serves for all the pairs.
test "every pair's braid and words agree with where the two are drawn" {
  set_time_limit(180s)
  tab = open_tab("/")
  set_minutes(tab, 0)
  tab.click("Follow a calf")
  for i, pair in herd.pairs {
    drawn = gaps(tab)
    expect drawn.all(((_, gap)) => 0.0 <= gap < 420.0)
    meets = pair.meets / minute
    for minutes in [i % 20, meets - 1 - i % 12, meets + 1, 360 - i] {
      set_minutes(tab, minutes)
      mother = points(attribute(tab, ".trails .mother", "d"))[0]
      apart = position(tab, ".trails .calf").distance_to(mother)
      expect gap_at(drawn, minutes).is_near(apart, 0.25)
      beads = [".her-bead", ".its-bead"].map(bead => numbers(attribute(tab, bead, "cy"))[0])
      expect ((beads[1] - beads[0]) * 4.2).is_near(apart, 0.2)

      // Each is drawn to the nearest centimeter, which may tip a distance either way.
      words = tab.texts(css(".distance, .stage"))
      expect [apart - 0.15, apart + 0.15].any(length => {
        meters = (length / 10.0 + 0.5).floor()
        words[0] == (if length < 15.0 { "Side by side" } else { "{meters.to_fixed(0)} m apart" })
          and words[1].starts_with("So close") == (minutes < meets and length < 30.0)
          and words[1].starts_with("Lost") == (minutes < meets and length >= 30.0)
      })
    }

    tab.click("Another calf")
  }
}
