// These judge the animals as they're drawn against the fences as they're drawn.
import test_tabs { BrowserTab, open_tab }
import ./day { minute }
import ./driving { set_minutes }
import ./herd
import ./reading { attribute, calf_numbered, corners, dab_paths, dabs, is_inside, points, position }

with test_tabs

// An outline is closed by the line across each of its gates, which a pen shares with the corral.
data Enclosures { corral: List<Point>, pens: List<List<Point>> }

fn Enclosures.drawn_in(tab: BrowserTab) -> Enclosures {
  Enclosures {
    corral: Family.all.flat_map(family => points(attribute(tab, ".{family.name} .rails", "d"))),
    pens: Family.all.map(family => points(attribute(tab, ".{family.name} .cloth", "d"))),
  }
}

fn Enclosures.admit(self, family: Family, point: Point) -> Bool {
  is_inside(point, @corral) or is_inside(point, @pens[Int(family)])
}

// Whether a step's line has one of the family's gateposts on its left, and the other on its right.
fn Enclosures.is_through_gate(self, family: Family, from: Point, to: Point) -> Bool {
  walls = @pens[Int(family)]
  side(walls[0], from, to) * side(walls[walls.size - 1], from, to) < 0.0
}

fn side(post: Point, from: Point, to: Point) -> F64 {
  (to.x - from.x) * (post.y - from.y) - (to.y - from.y) * (post.x - from.x)
}

fn family_of(color: Str) -> Family {
  Family.all.first_where(family => color.contains(family.name)) else panic("{color} is no family's")
}

// One animal, as it's seen from minute to minute.
data Watch { family: Family, at: Point, is_in_corral: Bool = true, crossings: Int = 0 }

fn Watch.see(edit self, next: Point, drawn: Enclosures) {
  is_in_corral = is_inside(next, drawn.corral)
  expect is_in_corral or drawn.admit(@family, next)
  if is_in_corral != @is_in_corral {
    expect drawn.is_through_gate(@family, @at, next) and @at.distance_to(next) < 45.0
    @crossings += 1
  }

  @at = next
  @is_in_corral = is_in_corral
}

test "all day, each grown animal is drawn within the fences, and goes once through its own gate" {
  set_time_limit(6m)
  tab = open_tab("/")
  set_minutes(tab, 0)
  var watches = dabs(tab).map(((at, color)) => Watch { family: family_of(color), at })
  for _ in 0..360 {
    tab.press("right")
    drawn = Enclosures.drawn_in(tab)
    for i, (at, _) in dabs(tab) { watches[i].see(at, drawn) }
  }

  expect watches.map(watch => watch.crossings) == List.filled(390, 1)
}

test "each calf is drawn going through its mother's gate" {
  set_time_limit(4m)
  tab = open_tab("/")
  for i, pair in herd.pairs {
    start = pair.mother.leaves / minute - 2
    set_minutes(tab, start)
    var watch = Watch { family: pair.mother.family, at: position(tab, calf_numbered(i)) }
    for _ in 0..4 {
      tab.press("right")
      watch.see(position(tab, calf_numbered(i)), Enclosures.drawn_in(tab))
    }

    expect watch.crossings == 1
  }
}

test "all day, no part of a dab's outline is drawn beyond a fence" {
  set_time_limit(8m)
  tab = open_tab("/")
  var seen = Set<Family>()
  for minutes in 0..=360 {
    set_minutes(tab, minutes)
    drawn = Enclosures.drawn_in(tab)
    for (path, color) in dab_paths(tab) {
      // No animal is three meters long, so one that's that far inside the corral is skipped.
      if points(path.cut('m').0)[0].length() < 180.0 { continue }
      family = family_of(color)
      expect corners(path).filter(corner => not drawn.admit(family, corner)) == []
      seen.add(family)
    }
  }

  expect seen.size == 5
}
