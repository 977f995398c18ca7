import test_tabs { BrowserTab, css, open_tab }
import ./day { minute }
import ./driving { around, follow_sleet, move_mouse, open_in, set_minutes, stir, touch }
import ./herd
import ./reading {
  bold_animals, calf_numbered, names_picked, picture, position, position_in_frame, sentence,
  time_shown,
}

with test_tabs

fn name_at(tab: BrowserTab, family: Family) -> Point { position(tab, "text.{family.name}") }

test "a name at its pen picks that family, and a second touch leaves the page as it was" {
  set_time_limit(120s)
  tab = open_tab("/")
  set_minutes(tab, 300)
  before = (tab.screen(), tab.count(css("svg *")))
  tab.click("Tarn")
  touch(tab, name_at(tab, :juniper))
  expect sentence(tab) == "Juniper: 18 circling, 68 home." and names_picked(tab) == ["Juniper"]
  expect bold_animals(tab).size == 86 and tab.count(css(".bold .tarn")) == 0

  touch(tab, name_at(tab, :juniper))
  expect sentence(tab) == "The gray is thinning, and snow shows through the middle."
  expect (tab.screen(), tab.count(css("svg *"))) == before
}

test "a drag that starts on a name stirs, and the picked family stays picked" {
  set_time_limit(120s)
  tab = open_tab("/")
  tab.set_frame_rate(5)
  set_minutes(tab, 300)
  tab.click("Juniper")
  before = (tab.screen(), bold_animals(tab))

  start = name_at(tab, :tarn)
  bearings = List.filled_by(9, step => start.degrees() + 45.0 * F64(step))
  stir(tab, around(bearings, distance: start.length()))
  expect time_shown(tab) == "14:36" and sentence(tab) == "Juniper: 6 circling, 80 home."
  tab.press("end")
  expect sentence(tab) == "Juniper: 0 circling, 86 home."
  set_minutes(tab, 300)
  expect (tab.screen(), bold_animals(tab)) == before
}

test "on a phone held either way, a name at its pen shows the family and the sentence unscrolled" {
  set_time_limit(120s)
  (width, height) = each((390, 800), (844, 390))
  tab = open_in(width, height, is_touched: true)
  set_minutes(tab, 360)
  touch(tab, name_at(tab, :cloudberry))
  expect sentence(tab) == "Cloudberry: 0 circling, 99 home." and bold_animals(tab).size == 99
  expect tab.bounding_box(css("main")).y == 0.0
  for box in tab.bounding_boxes(css(".bold, .caption")) {
    expect 0.0 <= box.x and box.x + box.width <= F64(width)
    expect 0.0 <= box.y and box.y + box.height <= F64(height)
  }
}

test "in any window, a name can be touched from its first letter to its last, but not far beyond" {
  set_time_limit(180s)
  tab = open_tab("/")
  (width, height) = each((360, 700), (599, 900), (1920, 1080))
  tab.resize(width, height)
  set_minutes(tab, 360)
  pixel = 1_000.0 / tab.bounding_box(picture).width
  for family in [Family.cloudberry, :heather, :tarn] {
    // A name is tilted, so its length is worked out from the upright box around it.
    box = tab.bounding_box(css("text.{family.name}"))
    along = Point.toward(F64(family.gate_degrees + 90))
    (x, y) = (along.x.abs(), along.y.abs())
    half_length = (box.width * x - box.height * y) / (x * x - y * y) * pixel / 2.0

    touch(tab, name_at(tab, family) + along * half_length)
    expect names_picked(tab) == [family.title]
    touch(tab, name_at(tab, family) + along * (half_length + 32.0 * pixel))
    expect names_picked(tab) == []
    touch(tab, name_at(tab, family) - along * half_length)
    expect names_picked(tab) == [family.title]
  }
}

test "a name comes before a calf that's within a finger's reach, but that calf can still be touched" {
  set_time_limit(120s)
  tab = open_tab("/")
  tab.resize(360, 700)
  reach = 20.0 * 1_000.0 / tab.bounding_box(picture).width

  // This finds the calf that comes nearest to a name all day.
  var closest = (F64.infinity(), 0, 0)
  for minutes in 0..=360 {
    now = minutes * minute
    for i, pair in herd.pairs {
      calf = Point.of(pair.calf_spot_at(now)) * camera.zoom_at(now)
      gap = calf.distance_to(middle(pair.mother.family, now))
      if gap < closest.0 { closest = (gap, minutes, i) }
    }
  }

  (_, minutes, index) = closest
  pair = herd.pairs[index]
  set_minutes(tab, minutes)
  (name, calf) = (name_at(tab, pair.mother.family), position_in_frame(tab, calf_numbered(index)))
  expect name.distance_to(calf) < reach

  // The second touch is on the edge of the letters that's toward the calf.
  for inward in [0.0, 15.0] {
    at = name * (1.0 - inward / name.length())
    move_mouse(tab, at)
    expect tab.count(css(".over-target")) == 1 and tab.count(css(".halo")) == 0
    touch(tab, at)
    expect names_picked(tab) == [pair.mother.family.title] and tab.count(css(".trails")) == 0
    tab.press("escape")
  }

  touch(tab, calf)
  expect tab.texts(css("h2")) == [pair.calf_name]
}

test "up close, the places where the names were pick no family" {
  set_time_limit(120s)
  tab = open_tab("/")
  follow_sleet(tab)
  at = name_at(tab, :heather)
  tab.click("Look closer")
  touch(tab, at)
  expect names_picked(tab) == []
}
