// Nothing moves out from under the pointer, whatever the words around it say.
import test_tabs { BoundingBox, BrowserTab, css, open_tab }
import ./driving { follow_sleet, open_in, set_minutes }
import ./family { Family }

with test_tabs

const always_there: Text =
  css(".picture, [aria-label='The day'] :is(input, button), .row button:first-child")

// Where these lie on the page, however it's scrolled.
fn places(tab: BrowserTab, controls: Str = always_there) -> List<BoundingBox> {
  top = tab.bounding_box(css("main")).y
  tab.bounding_boxes(controls).map(box => BoundingBox { ..box, y: box.y - top })
}

test "in any window, the picture and the controls stay put as the page is used" {
  set_time_limit(120s)
  tab = open_tab("/")
  tab.set_frame_rate(5)
  tab.resize(each(320, 599, 600, 999, 1000, 1280, 1920), each(400, 800))
  set_minutes(tab, 0)
  at_first = places(tab)
  expect at_first.size == 5

  for minutes in [0, 60, 120, 240, 280, 288, 330, 359] {
    set_minutes(tab, minutes)
    for button in ["Play", "Follow a calf", "Let go"] {
      tab.click(button)
      expect places(tab) == at_first
      expect not tab.overflows_horizontally(css("section, button"))
    }
  }
}

test "the braid and the calf's buttons stay put too, whatever the words say" {
  set_time_limit(120s)
  (width, height) = each((320, 600), (390, 800), (640, 360), (844, 390), (1000, 600), (1280, 760))
  tab = open_in(width, height, is_touched: each(false, true))
  set_minutes(tab, 150)
  alone = places(tab)
  follow_sleet(tab)
  controls = css(".braid, [aria-label='The calves'] button")
  at_first = places(tab, controls)

  for minutes in [55, 134, 180, 240, 360] {
    set_minutes(tab, minutes)
    tab.click(css(".closer"))
    expect places(tab) == alone and places(tab, controls) == at_first
    expect not tab.overflows_horizontally(css("html, section, button"))
  }
}

test "the names in the count stay put as the day is wound and families are picked" {
  set_time_limit(120s)
  (width, height) = each((320, 600), (390, 800), (700, 900), (844, 390), (1440, 900))
  tab = open_in(width, height, is_touched: width < 1000)
  set_minutes(tab, 0)
  controls = css(".picture, dl > div, [aria-label='The day'] :is(input, button)")
  at_first = places(tab, controls)

  // The words about the calves are different at each of these times.
  for i, minutes in [0, 284, 288, 359] {
    set_minutes(tab, minutes)
    tab.click(Family.all[i].title)
    expect places(tab, controls) == at_first
    expect not tab.overflows_horizontally(css("html, section, button"))
  }
}
