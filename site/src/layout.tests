// Nothing moves out from under the pointer, whatever the words around it say.
import test_tabs { BoundingBox, BrowserTab, css, open_tab }
import ./reading { set_minutes }

with test_tabs

// Where the picture and the controls that are always there lie on the page, however it's scrolled.
fn places(tab: BrowserTab) -> List<BoundingBox> {
  top = tab.bounding_box(css("main")).y
  controls = css(".picture, [aria-label='The day'] :is(input, button), .row button:first-child")
  tab.bounding_boxes(controls).map(box => BoundingBox { ..box, y: box.y - top })
}

test "in any window, the picture and the controls stay put as the page is used" {
  set_time_limit(120s)
  tab = open_tab("/")
  tab.set_frame_rate(5)
  tab.resize(each(320, 599, 600, 999, 1000, 1280, 1920), each(400, 800))
  set_minutes(tab, 0)
  at_first = places(tab)
  expect at_first.size == 5

  for minutes in [0, 60, 120, 240, 280, 288, 330, 359] {
    set_minutes(tab, minutes)
    for button in ["Play", "Follow a calf", "Let go"] {
      tab.click(button)
      expect places(tab) == at_first
      expect not tab.overflows_horizontally(css("section, button"))
    }
  }
}
