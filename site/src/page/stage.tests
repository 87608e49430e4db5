import test_tabs { BrowserTab, css }
import ../looking { box_of, open_bare_restaurant, resize }
import ../rooms { Room }

with test_tabs

fn rooms_under_hint(tab: BrowserTab) -> List<Room> {
  (strip, canvas) = (tab.bounding_box(css(".hint")), tab.bounding_box(css("canvas")))
  Room.all.filter(room => box_of(room, canvas).overlaps(strip))
}

test "the hint leaves the top row of rooms in view" {
  set_time_limit(8m)
  tab = open_bare_restaurant()
  (width, height) = each((1200, 700), (844, 390))
  resize(tab, width, height)
  expect rooms_under_hint(tab) == []
}
