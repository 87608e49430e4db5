import test_tabs { BrowserTab, css, open_tab, wait }
import ../helpers/looking { color_of, is_red, redraw }
import ../helpers/opening { open_bare_restaurant, open_restaurant }
import ../helpers/pointing { box_of, canvas_of, point_at }
import ../helpers/windows { is_inside, resize, window_of, windows }
import ../rooms { Room }

with test_tabs

fn rooms_under_hint(tab: BrowserTab) -> List<Room> {
  (strip, canvas) = (tab.bounding_box(css(".hint")), canvas_of(tab))
  Room.all.filter(room => box_of(room, canvas).overlaps(strip))
}

test "the hint leaves the top row of rooms in view" {
  set_time_limit(8m)
  tab = open_bare_restaurant()
  (width, height) = each((1200, 700), (844, 390))
  resize(tab, width, height)
  expect rooms_under_hint(tab) == []
}

// Brings up each of the hints that go with the whole restaurant, the longest among them.
fn with_each_hint(tab: BrowserTab, look: fn()) {
  for place in [vec2(32, 12), vec2(36, 0), Room.confectionery.center()] {
    point_at(tab, place)
    look()
  }

  tab.pointer_down()
  point_at(tab, vec2(-64, 12))
  look()
  tab.pointer_up()

  // The ring starts in the hall, and goes by its eastern passage to the lawn.
  for key in ["0", "space"] + List.filled(9, "right") + ["space", "down", "down"] {
    tab.press_in(css("canvas"), key)
    if key != "right" { look() }
  }
}

test "in any window, every hint is whole, covers no room, and leaves the picture where it is" {
  set_time_limit(8m)
  tab = open_bare_restaurant()
  for (width, height) in windows {
    resize(tab, width, height)
    window = window_of(width, height)
    canvas = canvas_of(tab)
    expect is_inside(canvas, window)
    var hints = Set<Text>()
    with_each_hint(tab, () => {
      hints.add(tab.texts(css(".hint"))[0])
      expect rooms_under_hint(tab) == [] and is_inside(tab.bounding_box(css(".hint")), window)
      expect canvas_of(tab) == canvas
    })

    expect hints.size == 8
  }
}

test "the picture comes back after the GPU has been lost" {
  set_time_limit(8m)
  tab = open_restaurant()
  tab.lose_gpu(missing_for: 1s)
  wait(3s)
  redraw(tab)
  expect is_red(color_of(tab, Room.smokehouse.center() + vec2(-5.5, 0)))
}

test "a browser without a GPU is told so" {
  tab = open_tab("/")
  wait(100ms)
  expect tab.is_visible("This page needs a browser with WebGPU.")
}
