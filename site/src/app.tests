import test_tabs { css }
import ./helpers/looking { watch_until }
import ./helpers/opening { open_restaurant }
import ./helpers/windows { is_inside, resize, window_of, windows }
import ./report

with test_tabs

test "the controls, the waiters' words and the guide's title are whole in a window of any shape" {
  set_time_limit(8m)
  tab = open_restaurant()
  _ = watch_until(tab, it => not report.head_waiter_says(it).is_empty())
  tab.click("Pause")
  shapes = [(320, 568), (360, 740), (390, 800), (667, 375), (761, 900), (844, 390)]
  for (width, height) in shapes {
    resize(tab, width, height)
    window = window_of(width, height)
    for box in tab.bounding_boxes(css(".toolbar :is(button, select, label), .speech, .hint")) {
      expect is_inside(box, window)
    }

    tab.press("?")
    expect is_inside(tab.bounding_box(css(".guide h2")), window)
    tab.press("escape")
  }

  // The guide's button comes last, since reaching it may scroll the page.
  for (width, height) in shapes {
    resize(tab, width, height)
    tab.click("How it works")
    expect is_inside(tab.bounding_box(css(".guide h2")), window_of(width, height))
    tab.press("escape")
  }
}

test "every window has every control, and none is cut off at the side" {
  set_time_limit(8m)
  tab = open_restaurant(has_touch_screen: each(true, false))
  controls = css(".toolbar :is(button, select, label)")
  on_a_desktop = tab.bounding_boxes(controls).size
  for (width, height) in windows {
    resize(tab, width, height)
    boxes = tab.bounding_boxes(controls)
    expect boxes.size == on_a_desktop
    expect boxes.all(box => 0.0 <= box.x <= F64(width) - box.width)
    expect ["Zoom in", "Zoom out", "Show all"].all(button => tab.is_visible(button))
    expect not tab.overflows_horizontally(css("html"))
  }
}
