import test_tabs { css, open_tab, wait }
import ./helpers/looking { watch_until }
import ./helpers/opening { open_restaurant }
import ./helpers/pointing { canvas_of }
import ./helpers/windows { is_inside, window_of }
import ./report

with test_tabs

test "the keys launch, pause and open the guide" {
  set_time_limit(8m)
  tab = open_restaurant()
  tab.press("l")
  expect tab.count(css(".banquet")) == 5
  tab.press("p")
  expect tab.is_visible("Play")
  tab.press("?")
  expect tab.is_visible("Things to try")
  tab.click("Back to the restaurant")
  expect not tab.is_visible("Things to try")
}

test "the page fits a phone" {
  set_time_limit(8m)
  tab = open_restaurant()
  tab.resize(390, 800)
  wait(200ms)
  expect not tab.overflows_horizontally(css("html"))
  expect canvas_of(tab).width == 390.0
}

test "a small phone shows the whole of the token's menu" {
  tab = open_tab("/")
  tab.resize(360, 740)
  token = tab.bounding_box("Token")
  expect token.x + token.width <= 360.0
}

test "the guide opens at its beginning on a phone" {
  tab = open_tab("/")
  tab.resize(390, 800)
  tab.click("How it works")
  expect tab.bounding_box(css(".guide h2")).y >= 0.0
}

test "the controls, the waiters' words and the guide's title are whole in a window of any shape" {
  set_time_limit(8m)
  tab = open_restaurant()
  _ = watch_until(tab, it => not report.head_waiter_says(it).is_empty())
  tab.click("Pause")
  for (width, height) in [(320, 568), (360, 740), (390, 800), (667, 375), (761, 900), (844, 390)] {
    tab.resize(width, height)
    wait(200ms)
    window = window_of(width, height)
    for box in tab.bounding_boxes(css(".toolbar :is(button, select, label), .speech, .hint")) {
      expect is_inside(box, window)
    }

    tab.press("?")
    expect is_inside(tab.bounding_box(css(".guide h2")), window)
    tab.press("escape")
  }
}
