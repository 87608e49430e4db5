import test_tabs { becomes_true, css, wait }
import ./helpers/looking { watch_until }
import ./helpers/opening { open_paused_at, open_restaurant, play_to }
import ./helpers/reading { clock_says, hearsay, patience }
import ./helpers/windows { is_inside, resize, window_of, windows }
import ./report

with test_tabs

test "the first visit goes as README.md says" {
  set_time_limit(32m)
  tab = open_paused_at(2308)
  expect clock_says(tab) == "0:38.46"
  expect tab.texts(css(".speech")) == ["Rival: Not a sound. Ruby is finished! …Oh."]
  play_to(tab, 2850)
  expect clock_says(tab) == "0:47.50"
  expect tab.texts(css(".speech")) == ["Head waiter: All 256 grains are home. Ruby is finished."]

  tab.click("1×")
  wait(1s)
  for _ in 0..2 { tab.click("Previous mark") }
  expect clock_says(tab) == "0:38.46"
  tab.click("Step back")
  for _ in 0..6 { tab.press_in(patience, "right") }
  expect tab.texts(css(".patience b")) == ["6.0 s"]

  tab.click("Play")
  expect becomes_true(9s, () => hearsay(tab, "ruby") == "Rival was right, and spoke first")
  expect tab.name_of(css(".mark")) == "At 0:46.66, the rival is right about Ruby"
}

test "the controls, the waiters' words and the guide's title are whole in a window of any shape" {
  set_time_limit(8m)
  tab = open_restaurant()
  _ = watch_until(tab, it => not report.head_waiter_says(it).is_empty())
  tab.click("Pause")
  shapes = [(320, 568), (360, 740), (390, 800), (667, 375), (761, 900), (844, 390)]
  for (width, height) in shapes {
    resize(tab, width, height)
    window = window_of(width, height)
    for box in tab.bounding_boxes(css(".toolbar :is(button, select, label), .speech, .hint")) {
      expect is_inside(box, window)
    }

    tab.press("?")
    expect is_inside(tab.bounding_box(css(".guide h2")), window)
    tab.press("escape")
  }

  // The guide's button comes last, since reaching it may scroll the page.
  for (width, height) in shapes {
    resize(tab, width, height)
    tab.click("How it works")
    expect is_inside(tab.bounding_box(css(".guide h2")), window_of(width, height))
    tab.press("escape")
  }
}

test "every window has every control, and none is cut off at the side" {
  set_time_limit(8m)
  tab = open_restaurant(has_touch_screen: each(true, false))
  controls = css(".toolbar :is(button, select, label)")
  on_a_desktop = tab.bounding_boxes(controls).size
  for (width, height) in windows {
    resize(tab, width, height)
    boxes = tab.bounding_boxes(controls)
    expect boxes.size == on_a_desktop
    expect boxes.all(box => 0.0 <= box.x <= F64(width) - box.width)
    expect ["Zoom in", "Zoom out", "Show all"].all(button => tab.is_visible(button))
    expect not tab.overflows_horizontally(css("html"))
  }
}
