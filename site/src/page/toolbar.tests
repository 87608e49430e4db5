import shading { vec2 }
import test_tabs { BrowserTab, becomes_true, css, wait }
import ../looking { color_of, is_purple, open_restaurant, redraw, resize, windows }

with test_tabs

fn clock(tab: BrowserTab) -> Int {
  tab.attribute(css(".stage"), "data-tick")?.to_int() else panic("the stage has a clock")
}

fn ticks_in_two_seconds(tab: BrowserTab) -> Int {
  before = clock(tab)
  wait(2s)
  clock(tab) - before
}

test "time can be stopped, slowed and hurried" {
  set_time_limit(8m)
  tab = open_restaurant()
  expect ticks_in_two_seconds(tab) == 120
  tab.click("Pause")
  expect ticks_in_two_seconds(tab) == 0
  tab.click("Play")
  tab.click("¼×")
  expect ticks_in_two_seconds(tab) == 30
  tab.click("4×")
  expect ticks_in_two_seconds(tab) == 480
}

test "a supper on a thin token fools a hasty rival, in an empty restaurant" {
  set_time_limit(8m)
  tab = open_restaurant()
  tab.click("Walk-ins")
  tab.click("Start afresh")
  wait(1s)
  expect tab.is_visible("The tables are empty. Click a room to launch a banquet.")

  tab.type("Menu", "Supper, 16 jobs")
  tab.type("Token", "16 grains")
  tab.type("The rival's patience", "30")
  expect tab.texts(css(".patience b")) == ["0.5 s"]
  tab.click("Launch")
  expect tab.texts(css(".banquet header > *")) == ["Ruby supper", "0 of 16 home"]

  tab.click("4×")
  expect becomes_true(60s, () => tab.is_visible("Finished. Every grain is home."))
  expect tab.texts(css(".scores b")) == ["1", "1"]
}

test "a bare restaurant has only the hall's passages" {
  set_time_limit(8m)
  tab = open_restaurant()
  (by_the_hall, by_the_pie_shop) = (vec2(32, 0), vec2(62.5, 52))
  redraw(tab)
  expect is_purple(color_of(tab, by_the_pie_shop))

  tab.click("Walk-ins")
  tab.type("Floor plan", "Bare")
  redraw(tab)
  expect is_purple(color_of(tab, by_the_hall)) and not is_purple(color_of(tab, by_the_pie_shop))
}

test "a phone has the zoom buttons" {
  set_time_limit(8m)
  tab = open_restaurant(has_touch_screen: true)
  resize(tab, 390, 800)
  expect ["Zoom in", "Zoom out", "Show all"].all(button => tab.is_visible(button))
}

test "every window has every control, and none is cut off at the side" {
  set_time_limit(8m)
  tab = open_restaurant(has_touch_screen: each(true, false))
  controls = css(".toolbar :is(button, select, label)")
  on_a_desktop = tab.bounding_boxes(controls).size
  for (width, height) in windows {
    resize(tab, width, height)
    boxes = tab.bounding_boxes(controls)
    expect boxes.size == on_a_desktop
    expect boxes.all(box => 0.0 <= box.x <= F64(width) - box.width)
  }
}
