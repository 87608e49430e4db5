import shading { vec2 }
import test_tabs { BrowserTab, becomes_true, css, wait }
import ../helpers/looking { color_of, is_purple, redraw }
import ../helpers/opening {
  open_bare_restaurant, open_restaurant, shut_six_suppers_in, wait_for_last_job,
}
import ../helpers/pointing { click_at, shut_rooms, way_to }
import ../helpers/reading { clock, patience }
import ../helpers/windows { resize }

with test_tabs

fn ticks_in_two_seconds(tab: BrowserTab) -> Int {
  before = clock(tab)
  wait(2s)
  clock(tab) - before
}

test "time can be stopped, slowed and hurried" {
  set_time_limit(8m)
  tab = open_restaurant()
  expect ticks_in_two_seconds(tab) == 120
  tab.click("Pause")
  expect ticks_in_two_seconds(tab) == 0
  tab.click("Play")
  tab.click("¼×")
  expect ticks_in_two_seconds(tab) == 30
  tab.click("4×")
  expect ticks_in_two_seconds(tab) == 480
}

test "a supper on a thin token fools a hasty rival, in an empty restaurant" {
  set_time_limit(8m)
  tab = open_restaurant()
  tab.click("Walk-ins")
  tab.click("Start afresh")
  wait(1s)
  expect tab.is_visible("The tables are empty. Click a room to launch a banquet.")

  tab.type("Menu", "Supper, 16 jobs")
  tab.type("Token", "16 grains")
  tab.type(patience, "30")
  expect tab.texts(css(".patience b")) == ["0.5 s"]
  tab.click("Launch")
  expect tab.texts(css(".banquet header > *")) == ["Ruby supper", "0 of 16 home"]

  tab.click("4×")
  expect becomes_true(60s, () => tab.is_visible("Finished. Every grain is home."))
  expect tab.texts(css(".scores b")) == ["1", "1"]
}

test "a bare restaurant has only the hall's passages" {
  set_time_limit(8m)
  tab = open_restaurant()
  (by_the_hall, by_the_pie_shop) = (vec2(32, 0), vec2(62.5, 52))
  redraw(tab)
  expect is_purple(color_of(tab, by_the_pie_shop))

  tab.click("Walk-ins")
  tab.type("Floor plan", "Bare")
  redraw(tab)
  expect is_purple(color_of(tab, by_the_hall)) and not is_purple(color_of(tab, by_the_pie_shop))
}

test "Reopen takes back the last closing and then the one before, even while paused" {
  set_time_limit(8m)
  tab = open_bare_restaurant()
  expect tab.is_disabled("Reopen")
  tab.click("Pause")
  click_at(tab, way_to(:grill))
  click_at(tab, way_to(:pastry))
  expect shut_rooms(tab) == [:pastry, :grill]

  tab.click("Reopen")
  expect shut_rooms(tab) == [:grill]
  tab.click("Reopen")
  expect shut_rooms(tab) == [] and tab.is_disabled("Reopen")

  // The button had the focus as it was disabled, and the keys still work.
  tab.press("p")
  expect tab.is_visible("Pause")

  click_at(tab, way_to(:grill))
  expect tab.is_enabled("Reopen")
  tab.click("Start afresh")
  tab.click("Lay new passages")
  expect tab.is_disabled("Reopen")
}

test "six suppers that were shut in all end, once their passage is reopened" {
  set_time_limit(8m)
  tab = open_bare_restaurant()
  resize(tab, 844, 390)
  shut_six_suppers_in(tab)
  wait_for_last_job(tab)
  tab.click("Reopen")
  expect becomes_true(5s, () => tab.texts(css(".count")) == List.filled(6, Text("256 of 256 home")))
}
