import test_tabs { BrowserTab, css, wait }
import ../looking {
  color_of, is_blue, is_gold, is_near, is_purple, is_red, open_restaurant, pixel_of, redraw,
}
import ../rooms { Room }

with test_tabs

fn point_at(tab: BrowserTab, place: Vec2) {
  (x, y) = pixel_of(tab, place)
  tab.point_at(css("canvas"), x, y)
}

fn click_at(tab: BrowserTab, place: Vec2) {
  point_at(tab, place)
  tab.pointer_down()
  tab.pointer_up()
}

test "a click on a room sends a whole token there, until the tables run out" {
  set_time_limit(8m)
  tab = open_restaurant()
  click_at(tab, Room.pastry.center())
  expect tab.texts(css(".turquoise .count")) == ["0 of 256 home"]
  expect tab.texts(css(".hint"))
    == ["Pastry: click to launch a banquet, or drag to draw a passage."]

  // The first order goes about ten paces a second, and the pastry is due east.
  wait(3s)
  redraw(tab)
  expect is_near(tab, vec2(33.5, 2.8), 0.6, color => is_gold(color))

  click_at(tab, Vec2.zero())
  expect tab.count(css(".banquet")) == 6
  click_at(tab, Room.mill.center())
  expect tab.count(css(".banquet")) == 6
  expect tab.is_visible("Every table is taken. Wait for a banquet to finish.")
}

test "a drag between rooms draws a passage, and a click closes it" {
  set_time_limit(8m)
  tab = open_restaurant()
  redraw(tab)
  expect not is_purple(color_of(tab, vec2(89, 36)))

  point_at(tab, Room.oyster_bar.center())
  tab.pointer_down()
  point_at(tab, vec2(89, 27))
  point_at(tab, vec2(89, 40))
  redraw(tab)
  expect is_near(tab, vec2(89, 34), 1.5, color => color.r > 150 and is_blue(color))

  point_at(tab, vec2(89, 46))
  point_at(tab, Room.mushrooms.center())
  tab.pointer_up()
  redraw(tab)
  expect is_purple(color_of(tab, vec2(89, 36)))
  expect tab.count(css(".banquet")) == 4

  point_at(tab, vec2(89, 36))
  redraw(tab)
  expect tab.texts(css(".hint")) == ["Click to close this passage."]
  expect is_near(tab, vec2(89, 36), 1, color => is_red(color))

  click_at(tab, vec2(89, 36))
  redraw(tab)
  expect not is_purple(color_of(tab, vec2(89, 36))) and not is_red(color_of(tab, vec2(89, 36)))
}

test "the wheel zooms in, a drag on the lawn pans, and the names keep up" {
  set_time_limit(8m)
  tab = open_restaurant()
  name = css(".room-name", text: "Pastry")
  whole = tab.bounding_box(name)
  tab.scroll_by(css("canvas"), 0.0, -300.0)
  zoomed = tab.bounding_box(name)
  expect zoomed.x > whole.x + 20.0

  // The wheel has turned over the middle of the canvas, which leaves lawn at this pixel.
  tab.point_at(css("canvas"), 660.0, 400.0)
  tab.pointer_down()
  tab.point_at(css("canvas"), 610.0, 400.0)
  tab.pointer_up()
  expect (tab.bounding_box(name).x - (zoomed.x - 50.0)).abs() < 1.5

  tab.click("Show all")
  expect tab.bounding_box(name) == whole
}

test "from close up, a drag in the hall pans too" {
  set_time_limit(8m)
  tab = open_restaurant()
  tab.click("Zoom in")
  tab.click("Zoom in")
  expect tab.texts(css(".hint")) == ["Drag to look around. Zoom out to draw passages."]
  name = css(".room-name", text: "Pastry")
  before = tab.bounding_box(name)
  tab.point_at(css("canvas"), 450.0, 300.0)
  tab.pointer_down()
  tab.point_at(css("canvas"), 50.0, 300.0)
  tab.pointer_up()
  expect (tab.bounding_box(name).x - (before.x - 400.0)).abs() < 1.5
}

test "a closed passage turns red, and stands until its last runner has left" {
  set_time_limit(8m)
  tab = open_restaurant()
  tab.click("Walk-ins")
  tab.type("Floor plan", "Bare")
  click_at(tab, Room.pastry.center())
  wait(200ms)
  click_at(tab, vec2(36, 0))
  point_at(tab, vec2(36, 12))
  redraw(tab)
  expect is_red(color_of(tab, vec2(36, 0)))

  wait(10s)
  redraw(tab)
  expect not is_red(color_of(tab, vec2(36, 0))) and not is_purple(color_of(tab, vec2(36, 0)))
  wait(20s)
  expect tab.has_text(css(".ruby .progress"), "with no way through")
}
