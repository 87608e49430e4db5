import test_tabs { BrowserTab, css, wait }
import ../helpers/looking {
  color_of, has_passage_at, is_blue, is_gold, is_near, is_purple, is_red, redraw,
}
import ../helpers/opening { look_back, open_bare_restaurant, open_restaurant }
import ../helpers/pointing {
  between_rooms, can_close, click_at, pixel_of, point_at, tap_at, way_to,
}
import ../helpers/reading { banquets, ends, name_x, state }
import ../rooms { Room }

with test_tabs

test "a click on a room sends a whole token there, until the tables run out" {
  set_time_limit(8m)
  tab = open_restaurant()
  click_at(tab, Room.pastry.center())
  expect tab.texts(css(".turquoise .count")) == ["0 of 256 home"]
  expect tab.texts(css(".hint"))
    == ["Pastry: click to launch a banquet, or drag to draw a passage."]

  // The first order goes about ten paces a second, and the pastry is due east.
  wait(3s)
  redraw(tab)
  expect is_near(tab, vec2(33.5, 2.8), 0.6, color => is_gold(color))

  click_at(tab, Vec2.zero())
  expect tab.count(css(".banquet")) == 6
  click_at(tab, Room.mill.center())
  expect tab.count(css(".banquet")) == 6
  expect tab.is_visible("Every table is taken. Wait for a banquet to finish.")
}

test "a drag between rooms draws a passage, and a click closes it" {
  set_time_limit(8m)
  tab = open_restaurant()
  redraw(tab)
  expect not is_purple(color_of(tab, vec2(89, 36)))

  point_at(tab, Room.oyster_bar.center())
  tab.pointer_down()
  point_at(tab, vec2(89, 27))
  point_at(tab, vec2(89, 40))
  redraw(tab)
  expect is_near(tab, vec2(89, 34), 1.5, color => color.r > 150 and is_blue(color))

  point_at(tab, vec2(89, 46))
  point_at(tab, Room.mushrooms.center())
  tab.pointer_up()
  redraw(tab)
  expect is_purple(color_of(tab, vec2(89, 36)))
  expect tab.count(css(".banquet")) == 4

  point_at(tab, vec2(89, 36))
  redraw(tab)
  expect tab.texts(css(".hint")) == ["Click to close this passage."]
  expect is_near(tab, vec2(89, 36), 1, color => is_red(color))

  click_at(tab, vec2(89, 36))
  redraw(tab)
  expect not is_purple(color_of(tab, vec2(89, 36))) and not is_red(color_of(tab, vec2(89, 36)))
}

test "a drag that ends on a passage does nothing, and leaves nothing to ask about" {
  set_time_limit(8m)
  tab = open_restaurant()
  look_back(tab)
  point_at(tab, Room.salads.center())
  tab.pointer_down()
  point_at(tab, way_to(:pastry))
  tab.pointer_up()
  expect banquets(tab).size == 4 and tab.is_disabled("Reopen") and ends(tab) == [0, 3984]
  expect can_close(tab, way_to(:pastry))

  tab.click("Start afresh")
  expect state(tab).dialogs == 0 and ends(tab) == [0, 0]
}

test "the right button neither launches nor closes" {
  set_time_limit(8m)
  tab = open_restaurant()
  look_back(tab)
  for (place, hint) in [(Room.pastry.center(), "Pastry: click"), (way_to(:pastry), "to close")] {
    point_at(tab, place)
    tab.right_click(css("canvas"))
    expect tab.has_text(css(".hint"), hint)
  }

  expect banquets(tab).size == 4 and tab.is_disabled("Reopen") and ends(tab) == [0, 3984]
}

test "the wheel zooms in, a drag on the lawn pans, and the names keep up" {
  set_time_limit(8m)
  tab = open_restaurant()
  name = css(".room-name", text: "Pastry")
  whole = tab.bounding_box(name)
  tab.scroll_by(css("canvas"), 0.0, -300.0)
  zoomed = tab.bounding_box(name)
  expect zoomed.x > whole.x + 20.0

  // The wheel has turned over the middle of the canvas, which leaves lawn at this pixel.
  tab.point_at(css("canvas"), 660.0, 360.0)
  tab.pointer_down()
  tab.point_at(css("canvas"), 610.0, 360.0)
  tab.pointer_up()
  expect (tab.bounding_box(name).x - (zoomed.x - 50.0)).abs() < 1.5

  tab.click("Show all")
  expect tab.bounding_box(name) == whole
}

test "from close up, a drag in the hall pans too" {
  set_time_limit(8m)
  tab = open_restaurant()
  tab.click("Zoom in")
  tab.click("Zoom in")
  expect tab.texts(css(".hint")) == ["Drag to look around. Zoom out to draw passages."]
  name = css(".room-name", text: "Pastry")
  before = tab.bounding_box(name)
  tab.point_at(css("canvas"), 450.0, 300.0)
  tab.pointer_down()
  tab.point_at(css("canvas"), 50.0, 300.0)
  tab.pointer_up()
  expect (tab.bounding_box(name).x - (before.x - 400.0)).abs() < 1.5
}

// These take places as they are while the whole restaurant is in view.
fn finger_down(tab: BrowserTab, place: Vec2, finger: Int = 1) {
  (x, y) = pixel_of(tab, place)
  tab.finger_down(css("canvas"), x, y, finger: finger)
}

fn finger_move(tab: BrowserTab, place: Vec2, finger: Int = 1) {
  (x, y) = pixel_of(tab, place)
  tab.finger_move(css("canvas"), x, y, finger: finger)
}

test "a finger draws a passage, and a tap closes it or launches a banquet" {
  set_time_limit(8m)
  tab = open_bare_restaurant()
  pastry = name_x(tab, :pastry)
  expect not has_passage_at(tab, between_rooms)

  finger_down(tab, Room.pastry.center())
  finger_move(tab, Room.wine_cellar.center())
  tab.finger_up()
  expect has_passage_at(tab, between_rooms)
  expect tab.count(css(".banquet")) == 0 and name_x(tab, :pastry) == pastry

  tap_at(tab, between_rooms)
  expect not has_passage_at(tab, between_rooms)

  tap_at(tab, Room.pastry.center())
  expect tab.texts(css(".banquet header > *")) == ["Ruby feast", "0 of 256 home"]

  // A finger that has lifted isn't resting on anything.
  expect tab.texts(css(".hint"))
    == ["Click a room to launch a banquet. Drag between rooms to draw a passage."]
}

test "a pinch zooms about the fingers, and neither launches nor draws, even from inside rooms" {
  set_time_limit(8m)
  tab = open_bare_restaurant()
  (sauces, pastry) = (name_x(tab, :sauces), name_x(tab, :pastry))

  // Each finger crosses to the next room out, and what was under it goes along.
  finger_down(tab, Room.sauces.center())
  finger_down(tab, Room.pastry.center(), finger: 2)
  finger_move(tab, vec2(-80, 0))
  finger_move(tab, vec2(80, 0), finger: 2)
  spread = name_x(tab, :pastry) - name_x(tab, :sauces)
  expect (spread - (pastry - sauces) * 80.0 / 49.0).abs() < 2.0
  tab.finger_up(finger: 2)
  tab.finger_up()

  // Pinching in goes no farther than the whole restaurant.
  finger_down(tab, vec2(-80, 0))
  finger_down(tab, vec2(80, 0), finger: 2)
  finger_move(tab, vec2(-10, 0))
  finger_move(tab, vec2(10, 0), finger: 2)
  tab.finger_up()
  tab.finger_up(finger: 2)
  expect name_x(tab, :sauces) == sauces and name_x(tab, :pastry) == pastry
  expect tab.count(css(".banquet")) == 0 and not has_passage_at(tab, between_rooms)

  // Nor is a tap with two fingers a tap.
  finger_down(tab, Room.sauces.center())
  finger_down(tab, Room.pastry.center(), finger: 2)
  tab.finger_up()
  tab.finger_up(finger: 2)
  expect tab.count(css(".banquet")) == 0
}

test "a pinch keeps what's between the fingers in place, and one finger then pans" {
  set_time_limit(8m)
  tab = open_bare_restaurant()
  (pastry, cellar) = (name_x(tab, :pastry), name_x(tab, :wine_cellar))
  finger_down(tab, vec2(39, 0))
  finger_down(tab, vec2(59, 0), finger: 2)
  finger_move(tab, vec2(79, 0), finger: 2)
  finger_move(tab, vec2(19, 0))
  expect (name_x(tab, :pastry) - pastry).abs() < 2.0
  expect (name_x(tab, :wine_cellar) - pastry - (cellar - pastry) * 3.0).abs() < 4.0

  // The first finger stays down, and moves right by as much as lay between those two rooms.
  tab.finger_up(finger: 2)
  finger_move(tab, vec2(50, 0))
  tab.finger_up()
  expect (name_x(tab, :pastry) - cellar).abs() < 2.0
}

test "a touch that's interrupted does nothing, and the next one starts afresh" {
  set_time_limit(8m)
  tab = open_bare_restaurant()
  drawing = "Draw on to another room. The longer the passage, the longer the silence."
  finger_down(tab, Room.pastry.center())
  finger_move(tab, vec2(66, 1))
  expect tab.is_visible(drawing)

  tab.cancel_touch()
  expect not tab.is_visible(drawing) and not has_passage_at(tab, between_rooms)
  expect tab.count(css(".banquet")) == 0

  tap_at(tab, Room.wine_cellar.center())
  expect tab.count(css(".banquet")) == 1
}
