// When the page asks before something is lost, and what it does while it waits for the answer.
import shading { vec2 }
import test_tabs { BrowserTab, css, wait }
import ../helpers/opening {
  look_back, open_bare_restaurant, open_before_a_drawing, open_restaurant, play_to, slide_to,
}
import ../helpers/pointing {
  between_rooms, can_close, canvas_of, click_at, draw_passage, pixel_of, point_at, press_at, way_to,
}
import ../helpers/reading {
  accept, banquets, clock, controls, ends, is_showing_the_past, patience, question, state,
}
import ../rooms { Room }

with test_tabs

type Meddling = launch | draw | close | patience | token | walk_ins

fn meddle(tab: BrowserTab, meddling: Meddling) {
  match meddling {
    :launch => tab.press("l")
    :draw => draw_passage(tab, :sauces, :confectionery)
    :close => click_at(tab, way_to(:grill))
    :patience => tab.press_in(patience, "right")
    :token => tab.type("Token", "16 grains")
    :walk_ins => tab.click("Walk-ins")
  }
}

// All that any of those would change.
fn meddled_with(tab: BrowserTab) -> (Int, Bool, Bool, (Text, Text, Bool)) {
  passages = (can_close(tab, vec2(-64.5, 0.5)), can_close(tab, way_to(:grill)))
  (tab.count(css(".banquet")), passages.0, passages.1, controls(tab))
}

test "each deed asks before it forgets a drawing, the clock waits, and declining changes nothing" {
  set_time_limit(32m)
  tab = open_before_a_drawing()
  before = meddled_with(tab)
  for meddling in Meddling.all {
    slide_to(tab, 60)
    tab.click("1×")
    meddle(tab, meddling)
    wait(400ms)
    expect tab.is_visible(question) and clock(tab) == 60
    tab.press("escape")
    expect meddled_with(tab) == before and ends(tab) == [0, 180]
    wait(200ms)
    expect clock(tab) == 72 and is_showing_the_past(tab)
  }
}

test "each deed is done at its moment, once the player agrees" {
  set_time_limit(32m)
  tab = open_before_a_drawing()
  for meddling in Meddling.all {
    before = meddled_with(tab)
    meddle(tab, meddling)
    tab.click(accept)
    expect meddled_with(tab) != before and ends(tab) == [0, 60] and tab.is_visible("Play")

    // A passage that's drawn at the moment in view isn't forgotten, so nothing is asked.
    tab.click("Step forward")
    expect not can_close(tab, between_rooms)
    draw_passage(tab, :bakery, :herb_garden)
    tab.click("Step forward")
    tab.click("Step back")
    tab.click("Launch")
    expect not tab.is_visible(question) and ends(tab) == [0, 61]
    tab.click("Step back")
  }
}

test "what changes nothing forgets nothing, and asks nothing" {
  set_time_limit(32m)
  tab = open_bare_restaurant()
  for _ in 0..6 { tab.click("Launch") }
  play_to(tab, 60)
  draw_passage(tab, :pastry, :wine_cellar)
  slide_to(tab, 30)

  tab.click("Launch")
  expect tab.is_visible("Every table is taken. Wait for a banquet to finish.")
  tab.press("r")
  point_at(tab, Room.sauces.center())
  tab.pointer_down()
  point_at(tab, vec2(-64, 12))
  tab.pointer_up()
  tab.type("Menu", "Supper, 16 jobs")
  for button in ["Ruby feast", "Zoom in", "4×"] { tab.click(button) }
  expect not tab.is_visible(question) and ends(tab) == [0, 60] and clock(tab) == 30
}

test "a finger's passage is drawn once the player agrees, and the next touch starts afresh" {
  set_time_limit(32m)
  tab = open_before_a_drawing()
  (from, to) = (pixel_of(tab, Room.sauces.center()), pixel_of(tab, Room.confectionery.center()))
  tab.finger_down(css("canvas"), from.0, from.1)
  tab.finger_move(css("canvas"), to.0, to.1)
  tab.finger_up()
  tab.click(accept)
  expect not tab.is_visible(question) and can_close(tab, vec2(-64.5, 0.5))

  tab.finger_down(css("canvas"), to.0, to.1)
  tab.finger_up()
  expect tab.count(css(".banquet")) == 1
}

test "a stroke through two rooms at once is asked about once, and both passages are drawn" {
  set_time_limit(32m)
  tab = open_before_a_drawing()
  draw_passage(tab, :hall, :confectionery)
  tab.click(accept)
  expect not tab.is_visible(question) and can_close(tab, vec2(-64.5, 0.5))
}

test "the tap that raises the question doesn't answer it" {
  set_time_limit(32m)
  tab = open_before_a_drawing()
  tab.press("l")
  button = tab.bounding_box(accept)
  tab.press("escape")

  // From close up, the hall fills the picture, and so lies where that button will be.
  for _ in 0..4 { tab.click("Zoom in") }
  canvas = canvas_of(tab)
  (x, y) = (button.x + button.width / 2.0, button.y + button.height / 2.0)
  press_at(tab, css("canvas"), x - canvas.x, y - canvas.y, is_finger: true)
  expect tab.is_visible(question) and ends(tab) == [0, 180]
}

test "the ring keeps its place through the question" {
  set_time_limit(32m)
  tab = open_before_a_drawing()
  for _ in 0..3 { tab.press_in(css("canvas"), "right") }
  ring = tab.bounding_box(css(".ring"))
  tab.press("enter")
  expect tab.is_visible(question)
  tab.press("escape")
  expect tab.bounding_box(css(".ring")) == ring and tab.is_focused(css("canvas"))
}

test "starting afresh and leaving still ask, from before anything was drawn" {
  set_time_limit(32m)
  tab = open_before_a_drawing()
  tab.click("Start afresh")
  tab.click("Cancel")
  expect ends(tab) == [0, 180]
  tab.reload()
  expect tab.browser_messages() == ["Leave site?"]
}

test "no key on any control, and no reload, loses a player's passages without asking" {
  set_time_limit(8m)
  tab = open_bare_restaurant()
  is_drawn = each(true, false)
  place = if is_drawn { between_rooms } else { vec2(36, 0) }
  if is_drawn { draw_passage(tab, :pastry, :wine_cellar) } else { click_at(tab, place) }
  expect can_close(tab, place) == is_drawn

  // This goes through the toolbar and the panel. Escape says no to any question. Reopen isn't
  // pressed, since its whole job is to take a closing back.
  tab.press("p")
  tab.focus("Launch")
  while tab.count(css(".banquet :focus")) == 0 {
    for key in ["up", "l", "p", "enter", "space"] {
      if key is "enter" | "space" and tab.is_focused("Reopen") { continue }
      tab.press(key)
      tab.press("escape")
    }

    tab.press("tab")
  }

  tab.press_in(css("canvas"), "0")
  expect can_close(tab, place) == is_drawn and tab.value("Floor plan") == "bare"
  tab.reload()
  expect tab.browser_messages() == ["Leave site?"]
}

test "once the player agrees, a new floor plan is laid, and there's nothing more to ask" {
  set_time_limit(8m)
  tab = open_bare_restaurant()
  draw_passage(tab, :pastry, :wine_cellar)
  tab.click("Start afresh")
  tab.click("Lay new passages")
  expect not can_close(tab, between_rooms)

  click_at(tab, vec2(36, 0))
  tab.type("Floor plan", "Palace")
  tab.click("Lay new passages")
  expect can_close(tab, vec2(36, 0)) and tab.value("Floor plan") == "palace"
  tab.reload()
  expect tab.browser_messages().is_empty()
}

test "the clock goes on under Start afresh, and declining leaves the evening as it has got to" {
  set_time_limit(32m)
  tab = open_restaurant()
  before = banquets(tab)
  click_at(tab, way_to(:pastry))
  tab.click("Reopen")
  tab.click("Start afresh")
  expect tab.is_visible("Start afresh?") and clock(tab) == 1824
  wait(2s)
  expect tab.is_visible("Start afresh?") and clock(tab) == 1944
  tab.click("Cancel")
  expect banquets(tab) == before and before.size == 4 and ends(tab) == [0, 1944]
}

test "an arrow key on the closed Floor plan list starts afresh, unasked" {
  set_time_limit(32m)
  tab = open_restaurant()
  look_back(tab)
  tab.press_in("Floor plan", "down")
  expect state(tab).dialogs == 0 and tab.value("Floor plan") == "labyrinth"
  expect tab.is_visible("Play") and clock(tab) == 0 and banquets(tab) == []
  expect ends(tab) == [0, 0] and tab.count(css(".mark")) == 0
}

test "an arrow key on that list asks first if a passage was closed, even one since reopened" {
  set_time_limit(32m)
  tab = open_restaurant()
  click_at(tab, way_to(:pastry))
  tab.click("Reopen")
  look_back(tab)
  tab.press_in("Floor plan", "down")
  expect tab.is_visible("Start afresh?")
  tab.press("escape")
  expect tab.value("Floor plan") == "palace" and clock(tab) == 2308 and ends(tab) == [0, 3984]
}
