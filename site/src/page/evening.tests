import shading { Vec2, vec2 }
import test_tabs { BrowserTab, becomes_true, css, wait }
import ../helpers/opening {
  open_bare_restaurant, open_before_a_drawing, open_paused_at, open_restaurant, play_to, slide_to,
  wait_for_last_job,
}
import ../helpers/pointing {
  between_rooms, can_close, canvas_of, click_at, draw_passage, next_to_the_hall, pixel_of, point_at,
  way_to,
}
import ../helpers/reading {
  accept, clock, clock_says, controls, ends, followed, is_showing_the_past, patience, question,
  read_counts, scores,
}
import ../rooms { Room }

with test_tabs

test "more patience, given a tick before the blunder, makes the rival right" {
  set_time_limit(32m)
  tab = open_paused_at(3300)
  slide_to(tab, 2307)
  tab.type(patience, "360")
  expect not tab.is_visible(question) and not is_showing_the_past(tab)
  expect ends(tab) == [0, 2307] and tab.count(css(".mark")) == 0

  play_to(tab, 3300)
  expect scores(tab) == ["1 right", "0 too soon", "1 first, 0 late"]
  tab.click("Previous mark")
  expect clock(tab) == 2850 and scores(tab)[0] == "1 right"
  tab.click("Previous mark")
  expect clock(tab) == 2800
    and tab.texts(css(".ruby .hearsay")) == ["Rival was right, and spoke first"]

  slide_to(tab, 2307)
  expect tab.texts(css(".patience b")) == ["6.0 s"]
  tab.click("Step back")
  expect tab.texts(css(".patience b")) == ["3.0 s"] and tab.value(patience) == "180"
}

test "a replay works the three controls, and starting afresh keeps them as they're shown" {
  set_time_limit(32m)
  tab = open_paused_at(1900)
  tab.type("Token", "16 grains")
  tab.click("Step forward")
  tab.click("Walk-ins")
  tab.click("Step forward")
  tab.type(patience, "60")

  slide_to(tab, 1899)
  expect controls(tab) == ("180", "usual", true)
  for expected in [("180", "thin", true), ("180", "thin", false), ("60", "thin", false)] {
    tab.click("Step forward")
    expect controls(tab) == expected
  }

  slide_to(tab, 1900)
  tab.click("Start afresh")
  expect controls(tab) == ("180", "thin", true)
}

// The winding passage goes by here.
const bend = vec2(31, -33)

data Story { launched: Int, closed: Int, drawn: Int, declared: Int }

// A supper is shut in at the grill, and is then let out by a winding passage.
fn shut_in_and_let_out(tab: BrowserTab) -> Story {
  tab.type("Menu", "Supper, 16 jobs")
  wait(1s)
  click_at(tab, Room.grill.center())
  launched = clock(tab)
  wait(400ms)
  click_at(tab, way_to(:grill))
  closed = clock(tab)
  wait_for_last_job(tab)

  point_at(tab, Room.grill.center())
  tab.pointer_down()
  for place in [vec2(31, -47), bend, vec2(29, -20), Vec2.zero()] { point_at(tab, place) }
  tab.pointer_up()
  drawn = clock(tab)
  expect becomes_true(20s, () => tab.count(css(".finished")) == 1)
  wait(200ms)
  tab.click("Pause")
  tab.click("Previous mark")
  expect tab.count(css(".finished")) == 1
  declared = clock(tab)
  tab.click("Now")
  Story { launched, closed, drawn, declared }
}

test "a replay has the launch, the closing, the drawing and the declaration, each at its tick" {
  set_time_limit(32m)
  tab = open_bare_restaurant()
  story = shut_in_and_let_out(tab)
  slide_to(tab, 30)
  expect clock_says(tab) == "0:00.50" and tab.count(css(".banquet")) == 0
  expect next_to_the_hall.all(room => can_close(tab, way_to(room))) and not can_close(tab, bend)
  expect tab.is_disabled("Reopen")

  for done, tick in [story.launched, story.closed, story.drawn, story.declared] {
    for (moment, count) in [(tick - 1, done), (tick, done + 1)] {
      play_to(tab, moment)
      expect [
        tab.count(css(".banquet")) == 1,
        not can_close(tab, way_to(:grill)) and tab.is_enabled("Reopen"),
        can_close(tab, bend),
        scores(tab)[0] == "1 right",
      ] == List.filled_by(4, k => k < count)
    }
  }

  play_to(tab, story.declared + 120)
  expect scores(tab)[0] == "1 right" and not is_showing_the_past(tab)
}

test "reopening before a drawing asks first, and forgets it only if the player agrees" {
  set_time_limit(32m)
  tab = open_bare_restaurant()
  story = shut_in_and_let_out(tab)
  (whole, between) = (ends(tab), story.drawn - 60)
  slide_to(tab, between)
  tab.click("Reopen")
  expect tab.is_visible(question)
  tab.click("Cancel")
  expect not can_close(tab, way_to(:grill)) and ends(tab) == whole
  tab.click("Now")
  expect tab.count(css(".finished")) == 1

  slide_to(tab, between)
  tab.click("Reopen")
  tab.click(accept)
  expect can_close(tab, way_to(:grill)) and ends(tab) == [0, between]
  expect tab.count(css(".mark.declaration")) == 0 and scores(tab)[0] == "0 right"
  play_to(tab, story.drawn + 12)
  expect not can_close(tab, bend)
}

type Meddling = launch | draw | close | patience | token | walk_ins

fn meddle(tab: BrowserTab, meddling: Meddling) {
  match meddling {
    :launch => tab.press("l")
    :draw => draw_passage(tab, :sauces, :confectionery)
    :close => click_at(tab, way_to(:grill))
    :patience => tab.press_in(patience, "right")
    :token => tab.type("Token", "16 grains")
    :walk_ins => tab.click("Walk-ins")
  }
}

// All that any of those would change.
fn meddled_with(tab: BrowserTab) -> (Int, Bool, Bool, (Text, Text, Bool)) {
  passages = (can_close(tab, vec2(-64.5, 0.5)), can_close(tab, way_to(:grill)))
  (tab.count(css(".banquet")), passages.0, passages.1, controls(tab))
}

test "each deed asks before it forgets a drawing, the clock waits, and declining changes nothing" {
  set_time_limit(32m)
  tab = open_before_a_drawing()
  before = meddled_with(tab)
  for meddling in Meddling.all {
    slide_to(tab, 60)
    tab.click("1×")
    meddle(tab, meddling)
    wait(400ms)
    expect tab.is_visible(question) and clock(tab) == 60
    tab.press("escape")
    expect meddled_with(tab) == before and ends(tab) == [0, 180]
    wait(200ms)
    expect clock(tab) == 72 and is_showing_the_past(tab)
  }
}

test "each deed is done at its moment, once the player agrees" {
  set_time_limit(32m)
  tab = open_before_a_drawing()
  for meddling in Meddling.all {
    before = meddled_with(tab)
    meddle(tab, meddling)
    tab.click(accept)
    expect meddled_with(tab) != before and ends(tab) == [0, 60] and tab.is_visible("Play")

    // A passage that's drawn at the moment in view isn't forgotten, so nothing is asked.
    tab.click("Step forward")
    expect not can_close(tab, between_rooms)
    draw_passage(tab, :bakery, :herb_garden)
    tab.click("Step forward")
    tab.click("Step back")
    tab.click("Launch")
    expect not tab.is_visible(question) and ends(tab) == [0, 61]
    tab.click("Step back")
  }
}

test "what changes nothing forgets nothing, and asks nothing" {
  set_time_limit(32m)
  tab = open_bare_restaurant()
  for _ in 0..6 { tab.click("Launch") }
  play_to(tab, 60)
  draw_passage(tab, :pastry, :wine_cellar)
  slide_to(tab, 30)

  tab.click("Launch")
  expect tab.is_visible("Every table is taken. Wait for a banquet to finish.")
  tab.press("r")
  point_at(tab, Room.sauces.center())
  tab.pointer_down()
  point_at(tab, vec2(-64, 12))
  tab.pointer_up()
  tab.type("Menu", "Supper, 16 jobs")
  for button in ["Ruby feast", "Zoom in", "4×"] { tab.click(button) }
  expect not tab.is_visible(question) and ends(tab) == [0, 60] and clock(tab) == 30
}

test "starting afresh and leaving still ask, from before anything was drawn" {
  set_time_limit(32m)
  tab = open_before_a_drawing()
  tab.click("Start afresh")
  tab.click("Cancel")
  expect ends(tab) == [0, 180]
  tab.reload()
  expect tab.browser_messages() == ["Leave site?"]
}

test "a finger's passage is built once the player agrees, and the next touch starts afresh" {
  set_time_limit(32m)
  tab = open_before_a_drawing()
  (from, to) = (pixel_of(tab, Room.sauces.center()), pixel_of(tab, Room.confectionery.center()))
  tab.finger_down(css("canvas"), from.0, from.1)
  tab.finger_move(css("canvas"), to.0, to.1)
  tab.finger_up()
  tab.click(accept)
  expect not tab.is_visible(question) and can_close(tab, vec2(-64.5, 0.5))

  tab.finger_down(css("canvas"), to.0, to.1)
  tab.finger_up()
  expect tab.count(css(".banquet")) == 1
}

test "a stroke through two rooms at once is asked about once, and both passages are built" {
  set_time_limit(32m)
  tab = open_before_a_drawing()
  draw_passage(tab, :hall, :confectionery)
  tab.click(accept)
  expect not tab.is_visible(question) and can_close(tab, vec2(-64.5, 0.5))
}

test "the tap that raises the question doesn't answer it" {
  set_time_limit(32m)
  tab = open_before_a_drawing()
  tab.press("l")
  button = tab.bounding_box(accept)
  tab.press("escape")

  // From close up, the hall fills the picture, and so lies where that button will be.
  for _ in 0..4 { tab.click("Zoom in") }
  canvas = canvas_of(tab)
  tab.finger_down(css("canvas"), button.x + 10.0 - canvas.x, button.y + 4.0 - canvas.y)
  tab.finger_up()
  expect tab.is_visible(question) and ends(tab) == [0, 180]
}

test "the ring keeps its place through the question" {
  set_time_limit(32m)
  tab = open_before_a_drawing()
  for _ in 0..3 { tab.press_in(css("canvas"), "right") }
  ring = tab.bounding_box(css(".ring"))
  tab.press("enter")
  expect tab.is_visible(question)
  tab.press("escape")
  expect tab.bounding_box(css(".ring")) == ring and tab.is_focused(css("canvas"))
}

fn play_until_it_stops(tab: BrowserTab, speed: Str) -> Int {
  tab.click(speed)
  expect becomes_true(30s, () => tab.is_visible("Play"))
  clock(tab)
}

test "Stop at blunders pauses in the very tick and follows the banquet, live and in a replay" {
  set_time_limit(32m)
  tab = open_restaurant()
  expect not tab.is_checked("Stop at blunders")
  tab.click("Stop at blunders")
  expect play_until_it_stops(tab, "4×") == 2308 and followed(tab) == ["Ruby feast"]
  expect read_counts(tab).sum(((grains, _)) => grains) == 5 and ends(tab) == [0, 2308]

  // It goes on at its own pace, with nothing to make up.
  tab.click("¼×")
  wait(200ms)
  expect clock(tab) == 2311

  expect play_until_it_stops(tab, "4×") == 3405 and followed(tab) == ["Sapphire feast"]
  expect tab.texts(css(".sapphire .count")) == ["248 of 256 home"]
  expect scores(tab) == ["1 right", "2 too soon", "1 first, 0 late"]

  for (from, speed) in [(2100, "4×"), (2290, "1×"), (2307, "¼×")] {
    slide_to(tab, from)
    expect play_until_it_stops(tab, speed) == 2308 and followed(tab) == ["Ruby feast"]
  }

  slide_to(tab, 0)
  expect tab.is_checked("Stop at blunders") and ends(tab) == [0, 3405]
  tab.click("Stop at blunders")
  slide_to(tab, 2300)
  play_to(tab, 2320)
  expect followed(tab) == [] and ends(tab) == [0, 3405]
}
