import shading { Vec2, vec2 }
import test_tabs { BrowserTab, becomes_true, css, wait }
import ../helpers/opening {
  look_back, open_bare_restaurant, open_paused_at, open_restaurant, play_to, slide_to,
  wait_for_last_job,
}
import ../helpers/pointing { can_close, click_at, next_to_the_hall, point_at, way_to }
import ../helpers/reading {
  accept, banquets, clock, clock_says, controls, ends, followed, is_showing_the_past, patience,
  question, scores,
}
import ../rooms { Room }

with test_tabs

test "more patience, given a tick before the blunder, makes the rival right" {
  set_time_limit(32m)
  tab = open_paused_at(3300)
  slide_to(tab, 2307)
  tab.type(patience, "360")
  expect not tab.is_visible(question) and not is_showing_the_past(tab)
  expect ends(tab) == [0, 2307] and tab.count(css(".mark")) == 0

  play_to(tab, 3300)
  expect scores(tab) == ["1 right", "0 too soon", "1 first, 0 late"]
  tab.click("Previous mark")
  expect clock(tab) == 2850 and scores(tab)[0] == "1 right"
  tab.click("Previous mark")
  expect clock(tab) == 2800
    and tab.texts(css(".ruby .hearsay")) == ["Rival was right, and spoke first"]

  slide_to(tab, 2307)
  expect tab.texts(css(".patience b")) == ["6.0 s"]
  tab.click("Step back")
  expect tab.texts(css(".patience b")) == ["3.0 s"] and tab.value(patience) == "180"
}

test "End on the patience is a deed of the moment in view, and so is Home after it" {
  set_time_limit(32m)
  tab = open_restaurant()
  look_back(tab)
  tab.press_in(patience, "end")
  expect tab.texts(css(".patience b")) == ["12.0 s"] and ends(tab) == [0, 2308]
  tab.press("home")
  expect tab.texts(css(".patience b")) == ["0.5 s"]
  tab.click("Step back")
  expect clock(tab) == 2307 and tab.texts(css(".patience b")) == ["3.0 s"]
}

test "a replay works the three controls, and starting afresh keeps them as they're shown" {
  set_time_limit(32m)
  tab = open_paused_at(1900)
  tab.type("Token", "16 grains")
  tab.click("Step forward")
  tab.click("Walk-ins")
  tab.click("Step forward")
  tab.type(patience, "60")

  slide_to(tab, 1899)
  expect controls(tab) == ("180", "usual", true)
  for expected in [("180", "thin", true), ("180", "thin", false), ("60", "thin", false)] {
    tab.click("Step forward")
    expect controls(tab) == expected
  }

  slide_to(tab, 1900)
  tab.click("Start afresh")
  expect controls(tab) == ("180", "thin", true)
}

test "starting afresh keeps the switch, the menu, the pace and the zoom, and follows nobody" {
  set_time_limit(32m)
  tab = open_restaurant()
  tab.type("Menu", "Coronation, 240 jobs")
  for button in ["Stop at blunders", "4×", "Pause", "Zoom in", "Ruby feast"] { tab.click(button) }
  name = css(".room-name", text: "Pastry")
  zoomed = tab.bounding_box(name)
  expect followed(tab) == ["Ruby feast"]

  tab.click("Start afresh")
  wait(400ms)
  expect tab.is_visible("Play") and clock(tab) == 0 and banquets(tab) == []
  expect tab.is_checked("Stop at blunders") and tab.value("Menu") == "coronation"
  expect tab.attribute("4×", "aria-pressed") == "true"
  expect tab.is_enabled("Zoom out") and tab.bounding_box(name) == zoomed

  tab.press("l")
  expect banquets(tab) == ["Ruby coronation"] and followed(tab) == []
}

// The winding passage goes by here.
const bend = vec2(31, -33)

data Story { launched: Int, closed: Int, drawn: Int, declared: Int }

// A supper is shut in at the grill, and is then let out by a winding passage.
fn shut_in_and_let_out(tab: BrowserTab) -> Story {
  tab.type("Menu", "Supper, 16 jobs")
  wait(1s)
  click_at(tab, Room.grill.center())
  launched = clock(tab)
  wait(400ms)
  click_at(tab, way_to(:grill))
  closed = clock(tab)
  wait_for_last_job(tab)

  point_at(tab, Room.grill.center())
  tab.pointer_down()
  for place in [vec2(31, -47), bend, vec2(29, -20), Vec2.zero()] { point_at(tab, place) }
  tab.pointer_up()
  drawn = clock(tab)
  expect becomes_true(20s, () => tab.count(css(".finished")) == 1)
  wait(200ms)
  tab.click("Pause")
  tab.click("Previous mark")
  expect tab.count(css(".finished")) == 1
  declared = clock(tab)
  tab.click("Now")
  Story { launched, closed, drawn, declared }
}

test "a replay has the launch, the closing, the drawing and the declaration, each at its tick" {
  set_time_limit(32m)
  tab = open_bare_restaurant()
  story = shut_in_and_let_out(tab)
  slide_to(tab, 30)
  expect clock_says(tab) == "0:00.50" and tab.count(css(".banquet")) == 0
  expect next_to_the_hall.all(room => can_close(tab, way_to(room))) and not can_close(tab, bend)
  expect tab.is_disabled("Reopen")

  for done, tick in [story.launched, story.closed, story.drawn, story.declared] {
    for (moment, count) in [(tick - 1, done), (tick, done + 1)] {
      play_to(tab, moment)
      expect [
        tab.count(css(".banquet")) == 1,
        not can_close(tab, way_to(:grill)) and tab.is_enabled("Reopen"),
        can_close(tab, bend),
        scores(tab)[0] == "1 right",
      ] == List.filled_by(4, k => k < count)
    }
  }

  play_to(tab, story.declared + 120)
  expect scores(tab)[0] == "1 right" and not is_showing_the_past(tab)
}

test "reopening before a drawing asks first, and forgets it only if the player agrees" {
  set_time_limit(32m)
  tab = open_bare_restaurant()
  story = shut_in_and_let_out(tab)
  (whole, between) = (ends(tab), story.drawn - 60)
  slide_to(tab, between)
  tab.click("Reopen")
  expect tab.is_visible(question)
  tab.click("Cancel")
  expect not can_close(tab, way_to(:grill)) and ends(tab) == whole
  tab.click("Now")
  expect tab.count(css(".finished")) == 1

  slide_to(tab, between)
  tab.click("Reopen")
  tab.click(accept)
  expect can_close(tab, way_to(:grill)) and ends(tab) == [0, between]
  expect tab.count(css(".mark.declaration")) == 0 and scores(tab)[0] == "0 right"
  play_to(tab, story.drawn + 12)
  expect not can_close(tab, bend)
}
