// What a mouse or a finger does on the timeline's slider and the patience, and what a swipe
// doesn't.
import test_tabs { css, wait }
import ../helpers/opening {
  open_before_a_drawing, open_in_the_past, open_paused_at, open_restaurant, play_to, slide_to,
}
import ../helpers/pointing { swipe }
import ../helpers/reading { clock, clock_says, ends, patience, question, state }
import ../helpers/windows { resize }

with test_tabs

test "a mouse or a finger goes to the mark that it's put on, and drags from there" {
  set_time_limit(32m)
  tab = open_restaurant(has_touch_screen: true)
  resize(tab, 320, 568)
  play_to(tab, 3300)
  tab.click("Play")
  (line, blunder) = (tab.bounding_box("Timeline"), tab.bounding_box(css(".mark.blunder")))
  (x, y) = (blunder.x + blunder.width / 2.0 - line.x, blunder.y + blunder.height / 2.0 - line.y)
  is_finger = each(false, true)
  if is_finger {
    tab.finger_down("Timeline", x, y)
    tab.finger_up()
  } else {
    tab.point_at("Timeline", x, y)
    tab.pointer_down()
  }

  // A pixel is eleven ticks.
  expect (clock(tab) - 2308).abs() < 22 and tab.is_visible("Play")
  if is_finger {
    tab.finger_down("Timeline", x, 28.0)
    tab.finger_move("Timeline", line.width / 2.0, 28.0)
  } else {
    tab.point_at("Timeline", line.width / 2.0, y)
  }

  expect (clock(tab) - 1650).abs() < 22 and ends(tab) == [0, 3300]
}

test "a finger whose moment is forgotten before it lifts goes to the oldest that's left" {
  set_time_limit(32m)
  tab = open_paused_at(36_000)
  tab.click("1×")
  tab.finger_down("Timeline", 2.0, 28.0)
  wait(1s)
  tab.finger_up()
  expect clock_says(tab) == "0:01.00" and tab.is_visible("Play")
}

test "a swipe from the patience slider only scrolls, and a tap or a drag sets it" {
  set_time_limit(32m)
  tab = open_paused_at(3984, has_touch_screen: true)
  resize(tab, 390, 800)
  slide_to(tab, 2308)
  marks = tab.count(css(".mark"))
  swipe(tab, css("html"), 270.0, 770.0, [(0.0, -110.0)])

  slider = tab.bounding_box(patience)
  (track, thumb, y) =
    (270.0 - slider.x, 8.0 + (slider.width - 16.0) * 5.0 / 23.0, slider.height / 2.0)
  for x in [track, thumb] {
    for down in [-90.0, 90.0] {
      before = tab.bounding_box(patience).y
      swipe(tab, patience, x, y, [(0.0, down)])
      expect (tab.bounding_box(patience).y - before) / down > 0.5
      expect tab.texts(css(".patience b")) == ["3.0 s"] and tab.value(patience) == "180"
      expect clock(tab) == 2308 and ends(tab) == [0, 3984] and tab.count(css(".mark")) == marks
    }
  }

  swipe(tab, patience, track, y, [])
  expect tab.texts(css(".patience b")) == ["9.0 s"] and ends(tab) == [0, 2308]
  swipe(tab, patience, track, y, [(-track, 0.0)])
  expect tab.texts(css(".patience b")) == ["0.5 s"] and tab.value(patience) == "30"

  // The keys still work after a scroll.
  swipe(tab, patience, track, y, [(0.0, -40.0)])
  tab.press_in(patience, "right")
  expect tab.texts(css(".patience b")) == ["1.0 s"]
}

// A hand may slant, waver as it sets off, or turn aside once the page is moving.
const scrolls: List<List<(F64, F64)>> = [
  [(0.0, -45.0)],
  [(-30.0, -45.0)],
  [(9.0, -2.0), (9.0, -45.0)],
  [(0.0, -40.0), (-120.0, -40.0)],
]

test "a swipe that scrolls changes nothing, whichever control it begins on" {
  set_time_limit(32m)
  tab = open_in_the_past(320, 480)
  before = state(tab)
  for control in [
    "Timeline",
    "Launch",
    "Floor plan",
    "Walk-ins",
    patience,
    "Dessert for Ruby feast",
  ] {
    for moves in scrolls {
      var has_scrolled = false
      for vertical in [1.0, -1.0] {
        tab.focus(control)
        box = tab.bounding_box(control)
        inward = if box.x + box.width * 0.6 < 160.0 { -1.0 } else { 1.0 }
        room_below = 479.0 - box.y - box.height / 2.0
        way = moves.map(((across, down)) => (across * inward, min(down * vertical, room_below)))
        swipe(tab, control, box.width * 0.6, box.height / 2.0, way)
        expect state(tab) == before
        if tab.bounding_box(control) != box { has_scrolled = true }
      }

      expect has_scrolled
    }
  }
}

test "a second finger that lands on the patience during a scroll changes nothing" {
  set_time_limit(32m)
  tab = open_in_the_past(390, 1000)
  before = state(tab)
  tab.finger_down("Ruby feast", 20.0, 10.0)
  tab.finger_move("Ruby feast", 20.0, -30.0)
  tab.finger_down(patience, 250.0, 8.0, finger: 2)
  tab.finger_up(finger: 2)
  tab.finger_up()
  expect state(tab) == before
}

test "a drag on the patience is asked about once, and declining puts its thumb back" {
  set_time_limit(32m)
  tab = open_before_a_drawing()
  slider = tab.bounding_box(patience)
  tab.point_at(patience, slider.width * 0.6, slider.height / 2.0)
  tab.pointer_down()
  asking = tab.bounding_box(css("dialog"))
  tab.point_at(css("dialog"), slider.x + slider.width * 0.9 - asking.x, slider.y - asking.y)
  tab.pointer_up()
  tab.click("Cancel")
  tab.point_at(patience, slider.width * 0.4, slider.height / 2.0)
  expect not tab.is_visible(question) and tab.value(patience) == "180" and ends(tab) == [0, 180]
}

test "a finger's tap or drag on the patience is asked about once, and doesn't answer for itself" {
  set_time_limit(32m)
  tab = open_before_a_drawing()
  resize(tab, 390, 800)
  for moves in [List<(F64, F64)>(), [(-200.0, 0.0)]] {
    tab.focus(patience)
    swipe(tab, patience, 250.0, 8.0, moves)
    expect tab.is_visible(question)
    tab.press("escape")
    expect not tab.is_visible(question) and tab.value(patience) == "180" and ends(tab) == [0, 180]
  }
}
