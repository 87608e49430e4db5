// Slips of the hand, which mustn't change the evening.
import test_tabs { BrowserTab, css, open_blank_tab, wait }
import ../helpers/opening { open_restaurant, play_to, slide_to }
import ../helpers/pointing { click_at, press_at, swipe, way_to }
import ../helpers/reading { accept, clock, ends, patience, question }
import ../rooms { Room }

with test_tabs

data State {
  tick: Int,
  ends: List<Int>,
  is_paused: Bool,
  panel: List<Text>,
  choices: List<Text>,
  dialogs: Int,
}

fn state(tab: BrowserTab) -> State {
  fields = ["Timeline", "Menu", "Token", "Floor plan", patience]
  State {
    tick: clock(tab),
    ends: ends(tab),
    is_paused: tab.is_visible("Play"),
    panel: tab.texts(css(".panel")),
    choices: fields.map(it => tab.value(it))
      + tab.texts(css("[aria-pressed=true], label:has(:checked)")),
    dialogs: tab.count(css("dialog[open]")),
  }
}

// With no GPU the clock stands still, even while it isn't paused.
fn open_in_the_past(width: Int, height: Int) -> BrowserTab {
  tab = open_blank_tab()
  tab.add_touch_screen()
  tab.resize(width, height)
  tab.visit("/")
  slide_to(tab, 1500)
  tab.click("Play")
  tab
}

// A hand may slant, waver as it sets off, or turn aside once the page is moving.
const scrolls: List<List<(F64, F64)>> = [
  [(0.0, -45.0)],
  [(-30.0, -45.0)],
  [(9.0, -2.0), (9.0, -45.0)],
  [(0.0, -40.0), (-120.0, -40.0)],
]

test "a swipe that scrolls changes nothing, whichever control it begins on" {
  set_time_limit(32m)
  tab = open_in_the_past(320, 480)
  before = state(tab)
  for control in [
    "Timeline",
    "Launch",
    "Floor plan",
    "Walk-ins",
    patience,
    "Dessert for Ruby feast",
  ] {
    for moves in scrolls {
      var has_scrolled = false
      for vertical in [1.0, -1.0] {
        tab.focus(control)
        box = tab.bounding_box(control)
        inward = if box.x + box.width * 0.6 < 160.0 { -1.0 } else { 1.0 }
        room_below = 479.0 - box.y - box.height / 2.0
        way = moves.map(((across, down)) => (across * inward, min(down * vertical, room_below)))
        swipe(tab, control, box.width * 0.6, box.height / 2.0, way)
        expect state(tab) == before
        if tab.bounding_box(control) != box { has_scrolled = true }
      }

      expect has_scrolled
    }
  }
}

test "a double click on Cancel leaves the evening as it was, and a later click launches" {
  set_time_limit(32m)
  tab = open_restaurant()
  tab.click("Pause")
  click_at(tab, way_to(:pastry))
  tab.click("Reopen")
  play_to(tab, 3984)
  slide_to(tab, 2308)
  tab.click("Start afresh")
  tab.hover("Cancel")
  for _ in 0..2 {
    tab.pointer_down()
    tab.pointer_up()
    wait(150ms)
  }

  expect tab.count(css("dialog[open]")) == 0
  expect tab.count(css(".banquet")) == 4 and ends(tab) == [0, 3984]

  wait(1s)
  click_at(tab, Room.rotisserie.center())
  expect tab.is_visible("Turquoise feast") and ends(tab) == [0, 2308]
}

// The past is in view, a passage was drawn later, and the hall fills the picture. So a click on the
// picture always does something, and starting afresh and launching both ask first. The guide's
// button will lie over the timeline.
fn open_with_much_to_lose() -> BrowserTab {
  tab = open_in_the_past(1800, 700)
  tab.click("Now")
  for key in ["0", "space"] + List.filled(14, "right") + ["space"] {
    tab.press_in(css("canvas"), key)
  }

  slide_to(tab, 1500)
  for _ in 0..3 { tab.click("Zoom in") }
  tab
}

// Opens a dialog by one button, closes it by another, and gives that spot in the window.
fn open_and_close(tab: BrowserTab, opener: Str, closer: Str?, is_finger: Bool) -> (F64, F64) {
  tab.click(opener)
  target = closer else css("dialog")
  if closer is not none { tab.focus(target) }
  box = tab.bounding_box(target)
  (x, y) = if closer is none { (-20.0, box.height / 2.0) } else { (box.width / 2.0, 8.0) }
  press_at(tab, target, x, y, is_finger: is_finger)
  expect state(tab).dialogs == 0
  (box.x + x, box.y + y)
}

// The last is a click outside the guide.
const ways_to_close: List<(Text, Text?)> = [
  ("Start afresh", "Cancel"),
  ("Start afresh", "Lay new passages"),
  ("Launch", "Cancel"),
  ("Launch", accept),
  ("How it works", "Back to the restaurant"),
  ("How it works", none),
]

test "however a click or a tap closes a dialog, that spot does nothing for just half a second" {
  set_time_limit(32m)
  is_finger = each(false, true)
  for (opener, closer) in ways_to_close {
    tab = open_with_much_to_lose()
    (x, y) = open_and_close(tab, opener, closer, is_finger)
    after_one = state(tab)
    for delay in [0ms, 150ms, 340ms] {
      wait(delay)
      press_at(tab, css("html"), x + 4.0, y - 4.0, is_finger: is_finger)
      expect state(tab) == after_one
    }

    wait(20ms)
    press_at(tab, css("html"), x, y, is_finger: is_finger)
    expect state(tab) != after_one
    tab.close()
  }
}

test "a click or a tap elsewhere needn't wait, and nor need one after a key has closed a dialog" {
  set_time_limit(32m)
  is_finger = each(false, true)
  tab = open_with_much_to_lose()
  (x, y) = open_and_close(tab, "Start afresh", "Cancel", is_finger)
  press_at(tab, css("html"), x - 30.0, y, is_finger: is_finger)
  expect tab.is_visible(question)

  wait(1s)
  tab.press_in("Cancel", "enter")
  press_at(tab, css("html"), x, y, is_finger: is_finger)
  expect tab.is_visible(question)
}

test "a double click that puts a notice away doesn't reach the picture under it" {
  set_time_limit(32m)
  tab = open_with_much_to_lose()
  tab.resize(1200, 700)
  tab.press_in("Dessert for Sapphire feast", "enter")
  wait(600ms)
  (before, button) = (state(tab), tab.bounding_box("Dismiss"))
  (x, y) = (button.x + button.width / 2.0, button.y + button.height / 2.0)
  for _ in 0..2 {
    press_at(tab, css("html"), x, y)
    wait(300ms)
  }

  expect tab.count(css(".toast")) == 0 and state(tab) == before
}

test "a second finger that lands on the patience during a scroll changes nothing" {
  set_time_limit(32m)
  tab = open_in_the_past(390, 1000)
  before = state(tab)
  tab.finger_down("Ruby feast", 20.0, 10.0)
  tab.finger_move("Ruby feast", 20.0, -30.0)
  tab.finger_down(patience, 250.0, 8.0, finger: 2)
  tab.finger_up(finger: 2)
  tab.finger_up()
  expect state(tab) == before
}
