import test_tabs { BrowserTab, css, wait }
import ../helpers/opening { look_back, open_in_the_past, open_restaurant, slide_to }
import ../helpers/pointing { click_at, press_at, way_to }
import ../helpers/reading { accept, ends, question, state }
import ../rooms { Room }

with test_tabs

test "a double click on Cancel leaves the evening as it was, and a later click launches" {
  set_time_limit(32m)
  tab = open_restaurant()
  tab.click("Pause")
  click_at(tab, way_to(:pastry))
  tab.click("Reopen")
  look_back(tab)
  tab.click("Start afresh")
  tab.hover("Cancel")
  for _ in 0..2 {
    tab.pointer_down()
    tab.pointer_up()
    wait(150ms)
  }

  expect tab.count(css("dialog[open]")) == 0
  expect tab.count(css(".banquet")) == 4 and ends(tab) == [0, 3984]

  wait(1s)
  click_at(tab, Room.rotisserie.center())
  expect tab.is_visible("Turquoise feast") and ends(tab) == [0, 2308]
}

// The past is in view, a passage was drawn later, and the hall fills the picture. So a click on the
// picture always does something, and starting afresh and launching both ask first. The guide's
// button will lie over the timeline.
fn open_with_much_to_lose() -> BrowserTab {
  tab = open_in_the_past(1800, 700)
  tab.click("Now")
  for key in ["0", "space"] + List.filled(14, "right") + ["space"] {
    tab.press_in(css("canvas"), key)
  }

  slide_to(tab, 1500)
  for _ in 0..3 { tab.click("Zoom in") }
  tab
}

// Opens a dialog by one button, closes it by another, and gives that spot in the window.
fn open_and_close(tab: BrowserTab, opener: Str, closer: Str?, is_finger: Bool) -> (F64, F64) {
  tab.click(opener)
  target = closer else css("dialog")
  if closer is not none { tab.focus(target) }
  box = tab.bounding_box(target)
  (x, y) = if closer is none { (-20.0, box.height / 2.0) } else { (box.width / 2.0, 8.0) }
  press_at(tab, target, x, y, is_finger: is_finger)
  expect state(tab).dialogs == 0
  (box.x + x, box.y + y)
}

// The last is a click outside the guide.
const ways_to_close: List<(Text, Text?)> = [
  ("Start afresh", "Cancel"),
  ("Start afresh", "Lay new passages"),
  ("Launch", "Cancel"),
  ("Launch", accept),
  ("How it works", "Back to the restaurant"),
  ("How it works", none),
]

test "however a click or a tap closes a dialog, that spot does nothing for just half a second" {
  set_time_limit(32m)
  is_finger = each(false, true)
  for (opener, closer) in ways_to_close {
    tab = open_with_much_to_lose()
    (x, y) = open_and_close(tab, opener, closer, is_finger)
    after_one = state(tab)
    for delay in [0ms, 150ms, 340ms] {
      wait(delay)
      press_at(tab, css("html"), x + 4.0, y - 4.0, is_finger: is_finger)
      expect state(tab) == after_one
    }

    wait(20ms)
    press_at(tab, css("html"), x, y, is_finger: is_finger)
    expect state(tab) != after_one
    tab.close()
  }
}

test "a click or a tap elsewhere needn't wait, and nor need one after a key has closed a dialog" {
  set_time_limit(32m)
  is_finger = each(false, true)
  tab = open_with_much_to_lose()
  (x, y) = open_and_close(tab, "Start afresh", "Cancel", is_finger)
  press_at(tab, css("html"), x - 30.0, y, is_finger: is_finger)
  expect tab.is_visible(question)

  wait(1s)
  tab.press_in("Cancel", "enter")
  press_at(tab, css("html"), x, y, is_finger: is_finger)
  expect tab.is_visible(question)
}

test "a double click that puts a notice away doesn't reach the picture under it" {
  set_time_limit(32m)
  tab = open_with_much_to_lose()
  tab.resize(1200, 700)
  tab.press_in("Dessert for Sapphire feast", "enter")
  wait(600ms)
  (before, button) = (state(tab), tab.bounding_box("Dismiss"))
  (x, y) = (button.x + button.width / 2.0, button.y + button.height / 2.0)
  for _ in 0..2 {
    press_at(tab, css("html"), x, y)
    wait(300ms)
  }

  expect tab.count(css(".toast")) == 0 and state(tab) == before
}
