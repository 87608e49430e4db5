import shading
import test_tabs { css, open_tab }
import ../helpers/looking { color_of, redraw }
import ../helpers/opening { open_paused_at, open_restaurant, play_to, slide_to }
import ../helpers/pointing { canvas_of }
import ../helpers/reading { clock, clock_says, ends, is_showing_the_past, scores }
import ../helpers/windows { is_inside, resize, window_of, windows }

with test_tabs

test "the marks and the steps lead to the declaration, the blunder, and the ticks before them" {
  set_time_limit(32m)
  tab = open_paused_at(3300)
  expect clock_says(tab) == "0:55.00" and tab.count(css(".mark")) == 2
  expect tab.is_disabled("Now") and tab.is_disabled("Next mark") and not is_showing_the_past(tab)

  tab.click("Previous mark")
  expect clock(tab) == 2850 and clock_says(tab) == "0:47.50" and is_showing_the_past(tab)
  expect tab.texts(css(".ruby .count")) == ["256 of 256 home"] and scores(tab)[0] == "1 right"
  tab.click("Step back")
  expect tab.texts(css(".ruby .count")) == ["253 of 256 home"] and scores(tab)[0] == "0 right"

  tab.click("Previous mark")
  expect clock(tab) == 2308 and clock_says(tab) == "0:38.46" and tab.is_disabled("Previous mark")
  expect tab.texts(css(".ruby .count")) == ["251 of 256 home"]
  expect tab.texts(css(".ruby .hearsay")) == ["Rival spoke too soon, and missed 1 job"]
  expect tab.count(css(".speech.rival")) == 1
  tab.click("Step back")
  expect scores(tab)[1] == "0 too soon" and tab.count(css(".speech.rival")) == 0

  tab.click("Next mark")
  expect clock(tab) == 2308
  tab.click("Now")
  expect clock_says(tab) == "0:55.00" and not is_showing_the_past(tab)
  expect tab.texts(css(".emerald .count")) == ["130 of 384 home"]
  expect scores(tab) == ["1 right", "1 too soon", "0 first, 0 late"]

  tab.click("Step forward")
  expect clock(tab) == 3301 and ends(tab) == [0, 3301] and not is_showing_the_past(tab)
}

test "a replay from the doors' opening carries on live, as if nobody had gone back" {
  set_time_limit(32m)
  tab = open_paused_at(3300)
  tab.press_in("Timeline", "home")
  expect clock_says(tab) == "0:00.00" and tab.count(css(".banquet")) == 0
  expect tab.is_disabled("Step back")
  tab.click("Step forward")
  expect tab.texts(css(".ruby :is(.count, .progress)")) == ["0 of 256 home", "1 job out"]

  play_to(tab, 3299)
  expect is_showing_the_past(tab) and ends(tab) == [0, 3300]
  play_to(tab, 3302)
  expect not is_showing_the_past(tab) and ends(tab) == [0, 3302]

  play_to(tab, 5533)
  expect tab.texts(css(".emerald .count")) == ["544 of 544 home"]
  tab.click("Step back")
  expect tab.count(css(".emerald.finished")) == 0
}

test "after twelve minutes the first two are gone, and starting afresh forgets the rest" {
  set_time_limit(32m)
  tab = open_paused_at(43_200)
  expect clock_says(tab) == "12:00.00" and ends(tab) == [7200, 43_200]
  tab.press_in("Timeline", "home")
  expect clock_says(tab) == "2:00.00" and tab.is_disabled("Step back")
  expect scores(tab) == ["4 right", "2 too soon", "2 first, 0 late"]
  expect tab.is_disabled("Previous mark") and tab.count(css(".mark")) > 0

  tab.click("Start afresh")
  expect clock_says(tab) == "0:00.00" and ends(tab) == [0, 0] and tab.count(css(".mark")) == 0
  expect not is_showing_the_past(tab)
}

test "an earlier moment looks just as it did, down to its trails" {
  set_time_limit(32m)
  tab = open_paused_at(2004)
  places = List.filled_by(40, k => shading.vec2(F32(k) * 2 - 78, 0))
  redraw(tab)
  (words, colors) = (tab.texts(css(".panel")), places.map(place => color_of(tab, place)))
  play_to(tab, 2292)
  redraw(tab)
  expect places.map(place => color_of(tab, place)) != colors

  slide_to(tab, 2004)
  redraw(tab)
  expect tab.texts(css(".panel")) == words and places.map(place => color_of(tab, place)) == colors
}

test "a blunder's mark is larger than the others, and says what it is" {
  set_time_limit(32m)
  tab = open_paused_at(3372)
  expect [".blunder", ".declaration", ".announcement"].map(it => tab.name_of(css(".mark{it}"))) == [
    "At 0:38.46, the rival is too soon about Ruby",
    "At 0:47.50, the head waiter declares Ruby",
    "At 0:56.05, the rival is right about Amethyst",
  ]

  boxes = tab.bounding_boxes(css(".mark"))
  expect boxes[1..].all(other => boxes[0].height > other.height * 2.0)
  expect tab.texts(css(".mark.blunder")) == ["!"]
}

test "the timeline fits any window, and on a phone it's in view with a picture as large as ever" {
  set_time_limit(32m)
  tab = open_restaurant(has_touch_screen: each(true, false))
  parts = css(".timebar :is(input, button, .readout > *)")
  for (width, height) in windows {
    resize(tab, width, height)
    canvas = canvas_of(tab)
    tab.press(",")
    expect is_showing_the_past(tab) and canvas_of(tab) == canvas

    window = window_of(width, height)
    boxes = tab.bounding_boxes(parts) + [canvas]
    expect boxes.size == 9
    for k, box in boxes {
      expect is_inside(box, window) and not boxes[..k].any(other => other.overlaps(box))
    }

    if (width, height) == (390, 800) { expect (canvas.width, canvas.height) == (390.0, 306.0) }
    tab.press("n")
  }
}

test "the half minute before the page opened is on the timeline" {
  tab = open_tab("/")
  tab.click("Step back")
  expect clock_says(tab) == "0:29.98" and ends(tab) == [0, 1800]
}
