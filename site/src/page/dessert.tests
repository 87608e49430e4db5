// A card's Dessert button.
import shading { vec2 }
import test_tabs { becomes_true, css, wait }
import ../helpers/looking { is_dark, is_gold, is_near, redraw }
import ../helpers/opening {
  open_bare_restaurant, open_paused_at, open_restaurant, play_to, slide_to,
}
import ../helpers/pointing { click_at, draw_passage, press_at, press_dessert, way_to }
import ../helpers/reading {
  accept, card, clock, ends, followed, hearsay, question, read_counts, scores,
}
import ../helpers/windows { is_inside, resize, windows }
import ../rooms { Room }

with test_tabs

const for_ruby = "Dessert for Ruby feast"
const for_amethyst = "Dessert for Amethyst supper"

test "each dessert takes half of what's home, from the card, its bar and the plate" {
  set_time_limit(32m)
  tab = open_paused_at(1800)
  resize(tab, 1200, 700)
  others = tab.texts(css(".banquet:not(.ruby)"))
  expect card(tab, "ruby") == ["159 of 256 home", "8 jobs out"] and others.size == 3

  // The plate fills clockwise from the top, and this is three eighths of the way round.
  on_the_plate = vec2(1.5, -14.5)
  redraw(tab)
  expect is_near(tab, on_the_plate, 0.4, color => is_gold(color))

  tab.click(for_ruby)
  expect card(tab, "ruby") == ["80 of 256 home", "9 jobs out"]
  tab.click(for_ruby)
  expect card(tab, "ruby") == ["40 of 256 home", "10 jobs out"]
  expect tab.name_of(css(".ruby .gold-bar")) == "40 home, 77 returning, 139 at work"
  expect clock(tab) == 1800 and tab.is_visible("Play") and followed(tab) == []
  expect tab.texts(css(".banquet:not(.ruby)")) == others
  redraw(tab)
  expect not is_near(tab, on_the_plate, 0.4, color => not is_dark(color))

  tab.click("4×")
  expect becomes_true(30s, () => tab.count(css(".ruby.finished")) == 1)
}

test "a dessert that's ordered a tick before the blunder is one more job that he missed" {
  set_time_limit(32m)
  tab = open_paused_at(2307)
  tab.click(for_ruby)
  expect card(tab, "ruby") == ["126 of 256 home", "2 jobs out"]
  tab.click("Step forward")
  expect hearsay(tab, "ruby") == "Rival spoke too soon, and missed 2 jobs"
}

test "a dessert traps the rival, and is forgotten by a deed before it" {
  set_time_limit(32m)
  tab = open_paused_at(3300)
  expect card(tab, "amethyst") == ["246 of 256 home", "No jobs left"]
  tab.click(for_amethyst)
  expect card(tab, "amethyst") == ["123 of 256 home", "1 job out"]
  tab.click("Stop at blunders")
  tab.click("1×")
  expect becomes_true(5s, () => tab.is_visible("Play"))
  expect clock(tab) == 3363 and followed(tab) == ["Amethyst supper"]
  expect card(tab, "amethyst")[0] == "128 of 256 home"
  expect read_counts(tab).sum(((grains, _)) => grains) == 128
  expect hearsay(tab, "amethyst") == "Rival spoke too soon, and missed 1 job"
  expect scores(tab) == ["1 right", "2 too soon", "0 first, 0 late"]

  slide_to(tab, 3299)
  expect card(tab, "amethyst") == ["246 of 256 home", "No jobs left"]
  tab.click("Step forward")
  expect card(tab, "amethyst") == ["123 of 256 home", "1 job out"]

  slide_to(tab, 3299)
  tab.click("Walk-ins")
  expect not tab.is_visible(question) and ends(tab) == [0, 3299]
  tab.click("Stop at blunders")
  play_to(tab, 3363)
  expect hearsay(tab, "amethyst") == "Rival was right, and spoke first"
  play_to(tab, 3593)
  expect card(tab, "amethyst") == ["256 of 256 home", "Finished. Every grain is home."]
  tab.click("Step back")
  expect tab.count(css(".amethyst.finished")) == 0
}

test "a dessert doesn't change what the rival has already said" {
  set_time_limit(32m)
  tab = open_paused_at(3400)
  expect card(tab, "amethyst")[0] == "251 of 256 home"
  tab.click(for_amethyst)
  expect card(tab, "amethyst") == ["126 of 256 home", "1 job out"]
  for tick in [3400, 3593] {
    play_to(tab, tick)
    expect hearsay(tab, "amethyst") == "Rival was right, and spoke first"
    expect scores(tab)[2] == "1 first, 0 late" and tab.count(css(".mark.announcement")) == 1
  }

  expect card(tab, "amethyst")[0] == "131 of 256 home"
}

test "a dessert with no way to the Pastry waits, until its passage is reopened" {
  set_time_limit(32m)
  tab = open_bare_restaurant()
  click_at(tab, way_to(:pastry))
  tab.type("Menu", "Supper, 16 jobs")
  click_at(tab, Room.grill.center())
  tab.click("4×")
  expect becomes_true(30s, () => {
    (card(tab, "ruby")[0].cut(' ').0.to_int() else panic("it's a number")) >= 110
  })

  tab.click("Dessert for Ruby supper")
  expect card(tab, "ruby")[1].ends_with(", 1 with no way through to Pastry")
  expect tab.texts(css(".sign")) == ["Pastry"]

  wait(15s)
  expect card(tab, "ruby")[1] == "1 job out, 1 with no way through to Pastry"
  tab.click("Reopen")
  expect card(tab, "ruby")[1] == "1 job out" and tab.count(css(".sign")) == 0
  expect becomes_true(5s, () => card(tab, "ruby")[0] == "256 of 256 home")
}

test "a dessert that's refused says why, asks nothing, forgets nothing and follows nobody" {
  set_time_limit(32m)
  tab = open_restaurant()
  play_to(tab, 2900)
  draw_passage(tab, :pastry, :wine_cellar)
  slide_to(tab, 2850)
  press_dessert(tab, "ruby")
  expect tab.is_visible("Ruby is finished, so it's too late for dessert.")
  expect tab.attribute(for_ruby, "aria-disabled") == "true"

  slide_to(tab, 1800)
  press_dessert(tab, "sapphire")
  expect tab.is_visible("Sapphire needs two grains at home to pay for a dessert.")
  expect not tab.is_visible(question) and ends(tab) == [0, 2900] and followed(tab) == []
}

test "a dessert asks before it forgets a drawing" {
  set_time_limit(32m)
  tab = open_restaurant()
  play_to(tab, 1900)
  draw_passage(tab, :pastry, :wine_cellar)
  slide_to(tab, 1800)
  tab.click(for_ruby)
  expect tab.is_visible(question)
  tab.click("Cancel")
  expect card(tab, "ruby")[0] == "159 of 256 home" and ends(tab) == [0, 1900]
  tab.click(for_ruby)
  tab.click(accept)
  expect card(tab, "ruby")[0] == "80 of 256 home" and ends(tab) == [0, 1800]
}

test "the keyboard orders desserts down to the last grain, and keeps its place" {
  set_time_limit(32m)
  tab = open_paused_at(1800)
  tab.press_in("Ruby feast", "tab")
  for k, home in [80, 40, 20, 10, 5, 3, 2, 1, 1] {
    tab.press(if k % 2 == 0 { "enter" } else { "space" })
    expect card(tab, "ruby") == ["{home} of 256 home", "{min(9 + k, 16)} jobs out"]
    expect tab.is_focused(for_ruby) and followed(tab) == []
  }
}

test "a mouse or a finger on the button leaves the following alone, and the rest of the card doesn't" {
  set_time_limit(32m)
  is_finger = each(false, true)
  tab = open_paused_at(1800, has_touch_screen: is_finger)
  resize(tab, 320, 1400)
  tab.click("Sapphire feast")
  press_dessert(tab, "ruby", is_finger: is_finger)
  expect card(tab, "ruby")[0] == "80 of 256 home" and followed(tab) == ["Sapphire feast"]

  // These are on the count, the bar, the jobs and the rival's words.
  for k, (x, y) in [(250.0, 12.0), (100.0, 35.0), (40.0, 52.0), (150.0, 70.0)] {
    press_at(tab, css(".ruby"), x, y, is_finger: is_finger)
    expect followed(tab).size == (k + 1) % 2 and card(tab, "ruby")[0] == "80 of 256 home"
  }
}

test "in any window the button is inside its card, clear of the words, and large enough to press" {
  set_time_limit(32m)
  tab = open_paused_at(1800, has_touch_screen: each(true, false))
  for (width, height) in windows {
    resize(tab, width, height)
    (whole, button) = (tab.bounding_box(css(".ruby")), tab.bounding_box(for_ruby))
    expect is_inside(button, whole) and whole.x + whole.width <= F64(width)
    expect button.width >= 48.0 and button.height >= 24.0
    parts = tab.bounding_boxes(css(".ruby :is(header, .gold-bar, p)"))
    expect parts.size == 4 and not parts.any(part => part.overlaps(button))
  }
}
