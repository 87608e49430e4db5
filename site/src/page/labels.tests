import test_tabs { BoundingBox, BrowserTab, becomes_true, css, wait }
import ../helpers/looking { twin_of }
import ../helpers/opening {
  open_bare_restaurant, open_paused_at, open_restaurant, shut_six_suppers_in, wait_for_last_job,
}
import ../helpers/pointing {
  box_of, canvas_of, click_at, draw_passage, in_window, next_to_the_hall, pixel_of, way_to,
}
import ../helpers/reading { patience, read_counts }
import ../helpers/windows { is_inside, resize, windows }
import ../restaurant { Restaurant }
import ../rooms { Room }
import ../sightings

with test_tabs

// The waiters' words are whole inside the picture, and clear of the hint and of each other.
fn expect_legible_speech(tab: BrowserTab) {
  (canvas, hint) = (canvas_of(tab), tab.bounding_box(css(".hint")))
  bubbles = tab.bounding_boxes(css(".speech"))
  for k, bubble in bubbles {
    expect is_inside(bubble, canvas) and not bubble.overlaps(hint)
    expect not bubbles[..k].any(other => other.overlaps(bubble))
  }
}

test "the head waiter names six suppers that end together, inside a small picture" {
  set_time_limit(8m)
  tab = open_bare_restaurant()
  (width, height) = each((844, 390), (320, 568))
  resize(tab, width, height)
  shut_six_suppers_in(tab)
  wait_for_last_job(tab)
  draw_passage(tab, :grill, :hall)
  expect becomes_true(5s, () => tab.count(css(".banquet.finished")) == 6)
  expect Livery.all.all(livery => tab.has_text(css(".speech.head-waiter"), livery.title))
  expect_legible_speech(tab)
}

test "the rival's blunder is inside the picture, even from close up" {
  set_time_limit(8m)
  tab = open_paused_at(39 * 60)
  resize(tab, 1280, 800)
  for _ in 0..2 { tab.click("Zoom in") }
  expect tab.texts(css(".speech.rival")) == ["Rival: Not a sound. Ruby is finished! …Oh."]
  expect_legible_speech(tab)
}

// Pauses a bare restaurant while both waiters are speaking of this many banquets.
fn make_both_speak(tab: BrowserTab, banquets: Int) {
  tab.type("Menu", "Supper, 16 jobs")
  tab.type("Token", "1,024 grains")
  tab.type(patience, "720")
  kitchens = next_to_the_hall[..banquets]
  for room in kitchens { click_at(tab, room.center()) }
  wait(200ms)
  for room in kitchens { click_at(tab, way_to(room)) }
  wait_for_last_job(tab)
  for room in kitchens { draw_passage(tab, room, :hall) }
  expect becomes_true(5s, () => tab.count(css(".banquet.finished")) == banquets)
  tab.type(patience, "30")
  wait(200ms)
  tab.click("Pause")
  for waiter in [".head-waiter", ".rival"] {
    words = tab.texts(css(".speech{waiter}"))[0]
    expect Livery.all.count(livery => words.contains(livery.title)) == banquets
  }
}

// The whole restaurant, the hall from nearer and nearer, and then two far corners.
fn from_each_viewpoint(tab: BrowserTab, look: fn()) {
  look()
  for _ in 0..2 {
    tab.click("Zoom in")
    look()
  }

  for (from, to) in [(0.9, 0.1), (0.1, 0.9)] {
    canvas = canvas_of(tab)
    for _ in 0..5 {
      tab.point_at(css("canvas"), canvas.width * from, canvas.height * from)
      tab.pointer_down()
      tab.point_at(css("canvas"), canvas.width * to, canvas.height * to)
      tab.pointer_up()
    }

    look()
  }
}

test "all that both waiters say can be read, in any window and from any viewpoint" {
  set_time_limit(8m)
  tab = open_bare_restaurant()
  make_both_speak(tab, each(6, 2))
  from_each_viewpoint(tab, () => {
    for (width, height) in windows {
      resize(tab, width, height)
      expect tab.count(css(".speech")) == 2
      expect_legible_speech(tab)
    }
  })
}

test "a phone shows the name of the room that a card says is out of reach" {
  set_time_limit(8m)
  tab = open_bare_restaurant()
  resize(tab, 390, 800)
  for room in next_to_the_hall { click_at(tab, way_to(room)) }
  expect tab.count(css(".room-name")) == 0
  tab.click("Launch")
  expect tab.texts(css(".progress")) == ["1 job out, 1 with no way through to Bakery"]
  expect tab.texts(css(".room-name")) == ["Bakery"]
  expect tab.bounding_box(css(".room-name")).overlaps(box_of(:bakery, canvas_of(tab)))

  draw_passage(tab, :hall, :bakery)
  expect tab.texts(css(".progress")) == ["1 job out"] and tab.count(css(".room-name")) == 0
}

// Each room on a card has its name whole inside the picture, where no other words hide it.
fn expect_legible_names(tab: BrowserTab, wanted: [Room]) {
  canvas = canvas_of(tab)
  (titles, names) = (tab.texts(css(".room-name")), tab.bounding_boxes(css(".room-name")))
  var others = tab.bounding_boxes(css(".speech"))
  for room in wanted {
    expect titles.count(title => title == room.title) == 1
    name = names[titles.find(room.title) else panic("it was counted")]
    expect is_inside(name, canvas) and not others.any(other => other.overlaps(name))
    others.push(name)
  }
}

test "every room that a card names can be found, in any window and from any viewpoint" {
  set_time_limit(8m)
  tab = open_bare_restaurant()
  tab.type("Menu", "Supper, 16 jobs")
  click_at(tab, Room.grill.center())
  wait(200ms)
  for room in next_to_the_hall { click_at(tab, way_to(room)) }

  // These are side by side, at the edges, and where the rival speaks.
  far_off: List<Room> = [:smokehouse, :herb_garden, :confectionery, :tea_room, :mushrooms]
  for room in far_off { click_at(tab, room.center()) }
  expect becomes_true(60s, () => tab.count(css(".speech.rival")) == 1)
  tab.click("Pause")
  cards = tab.texts(css(".progress"))
  wanted = Room.all.filter(room => cards.any(card => card.contains(room.title)))
  expect wanted == [Room.hall] + far_off

  from_each_viewpoint(tab, () => {
    for (width, height) in windows {
      resize(tab, width, height)
      expect_legible_names(tab, wanted)
    }
  })
}

fn expect_counts_apart(tab: BrowserTab) {
  if tab.count(css(".share")) == 0 { return }
  boxes = tab.bounding_boxes(css(".share"))
  expect boxes.count(box => boxes.count(other => other.overlaps(box)) > 1) == 0
}

fn totals(counts: [(Int, Int)]) -> (Int, Int) { (counts.sum(it => it.0), counts.sum(it => it.1)) }

test "the emerald coronation's counts can all be read, and add up, on a desktop and a phone" {
  set_time_limit(8m)
  tab = open_paused_at(3300)
  resize(tab, 1280, 800)
  tab.click("Emerald coronation")
  expect tab.texts(css(".emerald .count")) == ["130 of 384 home"]
  expect_counts_apart(tab)
  expect totals(read_counts(tab)) == (254, 67)

  ice_house = box_of(:ice_house, canvas_of(tab))
  lone = tab.bounding_boxes(css(".share")).find_where(box => box.overlaps(ice_house))
  expect tab.texts(css(".share"))[lone else panic("it has an errand")] == "8"

  resize(tab, 390, 800)
  expect_counts_apart(tab)
  expect totals(read_counts(tab)) == (254, 67)
  for _ in 0..3 {
    tab.click("Zoom in")
    expect tab.count(css(".share")) > 0
    expect_counts_apart(tab)
  }
}

fn distance_to(box: BoundingBox, pixel: (F64, F64)) -> F64 {
  (x, y) = pixel
  max(max(box.x - x, x - box.x - box.width), max(box.y - y, y - box.y - box.height))
}

fn emerald_places(twin: Restaurant) -> List<Vec2> {
  sightings.all(twin).filter(it => it.livery == :emerald and it.grains > 0).map(it => it.pose.at)
}

// Each count is within a finger's width of an errand, and each errand of a count.
fn expect_counts_by(tab: BrowserTab, places: [Vec2]) {
  (canvas, boxes) = (canvas_of(tab), tab.bounding_boxes(css(".share")))
  pixels = places.map(place => in_window(place, canvas))
  expect boxes.all(box => is_inside(box, canvas) and pixels.any(it => distance_to(box, it) < 40.0))
  expect pixels.all(pixel => boxes.any(box => distance_to(box, pixel) < 40.0))
}

test "a crowd's counts are apart, by their errands and complete, in any window and from any viewpoint" {
  set_time_limit(8m)
  tab = open_paused_at(3600)
  tab.click("Emerald coronation")
  twin = twin_of(tab)
  emerald = twin.parties.first_where(it => it.livery == :emerald) else panic("it's on a card")
  ledger = emerald.banquet.ledger
  for (width, height) in windows {
    resize(tab, width, height)
    expect totals(read_counts(tab)) == (ledger.issued - ledger.home, ledger.shares.size)
    expect_counts_apart(tab)
    expect_counts_by(tab, emerald_places(twin))
  }

  from_each_viewpoint(tab, () => {
    for (width, height) in windows {
      resize(tab, width, height)
      expect_counts_apart(tab)
    }
  })
}

test "counts step out from under the rival's words" {
  set_time_limit(8m)
  tab = open_paused_at(2520)
  tab.click("Emerald coronation")
  resize(tab, 390, 800)
  (bubble, canvas) = (tab.bounding_box(css(".speech.rival")), canvas_of(tab))
  expect emerald_places(twin_of(tab)).any(it => distance_to(bubble, in_window(it, canvas)) < 0.0)
  expect not tab.bounding_boxes(css(".share")).any(box => box.overlaps(bubble))
}

test "a room's name is just below it" {
  set_time_limit(8m)
  tab = open_restaurant()
  name = tab.bounding_box(css(".room-name", text: "Grill"))
  (x, y) = pixel_of(tab, Room.grill.center() + vec2(0, 6.5))
  top = canvas_of(tab).y
  expect (name.x + name.width / 2.0 - x).abs() < 2.0 and 0.0 <= name.y - top - y < 10.0
}

test "two banquets that are shut in together, and then let out, are both declared" {
  set_time_limit(8m)
  tab = open_bare_restaurant()
  tab.type("Menu", "Supper, 16 jobs")
  tab.type("Token", "1,024 grains")
  for _ in 0..2 { click_at(tab, Room.pastry.center()) }
  wait(200ms)
  click_at(tab, vec2(36, 0))
  tab.click("4×")
  expect becomes_true(120s, () => tab.count(css(".progress"), showing: "No jobs left") == 2)

  draw_passage(tab, :pastry, :hall)
  expect becomes_true(5s, () => tab.count(css(".speech.head-waiter")) == 1)
  expect tab.texts(css(".speech.head-waiter")) == [
    "Head waiter: All 1,024 grains are home. Ruby is finished. All 1,024 grains are home. Sapphire is finished.",
  ]
}
