import shading { Vec2 }
import test_tabs { BrowserTab, css, role, wait }
import ../helpers/looking { has_passage_at, twin_of }
import ../helpers/opening { open_bare_restaurant, open_paused_at, open_restaurant }
import ../helpers/pointing {
  between_rooms, can_close, canvas_of, click_at, draw_passage, point_at, shut_rooms, tap_at, way_to,
}
import ../helpers/reading { banquets, clock, ends, name_x, patience, state }
import ../plans { Plan }
import ../rooms { Room }

with test_tabs

fn lists(tab: BrowserTab) -> List<Text> { ["Menu", "Token", "Floor plan"].map(it => tab.value(it)) }

test "the keys launch, pause and open the guide" {
  set_time_limit(8m)
  tab = open_restaurant()
  tab.press("l")
  expect tab.count(css(".banquet")) == 5
  tab.press("p")
  expect tab.is_visible("Play")
  tab.press("?")
  expect tab.is_visible("Things to try")
  tab.click("Back to the restaurant")
  expect not tab.is_visible("Things to try")
}

test "P pauses a labyrinth that has just been chosen, and the other keys step through it" {
  set_time_limit(32m)
  tab = open_restaurant()
  tab.resize(360, 640)
  tab.type("Floor plan", "Labyrinth")
  tab.focus("Floor plan")
  wait(25s)
  cards = tab.texts(css(".banquet"))
  tab.press("p")
  wait(400ms)
  expect tab.value("Floor plan") == "labyrinth" and tab.is_visible("Play")
  expect clock(tab) == 1500 and ends(tab) == [0, 1500] and tab.texts(css(".banquet")) == cards

  tab.press(",")
  expect clock(tab) == 1499
  tab.press("n")
  expect clock(tab) == 1500 and tab.is_focused("Floor plan")
}

test "on a list, B does nothing, L launches, and P plays and pauses" {
  set_time_limit(32m)
  tab = open_paused_at(1824)
  before = banquets(tab)
  tab.press_in("Floor plan", "b")
  expect banquets(tab) == before and before.size == 4
  tab.press("l")
  expect banquets(tab) == before + ["Turquoise feast"] and clock(tab) == 1824

  tab.press_in("Menu", "p")
  expect tab.is_visible("Pause")
  tab.press_in("Token", "p")
  expect tab.is_visible("Play") and lists(tab) == ["feast", "usual", "palace"]
}

test "the guide lists each button's key, and each key pauses and leaves the zoom and the menu" {
  set_time_limit(32m)
  tab = open_paused_at(2904)
  tab.click("How it works")
  (labels, keys) = (tab.texts(css(".guide .shortcuts dt")), tab.texts(css(".guide .shortcuts dd")))
  listed = Jump.all.map(jump => keys[labels.find(jump.label) else panic("it's listed")])
  expect listed == ["<", ",", ".", ">", "N"]
  tab.press("escape")

  tab.type("Menu", "Supper, 16 jobs")
  tab.click("Zoom in")
  for (key, tick) in [
    ("<", 2850), ("<", 2308), (",", 2307), (".", 2308), (">", 2850), ("n", 2904),
  ] {
    tab.click("¼×")
    tab.press(key)
    expect clock(tab) == tick and tab.is_visible("Play")
  }

  expect tab.value("Menu") == "supper" and tab.is_enabled("Zoom out")
  expect tab.attribute("¼×", "aria-pressed") == "true"

  // With nowhere to go, a key does no more than its button would.
  tab.click("Play")
  for key in [">", "n"] { tab.press(key) }
  expect tab.is_visible("Pause")
}

test "the guide lists the key that reopens, which takes back one closing however long it's held" {
  set_time_limit(8m)
  tab = open_bare_restaurant()
  tab.click("How it works")
  row = tab.texts(css(".guide .shortcuts dt")).find("Reopen the passage that was closed last")
  expect tab.texts(css(".guide .shortcuts dd"))[row else panic("it's listed")] == "R"
  tab.press("escape")

  click_at(tab, way_to(:grill))
  click_at(tab, way_to(:pastry))
  tab.key_down("r")
  tab.key_repeat("r")
  tab.key_up("r")
  expect shut_rooms(tab) == [:grill]
}

// In this order, each of these has something to do.
const busy_keys: List<Text> = ["l", "p", "r", "<", ",", ">", ".", "n"]

expect page_keys.all(command => command.id == :guide or busy_keys.has(command.keys))

data Shown { words: List<Text>, is_paused: Bool, can_reopen: Bool }

// What the page shows after each of them, when they're pressed on this control.
fn effects_of_keys(control: Str) -> List<Shown> {
  tab = open_restaurant()
  tab.resize(360, 640)
  click_at(tab, way_to(:grill))
  tab.click("4×")
  wait(4s)
  var effects = List<Shown>()
  for key in busy_keys {
    tab.press_in(control, key)
    words = tab.texts(css(".timebar, .panel")) + lists(tab)
    effects.push(Shown {
      words,
      is_paused: tab.is_visible("Play"),
      can_reopen: tab.is_enabled("Reopen"),
    })
  }

  tab.press_in(control, "?")
  expect tab.is_visible("Things to try")
  tab.close()
  effects
}

test "each of the page's keys does the same on a list, a slider or a switch as on a button" {
  set_time_limit(32m)
  usual = effects_of_keys("Launch")
  for k in 1..usual.size { expect usual[k] != usual[k - 1] }
  for control in ["Menu", "Token", "Floor plan", "Timeline", patience, "Walk-ins"] {
    for k, effect in effects_of_keys(control) { expect effect == usual[k] }
  }
}

test "a passage that was drawn outlasts the key that launches, while the floor plan has the focus" {
  set_time_limit(8m)
  tab = open_bare_restaurant()
  draw_passage(tab, :pastry, :wine_cellar)
  draw_passage(tab, :pastry, :rotisserie)
  draw_passage(tab, :rotisserie, :oyster_bar)
  drawn = [between_rooms, vec2(45, 13.5), vec2(56.5, 27)]
  expect drawn.all(place => can_close(tab, place))
  tab.press_in("Floor plan", "l")
  expect state(tab).dialogs == 0 and banquets(tab) == ["Ruby feast"]
  expect drawn.all(place => can_close(tab, place)) and tab.value("Floor plan") == "bare"
}

test "no plan's initial, small or capital, lays it while the list is closed" {
  set_time_limit(32m)
  tab = open_restaurant()
  tab.resize(360, 640)
  for plan in Plan.all {
    tab.type("Floor plan", plan.title)
    wait(200ms)
    for other in Plan.all {
      initial = other.name.first_bytes(1)
      for key in [Text(initial), initial.upper_ascii(), "shift+{initial}"] {
        now = ends(tab)[1]

        // Leaving the list stops the browser from taking these for the letters of one word.
        tab.focus("Launch")
        tab.press_in("Floor plan", key)
        expect tab.value("Floor plan") == plan.name and ends(tab)[1] == now
      }
    }
  }
}

test "the keys alone choose from each list, whether it's closed or open" {
  set_time_limit(32m)
  tab = open_restaurant()
  for list in ["Menu", "Token", "Floor plan"] { tab.press_in(list, "down") }
  expect lists(tab) == ["coronation", "rich", "labyrinth"]
  tab.press_in("Menu", "s")
  tab.press_in("Token", "2")

  // An open list has the letters to itself.
  tab.focus("Floor plan")
  for key in ["space", "p", "enter"] { tab.press(key) }
  expect lists(tab) == ["supper", "usual", "palace"] and tab.is_visible("Pause")
}

// Holds a key down until it has been heard this many times.
fn hold(tab: BrowserTab, key: Str, times: Int) {
  if times <= 0 { return }
  tab.key_down(key)
  for _ in 1..times { tab.key_repeat(key) }
  tab.key_up(key)
}

test "the keys alone draw a passage, close it, and launch a banquet in a room" {
  set_time_limit(8m)
  tab = open_bare_restaurant()

  // A step is three paces, and the pastry and the wine cellar are 49 and 80 east of the desk.
  tab.focus(css("canvas"))
  hold(tab, "right", 16)
  tab.press("space")
  hold(tab, "right", 11)
  tab.press("space")
  expect has_passage_at(tab, between_rooms)

  hold(tab, "left", 5)
  tab.press("enter")
  expect not has_passage_at(tab, between_rooms)

  // The wine cellar is now shut in. A key that's held launches only one banquet.
  hold(tab, "right", 5)
  hold(tab, "enter", 3)
  expect tab.texts(css(".progress")) == ["1 job out, 1 with no way through to Wine cellar"]
}

// Steers the ring to the nearest place to `goal` that whole steps can reach.
fn steer_to(tab: BrowserTab, edit at: Vec2, goal: Vec2) {
  steps = ((goal - at) / 3).map(it => it.round())
  (across, down) = (steps.x.to_int_clamped(-99, 99), steps.y.to_int_clamped(-99, 99))
  hold(tab, if across > 0 { "right" } else { "left" }, across.abs())
  hold(tab, if down > 0 { "down" } else { "up" }, down.abs())
  at += steps * 3
}

test "the keys can point at every room and passage, and show every tip" {
  set_time_limit(32m)
  tab = open_restaurant()
  tab.click("Pause")
  var stops = Room.all.map(room => (room.center(), "{room.title}: press Enter to launch"))
  for _, passage in twin_of(tab).house.building.passages {
    stops.push((passage.track.points[7], "Press Enter to close this passage."))
  }

  tab.press_in("Timeline", "shift+tab")
  var at = Vec2.zero()
  while stops.min_by(((place, _)) => (place - at).length()) is some((place, words)) {
    steer_to(tab, edit at, place)
    expect tab.has_text(css(".hint"), words)
    stops.retain(((other, _)) => other != place)
  }

  var tips = Set<Text>()
  while tab.count(css(".banquet :focus")) == 0 {
    tab.press("tab")
    wait(1s)
    for tip in tab.texts(role(:tooltip)) { tips.add(tip) }
  }

  expect tips.has("Guests come by themselves")
    and tips.size == tab.count(css("[data-tip]:not(:disabled)"))
}

test "the camera keeps the ring in view, and a mouse or a finger puts it away" {
  set_time_limit(8m)
  tab = open_bare_restaurant()
  tap_at(tab, between_rooms)
  expect tab.is_focused(css("canvas")) and tab.count(css(".ring")) == 0

  for _ in 0..3 { tab.press("+") }
  pastry = name_x(tab, :pastry)
  hold(tab, "right", 150)
  (shown, canvas) = (tab.bounding_box(css(".ring")), canvas_of(tab))
  expect shown.overlaps(canvas) and name_x(tab, :pastry) < pastry - 400.0

  point_at(tab, between_rooms)
  expect tab.count(css(".ring")) == 0
  tab.press("left")
  expect tab.count(css(".ring")) == 1
  tab.press("tab")
  expect tab.count(css(".ring")) == 0
}
