import test_tabs { BrowserTab, css, wait }
import ../helpers/opening { open_paused_at, open_restaurant }
import ../helpers/pointing { click_at, way_to }
import ../helpers/reading { banquets, clock, ends, patience }
import ../plans { Plan }

with test_tabs

fn lists(tab: BrowserTab) -> List<Text> { ["Menu", "Token", "Floor plan"].map(it => tab.value(it)) }

test "P pauses a labyrinth that has just been chosen, and the other keys step through it" {
  set_time_limit(32m)
  tab = open_restaurant()
  tab.resize(360, 640)
  tab.type("Floor plan", "Labyrinth")
  tab.focus("Floor plan")
  wait(25s)
  cards = tab.texts(css(".banquet"))
  tab.press("p")
  wait(400ms)
  expect tab.value("Floor plan") == "labyrinth" and tab.is_visible("Play")
  expect clock(tab) == 1500 and ends(tab) == [0, 1500] and tab.texts(css(".banquet")) == cards

  tab.press(",")
  expect clock(tab) == 1499
  tab.press("n")
  expect clock(tab) == 1500 and tab.is_focused("Floor plan")
}

test "on a list, B does nothing, L launches, and P plays and pauses" {
  set_time_limit(32m)
  tab = open_paused_at(1824)
  before = banquets(tab)
  tab.press_in("Floor plan", "b")
  expect banquets(tab) == before and before.size == 4
  tab.press("l")
  expect banquets(tab) == before + ["Turquoise feast"] and clock(tab) == 1824

  tab.press_in("Menu", "p")
  expect tab.is_visible("Pause")
  tab.press_in("Token", "p")
  expect tab.is_visible("Play") and lists(tab) == ["feast", "usual", "palace"]
}

// In this order, each of these has something to do.
const busy_keys: List<Text> = ["l", "p", "r", "<", ",", ">", ".", "n"]

expect page_keys.all(command => command.id == :guide or busy_keys.has(command.keys))

data Shown { words: List<Text>, is_paused: Bool, can_reopen: Bool }

// What the page shows after each of them, when they're pressed on this control.
fn effects_of_keys(control: Str) -> List<Shown> {
  tab = open_restaurant()
  tab.resize(360, 640)
  click_at(tab, way_to(:grill))
  tab.click("4×")
  wait(4s)
  var effects = List<Shown>()
  for key in busy_keys {
    tab.press_in(control, key)
    words = tab.texts(css(".timebar, .panel")) + lists(tab)
    effects.push(Shown {
      words,
      is_paused: tab.is_visible("Play"),
      can_reopen: tab.is_enabled("Reopen"),
    })
  }

  tab.press_in(control, "?")
  expect tab.is_visible("Things to try")
  tab.close()
  effects
}

test "each of the page's keys does the same on a list, a slider or a switch as on a button" {
  set_time_limit(32m)
  usual = effects_of_keys("Launch")
  for k in 1..usual.size { expect usual[k] != usual[k - 1] }
  for control in ["Menu", "Token", "Floor plan", "Timeline", patience, "Walk-ins"] {
    for k, effect in effects_of_keys(control) { expect effect == usual[k] }
  }
}

test "no plan's initial, small or capital, lays it while the list is closed" {
  set_time_limit(32m)
  tab = open_restaurant()
  tab.resize(360, 640)
  for plan in Plan.all {
    tab.type("Floor plan", plan.title)
    wait(200ms)
    for other in Plan.all {
      initial = other.name.first_bytes(1)
      for key in [Text(initial), initial.upper_ascii(), "shift+{initial}"] {
        now = ends(tab)[1]

        // Leaving the list stops the browser from taking these for the letters of one word.
        tab.focus("Launch")
        tab.press_in("Floor plan", key)
        expect tab.value("Floor plan") == plan.name and ends(tab)[1] == now
      }
    }
  }
}

test "the keys alone choose from each list, whether it's closed or open" {
  set_time_limit(32m)
  tab = open_restaurant()
  for list in ["Menu", "Token", "Floor plan"] { tab.press_in(list, "down") }
  expect lists(tab) == ["coronation", "rich", "labyrinth"]
  tab.press_in("Menu", "s")
  tab.press_in("Token", "2")

  // An open list has the letters to itself.
  tab.focus("Floor plan")
  for key in ["space", "p", "enter"] { tab.press(key) }
  expect lists(tab) == ["supper", "usual", "palace"] and tab.is_visible("Pause")
}
