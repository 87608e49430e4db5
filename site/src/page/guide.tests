import test_tabs { BrowserTab, css, wait }
import ../looking { clock, open_restaurant }
import ./timebar { ends, open_at }

with test_tabs

fn banquets(tab: BrowserTab) -> List<Text> { tab.texts(css(".banquet h2")) }
fn lists(tab: BrowserTab) -> List<Text> { ["Menu", "Token", "Floor plan"].map(it => tab.value(it)) }

test "P pauses a labyrinth that has just been chosen, and the other keys step through it" {
  set_time_limit(32m)
  tab = open_restaurant()
  tab.resize(360, 640)
  tab.type("Floor plan", "Labyrinth")
  tab.focus("Floor plan")
  wait(25s)
  cards = tab.texts(css(".banquet"))
  tab.press("p")
  wait(400ms)
  expect tab.value("Floor plan") == "labyrinth" and tab.is_visible("Play")
  expect clock(tab) == 1500 and ends(tab) == [0, 1500] and tab.texts(css(".banquet")) == cards

  tab.press(",")
  expect clock(tab) == 1499
  tab.press("n")
  expect clock(tab) == 1500 and tab.is_focused("Floor plan")
}

test "on a list, B does nothing, L launches, and P plays and pauses" {
  set_time_limit(32m)
  tab = open_at(1824)
  before = banquets(tab)
  tab.press_in("Floor plan", "b")
  expect banquets(tab) == before and before.size == 4
  tab.press("l")
  expect banquets(tab) == before + ["Turquoise feast"] and clock(tab) == 1824

  tab.press_in("Menu", "p")
  expect tab.is_visible("Pause")
  tab.press_in("Token", "p")
  expect tab.is_visible("Play") and lists(tab) == ["feast", "usual", "palace"]
}
