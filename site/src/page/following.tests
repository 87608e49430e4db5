// Following one banquet, whether it's chosen by its card or by Stop at blunders.
import test_tabs { BrowserTab, becomes_true, css, wait }
import ../helpers/looking { is_gold, is_near, on_the_way, redraw, twin_of }
import ../helpers/opening { open_paused_at, open_restaurant, play_to, slide_to }
import ../helpers/reading { clock, ends, followed, read_counts, scores }

with test_tabs

test "following a banquet hides the others' gold, and shows shares that add up to its token" {
  set_time_limit(8m)
  tab = open_restaurant()
  tab.click("Pause")
  twin = twin_of(tab)
  other = twin.parties[1].banquet.ledger.shares.values()
    .filter_map(share => {
      if share.errand is :order(_, trip) { on_the_way(trip, twin) } else { none }
    })[0]

  redraw(tab)
  expect is_near(tab, other, 2.4, color => is_gold(color))
  tab.click("Amethyst supper")
  redraw(tab)
  expect not is_near(tab, other, 2.4, color => is_gold(color))

  tab.click("Ruby feast")
  shares = read_counts(tab).map(((grains, _)) => grains)
  home = twin.parties[0].banquet.ledger.home
  expect shares.size > 1 and home > 0 and home + shares.sum() == 256

  tab.click("Ruby feast")
  expect tab.count(css(".share")) == 0
}

test "a banquet stays followed only while that very one is at its table" {
  set_time_limit(32m)
  tab = open_paused_at(4800)
  tab.click("Ruby coronation")
  slide_to(tab, 2400)
  expect tab.is_visible("Ruby feast") and followed(tab) == [] and tab.count(css(".share")) == 0

  tab.click("Now")
  tab.click("Emerald coronation")
  slide_to(tab, 2400)
  expect followed(tab) == ["Emerald coronation"] and tab.count(css(".share")) > 0
}

test "a banquet that has left isn't followed again when a step brings it back" {
  set_time_limit(32m)
  tab = open_restaurant()
  tab.click("Ruby feast")
  play_to(tab, 3269)
  expect followed(tab) == ["Ruby feast"]
  tab.click("Step forward")
  expect not tab.is_visible("Ruby feast") and followed(tab) == []
  tab.click("Step back")
  expect tab.is_visible("Ruby feast") and followed(tab) == []
}

fn play_until_it_stops(tab: BrowserTab, speed: Str) -> Int {
  tab.click(speed)
  expect becomes_true(30s, () => tab.is_visible("Play"))
  clock(tab)
}

test "Stop at blunders pauses in the very tick and follows the banquet, live and in a replay" {
  set_time_limit(32m)
  tab = open_restaurant()
  expect not tab.is_checked("Stop at blunders")
  tab.click("Stop at blunders")
  expect play_until_it_stops(tab, "4×") == 2308 and followed(tab) == ["Ruby feast"]
  expect read_counts(tab).sum(((grains, _)) => grains) == 5 and ends(tab) == [0, 2308]

  // It goes on at its own pace, with nothing to make up.
  tab.click("¼×")
  wait(200ms)
  expect clock(tab) == 2311

  expect play_until_it_stops(tab, "4×") == 3405 and followed(tab) == ["Sapphire feast"]
  expect tab.texts(css(".sapphire .count")) == ["248 of 256 home"]
  expect scores(tab) == ["1 right", "2 too soon", "1 first, 0 late"]

  for (from, speed) in [(2100, "4×"), (2290, "1×"), (2307, "¼×")] {
    slide_to(tab, from)
    expect play_until_it_stops(tab, speed) == 2308 and followed(tab) == ["Ruby feast"]
  }

  slide_to(tab, 0)
  expect tab.is_checked("Stop at blunders") and ends(tab) == [0, 3405]
  tab.click("Stop at blunders")
  slide_to(tab, 2300)
  play_to(tab, 2320)
  expect followed(tab) == [] and ends(tab) == [0, 3405]
}
