// Ways to open the page, and to bring it to a moment of the evening.
import test_tabs { BrowserTab, becomes_true, css, open_blank_tab, wait }
import ../rooms { Room }
import ./pointing { click_at, draw_passage, way_to }
import ./reading { clock }

// Drawing is slow without a real GPU, so frames are few, and are drawn only during `redraw`.
pub fn open_restaurant(has_touch_screen: Bool = false) -> BrowserTab {
  tab = open_blank_tab()
  if has_touch_screen { tab.add_touch_screen() }
  tab.add_gpu()
  tab.resize(1200, 700)
  tab.set_gpu_drawing(false)
  tab.set_frame_rate(5)
  tab.visit("/")
  wait(400ms)
  tab
}

// Starts afresh with no guests, and with only the hall's own passages.
pub fn open_bare_restaurant() -> BrowserTab {
  tab = open_restaurant(has_touch_screen: true)
  tab.click("Walk-ins")
  tab.type("Floor plan", "Bare")
  tab
}

pub fn slide_to(tab: BrowserTab, tick: Int) { tab.type("Timeline", "{tick}") }

// Plays on, more and more slowly, and pauses at a tick.
pub fn play_to(tab: BrowserTab, tick: Int) {
  for (speed, ticks_a_frame) in [("4×", 48), ("1×", 12), ("¼×", 3)] {
    tab.click(speed)
    wait(200ms * ((tick - clock(tab)) / ticks_a_frame))
  }

  tab.click("Pause")
  while clock(tab) < tick { tab.click("Step forward") }
  expect clock(tab) == tick
}

// The opening evening, paused at a tick. One from before the page opened is reached by going back.
// The window is small, since that makes the frames quicker.
pub fn open_paused_at(tick: Int, has_touch_screen: Bool = false) -> BrowserTab {
  tab = open_restaurant(has_touch_screen: has_touch_screen)
  tab.resize(360, 640)
  if tick < clock(tab) { slide_to(tab, tick) } else { play_to(tab, tick) }
  tab
}

// Plays the opening evening to tick 3984, and goes back to its first blunder, at 2308. There it has
// four banquets, and a patience of three seconds.
pub fn look_back(tab: BrowserTab) {
  play_to(tab, 3984)
  slide_to(tab, 2308)
}

// A bare restaurant in which a passage is drawn at tick 120. It's paused at 60, and Now is 180.
pub fn open_before_a_drawing() -> BrowserTab {
  tab = open_bare_restaurant()
  play_to(tab, 120)
  draw_passage(tab, :pastry, :wine_cellar)
  play_to(tab, 180)
  slide_to(tab, 60)
  tab
}

// With no GPU the clock stands still, even while it isn't paused.
pub fn open_in_the_past(width: Int, height: Int) -> BrowserTab {
  tab = open_blank_tab()
  tab.add_touch_screen()
  tab.resize(width, height)
  tab.visit("/")
  slide_to(tab, 1500)
  tab.click("Play")
  tab
}

// Launches six suppers at the grill, and closes its passage while their first orders are in it.
pub fn shut_six_suppers_in(tab: BrowserTab) {
  tab.type("Menu", "Supper, 16 jobs")
  for _ in 0..6 { click_at(tab, Room.grill.center()) }
  wait(200ms)
  click_at(tab, way_to(:grill))
}

pub fn wait_for_last_job(tab: BrowserTab) {
  tab.click("4×")
  expect becomes_true(
    120s,
    () => tab.texts(css(".progress")).all(it => it.contains("No jobs left")),
  )
  tab.click("1×")
}
