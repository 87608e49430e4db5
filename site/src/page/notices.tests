// Where a notice lies, which is never over a card.
import test_tabs { BrowserTab, css, open_blank_tab, wait }
import ../helpers/opening { open_paused_at }
import ../helpers/pointing { press_dessert }
import ../helpers/reading { card }
import ../helpers/windows { is_inside, resize, window_of, windows }

with test_tabs

const too_poor = "Sapphire needs two grains at home to pay for a dessert."

// Whether there are notices, each whole in the window and clear of Sapphire's button and count.
fn are_notices_clear(tab: BrowserTab, width: Int, height: Int) -> Bool {
  window = window_of(width, height)
  parts = tab.bounding_boxes(css(".sapphire :is(.dessert, .count)"))
  tab.is_visible(too_poor) and tab.bounding_boxes(css(".toast")).all(notice => {
    is_inside(notice, window) and not parts.any(part => part.overlaps(notice))
  })
}

// Turns the wheel over the panel, to bring the foot of Sapphire's button as near to `y` as it goes.
fn scroll_dessert_to(tab: BrowserTab, y: F64) {
  tab.focus("Dessert for Sapphire feast")
  for _ in 0..2 {
    button = tab.bounding_box(css(".sapphire .dessert"))
    tab.scroll_by(css(".panel"), 0.0, button.y + button.height - y)
  }
}

test "a refusal leaves a card at the foot of a phone uncovered, and its button takes a second tap" {
  set_time_limit(32m)
  tab = open_paused_at(1824, has_touch_screen: true)
  for (width, height) in [(390, 800), (320, 568)] {
    resize(tab, width, height)
    scroll_dessert_to(tab, F64(height) - 2.0)
    expect tab.bounding_box(css(".sapphire .dessert")).y > F64(height) - 40.0
    for taps in 1..=2 {
      press_dessert(tab, "sapphire", is_finger: true)
      wait(600ms)
      expect are_notices_clear(tab, width, height) and tab.count(css(".toast")) == taps
      expect card(tab, "sapphire")[0] == "0 of 256 home"
    }

    wait(6s)
  }
}

test "in any window, however a card is scrolled, a pile of refusals leaves it uncovered" {
  set_time_limit(32m)
  tab = open_blank_tab()
  if each(true, false) { tab.add_touch_screen() }
  tab.visit("/")
  for (width, height) in windows {
    resize(tab, width, height)
    for _ in 0..3 { tab.press_in("Dessert for Amethyst supper", "enter") }
    tab.press_in("Dessert for Sapphire feast", "enter")
    wait(600ms)

    // The card can be anywhere in the panel, and a panel is highest when the page is scrolled down.
    window = window_of(width, height)
    tab.scroll_by(css(".toolbar"), 0.0, 1000.0)
    panel = tab.bounding_box(css(".panel"))
    expect tab.is_visible(too_poor)
    for notice in tab.bounding_boxes(css(".toast")) {
      expect is_inside(notice, window) and not notice.overlaps(panel)
    }

    wait(6s)
  }
}
