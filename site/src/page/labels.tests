import test_tabs { BrowserTab, becomes_true, css }
import ../looking {
  draw_passage, is_inside, open_bare_restaurant, open_paused_at, resize, shut_six_suppers_in,
  wait_for_last_job,
}

with test_tabs

// The waiters' words are whole inside the picture, and clear of the hint and of each other.
fn expect_legible_speech(tab: BrowserTab) {
  (canvas, hint) = (tab.bounding_box(css("canvas")), tab.bounding_box(css(".hint")))
  bubbles = tab.bounding_boxes(css(".speech"))
  for k, bubble in bubbles {
    expect is_inside(bubble, canvas) and not bubble.overlaps(hint)
    expect not bubbles[..k].any(other => other.overlaps(bubble))
  }
}

test "the head waiter names six suppers that end together, inside a small picture" {
  set_time_limit(8m)
  tab = open_bare_restaurant()
  (width, height) = each((844, 390), (320, 568))
  resize(tab, width, height)
  shut_six_suppers_in(tab)
  wait_for_last_job(tab)
  draw_passage(tab, :grill, :hall)
  expect becomes_true(5s, () => tab.count(css(".banquet.finished")) == 6)
  expect Livery.all.all(livery => tab.has_text(css(".speech.head-waiter"), livery.title))
  expect_legible_speech(tab)
}

test "the rival's blunder is inside the picture, even from close up" {
  set_time_limit(8m)
  tab = open_paused_at(39 * 60)
  resize(tab, 1280, 800)
  for _ in 0..2 { tab.click("Zoom in") }
  expect tab.texts(css(".speech.rival")) == ["Rival: Not a sound. Ruby is finished! …Oh."]
  expect_legible_speech(tab)
}
