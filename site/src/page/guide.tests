import test_tabs { css, open_tab }

with test_tabs

test "the guide explains the Dessert button" {
  tab = open_tab("/")
  tab.click("How it works")
  expect tab.has_text(css(".sights"), "Dessert button")
}

test "the guide says that crossings don't join" {
  tab = open_tab("/")
  tab.click("How it works")
  expect tab.has_text(css(".sights"), "Crossings don't join")
}
