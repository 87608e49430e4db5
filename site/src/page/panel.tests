import test_tabs { css }
import ../helpers/looking { twin_of, watch_until }
import ../helpers/opening { open_restaurant }

with test_tabs

test "the panel and the waiters tell of the ruby feast's false end, and then of its true one" {
  set_time_limit(8m)
  tab = open_restaurant()
  expect tab.texts(css(".banquet h2"))
    == ["Ruby feast", "Sapphire feast", "Emerald coronation", "Amethyst supper"]
  expect tab.count(css(".speech")) == 0

  twin = watch_until(tab, it => it.parties[0].announcement is not none)
  ruby = twin.parties[0].banquet.ledger
  expect ruby.home < ruby.issued
  expect tab.texts(css(".ruby .count")) == ["{ruby.home} of {ruby.issued} home"]
  expect tab.texts(css(".ruby p")) == ["1 job out", "Rival spoke too soon, and missed 1 job"]
  expect tab.texts(css(".speech")) == ["Rival: Not a sound. Ruby is finished! …Oh."]
  expect tab.texts(css(".scores dd"))
    == ["0 right", "never too soon", "1 too soon", "0 first, 0 late"]

  _ = watch_until(tab, it => it.parties[0].declared_at is not none)
  expect tab.texts(css(".ruby .count")) == ["{ruby.issued} of {ruby.issued} home"]
  expect tab.texts(css(".ruby .progress")) == ["Finished. Every grain is home."]
  expect tab.texts(css(".speech"))
    == ["Head waiter: All {ruby.issued} grains are home. Ruby is finished."]
  expect tab.texts(css(".scores .head-waiter b")) == ["1"]
}

test "each of the waiters' scores is shown in its own place" {
  set_time_limit(8m)
  tab = open_restaurant()
  twin = watch_until(tab, it => it.score.declared == 6)
  expect twin.score == Score { declared: 6, too_soon: 2, right_and_first: 4, right_but_late: 0 }
  expect tab.texts(css(".scores dd"))
    == ["6 right", "never too soon", "2 too soon", "4 first, 0 late"]
}

test "a card's bar is divided as its gold is: home, returning and at work" {
  set_time_limit(8m)
  tab = open_restaurant()
  tab.click("Pause")
  ledger = twin_of(tab).parties[0].banquet.ledger
  returning = ledger.shares.values().filter(it => it.errand is :takings(_)).sum(it => it.grains)
  at_work = ledger.issued - ledger.home - returning
  expect Set.of([0, ledger.home, returning, at_work]).size == 4
  expect tab.attribute(css(".ruby .gold-bar"), "aria-label")
    == "{ledger.home} home, {returning} returning, {at_work} at work"

  grain = tab.bounding_box(css(".ruby .gold-bar")).width / F64(ledger.issued)
  expect (tab.bounding_box(css(".ruby .home")).width - grain * F64(ledger.home)).abs() < 1.0
  expect (tab.bounding_box(css(".ruby .returning")).width - grain * F64(returning)).abs() < 1.0
  expect (tab.bounding_box(css(".ruby .at-work")).width - grain * F64(at_work)).abs() < 1.0
}
