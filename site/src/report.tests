import ./helpers/settings { hasty, patient, quiet }
import ./party { Livery }
import ./plans { Plan }
import ./restaurant { Settings }

fn Restaurant.run_until(edit self, is_over: fn(Party) -> Bool) {
  while not is_over(@parties[0]) { @step(quiet) }
}

fn grains_out(party: Party) -> Int { party.banquet.ledger.issued - party.banquet.ledger.home }

test "a job that's short of gold and shut in is reported, and fools the rival" {
  var restaurant = Restaurant(:bare, 1)
  expect restaurant.launch(:supper, 1, :grill)
  expect rival_view(restaurant.parties[0]) == "Rival has heard nothing yet"
  restaurant.run_until(party => party.rival.quiet == 0)
  expect rival_view(restaurant.parties[0]) == "Rival hears pots and pans"
  expect progress(restaurant.parties[0], restaurant.house.building) == "1 job out"

  restaurant.close_passage(restaurant.house.building.exits(:grill)[0].passage)
  restaurant.run_until(party => party.rival.quiet == 90)
  expect rival_view(restaurant.parties[0]) == "Rival has heard silence for 1.5 s"
  expect progress(restaurant.parties[0], restaurant.house.building)
    == "1 job out, 1 short of gold, 1 with no way through to Hall"
  expect rival_says(restaurant).is_empty()

  restaurant.run_until(party => party.announcement is not none)
  expect rival_view(restaurant.parties[0]) == "Rival spoke too soon, and missed 1 job"
  expect rival_says(restaurant) == ["Not a sound. Ruby is finished! …Oh."]
  expect head_waiter_says(restaurant).is_empty()
}

test "the gold is at work, then returning, and then home" {
  var restaurant = Restaurant(:palace, 1)
  expect restaurant.launch(:supper, 1024, :grill)
  expect whereabouts(restaurant.parties[0].banquet.ledger)
    == Whereabouts { home: 0, returning: 0, at_work: 1024 }

  restaurant.run_until(party => party.banquet.jobs_done == 16)
  gold = whereabouts(restaurant.parties[0].banquet.ledger)
  expect gold.at_work == 0 and gold.returning > 0
  expect progress(restaurant.parties[0], restaurant.house.building) == "No jobs left"

  restaurant.run_until(party => party.declared_at is not none)
  expect head_waiter_says(restaurant) == ["All 1,024 grains are home. Ruby is finished."]
}

test "the head waiter says nothing, and scores nothing, while one last grain is out" {
  var close_calls = 0
  for seed in 0..10 {
    var restaurant = Restaurant(:palace, seed)
    expect restaurant.launch(:supper, 16, :grill)
    restaurant.run_until(party => party.banquet.jobs_done == 16 and grains_out(party) <= 1)
    if grains_out(restaurant.parties[0]) == 1 {
      close_calls += 1
      expect head_waiter_says(restaurant).is_empty() and restaurant.score.declared == 0
      expect restaurant.parties[0].leaves_at() is none
    }

    restaurant.run_until(party => grains_out(party) == 0)
    expect head_waiter_says(restaurant).size == 1 and restaurant.score.declared == 1
  }

  expect close_calls > 0
}

test "a job is still said to be short of gold while its purse is on the way" {
  var restaurant = Restaurant(:bare, 1)
  expect restaurant.launch(:supper, 1, :grill)
  restaurant.run_until(party => party.banquet.ledger.issued > 1)
  expect progress(restaurant.parties[0], restaurant.house.building) == "1 job out, 1 short of gold"
  expect whereabouts(restaurant.parties[0].banquet.ledger)
    == Whereabouts { home: 0, returning: 0, at_work: 17 }
}

test "a rival who's right is said to be first while gold is out, and late once it's home" {
  (is_first, words) =
    each((true, "Rival was right, and spoke first"), (false, "Rival was right, but late"))
  var restaurant = Restaurant(:palace, 1)
  expect restaurant.launch(:supper, 256, :wine_cellar)
  while restaurant.parties[0].banquet.jobs_done < 16
      or (not is_first and grains_out(restaurant.parties[0]) > 0) {
    restaurant.step(patient)
  }

  restaurant.step(hasty)
  expect rival_view(restaurant.parties[0]) == words
  expect rival_says(restaurant) == ["Not a sound. Ruby is finished!"]
}

test "each of the head waiter's sentences lasts for five seconds, and a new one comes last" {
  var restaurant = Restaurant(:palace, 1), spoken = List<(Tick, Text)>(), overlaps = 0
  for _ in 0..600 * ticks_per_second {
    restaurant.step(Settings { token: 16 })
    now = restaurant.house.now
    spoken.retain(((at, _)) => now < at + 300)
    for party in restaurant.parties {
      if party.declared_at != now { continue }
      overlaps += spoken.size
      words = "All {party.banquet.ledger.home} grains are home. {party.livery.title} is finished."
      spoken.push((now, words))
    }

    said = head_waiter_says(restaurant)
    if spoken.size <= 2 {
      expect said == spoken.map(((_, words)) => words)
    } else {
      expect said.size == 1 and said[0].starts_with("Every grain is home.")
      expect Livery.all.filter(it => said[0].contains(it.title))
        == Livery.all.filter(it => spoken.any(((_, words)) => words.contains(it.title)))
    }
  }

  expect overlaps > 0
}

// Suppers are shut in the grill, so that all their gold will go home together.
fn suppers_shut_in(count: Int, settings: Settings) -> Restaurant {
  var restaurant = Restaurant(:bare, 1)
  for _ in 0..count { expect restaurant.launch(:supper, 256, :grill) }
  restaurant.step(settings)
  restaurant.close_passage(restaurant.house.building.exits(:grill)[0].passage)
  while restaurant.parties.any(party => party.banquet.jobs_done < 16) { restaurant.step(settings) }
  restaurant
}

test "the head waiter declares both of two banquets that end in the same tick" {
  var restaurant = suppers_shut_in(2, quiet)
  restaurant.draw_passage(building.Passage.between(:grill, :hall))
  restaurant.run_until(party => party.declared_at is not none)
  expect restaurant.score.declared == 2
  expect head_waiter_says(restaurant) == [
    "All 256 grains are home. Ruby is finished.",
    "All 256 grains are home. Sapphire is finished.",
  ]
}

test "the rival announces both of two banquets when his patience is cut short" {
  var restaurant = suppers_shut_in(2, patient)
  restaurant.step(hasty)
  expect restaurant.score.right_and_first == 2
  expect rival_says(restaurant)
    == ["Not a sound. Ruby is finished!", "Not a sound. Sapphire is finished!"]
}

test "the head waiter declares three banquets or more in one breath" {
  (count, names) = each(
    (3, "Ruby, Sapphire and Emerald"),
    (6, "Ruby, Sapphire, Emerald, Amethyst, Turquoise and Rose"),
  )

  var restaurant = suppers_shut_in(count, quiet)
  restaurant.draw_passage(building.Passage.between(:grill, :hall))
  restaurant.run_until(party => party.declared_at is not none)
  expect head_waiter_says(restaurant) == ["Every grain is home. {names} are finished."]
}

// What the rival says of six suppers at once. Each has been shut in a room of its own, and those
// that he's to be wrong about have a job left, which is waiting for gold.
fn words_for_six(is_wrong: fn(Livery) -> Bool) -> List<Text> {
  var restaurant = Restaurant(:bare, 1)
  exits = restaurant.house.building.exits(:hall)
  for k, livery in Livery.all {
    expect restaurant.launch(:supper, if is_wrong(livery) { 1 } else { 1024 }, exits[k].to)
  }

  restaurant.step(patient)
  for exit in exits { restaurant.close_passage(exit.passage) }
  for _ in 0..40 * ticks_per_second { restaurant.step(patient) }
  restaurant.step(hasty)
  rival_says(restaurant)
}

test "in one breath, the rival names each banquet once, and owns up to just those that were too soon" {
  expect words_for_six(livery => livery == :emerald) == [
    "Not a sound. Ruby, Sapphire, Amethyst, Turquoise and Rose are finished!",
    "Not a sound. Emerald is finished! …Oh.",
  ]

  blunders = each(0..64)
  said = words_for_six(livery => (blunders >> Int(livery)) & 1 == 1)
  for livery in Livery.all {
    owns_up = said.filter(it => it.contains(livery.title)).map(it => it.ends_with("…Oh."))
    expect owns_up == [(blunders >> Int(livery)) & 1 == 1]
  }
}

test "a banquet that was launched while the hall was shut in says which room it needs" {
  var restaurant = Restaurant(:bare, 1)
  for id in restaurant.house.building.passages.keys() { restaurant.close_passage(id) }
  expect restaurant.launch(:supper, 256)
  restaurant.draw_passage(building.Passage.between(:hall, :pastry))
  restaurant.step(quiet)
  expect progress(restaurant.parties[0], restaurant.house.building)
    == "1 job out, 1 with no way through to Bakery"
}

type Closures = List<u8> where it.size <= 30

// This player sees where errands are standing, and reads the rest from the card.
fn Restaurant.follow_the_card(edit self) {
  party = copy @parties[0]
  words = progress(party, @house.building)
  expect out_of_reach(self) == Room.all.filter(room => words.contains(room.title))
  for _, share in party.banquet.ledger.shares {
    trip = share.errand.trip() else continue
    if trip.exit is not none { continue }
    for room in Room.all {
      if words.contains(room.title) and @house.building.distance(trip.room, room) is none {
        @draw_passage(building.Passage.between(trip.room, room))
      }
    }
  }
}

test "whatever is closed, joining stranded errands to the rooms on their card ends the banquet" (
  before: Closures,
  after: Closures,
  plan: Plan,
  first_stop: Room?,
) {
  var restaurant = Restaurant(plan, 1)
  for pick in before { restaurant.close_passage(Int(pick) % 40) }
  expect restaurant.launch(:supper, 4, first_stop)
  for second in 0..600 {
    if after.get(second) is some(pick) { restaurant.close_passage(Int(pick) % 40) }
    for _ in 0..ticks_per_second { restaurant.step(quiet) }
    if restaurant.parties.is_empty() { break }
    restaurant.follow_the_card()
  }

  expect restaurant.score.declared == 1
}
