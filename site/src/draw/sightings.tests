import ../helpers/settings { quiet }
import ../restaurant { Settings }
import ./glitter
import ./tables

test "every grain that has been issued is drawn once, with an errand or on its plate" {
  var restaurant = Restaurant(:palace, 1)
  for tick in 0..5400 {
    restaurant.step(Settings { token: 16 })
    if tick % 50 != 0 { continue }
    for party in restaurant.parties {
      errands = all(restaurant).filter(seen => seen.livery == party.livery)
      out = errands.sum(seen => glitter.grains_of(seen, 0).size)
      home = tables.grains_at_home(party, restaurant.house.now).size
      expect out + home == party.banquet.ledger.issued
    }
  }
}

test "no errand jumps, as it goes from passage to queue to bench and home" {
  var restaurant = Restaurant(:palace, 1), places = Map<(Int, Bool), Vec2>()
  expect restaurant.launch(:coronation, 16)
  for _ in 0..3600 {
    restaurant.step(quiet)
    for seen in all(restaurant) {
      who = (seen.id, seen.doing == :pleading)
      if places.get(who) is some(before) { expect (seen.pose.at - before).length() < 1 }
      places[who] = seen.pose.at
    }
  }
}
