import ../restaurant { Restaurant, Settings }
import ../sightings
import ./tables

test "every grain that has been issued is drawn once, with an errand or on its plate" {
  var restaurant = Restaurant(:palace, 1)
  for tick in 0..5400 {
    restaurant.step(Settings { token: 16 })
    if tick % 50 != 0 { continue }
    for party in restaurant.parties {
      errands = sightings.all(restaurant).filter(seen => seen.livery == party.livery)
      out = errands.sum(seen => grains_of(seen, 0).size)
      home = tables.grains_at_home(party, restaurant.house.now).size
      expect out + home == party.banquet.ledger.issued
    }
  }
}
