import ../restaurant { Settings }
import ../world { opening_seed }

// How many red rings there are just after the rival's blunder about Ruby, at tick 2308.
fn rings_with_dessert_at(tick: Tick?) -> Int {
  var restaurant = Restaurant(:palace, opening_seed)
  while restaurant.house.now < 2320 {
    restaurant.step(Settings {})
    if restaurant.house.now == tick { restaurant.order_dessert(:ruby) }
  }

  errands = sightings.all(restaurant)
  shapes = signals(restaurant, errands)
  errands.count(seen => shapes.has(accusation(seen.pose.at, seconds(12))[1]))
}

test "a dessert is ringed in red only if it was ordered before the rival spoke" {
  expect rings_with_dessert_at(none) == 1 and rings_with_dessert_at(2307) == 2
  expect rings_with_dessert_at(2308) == 1 and rings_with_dessert_at(2309) == 1
}
