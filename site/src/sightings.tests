import ./helpers/settings { quiet }
import ./restaurant { Settings }

test "no errand jumps, as it goes from passage to queue to bench and home" {
  var restaurant = Restaurant(:palace, 1), places = Map<(Int, Bool), Vec2>()
  expect restaurant.launch(:coronation, 16)
  for _ in 0..3600 {
    restaurant.step(quiet)
    for seen in all(restaurant) {
      who = (seen.id, seen.doing == :pleading)
      if places.get(who) is some(before) { expect (seen.pose.at - before).length() < 1 }
      places[who] = seen.pose.at
    }
  }
}
