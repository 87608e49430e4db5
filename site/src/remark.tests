import ./helpers/settings { hasty, patient, quiet }
import ./restaurant { Settings }
import ./rooms { Room }

test "of several blunders in a tick, the first seated is chosen, whichever its table" {
  var restaurant = Restaurant(:palace, 1)
  for _ in 0..5 { expect restaurant.launch(:supper, 256) }
  while not restaurant.parties.is_empty() { restaurant.step(Settings { ..quiet, patience: 30 }) }
  for room in [Room.mill, :fishery] { expect restaurant.launch(:feast, 256, room) }
  expect restaurant.parties.map(it => it.livery) == [:rose, :ruby]

  // Once both have fallen silent, his patience runs out.
  while not restaurant.parties.all(it => (it.rival.quiet else 0) > 0) { restaurant.step(patient) }
  expect first_just_wronged(restaurant) is none
  restaurant.step(hasty)
  expect just_made(restaurant).map(it => it.kind) == [:blunder, :blunder]
  expect first_just_wronged(restaurant)?.livery == :rose

  restaurant.step(patient)
  expect first_just_wronged(restaurant) is none
}
