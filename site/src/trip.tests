import shading { vec2 }
import ./building { Passage }
import ./track { Track }

fn building_of(pairs: [(Room, Room)]) -> Building {
  Building(pairs.map(((from, to)) => Passage.between(from, to)))
}

// The rooms that a trip passes through, until it has arrived or is stranded.
fn walk(edit trip: Trip, building: Building) -> List<Room> {
  var seen: List<Room> = [trip.room]
  while not trip.has_arrived() and not trip.is_stranded(building) {
    before = trip.position(building)
    trip.advance(building, 0.5)
    expect (trip.position(building) - before).length() < 0.51
    if seen.last() != trip.room { seen.push(trip.room) }
  }

  seen
}

test "a trip takes the shortest way, and not the one with the fewest passages" {
  var building = building_of([(:hall, :pastry), (:wine_cellar, :pastry)])
  detour = Track([Room.hall.center(), vec2(30, -60), Room.wine_cellar.center()])
  building.open(Passage { from: :hall, to: :wine_cellar, track: detour })
  var trip = Trip(:hall, :wine_cellar)
  expect walk(edit trip, building) == [:hall, :pastry, :wine_cellar]
}

test "a trip finishes the passage that closes on it, and then waits for a way on" {
  var building = building_of([(:hall, :pastry), (:pastry, :wine_cellar)])
  var trip = Trip(:wine_cellar, :hall)
  trip.advance(building, 15)
  building.close(0)
  building.close(1)
  building.demolish(id => trip.is_in(id))
  expect building.passages.keys() == [1]
  expect walk(edit trip, building) == [:wine_cellar, :pastry]

  trip.advance(building, 100)
  expect trip.is_stranded(building) and trip.position(building) == Room.pastry.center()
  building.open(Passage.between(:pastry, :hall))
  expect walk(edit trip, building) == [:pastry, :hall]
}

test "a trip arrives just when passages join its ends" (
  pairs: List<(Room, Room)>,
  from: Room,
  to: Room,
) {
  passages = pairs.filter(((a, b)) => a != b)
  var reached = Set.of([from])
  for _ in passages {
    for (a, b) in passages {
      if reached.has(a) or reached.has(b) {
        reached.add(a)
        reached.add(b)
      }
    }
  }

  var trip = Trip(from, to)
  _ = walk(edit trip, building_of(passages))
  expect trip.has_arrived() == reached.has(to)
}
