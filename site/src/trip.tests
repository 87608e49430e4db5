import shading { vec2 }
import ./building { Passage }
import ./track { Track }

fn building_of(pairs: [(Room, Room)]) -> Building {
  Building(pairs.map(((from, to)) => Passage.between(from, to)))
}

// The rooms that a trip passes through, until it has arrived or is stranded.
fn walk(edit trip: Trip, building: Building) -> List<Room> {
  var seen: List<Room> = [trip.room]
  while not trip.has_arrived() and not trip.is_stranded(building) {
    before = trip.position(building)
    trip.advance(building, 0.5)
    expect (trip.position(building) - before).length() < 0.51
    if seen.last() != trip.room { seen.push(trip.room) }
  }

  seen
}

test "a trip takes the shortest way, and not the one with the fewest passages" {
  var building = building_of([(:hall, :pastry), (:wine_cellar, :pastry)])
  detour = Track([Room.hall.center(), vec2(30, -60), Room.wine_cellar.center()])
  building.draw_passage(Passage { from: :hall, to: :wine_cellar, track: detour })
  var trip = Trip(:hall, :wine_cellar)
  expect walk(edit trip, building) == [:hall, :pastry, :wine_cellar]
}

test "a trip finishes the passage that closes on it, and then waits for a way on" {
  var building = building_of([(:hall, :pastry), (:pastry, :wine_cellar)])
  var trip = Trip(:wine_cellar, :hall)
  trip.advance(building, 15)
  building.close(0)
  building.close(1)
  building.demolish(id => trip.is_in(id))
  expect building.passages.keys() == [1]
  expect walk(edit trip, building) == [:wine_cellar, :pastry]

  trip.advance(building, 100)
  expect trip.is_stranded(building) and trip.position(building) == Room.pastry.center()
  building.draw_passage(Passage.between(:pastry, :hall))
  expect walk(edit trip, building) == [:pastry, :hall]
}

test "a trip arrives just when passages join its ends" (
  pairs: List<(Room, Room)>,
  from: Room,
  to: Room,
) {
  passages = pairs.filter(((a, b)) => a != b)
  var reached = Set.of([from])
  for _ in passages {
    for (a, b) in passages {
      if reached.has(a) or reached.has(b) {
        reached.add(a)
        reached.add(b)
      }
    }
  }

  var trip = Trip(from, to)
  _ = walk(edit trip, building_of(passages))
  expect trip.has_arrived() == reached.has(to)
}

// With only six rooms, passages often run side by side or make a ring.
type Corner = Int where 0 <= it < 6
type Alteration = draw(from: Corner, to: Corner, bend: i8) | close(pick: u8) | reopen

// `shortest` tries every way, so it can manage only a few passages.
type Alterations = List<Alteration> where it.size <= 24

data Corridor { id: PassageId, from: Room, to: Room, length: F32 }

// The shortest of all the ways that pass through no room twice.
fn shortest(corridors: [Corridor], from: Room, to: Room) -> F32? {
  if from == to { return 0 }
  onward = corridors.filter(it => it.from != from and it.to != from)
  lengths = corridors.filter(it => it.from == from or it.to == from).filter_map(it => {
    some(it.length + try shortest(onward, if it.from == from { it.to } else { it.from }, to))
  })

  lengths.min_by(length => length)
}

// How far a trip walks, or none if it's stranded.
fn paces_walked(building: Building, from: Room, to: Room) -> F32? {
  var trip = Trip(from, to), walked: F32 = 0
  for _ in 0..10_000 {
    if trip.has_arrived() { return walked }
    if trip.is_stranded(building) { return none }
    before = trip.position(building)
    trip.advance(building, 1)
    walked += if trip.exit is not none { 1 } else { (trip.position(building) - before).length() }
  }

  panic("it walks in circles")
}

test "as passages are drawn, closed and reopened, each trip is as short as any way that's open" (
  alterations: Alterations,
) {
  var building = Building([]), corridors = List<Corridor>(), closed = List<Corridor>(), drawn = 0
  for alteration in alterations {
    match alteration {
      :draw(one, other, bend) => if one != other {
        (from, to) = (Room.all[one], Room.all[other])
        track = Track([from.center(), vec2(F32(bend), 20), to.center()])
        corridors.push(Corridor { id: drawn, from, to, length: track.length() })
        building.draw_passage(Passage { from, to, track })
        drawn += 1
      }
      :close(pick) => if not corridors.is_empty() {
        corridor = corridors.remove(Int(pick) % corridors.size)
        building.close(corridor.id)
        closed.push(corridor)
      }
      :reopen => {
        if closed.pop() is some(corridor) { corridors.push(corridor) }
        building.reopen()
      }
    }

    for from in Room.all[..6] {
      (walked, best) = (paces_walked(building, from, :hall), shortest(corridors, from, :hall))
      expect (walked is none) == (best is none)
      expect ((walked else 0) - (best else 0)).abs() < 0.1
    }
  }
}
