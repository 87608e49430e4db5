// What all the banquets share: the building, its kitchens, the clock and the dice.
import random { Rng }
import ./building { Building }
import ./kitchens { Booking, Kitchens }
import ./rooms { Room }
import ./ticks { Tick }
import ./trip { Trip }

const quickest_job: Tick = 50
const slowest_job: Tick = 170

// Most orders go next door, but now and then one is for the far side of the restaurant.
const far_order_chance = 0.12

pub data House { building: Building, kitchens: Kitchens = Kitchens(), now: Tick = 0, rng: Rng }

pub fn House.book(edit self, room: Room) -> Booking {
  claim result.room == room and @now <= result.start < result.end

  @kitchens.book(room, @now, @rng.between(quickest_job, slowest_job))
}

// Chooses where each of a job's offspring goes. They take different passages while there are any.
pub fn House.dispatch(edit self, from: Room, count: Size) -> List<Trip> {
  claim result.size == count
  claim every trip in result { trip.starts_at(from, @building) }
  claim identical(self, House { ..old self, rng: @rng })

  var exits = @building.exits(from).filter(exit => exit.to != :hall)
  @rng.shuffle(edit exits)

  var trips = List<Trip>()
  for k in 0..count {
    if exits.is_empty() or @rng.chance(far_order_chance) {
      trips.push(Trip(from, @workstation_reached_from(from) else from))
    } else {
      exit = exits[k % exits.size]
      trips.push(Trip { room: from, goal: exit.to, exit })
    }
  }

  trips
}

// Any workstation that there's a way to.
pub fn House.workstation_reached_from(edit self, from: Room) -> Room? {
  reached = rooms.workstations().filter(room => @building.distance(from, room) is not none)
  @rng.choice(reached)
}
