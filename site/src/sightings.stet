// Where each errand is to be seen. It follows from the restaurant alone, and keeps no state.
import shading { Rgb, Vec2, direction, exp, smoothstep, srgb, vec2 }
import ./errand { Errand }
import ./gold { Share, ShareId }
import ./house { House }
import ./kitchens { Bench, Booking }
import ./party { Livery }
import ./restaurant { Restaurant }
import ./rooms { Room }
import ./spiral { golden_angle }
import ./ticks { Tick }
import ./trip { Trip }

// Gold is the same color wherever it's seen, while an errand has its banquet's.
pub const gold_color: Rgb = srgb(0xffc53d)

pub type Doing = running | queuing | cooking | begging | carrying_purse | going_home | pleading

// `haste` goes from 0 in the middle of a room to 1 in a passage. A traveler's gold streams out
// behind it, through `wake` to `tail`.
pub data Pose { at: Vec2, facing: Vec2, haste: F32 = 0, wake: Vec2, tail: Vec2 }

// `heat` rises to 1 as a job begins to cook, and falls to 0 as it ends.
pub data Sighting {
  id: ShareId,
  doing: Doing,
  livery: Livery,
  grains: Int,
  color: Rgb,
  pose: Pose,
  heat: F32 = 0,
}

pub fn all(restaurant: Restaurant) -> List<Sighting> {
  var sightings = List<Sighting>()
  for party in restaurant.parties {
    (livery, color) = (party.livery, srgb(party.livery.color))
    for id, share in party.banquet.ledger.shares {
      (doing, pose) = find(id, share, restaurant.house)
      heat = heat_of(share.errand, restaurant.house.now)
      sightings.push(Sighting { id, doing, livery, grains: share.grains, color, pose, heat })
      if share.errand is :short(_, _, some(plea)) {
        flight = traveling(id, plea, 0, restaurant.house)
        sightings.push(Sighting { id, doing: :pleading, livery, grains: 0, color, pose: flight })
      }
    }
  }

  sightings
}

pub fn place_of(id: ShareId, share: Share<Errand>, house: House) -> Vec2 {
  find(id, share, house).1.at
}

fn find(id: ShareId, share: Share<Errand>, house: House) -> (Doing, Pose) {
  stream = F32(share.grains).sqrt()
  match share.errand {
    :order(_, trip) => (:running, traveling(id, trip, stream * 0.25, house))
    :purse(_, trip) => (:carrying_purse, traveling(id, trip, 1, house))
    :takings(trip) => (:going_home, traveling(id, trip, stream * 1.2, house))
    :short(_, room, _) => (:begging, standing(room.center() + lane(id) * 2, vec2(0, 1)))
    :at_bench(_, booking) => {
      doing: Doing = if booking.is_cooking(house.now) { :cooking } else { :queuing }
      (doing, standing(place_in_kitchen(id, booking, house.now), vec2(0, -1)))
    }
  }
}

fn heat_of(errand: Errand, now: Tick) -> F32 {
  :at_bench(_, booking) = errand else return 0
  smoothstep(0, 14, F32(min(now - booking.start, booking.end - now)))
}

// Each errand keeps a little to one side, so that it doesn't hide another.
fn lane(id: ShareId) -> Vec2 { direction(F32(id) * golden_angle) * 0.6 }

fn standing(at: Vec2, facing: Vec2) -> Pose { Pose { at, facing, wake: at, tail: at } }

fn traveling(id: ShareId, trip: Trip, tail_paces: F32, house: House) -> Pose {
  exit = trip.exit else return standing(trip.room.center() + lane(id), vec2(0, 1))
  haste = smoothstep(0, 8, min(trip.covered, exit.length - trip.covered))
  at = trip.position(house.building)
  heading = trip.position(house.building, behind: -1) - trip.position(house.building, behind: 1)
  Pose {
    at: at + lane(id),
    facing: heading.normalize() else vec2(0, 1),
    haste,
    wake: trip.position(house.building, behind: tail_paces * haste / 2) + lane(id),
    tail: trip.position(house.building, behind: tail_paces * haste) + lane(id),
  }
}

// The benches are in the two top corners, clear of the doors.
pub fn bench_center(room: Room, bench: Bench) -> Vec2 {
  room.center() + vec2(if bench == 0 { -5.2 } else { 5.2 }, -5.1)
}

// A job steps from the middle of the room to its queue, shuffles up to the bench, and steps back.
fn place_in_kitchen(id: ShareId, booking: Booking, now: Tick) -> Vec2 {
  wait = F32(max(booking.start - now, 0))
  queue = smoothstep(0, 20, wait) * (6.4 - 4.6 * exp(-wait / 250))
  spot = bench_center(booking.room, booking.bench) + vec2(lane(id).x * queue * 0.4, 2.3 + queue)
  settled = smoothstep(0, 16, F32(min(now - booking.made_at, booking.end - now)))
  (booking.room.center() + lane(id)).mix(spot, settled)
}
