// What an errand may do in its turn: how far it can walk, and what it can then become. The code
// that does it is in banquet.stet, and is proved against this.
import ./building { Building }
import ./errand { Errand }
import ./gold { Share, ShareId }
import ./ticks { Tick }

// These are in paces for each tick.
const order_speed: F32 = 0.2
pub const gold_speed: F32 = 0.27
pub const plea_speed: F32 = 0.45

// Some runners are quicker than others, so those that set off together soon draw apart.
pub fn runner_speed(id: ShareId) -> F32 { order_speed * (0.86 + F32(id % 5) * 0.07) }

// All that can become of an errand in one turn, where none means that it's over. It never jumps,
// and its walk doesn't end until it has reached the right room. No job skips its cooking.
pub spec fn is_turn(
  id: ShareId,
  before: Errand,
  after: Errand?,
  building: Building,
  now: Tick,
) -> Bool {
  match before {
    :order(_, trip) => match after {
      some(:order(_, on)) => trip.can_walk_to(on, building, runner_speed(id))
      some(:at_bench(_, booking)) => booking.room == trip.goal
        and trip.can_reach(trip.goal, building, runner_speed(id))
        and now <= booking.start < booking.end
      else => false
    }
    :at_bench(_, booking) if now < booking.end => identical(after, before)
    :at_bench(_, booking) => match after {
      some(:takings(trip)) => trip.starts_at(booking.room, building)
      some(:short(_, room, some(plea))) => room == booking.room and plea.starts_at(room, building)
      some(_) => false
      none => true
    }
    :short(_, room, some(plea)) => after is some(:short(_, same, on))
      and same == room
      and match on {
        some(trip) => plea.can_walk_to(trip, building, plea_speed)
        none => plea.can_reach(:hall, building, plea_speed)
      }
    :short(_, _, none) => after is none or identical(after, before)
    :purse(job, trip) => match after {
      some(:purse(same, on)) => same == job and trip.can_walk_to(on, building, gold_speed)
      some(_) => false
      none => trip.can_reach(trip.goal, building, gold_speed)
    }
    :takings(trip) => match after {
      some(:takings(on)) => trip.can_walk_to(on, building, gold_speed)
      some(_) => false
      none => trip.can_reach(:hall, building, gold_speed)
    }
  }
}

// Whether one errand's turn may start another. Offspring set out from their parent's room, and a
// purse from the hall.
pub spec fn may_start(cause: Errand, started: Errand?, building: Building) -> Bool {
  match (cause, started) {
    (:at_bench(_, booking), some(:order(_, trip))) => trip.starts_at(booking.room, building)
    (:short(_, room, none), some(:order(_, trip))) => trip.starts_at(room, building)
    (:short(_, _, some(_)), some(:purse(_, trip))) => trip.starts_at(:hall, building)
    else => false
  }
}

// The grains that a share could bring to the head waiter in its next turn.
pub spec fn grains_near_desk(share: Share<Errand>, building: Building) -> Int {
  if share.errand is :takings(trip) and trip.can_reach(:hall, building, gold_speed) {
    share.grains
  } else {
    0
  }
}
