// The benches at which jobs are cooked. All the banquets share them, and are served in turn.
import ./rooms { Room }
import ./ticks { Tick }

pub const benches_per_room = 2

pub type Bench = Int where 0 <= it < benches_per_room

// A job queues from `made_at` until `start`, and is then cooked until `end`.
pub data Booking { room: Room, bench: Bench, made_at: Tick, start: Tick, end: Tick }

pub fn Booking.is_cooking(self, now: Tick) -> Bool { @start <= now < @end }

pub type Kitchens { free_from: Map<(Room, Bench), Tick> = Map() }

pub fn Kitchens.new() -> Kitchens { Kitchens {} }

// Books whichever of a room's benches will be free first.
pub fn Kitchens.book(edit self, room: Room, now: Tick, duration: Tick) -> Booking {
  bench: Bench = if @free_at(room, 1) < @free_at(room, 0) { 1 } else { 0 }
  start = max(now, @free_at(room, bench))
  @free_from[(room, bench)] = start + duration
  Booking { room, bench, made_at: now, start, end: start + duration }
}

fn Kitchens.free_at(self, room: Room, bench: Bench) -> Tick { @free_from.get((room, bench)) else 0 }

test "a third job waits for the bench that's free first" {
  var kitchens = Kitchens()
  bookings = [
    kitchens.book(:grill, 10, 50), kitchens.book(:grill, 20, 15), kitchens.book(:grill, 30, 40),
  ]
  expect bookings.map(it => (it.bench, it.start, it.end)) == [(0, 10, 60), (1, 20, 35), (1, 35, 75)]
  expect kitchens.book(:mill, 30, 40).start == 30
}
