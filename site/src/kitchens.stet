// The benches at which jobs are cooked. All the banquets share them, and are served in turn.
import ./rooms { Room }
import ./ticks { Tick }

pub const benches_per_room = 2

pub type Bench = Int where 0 <= it < benches_per_room

// A job queues until `start`, and is then cooked until `end`.
pub data Booking { room: Room, bench: Bench, start: Tick, end: Tick }

pub fn Booking.is_cooking(self, now: Tick) -> Bool { @start <= now < @end }

pub type Kitchens { free_from: Map<(Room, Bench), Tick> = Map() }

pub fn Kitchens.new() -> Kitchens { Kitchens {} }

// Books whichever of a room's benches will be free first.
pub fn Kitchens.book(edit self, room: Room, now: Tick, duration: Tick) -> Booking {
  bench: Bench = if @free_at(room, 1) < @free_at(room, 0) { 1 } else { 0 }
  start = max(now, @free_at(room, bench))
  @free_from[(room, bench)] = start + duration
  Booking { room, bench, start, end: start + duration }
}

fn Kitchens.free_at(self, room: Room, bench: Bench) -> Tick { @free_from.get((room, bench)) else 0 }

test "a third job waits for the bench that's free first" {
  var kitchens = Kitchens()
  expect kitchens.book(:grill, 10, 50) == Booking { room: :grill, bench: 0, start: 10, end: 60 }
  expect kitchens.book(:grill, 20, 15) == Booking { room: :grill, bench: 1, start: 20, end: 35 }
  expect kitchens.book(:grill, 30, 40) == Booking { room: :grill, bench: 1, start: 35, end: 75 }
  expect kitchens.book(:mill, 30, 40).start == 30
}
