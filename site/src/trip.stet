// A walk through the building. The way is chosen afresh in each room, since passages come and go.
import shading { Vec2 }
import ./building { Building, Exit, PassageId }
import ./rooms { Room }

// `room` is the last room that was reached. `covered` is how far along the exit's passage it is.
pub data Trip { room: Room, goal: Room, exit: Exit? = none, covered: F32 = 0 }

pub fn Trip.new(from: Room, goal: Room) -> Trip { Trip { room: from, goal } }

pub fn Trip.has_arrived(self) -> Bool { @exit is none and @room == @goal }

pub fn Trip.is_stranded(self, building: Building) -> Bool {
  @exit is none and building.distance(@room, @goal) is none
}

pub fn Trip.is_in(self, passage: PassageId) -> Bool { @exit?.passage == passage }

// Walks on. With no way to the goal, it stays in its room until there is one.
pub fn Trip.advance(edit self, building: Building, paces: F32) {
  if @has_arrived() { return }
  if @exit is none { @exit = building.way(@room, @goal) }
  exit = @exit else return
  @covered += paces
  if @covered >= exit.length { self = Trip(exit.to, @goal) }
}

// Where it is, or where it was `behind` paces ago in the same passage.
pub fn Trip.position(self, building: Building, behind: F32 = 0) -> Vec2 {
  exit = @exit else return @room.center()
  passage = building.passages.get(exit.passage) else panic("a passage stands while it's in use")
  along = @covered - behind
  passage.track.point_at(if passage.from == @room { along } else { exit.length - along })
}
