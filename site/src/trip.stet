// A walk through the building. The way is chosen afresh in each room, since passages come and go.
import shading { Vec2 }
import ./building { Building, Exit, PassageId }
import ./rooms { Room }

// `room` is the last room that was reached. `covered` is how far along the exit's passage it is.
pub data Trip { room: Room, goal: Room, exit: Exit? = none, covered: F32 = 0 }

pub fn Trip.new(from: Room, goal: Room) -> Trip { Trip { room: from, goal } }

// Whether it's in this room, and not in a passage.
pub spec fn Trip.is_at(self, room: Room) -> Bool { @exit is none and @room == room }

// Whether it has yet to take a step out of this room. It may have chosen a passage.
pub spec fn Trip.starts_at(self, room: Room, building: Building) -> Bool {
  @room == room and @covered == 0 and if @exit is some(exit) { building.has_exit(room, exit) }
}

// Whether a walk of this many paces could end in a room: the one that it's in already, or the one
// at the far end of a passage, once all of that has been walked.
pub spec fn Trip.can_reach(self, room: Room, building: Building, paces: F32) -> Bool {
  if @exit is some(exit) { return exit.to == room and @covered + paces >= exit.length }
  @room == room or any _, passage in building.passages {
    passage.joins(@room, room) and @covered + paces >= passage.track.length()
  }
}

// Whether a walk of this many paces could bring it to `after`.
pub spec fn Trip.can_walk_to(self, after: Trip, building: Building, paces: F32) -> Bool {
  after.goal == @goal
    and if after.exit is some(exit) {
      after.room == @room
        and identical(after.covered, @covered + paces)
        and if @exit is none {
          building.has_exit(@room, exit)
        } else {
          identical(after.exit, @exit)
        }
    } else {
      @can_reach(after.room, building, paces) and (identical(after, self) or after.covered == 0)
    }
}

pub fn Trip.has_arrived(self) -> Bool { @exit is none and @room == @goal }

pub fn Trip.is_stranded(self, building: Building) -> Bool {
  @exit is none and building.distance(@room, @goal) is none
}

pub fn Trip.is_in(self, passage: PassageId) -> Bool { @exit?.passage == passage }

// Walks on. With no way to the goal, it stays in its room until there is one.
pub fn Trip.advance(edit self, building: Building, paces: F32) {
  claim (old self).can_walk_to(self, building, paces)

  // Nobody gets out of a room that has no open passage.
  claim if (old @exit) is none and not any _, passage in building.passages {
    passage.is_open and (passage.from == old @room or passage.to == old @room)
  } {
    identical(self, old self)
  }

  if @has_arrived() { return }
  if @exit is none { @exit = building.way(@room, @goal) }
  exit = @exit else return
  @covered += paces
  if @covered >= exit.length { self = Trip(exit.to, @goal) }
}

// Where it is, or where it was `behind` paces ago in the same passage.
pub fn Trip.position(self, building: Building, behind: F32 = 0) -> Vec2 {
  exit = @exit else return @room.center()
  passage = building.passages.get(exit.passage) else panic("a passage stands while it's in use")
  along = @covered - behind
  passage.track.point_at(if passage.from == @room { along } else { exit.length - along })
}
