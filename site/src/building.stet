// The passages between the rooms, and the shortest ways through them.
import ./rooms { Door, Room }
import ./track { Track }

pub type PassageId = Int

// The track runs from the middle of one room to the middle of the other. Nobody enters a closed
// passage, but whoever is already in it walks on to its end.
pub data Passage { from: Room, to: Room, track: Track, is_open: Bool = true }

// A passage, as it's seen from the room at one of its ends.
pub data Exit { passage: PassageId, to: Room, length: F32 }

// A passage as it was just before it was closed.
pub data Closing { id: PassageId, passage: Passage }

// `closings` has the passages that can be reopened, with the latest last. `distances` has the
// length of the shortest way between each two rooms, if there is one.
pub type Building {
  pub readonly passages: Map<PassageId, Passage> = Map(),
  pub readonly closings: List<Closing> = [],
  distances: List<List<F32?>> = [],
  next_id: PassageId = 0,
}
  // A passage keeps its id to itself, even once it has been pulled down.
  claim every id, _ in @passages { id < @next_id }
  claim every closing in @closings { closing.id < @next_id }
  // Each closing is of a different passage, which is either gone, or stands closed on its old
  // course.
  claim every later, closing in @closings {
    every earlier in 0..later { @closings[earlier].id != closing.id }
  }
  claim every closing in @closings {
    closing.passage.is_open
      and if @passages.get(closing.id) is some(standing) {
        identical(standing, Passage { ..closing.passage, is_open: false })
      }
  }

pub fn Building.new(passages: [Passage]) -> Building {
  var building = Building { next_id: passages.size }
  for id, passage in passages { building.passages[id] = passage }
  building.survey()
  building
}

pub fn Building.draw_passage(edit self, take passage: Passage) {
  @passages[@next_id] = passage
  @next_id += 1
  @survey()
}

pub fn Building.close(edit self, id: PassageId) {
  if edit @passages.get(id) is some(passage) and passage.is_open {
    @closings.push(Closing { id, passage })
    passage.is_open = false
  }

  @survey()
}

// The passage comes back under its old id, so it's the same one to anyone who's still in it.
pub fn Building.reopen(edit self) {
  closing = @closings.pop() else return
  @passages[closing.id] = closing.passage
  @survey()
}

// Pulls down the closed passages that everyone has left.
pub fn Building.demolish(edit self, is_in_use: fn(PassageId) -> Bool) {
  @passages.retain((id, passage) => passage.is_open or is_in_use(id))
}

pub spec fn Building.is_open(self, id: PassageId) -> Bool { @passages.get(id)?.is_open == true }

// Whether it's open, and runs between these two rooms in either direction.
pub spec fn Passage.joins(self, one: Room, other: Room) -> Bool {
  @is_open and ((@from == one and @to == other) or (@from == other and @to == one))
}

// Whether an exit really leads out of this room, and is as long as it says.
pub spec fn Building.has_exit(self, room: Room, exit: Exit) -> Bool {
  @passages.get(exit.passage) is some(passage)
    and passage.joins(room, exit.to)
    and identical(exit.length, passage.track.length())
}

pub fn Building.exits(self, room: Room) -> List<Exit> {
  claim every exit in result { @has_exit(room, exit) }

  var exits = List<Exit>()
  for id, passage in @passages {
    if passage.is_open and (passage.from == room or passage.to == room) {
      to = if passage.from == room { passage.to } else { passage.from }
      exits.push(Exit { passage: id, to, length: passage.track.length() })
    }
  }

  exits
}

pub fn Building.distance(self, from: Room, to: Room) -> F32? { @distances[Int(from)][Int(to)] }

// The first passage of the shortest way between two different rooms, if there is a way.
pub fn Building.way(self, from: Room, to: Room) -> Exit? {
  claim if result is some(exit) { @has_exit(from, exit) }

  choices = @exits(from).filter_map(exit => some((exit, exit.length + try @distance(exit.to, to))))
  choices.min_by(((_, length)) => length)?.0
}

// Works out all the distances again, by the method of Floyd and Warshall.
fn Building.survey(edit self) {
  var distances = Room.all.map(from => Room.all.map(to => @direct_distance(from, to)))
  for via in 0..distances.size {
    for from in 0..distances.size {
      there = distances[from][via] else continue
      for to in 0..distances.size {
        length = there + (distances[via][to] else continue)
        distances[from][to] = min(length, distances[from][to] else length)
      }
    }
  }

  @distances = distances
}

fn Building.direct_distance(self, from: Room, to: Room) -> F32? {
  if from == to { return 0 }
  @exits(from).filter(exit => exit.to == to).min_by(exit => exit.length)?.length
}

// A passage that sweeps between the two doors that suit it best.
pub fn Passage.between(from: Room, to: Room) -> Passage {
  pairs = from.doors().flat_map(leaving => to.doors().map(entering => (leaving, entering)))
  (leaving, entering) = pairs.min_by(((a, b)) => (a.outside(5) - b.outside(5)).length())
    else panic("every room has doors")

  pull = (leaving.at - entering.at).length() * 0.5
  bend = List.filled_by(13, k => {
    track.curve(leaving.at, leaving.outside(pull), entering.outside(pull), entering.at, F32(k) / 12)
  })

  Passage { from, to, track: Track([from.center()] + bend + [to.center()]) }
}
