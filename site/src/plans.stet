// The passages that an evening begins with.
import random { Rng }
import ./building { Building, Passage }
import ./rooms { Room }

// In a labyrinth there's just one way between any two rooms. A palace has short cuts as well. A
// bare restaurant has only the hall's own passages, and the rest are left to be drawn.
pub table Plan | title: Str {
  palace       | "Palace"
  labyrinth    | "Labyrinth"
  bare         | "Bare"
}

const short_cut_chance = 0.8

// Two workstations are neighbors if their centers are no farther apart than this.
const neighborhood: F32 = 34

pub fn Plan.build(self, edit rng: Rng) -> Building {
  var passages = hall_passages()
  if self == :bare { return Building(passages) }

  var pairs = neighbors()
  rng.shuffle(edit pairs)

  // Rooms that are already joined have the same wing.
  var wings = Room.all.map(room => room)
  for passage in passages { wings[Int(passage.to)] = :hall }
  for (from, to) in pairs {
    (kept, merged) = (wings[Int(from)], wings[Int(to)])
    if kept != merged or (self == :palace and rng.chance(short_cut_chance)) {
      passages.push(Passage.between(from, to))
      wings = wings.map(wing => if wing == merged { kept } else { wing })
    }
  }

  Building(passages)
}

// Each of the hall's doors leads to the workstation that's nearest to it.
fn hall_passages() -> List<Passage> {
  Room.hall.doors().map(door => {
    nearest = rooms.workstations().min_by(room => (room.center() - door.at).length())
    Passage.between(:hall, nearest else panic("there are workstations"))
  })
}

fn neighbors() -> List<(Room, Room)> {
  stations = rooms.workstations()
  pairs = stations.flat_map(from => stations.map(to => (from, to)))
  pairs.filter(
    ((from, to)) => Int(from) < Int(to) and (from.center() - to.center()).length() <= neighborhood
  )
}

test "a palace or a labyrinth has a way to every room" (seed: u32) {
  plan = each(Plan.palace, Plan.labyrinth)
  var rng = random.new(seed)
  built = plan.build(edit rng)
  expect Room.all.all(room => built.distance(:hall, room) is not none)
  if plan == :labyrinth { expect built.passages.size == Room.all.size - 1 }
}
