// A passage that's being drawn by hand. It follows the pointer out of one room, and is finished
// when it reaches another, from where the next one begins.
import shading { Vec2 }
import ./building { Passage }
import ./rooms { Room, grounds_reach }
import ./track { Track }

// A passage keeps this far from the walls of the rooms that it passes.
const clearance: F32 = 3.2
const point_spacing: F32 = 3

// `line` is what has been drawn since leaving `from`, and `tip` is where the pointer is.
pub type Sketch {
  pub readonly from: Room,
  pub readonly line: List<Vec2> = [],
  pub readonly tip: Vec2,
}

// A sketch has to begin in a room.
pub fn Sketch.starting_at(place: Vec2) -> Sketch? {
  Sketch { from: try rooms.room_at(place), tip: place }
}

// Draws on to a place, and returns the passages that are finished on the way. It goes a pace at a
// time, so that a quick hand can't jump over a room.
pub fn Sketch.draw_to(edit self, place: Vec2) -> List<Passage> {
  (start, goal) = (@tip, place.min(grounds_reach).max(grounds_reach * -1))
  steps = (goal - start).length().ceil().to_int_clamped(1, 1000)
  var passages = List<Passage>()
  for k in 1..=steps {
    @tip = start.mix(goal, F32(k) / F32(steps))
    if Room.all.first_where(room => room.distance_to(@tip) <= clearance) is some(room) {
      if room != @from { passages.push(@passage_to(room)) }
      self = Sketch { from: room, tip: @tip }
    } else if @line.last() is not some(last) or (@tip - last).length() >= point_spacing {
      @line.push(@tip)
    }
  }

  passages
}

fn Sketch.passage_to(self, room: Room) -> Passage {
  outdoors = way_out(@from, @line.first() else @tip) + @line + way_out(room, @tip).reversed()
  Passage {
    from: @from,
    to: room,
    track: Track([@from.center()] + smoothed(outdoors) + [room.center()]),
  }
}

// The way from the door that's nearest to a place, along the outside of the wall, toward that
// place.
fn way_out(room: Room, place: Vec2) -> List<Vec2> {
  door = room.doors().min_by(it => (it.at - place).length()) else panic("every room has doors")
  outside = door.outside(clearance)
  steps = ((place - outside).length() / point_spacing).to_int_clamped(0, 10)
  [door.at] + List.filled_by(steps, k => {
    point = outside.mix(place, F32(k) / F32(steps))
    point + (point - room.center()).normalize_or_zero() * (clearance - room.distance_to(point))
  })
}

// Cuts every corner, by Chaikin's method. The two ends stay where they are.
fn smoothed(points: [Vec2]) -> List<Vec2> {
  var rounded: List<Vec2> = [points[0]]
  for k in 1..points.size {
    rounded += [points[k - 1].mix(points[k], 0.25), points[k - 1].mix(points[k], 0.75)]
  }

  rounded + [points[points.size - 1]]
}
