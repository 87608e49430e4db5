// The walls of the rooms, and the passages between them.
import shading { Rgb, Vec2, srgb }
import ../building { Building, Passage }
import ../rooms { Room, hall_radius, station_reach }
import ./colors
import ./shapes { Shape, box, disc, stroke }

const passage_radius: F32 = 1.7
const wall_width: F32 = 0.6
const footing = srgb(0x081214)
const condemned = srgb(0xa02a1c)
const boards = srgb(0x4d3c42)

// A room's floor, grown by `margin` on each side.
pub fn outline(room: Room, margin: F32, color: Rgb) -> Shape {
  if room == :hall { return disc(Vec2.zero(), hall_radius + margin, color) }
  box(room.center(), station_reach + margin, color, corner: max(margin, 0.2))
}

// All the walls are drawn before any passage's floor. That's what cuts the doorways, and makes a
// crossroads wherever two passages meet.
pub fn shell(building: Building) -> List<Shape> {
  passages = building.passages.values()
  var shapes = Room.all.map(room => outline(room, 1.6, footing).shadow(1.6))
  for passage in passages {
    add_strokes(edit shapes, passage, passage_radius + wall_width + 0.3, footing)
  }

  for passage in passages {
    add_strokes(edit shapes, passage, passage_radius + wall_width * 0.7, colors.stone * 0.7)
  }

  for room in Room.all {
    shapes.push(outline(room, wall_width * 1.5, colors.stone).raised())
  }

  for passage in passages { add_strokes(edit shapes, passage, passage_radius, boards) }
  for passage in passages {
    add_strokes(
      edit shapes,
      passage,
      passage_radius - 0.55,
      if passage.is_open { colors.carpet } else { condemned },
    )
  }

  shapes
}

fn add_strokes(edit shapes: List<Shape>, passage: Passage, radius: F32, color: Rgb) {
  points = passage.track.points
  for k in 1..points.size { shapes.push(stroke(points[k - 1], points[k], radius, color)) }
}
