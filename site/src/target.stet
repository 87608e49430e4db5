// What a touch at some place would act on.
import shading { Vec2 }
import ./building { Building, PassageId }
import ./rooms { Room }

pub type Target = room(Room) | passage(PassageId)

// A passage can be touched from this far off its middle line.
const touch_radius: F32 = 2.4

pub fn at(place: Vec2, building: Building) -> Target? {
  if rooms.room_at(place) is some(room) { return :room(room) }
  var nearest: Target? = none, least = touch_radius
  for id, passage in building.passages {
    distance = passage.track.distance_to(place)
    if passage.is_open and distance < least { (nearest, least) = (:passage(id), distance) }
  }

  nearest
}
