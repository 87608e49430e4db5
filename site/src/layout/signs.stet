// Where the names go of the rooms that are out of reach. Unlike the others, they're always shown.
import shading { vec2 }
import ../camera { Camera }
import ../rooms { Room }
import ./patch { Patch }

// `bearing` is the angle from the sign to its room, for the sign's arrow.
pub data Sign { key room: Room, patch: Patch, bearing: F32 }

const sign_height = 14

// This is enough for the letters and the arrow in any likely font.
fn sign_width(room: Room) -> Int { room.title.size * 6 + 22 }

// A sign hangs just below its room. If that's out of view, or is taken by the waiters' bubbles or
// another sign, it takes the nearest place that's free.
pub fn place(wanted: [Room], camera: Camera, bubbles: [Patch]) -> List<Sign> {
  claim result.map(sign => sign.room) == wanted

  picture = Patch.of_window(camera.window)
  var signs = List<Sign>()
  for room in wanted {
    below = camera.to_pixels(room.foot()) + vec2(0, F32(sign_height) / 2)
    spot = Patch.around(below, sign_width(room), sign_height)
      .moved_into(picture)
      .moved_off(bubbles + signs.map(sign => sign.patch), picture)

    toward = camera.to_pixels(room.center()) - spot.center()
    signs.push(Sign { room, patch: spot, bearing: toward.y.atan2(toward.x) })
  }

  signs
}

test "even the smallest picture has a place for every room's sign, from any viewpoint" (
  zoom: u8,
  looking_at: (i8, i8),
) {
  var camera = Camera { window: vec2(320, 150), zoom: 1 + F32(zoom % 8) }
  camera.look_at(vec2(F32(looking_at.0), F32(looking_at.1)))
  patches = place(Room.all, camera, []).map(sign => sign.patch)
  for k, spot in patches {
    expect spot.is_inside(Patch.of_window(camera.window))
    expect not patches[..k].any(other => other.overlaps(spot))
  }
}
