// The walls of the rooms, and the passages between them. Passages join only at rooms, so each is
// painted over those before it, and crosses them as a bridge. But those that share a door have to
// open into each other there. So a first picture says what's uppermost about each door, and a
// passage of that door leaves it uncovered.
import gpu
import graphics { Frame, RenderPass, Texture }
import shading { Camera2d, Rgb, Rgba, Vec2, srgb, vec2 }
import ../building { Passage }
import ../rooms { Room, aisle_count, hall_radius, station_reach }
import ./colors
import ./shapes { Shape, box, disc, stroke }

const passage_radius: F32 = 1.7
const wall_width: F32 = 0.6
const footing = srgb(0x081214)
const condemned = srgb(0xa02a1c)
const boards = srgb(0x4d3c42)

// A room's floor, grown by `margin` on each side.
pub fn outline(room: Room, margin: F32, color: Rgb) -> Shape {
  if room == :hall { return disc(Vec2.zero(), hall_radius + margin, color) }
  box(room.center(), station_reach + margin, color, corner: max(margin, 0.2))
}

// From the ground up.
type Layer = footing | wall | room_wall | boards | carpet

// One stroke of a layer. Where its passage is near either of its doors, `doors` has their numbers,
// and otherwise 0. The GPU keeps these in a picture, so they're floats.
data Strip { shape: Shape, layer: F32, doors: Vec2 = Vec2.zero() }

// A passage's porch is this many paces from its door, which is enough for any fork of a palace.
const porch_length: F32 = 16

// The strips of these passages, which stay on the GPU. `strips` are in the order in which they're
// painted. `porches` has those that are near a door, and the rooms' walls, from the ground up.
pub type Shell {
  pub readonly passages: List<Passage>,
  strips: gpu.Buffer<Strip>,
  porches: gpu.Buffer<Strip>,
}

pub fn Shell.new(take passages: List<Passage>) -> Shell {
  var strips = List<Strip>()
  for passage in passages { add_passage(edit strips, passage) }

  var porches = room_walls().map(shape => Strip { shape, layer: height(:room_wall) })
  porches += strips.filter(strip => strip.doors != Vec2.zero())
  porches.sort_by(strip => strip.layer)
  Shell { passages, strips: gpu.Buffer.of(strips), porches: gpu.Buffer.of(porches) }
}

// A picture whose red is the uppermost layer of any porch, and whose green and blue are its doors.
pub fn Shell.map_porches(self, edit frame: Frame, view: Camera2d, pixel_size: F32) -> Texture {
  frame.render_to_texture(frame.width, frame.height, shading.transparent, (edit pass) => {
    pass.camera = view
    pass.draw_quads(
      @porches,
      :replace,
      strip => strip.shape.quad(0),
      (pixel, strip) => {
        // A strip's smoothed edge isn't counted, since it needs the lower layers behind it.
        if strip.shape.coverage(pixel.position_2d(), pixel_size) < 0.99 { return none }
        Rgba { r: strip.layer, g: strip.doors.x, b: strip.doors.y, a: 1 }
      },
    )
  })
}

pub fn Shell.draw(self, edit pass: RenderPass, porch_map: Texture, pixel_size: F32) {
  shadows = Room.all.map(room => outline(room, 1.6, footing).shadow(1.6))
  shapes.draw(edit pass, gpu.Buffer.of(shadows + room_walls()), :alpha, pixel_size)
  pass.draw_quads(
    @strips,
    :alpha,
    strip => strip.shape.quad(pixel_size),
    (pixel, strip) => {
      if strip.gives_way_to(porch_map.load(pixel.column(), pixel.row())) { return none }
      strip.shape.color.with_alpha(strip.shape.coverage(pixel.position_2d(), pixel_size))
    },
  )
}

fn Strip.gives_way_to(self, porch: Rgba) -> Bool {
  porch.r > @layer and (porch.r == height(:room_wall) or @is_near(porch.g) or @is_near(porch.b))
}

fn Strip.is_near(self, door: F32) -> Bool { door > 0 and (door == @doors.x or door == @doors.y) }

fn height(layer: Layer) -> F32 { F32(Int(layer)) }

fn room_walls() -> List<Shape> {
  Room.all.map(room => outline(room, wall_width * 1.5, colors.stone).raised())
}

// Each layer follows this many strokes behind the one below it. That's far enough to cover the
// round ends of those, and near enough for a passage to bridge itself where it loops.
const lag = 3

fn add_passage(edit strips: List<Strip>, passage: Passage) {
  track = passage.track
  points = track.points
  from = door_number(passage.from, points[1])
  to = door_number(passage.to, points[points.size - 2])
  (first_porch_ends, last_porch_begins) =
    (track.distances[1] + porch_length, track.distances[points.size - 2] - porch_length)
  layers: [(Layer, F32, Rgb)] = [
    (:footing, passage_radius + wall_width + 0.3, footing),
    (:wall, passage_radius + wall_width * 0.7, colors.stone * 0.7),
    (:boards, passage_radius, boards),
    (:carpet, passage_radius - 0.55, if passage.is_open { colors.carpet } else { condemned }),
  ]

  for lead in 1..points.size + lag * (layers.size - 1) {
    for depth, (layer, radius, color) in layers {
      k = lead - lag * depth
      if not (1 <= k < points.size) { continue }
      doors = vec2(
        if track.distances[k - 1] < first_porch_ends { from } else { 0 },
        if track.distances[k] > last_porch_begins { to } else { 0 },
      )

      strips.push(Strip {
        shape: stroke(points[k - 1], points[k], radius, color),
        layer: height(layer),
        doors,
      })
    }
  }
}

// Each door of the restaurant has its own number, from 1 up. No room has more than the hall.
fn door_number(room: Room, at: Vec2) -> F32 {
  doors = room.doors()
  nearest = List.filled_by(doors.size, k => k).min_by(k => (doors[k].at - at).length())
    else panic("every room has doors")
  F32(Int(room) * aisle_count + nearest + 1)
}
