// The ground outside, and the floors of the rooms.
import gpu
import graphics { RenderPass }
import math { tau }
import shading { Quad, Rgb, Vec2, abs, floor, fract, noise, smoothstep, srgb, vec2 }
import ../rooms { Trade, hall_radius, station_reach }
import ./colors

// `tile` is a tile's size. Each row is shifted along by `stagger`, and `checker` darkens every
// other tile.
pub data Floor { center: Vec2, color: Rgb, tile: Vec2, facing: Vec2, stagger: F32, checker: F32 }

fn floor_of(trade: Trade, center: Vec2) -> Floor {
  plain = Floor {
    center,
    color: colors.stone,
    tile: vec2(2, 2),
    facing: vec2(1, 0),
    stagger: 0,
    checker: 0,
  }

  match trade {
    :fire => Floor { ..plain, color: srgb(0x643c34), tile: vec2(2, 1), stagger: 0.5 }
    :baking => Floor { ..plain, color: srgb(0x69533f), tile: vec2(5, 0.9), stagger: 0.37 }
    :water => Floor { ..plain, color: srgb(0x3d5f74), tile: vec2(1.3, 1.3), checker: 0.35 }
    :greens => Floor { ..plain, color: srgb(0x445a45), tile: vec2(2.2, 1.7), stagger: 0.5 }
    :drink => Floor { ..plain, color: srgb(0x4e4058), tile: vec2(0.9, 4) }
    :sweets => Floor {
      ..plain,
      color: srgb(0x72525e),
      facing: shading.direction(tau / 8),
      checker: 0.4,
    }
    :dining => plain
  }
}

pub fn workstation_floors() -> List<Floor> {
  rooms.workstations().map(room => floor_of(room.trade, room.center()))
}

pub fn draw(edit pass: RenderPass, floors: gpu.Buffer<Floor>, pixel_size: F32) {
  pass.draw_quads(
    floors,
    :alpha,
    it => Quad.rectangle(it.center, station_reach * 2, 0),
    (pixel, it) => it.color_at(pixel.position_2d() - it.center, pixel_size).opaque(),
  )
  pass.draw_quads(
    gpu.Buffer.of([hall_radius]),
    :alpha,
    radius => Quad.square(Vec2.zero(), radius + 1),
    (pixel, radius) => {
      point = pixel.position_2d()
      marble(point, pixel_size)
        .with_alpha(smoothstep(pixel_size, -pixel_size, point.length() - radius))
    },
  )
}

fn Floor.color_at(self, point: Vec2, pixel_size: F32) -> Rgb {
  in_tiles = point.rotate(@facing) / @tile
  shifted = in_tiles + vec2(floor(in_tiles.y) * @stagger, 0)
  cell = shifted.map(floor)
  to_joint = (vec2(0.5, 0.5) - (shifted - cell - 0.5).abs()) * @tile
  joint = smoothstep(0.05 + pixel_size * 0.7, 0, min(to_joint.x, to_joint.y))
  tone = 0.8 + noise(cell * 7.3 + @center) * 0.35 - fract((cell.x + cell.y) / 2) * 2 * @checker

  // The walls shade the floor beside them.
  to_wall = station_reach - point.abs()
  @color
    * (tone * (1 - joint * 0.4) * (0.45 + 0.55 * smoothstep(0, 1.6, min(to_wall.x, to_wall.y))))
}

const dark_marble = srgb(0x1f2c45)
const pale_marble = srgb(0x34466a)

// Two sets of spirals cross, which makes lozenges that grow from the desk toward the wall.
fn marble(point: Vec2, pixel_size: F32) -> Rgb {
  radius = max(point.length(), 1)
  (around, out) = (point.y.atan2(point.x) * 18, radius.ln() * 12)
  softness = min(pixel_size * 20 / radius, 1)
  lozenge = smoothstep(-softness, softness, (around + out).sin() * (around - out).sin())
  vein = smoothstep(0.06, 0, abs(noise(point * 0.5 + noise(point * 1.3)) - 0.5))
  dark_marble.mix(pale_marble, lozenge)
    * ((1 + vein * 0.25) * (0.5 + 0.5 * smoothstep(hall_radius, hall_radius - 3, radius)))
}

const dark_lawn = srgb(0x17352b)
const pale_lawn = srgb(0x214a35)

pub fn lawn(point: Vec2) -> Rgb {
  dark_lawn.mix(pale_lawn, noise(point * 0.07) * 0.7 + noise(point * 1.6) * 0.3)
}
