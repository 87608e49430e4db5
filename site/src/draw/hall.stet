// The hall's furniture: the aisles, the head waiter's dais, and a table for each livery.
import math { tau }
import shading { Vec2, direction, srgb }
import ../party { Livery }
import ../rooms { Room }
import ./colors
import ./shapes { Shape, disc, ring, stroke }

pub const table_radius: F32 = 5.3
pub const seats_per_table = 9

const chair_wood = srgb(0x5a3424)

// The tables stand between the aisles, clockwise from the top.
pub fn table_center(livery: Livery) -> Vec2 {
  direction((F32(Int(livery)) / F32(Livery.all.size) - 0.25) * tau) * 16
}

// The direction from the middle of a table to one of its seats.
pub fn toward_seat(seat: Int) -> Vec2 { direction(F32(seat) * tau / seats_per_table + 0.3) }

pub fn furniture() -> List<Shape> { aisles() + dais() + Livery.all.flat_map(laid_table) }

fn aisles() -> List<Shape> {
  Room.hall.doors().flat_map(door => {
    runner = stroke(Vec2.zero(), door.at - door.outward * 0.8, 1.15, colors.carpet)
    [
      Shape { ..runner, corner: 0 },
      Shape { ..runner, corner: 0, line: 0.12, color: colors.brass * 0.5 },
    ]
  })
}

fn dais() -> List<Shape> {
  platform = disc(Vec2.zero(), 7, srgb(0x4b5372)).raised()
  rays = List.filled_by(24, k => {
    outward = direction(F32(k) * tau / 24)
    stroke(outward * 3.6, outward * (if k % 2 == 0 { 6 } else { 5 }), 0.1, colors.brass)
  })

  [
    platform.shadow(0.7),
    platform,
    ring(Vec2.zero(), 6.5, 0.25, colors.brass),
    ring(Vec2.zero(), 3.1, 0.14, colors.brass),
  ] + rays
}

fn laid_table(livery: Livery) -> List<Shape> {
  center = table_center(livery)
  cloth = disc(center, table_radius, srgb(livery.color) * 0.55).raised()
  var shapes = List<Shape>()
  for seat in 0..seats_per_table {
    shapes.push(disc(center + toward_seat(seat) * (table_radius + 0.6), 0.85, chair_wood).raised())
  }

  shapes += [cloth.shadow(0.9), cloth, ring(center, 3.75, 0.14, colors.linen * 0.5)]
  for seat in 0..seats_per_table {
    shapes.push(
      disc(center + toward_seat(seat) * (table_radius - 0.72), 0.46, colors.linen).raised()
    )
  }

  shapes
}
