// What stands in each workstation. There's a bench in each top corner and a store in each bottom
// one, which leaves the middle clear from door to door.
import math { tau }
import shading { Rgb, Vec2, direction, random, srgb, vec2 }
import ../kitchens { benches_per_room }
import ../rooms { Room, Trade }
import ../sightings { bench_center }
import ../spiral { golden_angle }
import ./colors
import ./shapes { Shape, box, disc, ring, stroke }

const iron = srgb(0x2c2c34)
const steel = srgb(0xaab4bd)
const copper = srgb(0xc9713c)
const oak = srgb(0x8f6238)
const crust = srgb(0xd9a05b)
const water = srgb(0x58b4d6)
const leaf = srgb(0x5fa548)
const wine = srgb(0x7d1f3c)
const berry = srgb(0xd8404a)
const icing = srgb(0xf2b3c6)

pub fn of_workstation(room: Room) -> List<Shape> {
  var shapes = List<Shape>()
  for bench in 0..benches_per_room {
    center = bench_center(room, bench)
    top = box(center, vec2(3.1, 1.3), worktop(room.trade), corner: 0.3).raised()
    shapes += [top.shadow(0.6), top]
    for k in 0..3 {
      seed = Int(room) * 6 + bench * 3 + k
      across = center.x + (F32(k) - 1) * 2
      shapes += utensil(room.trade, vec2(across, center.y), seed)
      if random(seed + 900) < 0.85 {
        shapes += store(room.trade, vec2(across, room.y + 5.3 - random(seed) * 0.3), seed)
      }
    }
  }

  shapes
}

table worktop(trade: Trade) -> Rgb {
  :fire   => iron
  :water  => steel * 0.6
  :sweets => colors.linen * 0.6
  _       => oak
}

// A thing on a bench.
fn utensil(trade: Trade, at: Vec2, seed: Int) -> List<Shape> {
  slant = direction(random(seed) * 2 + 0.5)
  is_odd = seed % 2 == 1
  match trade {
    :fire => [stroke(at, at + slant * 1.3, 0.14, steel)]
      + pot(at, copper, if is_odd { berry } else { crust })
    :water => if is_odd { pot(at, steel, water) } else { fish(at, slant) }
    :baking => if is_odd { pot(at, crust, berry * 0.7) } else { loaf(at, slant) }
    :greens => heap(at, if is_odd { leaf } else { berry }, 6)
    :drink => if is_odd { pot(at, copper, wine) } else { heap(at, leaf * 0.4, 4) }
    :sweets | :dining => cake(at, if is_odd { icing } else { oak * 0.4 })
  }
}

// A thing on the floor.
fn store(trade: Trade, at: Vec2, seed: Int) -> List<Shape> {
  things = match trade {
    :fire => if seed % 3 == 0 { pot(at, iron, iron * 0.3) } else { logs(at) }
    :water => crate(at) + fish(at, direction(random(seed) * tau))
    :baking => [
      box(at, vec2(0.85, 0.9), colors.linen * 0.6, corner: 0.6).raised(),
      disc(at, 0.4, colors.linen),
    ]
    :greens => [disc(at, 0.85, copper * 0.7)] + heap(at, leaf * (0.5 + random(seed)), 9)
    :drink => [disc(at, 0.95, oak).raised(), ring(at, 0.7, 0.14, iron), disc(at, 0.15, iron)]
    :sweets | :dining => crate(at) + heap(at, if seed % 2 == 0 { berry } else { icing }, 5)
  }

  [disc(at, 1, iron).shadow(0.5)] + things
}

fn pot(at: Vec2, metal: Rgb, contents: Rgb) -> List<Shape> {
  [disc(at, 0.85, metal).raised(), disc(at, 0.6, contents)]
}

fn fish(at: Vec2, slant: Vec2) -> List<Shape> {
  tail = box(at + slant * 0.65, vec2(0.14, 0.36), steel).turned(slant)
  [
    tail,
    stroke(at - slant * 0.5, at + slant * 0.25, 0.3, steel * 1.3).raised(),
    disc(at - slant * 0.5, 0.08, iron),
  ]
}

fn loaf(at: Vec2, slant: Vec2) -> List<Shape> {
  cuts = List.filled_by(
    3,
    k => box(at + slant * (F32(k) * 0.4 - 0.4), vec2(0.06, 0.3), colors.linen, corner: 0)
      .turned(slant),
  )
  [stroke(at - slant * 0.5, at + slant * 0.5, 0.48, crust).raised()] + cuts
}

fn cake(at: Vec2, color: Rgb) -> List<Shape> {
  cream = List.filled_by(7, k => disc(at + direction(F32(k) * tau / 7) * 0.55, 0.14, colors.linen))
  [disc(at, 0.85, color).raised(), disc(at, 0.2, berry)] + cream
}

fn heap(at: Vec2, color: Rgb, count: Size) -> List<Shape> {
  List.filled_by(count, k => {
    disc(at + direction(F32(k) * golden_angle) * (F32(count - k).sqrt() * 0.22), 0.33, color)
      .raised()
  })
}

fn crate(at: Vec2) -> List<Shape> {
  [box(at, vec2(0.92, 0.85), oak).raised(), box(at, vec2(0.72, 0.65), oak * 0.3)]
}

fn logs(at: Vec2) -> List<Shape> {
  List.filled_by(
    3,
    k => box(at + vec2(F32(k) * 0.6 - 0.6, 0), vec2(0.28, 0.85), oak * 0.7).raised(),
  )
}
