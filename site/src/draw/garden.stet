// The trees and ponds between the rooms. They're only scenery, and a passage can be drawn over
// them.
import shading { Vec2, direction, noise, random, srgb, vec2 }
import ../rooms { Room, grounds_reach }
import ../spiral { golden_angle }
import ./shapes { Shape, disc, ring }

const leaves = srgb(0x2c6248)
const dark_leaves = srgb(0x1d4644)
const blossom = srgb(0x9b7fa6)
const pond_water = srgb(0x27587a)

// The woods go on past the grounds, for a window of any shape.
const woods_reach = vec2(150, 150)
const tree_spacing: F32 = 5.5

const ponds: List<Vec2> = [vec2(0, -34), vec2(0, 34)]

pub fn plants() -> List<Shape> {
  var shapes = ponds.flat_map(pond)
  (columns, rows) = (
    (woods_reach.x * 2 / tree_spacing).to_int_clamped(1, 999),
    (woods_reach.y * 2 / tree_spacing).to_int_clamped(1, 999),
  )
  for k in 0..columns * rows {
    cell = vec2(F32(k % columns) + random(k * 3), F32(k / columns) + random(k * 3 + 1))
    at = cell * tree_spacing - woods_reach
    if has_tree(at) { shapes += tree(at, k) }
  }

  shapes
}

// Trees stand in clumps, which thicken into woods outside the grounds.
fn has_tree(at: Vec2) -> Bool {
  is_clear =
    Room.all.all(room => room.distance_to(at) > 4) and ponds.all(it => (it - at).length() > 8)
  wildness = (at.abs() / grounds_reach).max_abs_component()
  is_clear and noise(at * 0.09 + 40) > (if wildness > 0.97 { 0.3 } else { 0.52 })
}

fn tree(at: Vec2, seed: Int) -> List<Shape> {
  radius = 1.5 + random(seed * 3 + 2) * 1.7
  color = if seed % 17 == 0 { blossom * 0.55 } else { leaves.mix(dark_leaves, random(seed + 7777)) }
  var shapes: List<Shape> = [disc(at, radius * 1.15, color).shadow(1.3)]
  for k in 0..6 {
    from_middle =
      direction(F32(k + seed % 9) * golden_angle) * (radius * 0.6 * (1 - F32(k) / 5).sqrt())
    shapes.push(disc(at + from_middle, radius * 0.56, color * (0.7 + F32(k) * 0.09)).raised())
  }

  shapes
}

fn pond(at: Vec2) -> List<Shape> {
  lilies = List.filled_by(7, k => {
    disc(at + direction(F32(k) * golden_angle) * (1.6 + random(k) * 1.6), 0.45, leaves * 2)
  })

  [
    disc(at, 4.8, srgb(0x6b7078)).raised(),
    disc(at, 4.1, pond_water),
    ring(at, 1.4, 0.12, pond_water * 2),
    disc(at, 0.7, srgb(0x9aa0a8)).raised(),
  ] + lilies
}
