// The grains of gold. Each grain that's out in the building is drawn once, beside whoever has it.
import gpu
import graphics { RenderPass }
import shading { Quad, Rgba, Vec2, abs, direction, exp, random, sin, smoothstep }
import ../sightings { Sighting }
import ../spiral { golden_angle }
import ./colors

// `phase` keeps the grains from all twinkling together.
pub data Grain { at: Vec2, radius: F32, phase: F32 }

// The grains wheel about their keeper as the seeds of a sunflower lie, so a share's area shows its
// size. A small share has larger grains, so that even the last one can be seen.
pub fn grains_of(seen: Sighting, time: F32) -> List<Grain> {
  (pose, count) = (seen.pose, F32(seen.grains))
  is_loose = seen.doing == :going_home
  (hollow, spread): (F32, F32) = if is_loose { (0.05, 1 - pose.haste * 0.65) } else { (2.4, 1) }
  radius = 0.13 + 0.3 / (count + 1).sqrt()
  List.filled_by(seen.grains, k => {
    orbit = (hollow + F32(k) * 0.8 / count.sqrt()).sqrt()
    angle = F32(k) * golden_angle + F32(seen.id) + time * 3 / (orbit + 0.5)
    lag = if is_loose { F32(k) / count } else { random(k) * random(k + 5000) }
    center = pose.at.mix(pose.wake, lag).mix(pose.wake.mix(pose.tail, lag), lag)
    Grain {
      at: center + direction(angle) * (orbit * spread),
      radius,
      phase: random(k + seen.id * 31),
    }
  })
}

const glint_reach: F32 = 5

pub fn draw(edit pass: RenderPass, grains: [Grain], time: F32, pixel_size: F32) {
  pass.draw_quads(
    gpu.Buffer.of(grains),
    :premultiplied,
    grain => Quad.square(grain.at, max(grain.radius, pixel_size * 0.8) * glint_reach),
    (pixel, grain) => grain.color_at((pixel.uv - 0.5) * (glint_reach * 2), time, pixel_size),
  )
}

// A bead of gold in a faint halo, which now and then flashes a star. `offset` is in its own radii.
fn Grain.color_at(self, offset: Vec2, time: F32, pixel_size: F32) -> Rgba {
  distance = offset.length()
  softness = pixel_size * 0.6 / max(@radius, pixel_size * 0.8)
  bead = smoothstep(1 + softness, 1 - softness, distance)
  flash = max(sin(time * (1.5 + @phase * 2) + @phase * 90), 0).powi(24)
  highlight = smoothstep(1.1, 0, (offset + 0.35).length())
  metal = colors.gold * (0.62 + @phase * 0.3) + colors.linen * (highlight * 0.3 + flash * 0.6)
  star = exp(-abs(offset.x * offset.y) * 2.5) * flash * 0.8
  halo = (star + exp(-distance * 0.8) * 0.2) * smoothstep(glint_reach, 0, distance)
  (metal * bead + colors.gold * (halo * (1 - bead))).with_alpha(bead)
}
