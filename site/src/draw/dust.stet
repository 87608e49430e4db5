// The sparkling trails that show where the gold has been. They're only light, and aren't counted.
import gpu
import graphics { RenderPass }
import math { tau }
import shading { Quad, Rgb, Vec2, direction, random, saturate, sin, smoothstep }
import ../party { Livery }
import ../restaurant { Restaurant }
import ../ticks { Tick, seconds }
import ./colors
import ./sightings { Sighting }

const ticks_between_motes: Tick = 3
const mote_seconds: F32 = 4

pub data Mote { livery: Livery, at: Vec2, drift: Vec2, color: Rgb, born: F32 }

pub type Dust { pub readonly motes: List<Mote> = [] }

pub fn Dust.new() -> Dust { Dust {} }

pub fn Dust.step(edit self, restaurant: Restaurant) {
  now = restaurant.house.now
  if now % ticks_between_motes != 0 { return }
  @motes.retain(mote => seconds(now) - mote.born < mote_seconds)
  for k, seen in sightings.all(restaurant) {
    if seen.pose.haste > 0 and seen.grains > 0 { @motes.push(shed(seen, now, now * 1009 + k * 2)) }
  }
}

// An order leaves its banquet's color on the way out, and its takings leave gold on the way home.
fn shed(seen: Sighting, now: Tick, seed: Int) -> Mote {
  drift = direction(random(seed) * tau) * random(seed + 1).sqrt()
  color = if seen.doing == :running { seen.color } else { colors.gold }
  richness = 0.55 + F32(seen.grains).log2() * 0.13
  Mote {
    livery: seen.livery,
    at: seen.pose.tail,
    drift,
    color: color * richness,
    born: seconds(now),
  }
}

// Draws each mote as a spot of this radius, which is small for a sparkle and large for its light.
pub fn draw(edit pass: RenderPass, motes: gpu.Buffer<Mote>, time: F32, radius: F32, strength: F32) {
  pass.draw_quads(
    motes,
    :add,
    mote => Quad.square(mote.at + mote.drift * (0.6 + mote.age(time).sqrt()), radius),
    (pixel, mote) => {
      spot = smoothstep(0.5, 0, (pixel.uv - 0.5).length())
      twinkle = 0.7 + 0.3 * sin(time * 9 + mote.drift.x * 50)
      mote.color.with_alpha(spot * spot * twinkle * (1 - mote.age(time)).powi(2) * strength)
    },
  )
}

fn Mote.age(self, time: F32) -> F32 { saturate((time - @born) / mote_seconds) }
