// The sparkling trails that show where the gold has been. They're only light, and aren't counted.
// Each moment keeps its own, so that it looks the same when it's seen again.
import math { tau }
import shading { Rgb, Vec2, direction, random, saturate }
import ./party { Livery }
import ./restaurant { Restaurant }
import ./sightings { Sighting }
import ./ticks { Tick, seconds }

const ticks_between_motes: Tick = 3
const mote_seconds: F32 = 4

pub data Mote { livery: Livery, at: Vec2, drift: Vec2, color: Rgb, born: F32 }

pub type Dust { pub readonly motes: List<Mote> = [] }

pub fn Dust.new() -> Dust { Dust {} }

pub fn Dust.step(edit self, restaurant: Restaurant) {
  now = restaurant.house.now
  if now % ticks_between_motes != 0 { return }
  @motes.retain(mote => seconds(now) - mote.born < mote_seconds)
  for k, seen in sightings.all(restaurant) {
    if seen.pose.haste > 0 and seen.grains > 0 { @motes.push(shed(seen, now, now * 1009 + k * 2)) }
  }
}

// An order leaves its banquet's color on the way out, and its takings leave gold on the way home.
fn shed(seen: Sighting, now: Tick, seed: Int) -> Mote {
  drift = direction(random(seed) * tau) * random(seed + 1).sqrt()
  color = if seen.doing == :running { seen.color } else { sightings.gold_color }
  richness = 0.55 + F32(seen.grains).log2() * 0.13
  Mote {
    livery: seen.livery,
    at: seen.pose.tail,
    drift,
    color: color * richness,
    born: seconds(now),
  }
}

// From 0 when it was shed, to 1 when it has faded away.
pub fn Mote.age(self, time: F32) -> F32 { saturate((time - @born) / mote_seconds) }
