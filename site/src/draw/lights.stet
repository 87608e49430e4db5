// Where the light falls. A workstation is dim until someone cooks there, so silence can be seen.
import shading { Rgb, fract }
import ../restaurant { Restaurant }
import ../rooms { Room }
import ../sightings { Sighting }
import ./colors
import ./shapes { Shape, glow, ring }
import ./tables
import ./walls

pub const moonlight: Rgb = shading.rgb(0.22, 0.28, 0.44)

pub fn lamps(restaurant: Restaurant, sightings: [Sighting]) -> List<Shape> {
  candles = restaurant.parties.map(party => tables.candlelight(party, restaurant.house.now))
  spotlight = glow(shading.Vec2.zero(), 14, colors.lamplight * 0.6)
  Room.all.map(night_light)
    + sightings.filter_map(stove_light)
    + sightings.map(lantern)
    + candles
    + [spotlight]
}

fn night_light(room: Room) -> Shape {
  walls.outline(room, 1.5, colors.lamplight * (if room == :hall { 0.3 } else { 0.2 })).blurred(3)
}

fn stove_light(seen: Sighting) -> Shape? {
  if seen.heat == 0 { return none }
  room = try rooms.room_at(seen.pose.at)
  walls.outline(room, 2.5, colors.lamplight * (seen.heat * 0.5)).blurred(5)
}

// The more gold an errand has, the farther it shines.
fn lantern(seen: Sighting) -> Shape {
  color = if seen.doing == :going_home { colors.gold } else { colors.lamplight * 0.6 }
  glow(seen.pose.at, 6.5 + F32(seen.grains).sqrt() * 0.6, color)
}

// The glows that are added over the lit picture, and tell the errands apart from far away.
pub fn auras(seen: Sighting, time: F32) -> List<Shape> {
  at = seen.pose.at
  pulse = fract(time * 0.7 + F32(seen.id) * 0.3)
  match seen.doing {
    :going_home => [glow(at, 3.6, colors.gold * 0.4), ring(at, 0.95, 0.22, seen.color * 0.8)]
    :carrying_purse => [ring(at, 2.7, 0.5, colors.gold * 0.6).blurred(0.6)]
    :begging => [ring(at, 2 + pulse * 3, 0.25, colors.linen).faded((1 - pulse) * 0.7)]
    else => [glow(at, 4.5, seen.color * 0.1)]
  }
}
