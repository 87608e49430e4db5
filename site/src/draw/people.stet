// People, seen from above.
import shading { Rgb, Vec2, fract, sin, srgb, vec2 }
import ../sightings { Sighting }
import ./colors
import ./shapes { Shape, box, disc, stroke }

pub const skin = srgb(0xe0a982)
const dark_hair = srgb(0x2b1d18)
const leather = srgb(0x9a6230)

// `hands` says how far the left and right hands reach forward.
pub data Person {
  at: Vec2,
  facing: Vec2,
  coat: Rgb,
  hair: Rgb = dark_hair,
  size: F32 = 1,
  hands: Vec2 = vec2(0.3, 0.3),
}

// A point that's so far in front of the person, and so far to their right.
pub fn Person.spot(self, forward: F32, right: F32) -> Vec2 {
  @at + vec2(forward, right).rotate(@facing) * @size
}

pub fn Person.shapes(self) -> List<Shape> {
  shoulders = stroke(@spot(0, -0.62), @spot(0, 0.62), 0.6 * @size, @coat).raised()
  (left, right) = (@spot(@hands.x, -0.85), @spot(@hands.y, 0.85))
  [
    shoulders.shadow(0.6),
    disc(left, 0.28 * @size, skin),
    disc(right, 0.28 * @size, skin),
    stroke(@spot(0, -0.95), left.mix(@spot(0, -0.95), 0.3), 0.28 * @size, @coat * 0.8),
    stroke(@spot(0, 0.95), right.mix(@spot(0, 0.95), 0.3), 0.28 * @size, @coat * 0.8),
    shoulders,
    disc(@spot(0.22, 0), 0.42 * @size, skin),
    disc(@spot(0.02, 0), 0.45 * @size, @hair).raised(),
  ]
}

// A job is a cook in its banquet's color. Takings go home by themselves, so they have no figure.
pub fn figure(seen: Sighting, time: F32) -> List<Shape> {
  swing = sin(time * 13 + F32(seen.id))
  stride = vec2(swing, -swing) * (0.9 * seen.pose.haste)
  cook = Person { at: seen.pose.at, facing: seen.pose.facing, coat: seen.color, hair: colors.linen }
  match seen.doing {
    :running | :queuing => Person { ..cook, hands: stride }.shapes()
    :cooking => Person { ..cook, hands: vec2(swing, -swing) * 0.3 + 1.2 }.shapes()
      + steam(cook.spot(2.3, 0), time + F32(seen.id))
    :begging => Person { ..cook, hands: vec2(1.2, 1.2) }.shapes() + bowl(cook.spot(1.5, 0))
    :carrying_purse => porter(Person { ..cook, hair: dark_hair, size: 1.15, hands: stride })
    :pleading => letter(seen, swing)
    :going_home => []
  }
}

fn steam(from: Vec2, time: F32) -> List<Shape> {
  List.filled_by(4, k => {
    age = fract(time * 0.8 + F32(k) / 4)
    at = from + vec2(sin(age * 4 + F32(k) * 2) * 0.8 + age, age * -3.5)
    disc(at, 0.4 + age * 1.2, colors.linen).blurred(0.7).faded(age * (1 - age) * 1.6)
  })
}

fn bowl(at: Vec2) -> List<Shape> {
  [disc(at, 0.8, colors.linen).raised(), disc(at, 0.55, colors.ink)]
}

fn porter(person: Person) -> List<Shape> {
  person.shapes() + [disc(person.spot(-1.25, 0), 1.1, leather).raised()]
}

// A plea for more gold is a letter, sealed in its banquet's color.
fn letter(seen: Sighting, flutter: F32) -> List<Shape> {
  facing = seen.pose.facing.rotate(shading.direction(flutter * 0.3))
  paper = box(seen.pose.at, vec2(0.8, 1.15), colors.linen * 1.5, corner: 0.1).turned(facing)
  [paper.shadow(1), paper, disc(seen.pose.at, 0.36, seen.color)]
}
