// A party's table. Its token is put together again on a dark plate, a grain at a time, so the bare
// part of the plate is the gold that's still out.
import math { tau }
import shading { Rgb, Vec2, direction, fract, random, saturate, sin, smoothstep, srgb, vec2 }
import ../party { Party }
import ../spiral { golden_angle }
import ../ticks { Tick, seconds }
import ./colors
import ./glitter { Grain }
import ./hall { seats_per_table, table_center, table_radius, toward_seat }
import ./people { Person }
import ./shapes { Shape, box, disc, glow, ring }

const token_radius: F32 = 3.6
const evening_dress: List<u32> = [0xd9cfc0, 0x39456b, 0x8a3b4a, 0x3f6b62, 0xb58f5a]
const hair_colors: List<u32> = [0x2b1d18, 0x8a5a2b, 0xc9c4bd, 0x14100f, 0xb8863f, 0x6b2f1a]

// Goes from 0 to 1 as the guests sit down, and back again as they leave.
fn presence(party: Party, now: Tick) -> F32 {
  stay = min(now - party.seated_at, (party.leaves_at() else Int.max_value()) - now)
  smoothstep(0, 0.6, seconds(stay))
}

// How many seconds ago the head waiter spoke.
fn since_declared(party: Party, now: Tick) -> F32? { seconds(now - try party.declared_at) }

pub fn candlelight(party: Party, now: Tick) -> Shape {
  glow(table_center(party.livery), 17, colors.lamplight * presence(party, now))
}

pub fn guests_and_plate(party: Party, now: Tick) -> List<Shape> {
  center = table_center(party.livery)
  var shapes = List<Shape>()
  for seat in 0..seats_per_table { shapes += guest(party, seat, now).shapes() }
  shapes += [
    disc(center, token_radius + 0.25, colors.ink),
    ring(center, token_radius + 0.3, 0.2, colors.brass),
  ]
  shapes.map(shape => shape.faded(presence(party, now)))
}

// The guests fidget while they wait, and throw up their hands at the end.
fn guest(party: Party, seat: Int, now: Tick) -> Person {
  (time, who) = (seconds(now), seat + party.seated_at)
  joy = smoothstep(0, 0.3, since_declared(party, now) else 0)
  sway = sin(time * (0.6 + random(who)) + F32(seat)) * 0.3
  wave = sin(time * 11 + F32(seat) * 2) * joy
  Person {
    at: table_center(party.livery) + toward_seat(seat) * (table_radius + 0.65 + wave * 0.15),
    facing: (toward_seat(seat) * -1).rotate(direction(sway)),
    coat: srgb(evening_dress[who % evening_dress.size]),
    hair: srgb(hair_colors[who % hair_colors.size]),
    size: 0.8,
    hands: vec2(0.9 + wave * 0.6, 0.9 - wave * 0.6),
  }
}

// Each grain that's home flies from the head waiter's salver to its own place on the plate.
pub fn grains_at_home(party: Party, now: Tick) -> List<Grain> {
  issued = party.banquet.ledger.issued
  radius = min(token_radius * 0.8 / F32(issued).sqrt(), 0.5)
  sockets = sockets_of(issued)
  List.filled_by(party.homecomings.size, k => {
    place = table_center(party.livery) + sockets[k] * (token_radius - radius)
    flight = smoothstep(0, 0.7, seconds(now - party.homecomings[k]) - random(k) * 0.3)
    swerve = direction(F32(k) * golden_angle) * (flight * (1 - flight) * 5)
    Grain { at: place * flight + swerve, radius: radius * presence(party, now), phase: random(k) }
  })
}

// Places that cover a disc of radius 1 evenly, in order clockwise from the top.
fn sockets_of(count: Size) -> List<Vec2> {
  var places = List.filled_by(count, k => (fract(F32(k) * golden_angle / tau), F32(k) / F32(count)))
  places.sort_by(((turn, _)) => turn)
  places.map(((turn, area)) => direction((turn - 0.25) * tau) * area.sqrt())
}

// Once it's declared, the grains melt into a whole token again, and there's confetti.
pub fn celebration(party: Party, now: Tick) -> List<Shape> {
  age = since_declared(party, now) else return []
  (center, color) = (table_center(party.livery), srgb(party.livery.color))
  solid = smoothstep(0.8, 1.6, age) * presence(party, now)
  token(center).map(shape => shape.faded(solid)) + confetti(center, color, age)
}

fn token(center: Vec2) -> List<Shape> {
  engraving = colors.gold * 0.5
  star = box(center, vec2(1.35, 1.35), engraving, corner: 0.05)
  [
    disc(center, token_radius + 0.3, colors.gold).raised(),
    ring(center, token_radius - 0.6, 0.16, engraving),
    star,
    star.turned(direction(tau / 8)),
    disc(center, 1, colors.gold).raised(),
  ]
}

fn confetti(center: Vec2, color: Rgb, age: F32) -> List<Shape> {
  if age > 4 { return [] }
  List.filled_by(140, k => {
    flown = (1 - shading.exp(age * -2.2)) * (5 + random(k) * 20)
    at = center
      + direction(F32(k) * golden_angle) * flown
      + vec2(sin(age * 3 + F32(k)) * 0.5, age * age * 0.25)
    tumble = age * (4 + random(k + 200) * 6) + F32(k)
    paper = box(
      at,
      vec2(0.42, 0.1 + 0.16 * sin(tumble).abs()),
      if k % 4 == 0 { colors.linen } else { color },
      corner: 0,
    )
    paper.turned(direction(tumble * 0.4)).faded(saturate(4 - age - random(k + 400)))
  })
}
