// The head waiter, who stands where the gold comes in, and his rival with the ear trumpet.
import shading { Vec2, direction, fract, saturate, sin, smoothstep, srgb, vec2 }
import ../party { Party }
import ../restaurant { Restaurant }
import ../sightings { Doing, Sighting }
import ../ticks { Tick, seconds }
import ./colors
import ./hall { table_center }
import ./people { Person }
import ./shapes { Shape, disc, ring, stroke }

pub const head_waiter_place = vec2(-1.9, -1.3)
pub const rival_place = vec2(4, 2.5)

// How long the jobs that the rival overlooked are pointed out for.
pub const shame_seconds: F32 = 5

const alarm = srgb(0xff5030)
const rival_coat = srgb(0xd8641e)

pub fn figures(restaurant: Restaurant) -> List<Shape> {
  now = restaurant.house.now
  is_ashamed = restaurant.parties.any(party => since_blunder(party, now) is not none)
  head_waiter(seconds(now)) + rival(seconds(now), is_ashamed)
}

// He holds out a salver, and turns slowly to watch the doors.
fn head_waiter(time: F32) -> List<Shape> {
  waiter = Person {
    at: head_waiter_place,
    facing: direction(0.65 + sin(time * 0.5) * 0.3),
    coat: colors.ink,
    hair: colors.linen * 0.7,
    size: 1.7,
    hands: vec2(0.9, 0.9),
  }

  salver = disc(waiter.spot(1.35, 0), 1.25, colors.gold).raised()
  waiter.shapes() + [salver.shadow(0.4), salver, ring(salver.center, 0.85, 0.1, colors.brass)]
}

// He sweeps the building with his trumpet, and shakes when he has been wrong.
fn rival(time: F32, is_ashamed: Bool) -> List<Shape> {
  tremble = if is_ashamed { sin(time * 30) * 0.12 } else { 0 }
  waiter = Person {
    at: rival_place,
    facing: direction(sin(time * 0.4) * 1.1 - 0.9 + tremble),
    coat: rival_coat,
    hair: if is_ashamed { alarm } else { colors.ink },
    size: 1.45,
  }

  var shapes = waiter.shapes()
  for k in 0..7 {
    along = F32(k) / 6
    shapes.push(
      disc(
        waiter.spot(along * along * 0.5, 0.5 + along * 1.6),
        0.2 + along * along * 0.75,
        colors.brass * 1.4,
      )
    )
  }

  shapes + [disc(waiter.spot(0.6, 2.25), 0.6, colors.ink)]
}

// How many seconds ago the rival spoke too soon, if that was lately.
pub fn since_blunder(party: Party, now: Tick) -> F32? {
  age = seconds(now - try party.blunder_at())
  if age < shame_seconds { age } else { none }
}

// Rings of sound spread from each cook, and from whichever waiter has just spoken. When the rival
// is wrong, lines run from him to the jobs that he overlooked.
pub fn signals(restaurant: Restaurant, errands: [Sighting]) -> List<Shape> {
  now = restaurant.house.now
  var shapes =
    errands.filter(seen => seen.doing == :cooking).map(seen => clatter(seen, seconds(now)))
  for party in restaurant.parties {
    if party.declared_at is some(at) {
      shapes += shout(table_center(party.livery), colors.gold, seconds(now - at))
    }

    age = since_blunder(party, now) else continue
    shapes += shout(rival_place, alarm, age)
    for seen in errands {
      if seen.livery == party.livery and is_job(seen.doing) and not is_later_dessert(party, seen) {
        shapes += accusation(seen.pose.at, age)
      }
    }
  }

  shapes
}

fn is_job(doing: Doing) -> Bool { doing is :running | :queuing | :cooking | :begging }

// He can't have overlooked one that was ordered after he spoke. A tick's deeds follow its words.
fn is_later_dessert(party: Party, seen: Sighting) -> Bool {
  party.banquet.ledger.shares[seen.id].errand is :order(:dessert(ordered_at), _)
      | :at_bench(:dessert(ordered_at), _)
    and party.announcement is some(said)
    and ordered_at >= said.at
}

fn clatter(seen: Sighting, time: F32) -> Shape {
  spread = fract(time * 1.1 + F32(seen.id) * 0.37)
  ring(seen.pose.at, 1.5 + spread * 5, 0.14, seen.color).faded((1 - spread).powi(2) * 0.55)
}

fn shout(from: Vec2, color: shading.Rgb, age: F32) -> List<Shape> {
  if age > 2.5 { return [] }
  strength = (1 - age / 2.5).powi(3)
  [
    ring(from, 4 + age * 42, 0.4, color).faded(strength),
    ring(from, 4 + age * 36, 1.5, color).blurred(2).faded(strength * 0.6),
  ]
}

fn accusation(job: Vec2, age: F32) -> List<Shape> {
  strength = saturate(shame_seconds - age)
  short_of_job = job + (rival_place - job).normalize_or_zero() * 3.6
  tip = rival_place.mix(short_of_job, smoothstep(0, 0.5, age))
  [
    stroke(rival_place, tip, 0.1, alarm).faded(strength * 0.6),
    ring(job, 3.6, 0.4, alarm).faded(strength),
  ]
}
