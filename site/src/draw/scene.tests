import shading { Vec2, vec2 }
import test_tabs { BrowserTab }
import ../errand { Errand }
import ../helpers/looking {
  color_of, is_blue, is_dark, is_gold, is_green, is_near, is_orange, is_purple, is_red, is_white,
  is_worn_by, on_the_way, redraw, twin_of, watch_until,
}
import ../helpers/opening { open_restaurant }
import ../rooms { Room }
import ../trip { Trip }

with test_tabs

test "the hall, the workstations and a passage stand on a lawn" {
  set_time_limit(8m)
  tab = open_restaurant()
  redraw(tab)
  expect is_blue(color_of(tab, vec2(-20, -6)))
  expect is_red(color_of(tab, Room.smokehouse.center() + vec2(-5.5, 0)))
  expect is_blue(color_of(tab, Room.ice_house.center() + vec2(-5.5, 0)))
  expect is_purple(color_of(tab, vec2(-74.5, -37.5)))
  expect is_green(color_of(tab, vec2(32, 8)))
}

data Found { livery: Livery, at: Vec2 }

// The first errand that `place` finds, and that has nobody else near it.
fn find(restaurant: Restaurant, place: fn(Errand) -> Vec2?) -> Found? {
  var everyone = List<Vec2>(), found = List<Found>()
  for party in restaurant.parties {
    for _, share in party.banquet.ledger.shares {
      if share.errand.trip() is some(trip) {
        everyone.push(trip.position(restaurant.house.building))
      }

      if place(share.errand) is some(at) { found.push(Found { livery: party.livery, at }) }
    }
  }

  found.first_where(it => everyone.count(at => 0 < (at - it.at).length() < 5) == 0)
}

// Waits for an errand that `place` finds, and draws it.
fn spot(tab: BrowserTab, place: fn(Errand, Restaurant) -> Vec2?) -> Found {
  twin = watch_until(tab, it => find(it, errand => place(errand, it)) is not none)
  find(twin, errand => place(errand, twin)) else panic("it was waited for")
}

test "an order runs down a passage in its banquet's color, with gold about it" {
  set_time_limit(8m)
  tab = open_restaurant()
  order =
    spot(tab, (errand, it) => if errand is :order(_, trip) { on_the_way(trip, it) } else { none })
  expect is_near(tab, order.at, 1.2, color => is_worn_by(color, order.livery))
  expect is_near(tab, order.at, 1, color => is_white(color))
  expect is_near(tab, order.at, 2.6, color => is_gold(color))
}

test "a job is cooked at its bench" {
  set_time_limit(8m)
  tab = open_restaurant()
  cook = spot(tab, (errand, it) => {
    :at_bench(_, booking) = errand else return none
    if booking.bench != 1 or not (booking.start + 20 < it.house.now < booking.end - 20) {
      return none
    }

    booking.room.center() + vec2(5.2, -2.8)
  })

  expect is_white(color_of(tab, cook.at))
  expect is_near(tab, cook.at, 1, color => is_worn_by(color, cook.livery))
}

test "a workstation is bright while someone cooks there, and dim when it's silent" {
  set_time_limit(8m)
  tab = open_restaurant()
  wall = Room.mill.center() + vec2(8.95, 4)
  _ = watch_until(tab, it => is_cooking_in(it, :mill))
  busy = color_of(tab, wall)
  _ = watch_until(tab, it => sightings.all(it).all(seen => (seen.pose.at - wall).length() > 25))
  expect busy.r > color_of(tab, wall).r + 25
}

fn is_cooking_in(restaurant: Restaurant, room: Room) -> Bool {
  now = restaurant.house.now
  restaurant.parties.any(party => party.banquet.ledger.shares.any((_, share) => {
    share.errand is :at_bench(_, it) and it.room == room and it.start + 15 < now < it.end - 15
  }))
}

test "takings go home as loose gold, and leave a trail" {
  set_time_limit(8m)
  tab = open_restaurant()
  takings =
    spot(tab, (errand, it) => if errand is :takings(trip) { on_the_way(trip, it) } else { none })
  expect is_near(tab, takings.at, 1.2, color => is_gold(color))

  trail = spot(tab, (errand, it) => {
    :takings(trip) = errand else return none
    if trip.covered < 20 { return none }
    on_the_way(Trip { ..trip, covered: trip.covered - 7 }, it)
  })

  expect is_near(tab, trail.at, 1.2, color => color.r > 150 and is_red(color))
}

test "a job that's short of gold stands and waits, its plea flies, and a purse comes back" {
  set_time_limit(8m)
  tab = open_restaurant()
  plea = spot(tab, (errand, it) => if errand is :short(_, _, trip) {
    on_the_way(trip, it)
  } else {
    none
  })

  expect is_near(tab, plea.at, 0.8, color => is_white(color))

  purse =
    spot(tab, (errand, it) => if errand is :purse(_, trip) { on_the_way(trip, it) } else { none })
  expect is_near(tab, purse.at, 2.4, color => is_gold(color))
  expect is_near(tab, purse.at, 1, color => is_worn_by(color, purse.livery))

  beggar = spot(tab, (errand, _) => if errand is :short(_, room, _) { room.center() } else { none })
  expect is_near(tab, beggar.at, 2, color => is_worn_by(color, beggar.livery))

  // It holds its bowl out toward the bottom of the picture.
  seen =
    sightings.all(twin_of(tab)).first_where(it => it.doing == :begging) else panic("it's there")
  expect is_near(tab, seen.pose.at + vec2(0, 2.15), 0.25, color => is_white(color))
}

test "a workstation is furnished, and there's a pond in the garden" {
  set_time_limit(8m)
  tab = open_restaurant()
  redraw(tab)
  expect is_near(
    tab,
    Room.mushrooms.center() + vec2(5.2, -5.1),
    2.5,
    color => color.r > 80 and is_red(color),
  )
  expect is_blue(color_of(tab, vec2(3.7, -34)))
}

test "the two waiters stand on the dais" {
  set_time_limit(8m)
  tab = open_restaurant()
  redraw(tab)
  expect is_near(tab, vec2(-1.9, -1.3), 0.6, color => is_white(color))
  expect is_near(tab, vec2(-1.9, -1.3), 2, color => is_dark(color))
  expect is_near(tab, vec2(4, 2.5), 1.5, color => is_orange(color))
}

test "a plate fills with the gold that's home, which is a whole token once it's declared" {
  set_time_limit(8m)
  tab = open_restaurant()

  // The ruby table is at the top of the hall. Its plate fills clockwise, and is bare at the left.
  twin = twin_of(tab)
  ruby = twin.parties[0].banquet.ledger
  expect 0.2 < F64(ruby.home) / F64(ruby.issued) < 0.75
  redraw(tab)
  expect is_near(tab, vec2(1.2, -17.8), 0.4, color => is_gold(color))
  expect not is_near(tab, vec2(-1.2, -17.8), 0.4, color => not is_dark(color))

  // The chairs are brown, so anything white on one is a guest.
  seats = List.filled_by(9, k => vec2(0, -16) + shading.direction(F32(k) * 0.698 + 0.3) * 6.2)
  expect seats.any(seat => is_near(tab, seat, 0.3, color => is_white(color)))

  // Nobody is at the turquoise table, so it has no plate and no candles.
  expect not is_near(tab, vec2(-13.9, 8), 0.4, color => is_dark(color) or not is_blue(color))

  _ = watch_until(tab, it => it.parties[0].declared_at is some(at) and at + 100 < it.house.now)
  expect not is_near(tab, vec2(-0.6, -16), 0.2, color => not is_gold(color))

  // There's confetti over the garden.
  expect is_near(tab, vec2(0, -29), 3, color => is_worn_by(color, :ruby))
}

test "when the rival speaks too soon, a job that he overlooked is ringed in red" {
  set_time_limit(8m)
  tab = open_restaurant()
  twin =
    watch_until(tab, it => it.parties[0].announcement is some(said) and said.at + 20 < it.house.now)
  expect twin.parties[0].announcement?.verdict is some(:too_soon(_))
  missed = twin.parties[0].banquet.ledger.shares.values().filter_map(share => {
    if share.errand is :order(_, trip) { trip.position(twin.house.building) } else { none }
  })

  expect is_near(tab, missed[0] + vec2(3.6, 0), 0.8, color => color.r > 230 and is_red(color))
}
