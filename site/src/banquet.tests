import random
import ./plans { Plan }
import ./ticks { ticks_per_second }

const an_evening = 600 * ticks_per_second

fn house_of(plan: Plan, seed: Int) -> House {
  var rng = random.new(seed)
  House { building: plan.build(edit rng), rng }
}

fn run_until(edit banquet: Banquet, edit house: House, is_over: fn(Banquet) -> Bool) {
  for _ in 0..an_evening {
    if is_over(banquet) { return }
    house.now += 1
    banquet.step(edit house)
  }

  panic("it never happened")
}

fn is_any(banquet: Banquet, test: fn(Errand) -> Bool) -> Bool {
  banquet.ledger.shares.any((_, share) => test(share.errand))
}

test "a banquet is declared in the end, and by then every job on its menu is done" {
  (plan, chosen, token) = (each(Plan.all), each(Menu.supper, Menu.feast), each(1, 16, 256))
  var house = house_of(plan, token), banquet = Banquet(chosen, token, :grill)
  run_until(edit banquet, edit house, it => it.ledger.is_declared)
  expect banquet.jobs_done == chosen.work
  expect banquet.ledger.home == banquet.ledger.issued
}

test "a job with one grain waits until its plea has reached the hall, and a purse has come back" {
  var house = house_of(:palace, 1), banquet = Banquet(:feast, 1, :grill)
  run_until(edit banquet, edit house, it => is_any(it, errand => errand is :short(..)))
  began_waiting = house.now
  expect banquet.ledger.issued == 1

  run_until(edit banquet, edit house, it => is_any(it, errand => errand is :purse(..)))
  expect banquet.ledger.issued == 17 and banquet.jobs_done == 0

  // The grill is about 50 paces from the desk, which is five seconds there and back.
  run_until(edit banquet, edit house, it => it.jobs_done == 1)
  expect house.now - began_waiting > 4 * ticks_per_second
  expect banquet.ledger.issued == 17 and banquet.ledger.shares.size >= 2
}

test "the gold that's issued is the token, and a purse for each job that ran short" (seed: u8) {
  token = each(1, 3, 16, 1024)
  var house = house_of(:palace, seed), banquet = Banquet(:feast, token, :grill)
  var beggars = Set<ShareId>()
  run_until(edit banquet, edit house, it => {
    for id, share in it.ledger.shares {
      if share.errand is :short(..) { beggars.add(id) }
    }

    it.ledger.is_declared
  })

  expect banquet.ledger.issued == token + 16 * beggars.size
  if token < 16 { expect beggars.size > 0 }
}

test "gold that's shut in keeps the head waiter silent, even when all the work is done" {
  var house = house_of(:bare, 1), banquet = Banquet(:supper, 256, :grill)
  run_until(edit banquet, edit house, it => is_any(it, errand => errand is :at_bench(..)))
  for exit in house.building.exits(:grill) { house.building.close(exit.passage) }

  run_until(edit banquet, edit house, it => it.jobs_done == 16)
  for _ in 0..60 * ticks_per_second { banquet.step(edit house) }
  expect banquet.ledger.home == 0 and not banquet.ledger.is_declared

  house.building.draw_passage(building.Passage.between(:grill, :hall))
  run_until(edit banquet, edit house, it => it.ledger.is_declared)
}

test "a job goes on waiting while its plea, or its purse, has no way through" {
  is_plea_cut_off = each(true, false)
  var house = house_of(:bare, 1), banquet = Banquet(:supper, 1, :grill)
  run_until(edit banquet, edit house, it => {
    is_any(it, errand => if is_plea_cut_off { errand is :short(..) } else { errand is :purse(..) })
  })

  for exit in house.building.exits(:grill) { house.building.close(exit.passage) }
  a_minute_on = house.now + 60 * ticks_per_second
  while house.now < a_minute_on {
    house.now += 1
    banquet.step(edit house)
  }

  expect banquet.jobs_done == 0 and banquet.ledger.grains_of(0) == 1
  expect banquet.ledger.issued == if is_plea_cut_off { 1 } else { 17 }

  house.building.draw_passage(building.Passage.between(:grill, :hall))
  run_until(edit banquet, edit house, it => it.jobs_done == 1)
  expect banquet.ledger.issued == 17
}

// This goes by where errands stand on the floor, which the proofs don't look at.
test "gold changes hands only within a step of the desk, or of the job that it's for" (seed: u8) {
  var house = house_of(:palace, seed), banquet = Banquet(:supper, 1, :mill)
  for _ in 0..an_evening {
    before = copy banquet.ledger.shares
    house.now += 1
    banquet.step(edit house)
    for id, share in before {
      trip = share.errand.trip() else continue
      if banquet.ledger.shares.get(id)?.errand.trip() is not none { continue }
      meeting = match share.errand {
        :order(..) => trip.goal
        :purse(job, _) => if before[job].errand is :short(_, room, _) {
          room
        } else {
          panic("it waits")
        }
        else => Room.hall
      }

      expect (trip.position(house.building) - meeting.center()).length() < 0.5
    }

    if banquet.ledger.is_declared { break }
  }

  expect banquet.ledger.is_declared
}

test "a job makes no noise in a corridor or a queue, but does at its bench" {
  var house = house_of(:bare, 1), banquet = Banquet(:supper, 256, :grill)
  for _ in 0..2 { _ = house.kitchens.book(:grill, 0, 1000) }
  while house.now < 999 {
    house.now += 1
    banquet.step(edit house)
    expect not banquet.is_noisy(house.now)
  }

  expect is_any(banquet, errand => errand is :at_bench(..)) and banquet.is_noisy(1000)
}

// This watches the benches, and doesn't go by the banquet's own count.
test "each dessert is cooked once in the pastry, on top of the menu" (seed: u8) {
  token = each(1, 16, 256)
  var house = house_of(:palace, seed), banquet = Banquet(:supper, token, :grill)
  var ordered = List<ShareId>(), cooked = List<(ShareId, Room)>()
  for _ in 0..an_evening {
    while ordered.size < 5 and banquet.can_order_dessert() {
      (id, home) = (banquet.ledger.next_id, banquet.ledger.home)
      banquet.order_dessert(house.now)
      expect banquet.ledger.grains_of(id) == home / 2 and banquet.ledger.home == home - home / 2
      ordered.push(id)
    }

    house.now += 1
    banquet.step(edit house)
    for id, share in banquet.ledger.shares {
      if share.errand is :at_bench(_, booking) and booking.end == house.now + 1 {
        cooked.push((id, booking.room))
      }
    }

    if banquet.ledger.is_declared { break }
  }

  expect banquet.ledger.is_declared and banquet.jobs_done == 16 and cooked.size == 16 + 5
  expect ordered.all(id => cooked.filter(it => it.0 == id) == [(id, Room.pastry)])
  expect banquet.desserts.values() == [1, 1, 1, 1, 1]
}

test "a dessert needs two grains at home, and a banquet that hasn't been declared" {
  var house = house_of(:palace, 1), banquet = Banquet(:supper, 256, :grill)
  expect not banquet.can_order_dessert()
  run_until(edit banquet, edit house, it => it.ledger.home >= 128)
  while banquet.can_order_dessert() { banquet.order_dessert(house.now) }
  expect banquet.ledger.home == 1

  run_until(edit banquet, edit house, it => it.ledger.is_declared)
  expect banquet.ledger.home == 256 and not banquet.can_order_dessert()
}
