import ./helpers/settings { patient, quiet }
import ./helpers/whims { Whim }
import ./sightings
import ./world { Deed, World }

fn Restaurant.run(edit self, seconds: Int, settings: Settings) {
  for _ in 0..seconds * ticks_per_second { @step(settings) }
}

// The score after one feast, with a rival who waits for this many ticks of silence.
fn score_of_feast(patience: Tick) -> Score {
  var restaurant = Restaurant(:palace, 1)
  expect restaurant.launch(:feast, 4096, :wine_cellar)
  restaurant.run(300, Settings { ..quiet, patience })
  expect restaurant.parties.is_empty()
  restaurant.score
}

test "a hasty rival is fooled by the first orders in the corridors" {
  expect score_of_feast(30) == Score { declared: 1, too_soon: 1 }
}

test "a very patient rival is right, but the head waiter has already spoken" {
  expect score_of_feast(30 * ticks_per_second) == Score { declared: 1, right_but_late: 1 }
}

test "the rival is first if he speaks while the last gold is still walking home" {
  var restaurant = Restaurant(:palace, 1)
  expect restaurant.launch(:supper, 256, :wine_cellar)
  while restaurant.parties[0].banquet.jobs_done < 16 { restaurant.step(patient) }

  restaurant.run(60, Settings { ..quiet, patience: 5 })
  expect restaurant.score == Score { declared: 1, right_and_first: 1 }
}

test "six parties can be seated, each at a table of its own" {
  var restaurant = Restaurant(:palace, 1)
  for _ in 0..6 { expect restaurant.launch(:supper, 256) }
  expect not restaurant.launch(:supper, 256)
  expect restaurant.parties.map(party => party.livery) == Livery.all
}

test "left alone, it stays busy, and the rival is sometimes right and sometimes wrong" {
  var restaurant = Restaurant(:palace, 1)
  restaurant.run(600, Settings {})
  score = restaurant.score
  expect score.declared >= 20 and score.too_soon >= 5 and score.right_and_first >= 5
}

test "guests who come by themselves take four tables at most, and get the chosen token" {
  var restaurant = Restaurant(:palace, 1), busiest = 0
  for _ in 0..120 * ticks_per_second {
    restaurant.step(Settings { token: 1000 })
    busiest = max(busiest, restaurant.parties.size)
    for party in restaurant.parties {
      if party.seated_at + 1 == restaurant.house.now { expect party.banquet.ledger.issued == 1000 }
      for _, share in party.banquet.ledger.shares {
        if share.errand is :at_bench(_, booking) { expect booking.room != :hall }
      }
    }
  }

  expect busiest == 4
}

// Its launches get a token of 1 to 256 grains, which a whim may change.
fn world_of(plan: Plan, token: u8) -> World {
  World { restaurant: Restaurant(plan, 1), settings: Settings { token: Int(token) + 1 } }
}

// A change of the settings also lets some time pass.
fn apply_checked(edit world: World, deed: Deed) {
  before = sightings.all(world.restaurant)
  world.apply(deed)
  if deed is :reopen { expect sightings.all(world.restaurant) == before }
  if deed is :adjust(_) { world.restaurant.run_checked(3) }
}

fn Restaurant.run_checked(edit self, seconds: Int) {
  for _ in 0..seconds * ticks_per_second { @checked_step() }
}

// The jobs are counted here, without looking at the gold.
fn Restaurant.checked_step(edit self) {
  @step(quiet)
  @check_passages()
  for party in @parties {
    is_all_done = party.banquet.jobs_done == party.banquet.menu.work
      and party.banquet.desserts.all((_, times_cooked) => times_cooked == 1)
    if party.declared_at is not none { expect is_all_done }
    if party.announcement is some(said) and said.at == @house.now {
      expect (said.verdict is :too_soon(_)) == not is_all_done
    }
  }
}

// A closed passage stands just as long as somebody is in it. The picture would panic if it went
// any sooner.
fn Restaurant.check_passages(self) {
  var in_use = Set<PassageId>()
  for party in @parties {
    for _, share in party.banquet.ledger.shares {
      if share.errand is :order(_, trip)
            | :purse(_, trip)
            | :takings(trip)
            | :short(_, _, some(trip))
          and trip.exit is some(exit) {
        in_use.add(exit.passage)
      }
    }
  }

  for id in in_use { expect @house.building.passages.has(id) }
  for id, passage in @house.building.passages { expect passage.is_open or in_use.has(id) }
}

test "each passage is pulled down as its last walker leaves, when all of them close at once" {
  var restaurant = Restaurant(:palace, 1)
  for _ in 0..6 { expect restaurant.launch(:coronation, 4) }
  restaurant.run(30, quiet)
  for id in restaurant.house.building.passages.keys() { restaurant.close_passage(id) }
  expect restaurant.house.building.passages.size > 10

  restaurant.run_checked(9)
  expect restaurant.house.building.passages.is_empty() and restaurant.score.declared == 0
}

test "however passages come and go, each banquet is declared, and never early" (
  whims: List<Whim>,
  token: u8,
) {
  var world = world_of(:labyrinth, token)
  expect world.restaurant.launch(:supper, 4)
  for whim in whims {
    apply_checked(edit world, whim.deed(world))
    world.restaurant.run_checked(3)
  }

  edit restaurant = world.restaurant
  for room in rooms.workstations() { restaurant.draw_passage(Passage.between(:hall, room)) }
  for _ in 0..200 {
    if not restaurant.parties.is_empty() { restaurant.run_checked(3) }
  }

  expect restaurant.parties.is_empty()
}

test "a dessert that waits for a way fools the rival, and not the head waiter" {
  var restaurant = Restaurant(:bare, 1)
  restaurant.close_way_to(:pastry)
  expect restaurant.launch(:supper, 256, :grill)
  while restaurant.parties[0].banquet.ledger.home < 128 { restaurant.step(patient) }

  restaurant.order_dessert(:ruby)
  restaurant.run(60, Settings { ..quiet, patience: 1200 })
  expect restaurant.parties[0].banquet.jobs_done == 16
  expect restaurant.parties[0].announcement?.verdict == :too_soon(1)
  expect sightings.all(restaurant).map(it => rooms.room_at(it.pose.at)) == [some(Room.hall)]
  expect restaurant.score == Score { too_soon: 1 }

  restaurant.reopen_passage()
  restaurant.run_checked(12)
  expect restaurant.score == Score { declared: 1, too_soon: 1 }
}

fn Restaurant.close_way_to(edit self, room: Room) {
  @close_passage(@house.building.exits(room)[0].passage)
}

test "passages are reopened from the last closed to the first, each as it was" {
  var restaurant = Restaurant(:bare, 1)
  before = copy restaurant.house.building.passages
  restaurant.close_way_to(:grill)
  restaurant.close_way_to(:pastry)
  expect restaurant.house.building.passages.size == 4

  restaurant.reopen_passage()
  expect restaurant.house.building.exits(:pastry).size == 1
  expect restaurant.house.building.exits(:grill).is_empty()
  for _ in 0..2 {
    restaurant.reopen_passage()
    expect restaurant.house.building.passages == before
    expect restaurant.house.building.closings.is_empty()
  }
}

fn six_suppers_on_their_way() -> Restaurant {
  var restaurant = Restaurant(:bare, 1)
  for _ in 0..6 { expect restaurant.launch(:supper, 256, :grill) }
  restaurant.run(1, quiet)
  restaurant
}

test "gold that was stranded goes home by a passage that's reopened" {
  var restaurant = six_suppers_on_their_way()
  restaurant.close_way_to(:grill)
  restaurant.run(120, quiet)
  expect restaurant.parties.all(it => it.banquet.jobs_done == 16 and it.banquet.ledger.home == 0)

  restaurant.reopen_passage()
  restaurant.run(4, quiet)
  expect restaurant.parties.map(it => it.banquet.ledger.home) == List.filled(6, 256)
  expect restaurant.score.declared == 6
}

test "orders that are still in a reopened passage walk on as if it had never closed" {
  var restaurant = six_suppers_on_their_way(), undisturbed = six_suppers_on_their_way()
  restaurant.close_way_to(:grill)
  restaurant.run(1, quiet)
  restaurant.reopen_passage()
  undisturbed.run(1, quiet)
  expect restaurant.house.building.exits(:grill).size == 1
  for _ in 0..30 {
    expect sightings.all(restaurant) == sightings.all(undisturbed)
    restaurant.run(1, quiet)
    undisturbed.run(1, quiet)
  }
}

// Here a passage is known only by its course, and is in one list or the other.
test "whatever else goes on, the open passages are those that two plain lists would give" (
  whims: List<Whim>,
  token: u8,
) {
  var world = world_of(:palace, token)
  expect world.restaurant.launch(:coronation, 16)
  world.restaurant.run(20, quiet)
  var open = world.restaurant.house.building.passages.values(), closed = List<Passage>()
  for whim in whims {
    deed = whim.deed(world)
    match deed {
      :draw(passage) => open.push(passage)
      :close(id) => if world.restaurant.house.building.passages.get(id) is some(passage)
          and passage.is_open {
        closed.push(open.remove(open.find(passage) else panic("it's open")))
      }
      :reopen => if closed.pop() is some(passage) { open.push(passage) }
      :launch(..) | :dessert(_) | :adjust(_) => {}
    }

    apply_checked(edit world, deed)
    building = world.restaurant.house.building
    found = building.passages.values().filter(it => it.is_open)
    expect found.size == open.size and building.closings.size == closed.size
    expect open.all(passage => found.count(it => it == passage) == open.count(it => it == passage))
  }
}
