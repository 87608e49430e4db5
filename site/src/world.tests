import ./draw/sightings

// All of a world that a player can see, with the dice that decide how it goes on. A World itself
// can't be compared, since it has parts that only proofs read.
pub fn is_same_world(one: World, other: World) -> Bool {
  (ours, theirs) = (one.restaurant, other.restaurant)
  var our_dice = ours.house.rng, their_dice = theirs.house.rng
  our_dice.float() == their_dice.float()
    and ours.house.now == theirs.house.now
    and ours.house.building == theirs.house.building
    and ours.house.kitchens == theirs.house.kitchens
    and ours.score == theirs.score
    and one.settings == other.settings
    and one.dust == other.dust
    and sightings.all(ours) == sightings.all(theirs)
    and ours.parties.map(it => (it.livery, it.seated_at, it.homecomings, it.banquet.ledger))
      == theirs.parties.map(it => (it.livery, it.seated_at, it.homecomings, it.banquet.ledger))
    and ours.parties.map(it => (it.declared_at, it.rival, it.announcement, it.banquet.desserts))
      == theirs.parties.map(it => (it.declared_at, it.rival, it.announcement, it.banquet.desserts))
}

// A deed, in a form that can be generated.
pub type Whim =
  | launch(Menu, Room?)
  | dessert(Livery)
  | draw(Room)
  | close(u8)
  | reopen
  | adjust(Bool, u8, Bool)

pub fn Whim.deed(self) -> Deed {
  match self {
    :launch(menu, room) => :launch(menu, room)
    :dessert(livery) => :dessert(livery)
    :draw(room) => :draw(Passage.between(if room == :hall { :mill } else { :hall }, room))
    :close(pick) => :close(Int(pick) % 10)
    :reopen => :reopen
    :adjust(is_thin, patience, has_walk_ins) => :adjust(Settings {
      token: if is_thin { 16 } else { 256 },
      patience: Int(patience % 6 + 1) * 30,
      has_walk_ins,
    })
  }
}

test "a deed is allowed just when it would change something" (whims: List<Whim>) {
  var world = World { restaurant: Restaurant(:bare, 1) }
  for _ in 0..4 { world.apply(:launch(:supper, none)) }
  for whim in whims {
    before = copy world
    world.apply(whim.deed())
    expect before.allows(whim.deed()) == not is_same_world(world, before)
  }
}

test "a dessert is allowed just when it would change something, and touches no other table" {
  var world = World { restaurant: Restaurant(:palace, opening_seed) }
  for _ in 0..2900 { world.step() }

  // Ruby has been declared, and nobody is at the rose table.
  (livery, allowed) = each((Livery.ruby, 0), (Livery.sapphire, 8), (Livery.rose, 0))
  for k in 0..10 {
    before = copy world
    world.apply(:dessert(livery))
    expect before.allows(:dessert(livery)) == (k < allowed)
    expect is_same_world(world, before) == (k >= allowed)
    for table, party in world.restaurant.parties {
      was = before.restaurant.parties[table]
      if party.livery != livery { expect party.banquet.ledger == was.banquet.ledger }
    }
  }
}

test "a launch gets the token that has been chosen" {
  var world = World { restaurant: Restaurant(:bare, 1) }
  world.apply(:adjust(Settings { token: 16 }))
  world.apply(:launch(:supper, :grill))
  expect world.restaurant.parties.map(it => it.banquet.ledger.issued) == [16]
}
