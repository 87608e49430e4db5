import ./helpers/whims { Whim, is_same_world }

test "a deed is allowed just when it would change something" (whims: List<Whim>) {
  var world = World { restaurant: Restaurant(:bare, 1) }
  for _ in 0..4 { world.apply(:launch(:supper, none)) }
  for whim in whims {
    (before, deed) = (copy world, whim.deed(world))
    world.apply(deed)
    expect before.allows(deed) == not is_same_world(world, before)
  }
}

test "a dessert is allowed just when it would change something, and touches no other table" {
  var world = World { restaurant: Restaurant(:palace, opening_seed) }
  for _ in 0..2900 { world.step() }

  // Ruby has been declared, and nobody is at the rose table.
  (livery, allowed) = each((Livery.ruby, 0), (Livery.sapphire, 8), (Livery.rose, 0))
  for k in 0..10 {
    before = copy world
    world.apply(:dessert(livery))
    expect before.allows(:dessert(livery)) == (k < allowed)
    expect is_same_world(world, before) == (k >= allowed)
    for table, party in world.restaurant.parties {
      was = before.restaurant.parties[table]
      if party.livery != livery { expect party.banquet.ledger == was.banquet.ledger }
    }
  }
}

test "a launch gets the token that has been chosen" {
  var world = World { restaurant: Restaurant(:bare, 1) }
  world.apply(:adjust(Settings { token: 16 }))
  world.apply(:launch(:supper, :grill))
  expect world.restaurant.parties.map(it => it.banquet.ledger.issued) == [16]
}
