// Deeds that are made at random, and a way to tell whether one has changed anything.
import ../building { Passage }
import ../menu { Menu }
import ../party { Livery }
import ../restaurant { Settings }
import ../rooms { Room }
import ../sightings
import ../world { Deed, World }

// A deed, in a form that can be generated. A `pick` chooses among what the world has at the time,
// and with no `token`, that setting stays as it is.
pub type Whim =
  | launch(Menu, Room?)
  | dessert(pick: u8)
  | draw(Room, Room)
  | close(pick: u8)
  | reopen
  | adjust(token: u8?, patience: u8, has_walk_ins: Bool)

// Most picks find a party or a passage, and the rest an empty table or a passage that isn't there.
pub fn Whim.deed(self, world: World) -> Deed {
  match self {
    :launch(menu, room) => :launch(menu, room)
    :dessert(pick) => {
      seated = world.restaurant.parties.map(party => party.livery)
      empty = Livery.all.first_where(livery => not seated.has(livery))
      tables = if empty is some(livery) { seated + [livery] } else { seated }
      :dessert(tables[Int(pick) % tables.size])
    }
    :draw(from, to) => {
      next = Room.all[(Int(from) + 1) % Room.all.size]
      :draw(Passage.between(from, if to == from { next } else { to }))
    }
    :close(pick) => {
      building = world.restaurant.house.building
      :close(Int(pick) % (building.passages.size + building.closings.size + 4))
    }
    :reopen => :reopen
    :adjust(token, patience, has_walk_ins) => :adjust(Settings {
      token: token.map(it => Int(it) + 1) else world.settings.token,
      patience: Int(patience % 6 + 1) * 30,
      has_walk_ins,
    })
  }
}

// All of a world that a player can see, with the dice that decide how it goes on. A World itself
// can't be compared, since it has parts that only proofs read.
pub fn is_same_world(one: World, other: World) -> Bool {
  (ours, theirs) = (one.restaurant, other.restaurant)
  var our_dice = ours.house.rng, their_dice = theirs.house.rng
  our_dice.float() == their_dice.float()
    and ours.house.now == theirs.house.now
    and ours.house.building == theirs.house.building
    and ours.house.kitchens == theirs.house.kitchens
    and ours.score == theirs.score
    and one.settings == other.settings
    and one.dust == other.dust
    and sightings.all(ours) == sightings.all(theirs)
    and ours.parties.map(it => (it.livery, it.seated_at, it.homecomings, it.banquet.ledger))
      == theirs.parties.map(it => (it.livery, it.seated_at, it.homecomings, it.banquet.ledger))
    and ours.parties.map(it => (it.declared_at, it.rival, it.announcement, it.banquet.desserts))
      == theirs.parties.map(it => (it.declared_at, it.rival, it.announcement, it.banquet.desserts))
}
