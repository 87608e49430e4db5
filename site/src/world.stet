// All that one moment of an evening holds: the restaurant, the settings that it's running by, and
// the dust that its errands have left behind them.
import ./banquet { Banquet }
import ./building { Passage, PassageId }
import ./dust { Dust }
import ./menu { Menu }
import ./party { Livery }
import ./remark { Remark }
import ./restaurant { Restaurant, Settings }
import ./rooms { Room }
import ./ticks { Tick }

// On this evening the rival blunders, and a banquet ends, soon after the page has opened.
pub const opening_seed = 37

pub data World { restaurant: Restaurant, settings: Settings = Settings {}, dust: Dust = Dust() }

// The things that a player can do to change how an evening goes.
pub type Deed =
  | launch(menu: Menu, first_stop: Room?)
  | dessert(Livery)
  | draw(Passage)
  | close(PassageId)
  | reopen
  | adjust(Settings)

pub fn World.tick(self) -> Tick { @restaurant.house.now }

pub fn World.step(edit self) {
  claim @tick() == old @tick() + 1 and @settings == old @settings

  // Guests never order dessert by themselves.
  claim never uses Banquet.order_dessert

  @restaurant.step(@settings)
  @dust.step(@restaurant)
}

// Whether a deed would change anything.
pub fn World.allows(self, deed: Deed) -> Bool {
  building = @restaurant.house.building
  match deed {
    :launch(..) => Livery.all.any(livery => @restaurant.parties.all(it => it.livery != livery))
    :dessert(livery) =>
      @restaurant.parties.any(it => it.livery == livery and it.banquet.can_order_dessert())
    :draw(_) => true
    :close(id) => building.passages.get(id)?.is_open == true
    :reopen => not building.closings.is_empty()
    :adjust(settings) => settings != @settings
  }
}

pub fn World.apply(edit self, deed: Deed) {
  claim @tick() == old @tick() and @restaurant.score == old @restaurant.score
  claim every said: Remark {
    said.is_true_of(@restaurant) == said.is_true_of(old @restaurant)
  }

  // A launch is allowed just when it seats a party.
  claim if deed is :launch(..) {
    (old self).allows(deed) == (@restaurant.parties.size > old @restaurant.parties.size)
  }

  // A dessert is allowed just when it's then ordered.
  claim if deed is :dessert(livery) {
    (old self).allows(deed) == any k, was in old @restaurant.parties {
      was.livery == livery and @restaurant.parties[k].has_one_more_dessert(was)
    }
  }

  match deed {
    :launch(menu, first_stop) => _ = @restaurant.launch(menu, @settings.token, first_stop)
    :dessert(livery) => @restaurant.order_dessert(livery)
    :draw(passage) => @restaurant.draw_passage(passage)
    :close(id) => @restaurant.close_passage(id)
    :reopen => @restaurant.reopen_passage()
    :adjust(settings) => @settings = settings
  }
}

// A claim can't call a function that edits, so these two do the same on a copy. To a proof, they're
// none if that call doesn't return.
pub fn World.stepped(self) -> World? {
  var world = self
  world.step()
  world
}

pub fn World.with_deed(self, deed: Deed) -> World? {
  var world = self
  world.apply(deed)
  world
}
