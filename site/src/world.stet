// The restaurant, together with the dust that its errands have left behind them.
import ./draw/dust { Dust }
import ./restaurant { Restaurant, Settings }
import ./ticks { Tick }

// On this evening the rival blunders, and a banquet ends, soon after the page has opened.
pub const opening_seed = 37

pub data World { restaurant: Restaurant, dust: Dust = Dust() }

// The usual evening, this long after the doors opened.
pub fn World.after(ticks: Tick) -> World {
  var world = World { restaurant: Restaurant(:palace, opening_seed) }
  for _ in 0..ticks { world.step(Settings {}) }
  world
}

pub fn World.step(edit self, settings: Settings) {
  @restaurant.step(settings)
  @dust.step(@restaurant)
}
