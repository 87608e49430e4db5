// The page's restaurant, and the clock that drives it.
import widgets/toasts
import ../building { Passage, PassageId }
import ../restaurant { Settings }
import ../rooms { Room }
import ../ticks { ticks_per_second }
import ../world { World }

// The page opens on an evening that's already this far along, so that there's plenty to see.
const head_start = 30 * ticks_per_second

pub var world = World.after(head_start)
pub var settings = Settings {}

// The part of a tick that the last frame left over.
var spare_ticks = 0.25

// Moves the restaurant on by the time since the last frame.
pub fn pass_time(milliseconds: F64) {
  // A hidden tab gets no frames, so the gap is limited.
  @spare_ticks += min(milliseconds, 250.0) / 1000.0 * ticks_per_second
  while @spare_ticks >= 1.0 {
    @world.step(@settings)
    @spare_ticks -= 1.0
  }
}

pub fn launch(first_stop: Room?) {
  if not @world.restaurant.launch(:feast, @settings.token, first_stop) {
    toasts.show("Every table is taken. Wait for a banquet to finish.")
  }
}

pub fn open_passage(take passage: Passage) { @world.restaurant.open_passage(passage) }

pub fn close_passage(id: PassageId) { @world.restaurant.close_passage(id) }
