// The page's restaurant, and the clock that drives it.
import ./restaurant { Restaurant, Settings }
import ./ticks { ticks_per_second }

pub var restaurant = Restaurant(:palace, 1)
pub var settings = Settings {}

// The part of a tick that the last frame left over.
var spare_ticks = 0.25

// Moves the restaurant on by the time since the last frame.
pub fn pass_time(milliseconds: F64) {
  // A hidden tab gets no frames, so the gap is limited.
  @spare_ticks += min(milliseconds, 250.0) / 1000.0 * ticks_per_second
  while @spare_ticks >= 1.0 {
    @restaurant.step(@settings)
    @spare_ticks -= 1.0
  }
}
