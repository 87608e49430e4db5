// The rival waiter counts no gold. He listens for a banquet's pots and pans, and announces the end
// once they've been quiet for long enough. He can't hear a corridor, a queue or a job that waits.
import ./ticks { Tick }

// `quiet` is how long it is since he last heard the banquet, and is none until he first has.
pub type Rival { pub readonly quiet: Tick? = none, pub readonly has_spoken: Bool = false }
  claim if @quiet is some(ticks) { ticks >= 0 }

// Whether a noise has been followed by a silence of at least this many ticks.
pub spec fn Rival.has_waited(self, patience: Tick) -> Bool {
  @quiet is some(ticks) and ticks >= max(patience, 1)
}

// Whether he has listened for just one tick more than he had.
pub spec fn Rival.is_a_tick_after(self, before: Rival) -> Bool {
  @quiet == 0 or @quiet == before.quiet.map(ticks => ticks + 1)
}

pub fn Rival.new() -> Rival { Rival {} }

// Listens for one tick, and returns whether he announces the end. He does that only once.
pub fn Rival.listen(edit self, is_noisy: Bool, patience: Tick) -> Bool {
  claim if is_noisy { @quiet == 0 } else { @quiet == (old @quiet).map(ticks => ticks + 1) }
  claim result
    == (not old @has_spoken and not is_noisy and @quiet is some(ticks) and ticks >= patience)
  claim @has_spoken == (old @has_spoken or result)

  if is_noisy {
    @quiet = 0
    return false
  }

  quiet = (@quiet else return false) + 1
  @quiet = quiet
  if @has_spoken or quiet < patience { return false }
  @has_spoken = true
  true
}

// The ticks at which he speaks, given a "#" for each noisy tick and a "." for each quiet one.
fn announcements(sounds: Str, patience: Tick) -> List<Int> {
  var rival = Rival(), spoken = List<Int>()
  for tick, sound in sounds.bytes {
    if rival.listen(sound == '#', patience) { spoken.push(tick) }
  }

  spoken
}

expect announcements("........", 3) == []
expect announcements("#..#..#...#....", 3) == [9]
