// An evening that can be gone back over. The same deeds at the same ticks always give the same
// evening, so any moment can be made again from an earlier snapshot, and the deeds since.
import ./remark { Remark }
import ./restaurant { Restaurant }
import ./ticks { Tick, ticks_per_second }
import ./world { Deed, World, opening_seed }

const ten_minutes: Tick = 10 * 60 * ticks_per_second

// No jump has more than this to replay.
const most_ticks_between_snapshots: Tick = 2 * ticks_per_second
const most_deeds_between_snapshots = 16

// It runs from `start` to `now`, which are at most `span` apart, and `world` is the moment in view.
// A moment includes the deeds of its tick. `marks` has what the waiters said in that time.
pub type Timeline {
  pub readonly world: World,
  pub readonly start: Tick,
  pub readonly now: Tick,
  pub readonly marks: List<Remark> = [],
  span: Size,
  deeds: Map<Tick, List<Deed>> = Map(),
  snapshots: List<Frozen<World>>,
}

pub fn Timeline.new(take world: World, span: Size = ten_minutes) -> Timeline {
  tick = world.tick()
  Timeline { snapshots: [Frozen.of(world)], world, start: tick, now: tick, span }
}

// The usual evening, this long after the doors opened.
pub fn Timeline.after(ticks: Tick) -> Timeline {
  var timeline = Timeline(World { restaurant: Restaurant(:palace, opening_seed) })
  for _ in 0..ticks { timeline.play() }
  timeline
}

pub fn Timeline.is_in_the_past(self) -> Bool { @world.tick() < @now }

pub fn Timeline.previous_mark(self) -> Tick? { @marks.last_where(it => it.at < @world.tick())?.at }
pub fn Timeline.next_mark(self) -> Tick? { @marks.first_where(it => it.at > @world.tick())?.at }

// Brings another moment into view.
pub fn Timeline.go_to(edit self, tick: Tick) {
  require @start <= tick <= @now

  snapshot = @snapshots.last_where(it => it.tick() <= tick) else panic("one goes back to the start")
  if not (snapshot.tick() <= @world.tick() <= tick) { @world = snapshot.value }
  while @world.tick() < tick {
    @world.step()
    for deed in @deeds.get(@world.tick()) else [] { @world.apply(deed) }
  }
}

// Moves on a tick, which is a new one unless the past is in view.
pub fn Timeline.play(edit self) {
  if @is_in_the_past() { return @go_to(@world.tick() + 1) }
  @world.step()
  @now += 1
  start = max(@start, @now - @span)
  @start = start
  @marks.extend(remark.just_made(@world.restaurant))
  @marks.retain(mark => mark.at >= start)
  @tend_snapshots()
}

// Does a deed at the moment in view, which becomes Now. One that would change nothing isn't done.
pub fn Timeline.act(edit self, take deed: Deed) {
  if not @world.allows(deed) { return }
  now = @world.tick()
  @now = now
  @marks.retain(mark => mark.at <= now)
  @deeds.retain((tick, _) => tick <= now)
  @snapshots.retain(it => it.tick() < now)

  @world.apply(deed)
  @deeds.get_or_insert(now, []).push(deed)
  if @snapshots.is_empty() { @snapshots.push(Frozen.of(@world)) }
  @tend_snapshots()
}

// Whether a passage was drawn after the moment in view, and so would be forgotten by a deed.
pub fn Timeline.has_later_drawing(self) -> Bool {
  @deeds.any((tick, deeds) => tick > @world.tick() and deeds.any(deed => deed is :draw(_)))
}

// Takes a snapshot of Now if one is due, and drops the oldest once no moment needs it.
fn Timeline.tend_snapshots(edit self) {
  latest = @snapshots[@snapshots.size - 1].tick()
  var deeds_since = 0
  for tick in latest + 1..=@now { deeds_since += @deeds.get(tick)?.size else 0 }
  if @now - latest >= most_ticks_between_snapshots or deeds_since >= most_deeds_between_snapshots {
    @snapshots.push(Frozen.of(@world))
  }

  if @snapshots.get(1)?.tick() is some(second) and second <= @start {
    _ = @snapshots.remove(0)
    @deeds.retain((tick, _) => tick > second)
  }
}
