// An evening that can be gone back over. The same deeds at the same ticks always give the same
// evening, so any moment can be made again from an earlier snapshot, and the deeds since.
import ./remark { Remark }
import ./restaurant { Restaurant }
import ./ticks { Tick, ticks_per_second }
import ./world { Deed, World, opening_seed }

const ten_minutes: Tick = 10 * 60 * ticks_per_second

// No jump has more than this to replay.
const most_ticks_between_snapshots: Tick = 5 * ticks_per_second
const most_deeds_between_snapshots = 16

// It runs from `start` to `now`, which are at most `span` apart, and `world` is the moment in view.
// A moment includes the deeds of its tick. `marks` has what the waiters said in that time.
// `moments` has each moment as it was when it was Now, and is kept only for the proofs.
pub type Timeline {
  pub readonly world: World,
  pub readonly start: Tick,
  pub readonly now: Tick,
  pub readonly marks: List<Remark>,
  span: Size,
  deeds: Map<Tick, List<Deed>> = Map(),
  snapshots: List<Frozen<World>>,
  moments: ProofOnly<SpecMap<Tick, World>>,
}
  // The moment in view is exactly as it was, however it was reached.
  claim @start <= @world.tick() <= @now and identical(@moments.get(@world.tick()), @world)
  // What's forgotten never comes back.
  claim @now - @start <= @span
  claim every method { @start >= old @start and @span == old @span }
  // The snapshots are true copies, in order, and one goes back as far as the start.
  claim @snapshots.size > 0 and @snapshots[0].tick() <= @start
  claim every later, snapshot in @snapshots {
    snapshot.tick() <= @now
      and identical(@moments.get(snapshot.tick()), snapshot.value)
      and every earlier in 0..later { @snapshots[earlier].tick() < snapshot.tick() }
  }
  // Each moment is what a tick, and then its deeds, made of the one before.
  claim every tick in @snapshots[0].tick()..@now { follows_on(@moments, @deeds, tick) }
  claim every tick, _ in @deeds { tick <= @now }
  // There's a mark for all that a waiter said in the moments that are kept, and for nothing else.
  claim every mark: Remark {
    @marks.has(mark)
      == (@start <= mark.at <= @now
        and @moments.get(mark.at) is some(moment)
        and mark.is_true_of(moment.restaurant))
  }

spec fn follows_on(
  moments: SpecMap<Tick, World>,
  deeds: Map<Tick, List<Deed>>,
  tick: Tick,
) -> Bool {
  moments.get(tick) is some(before)
    and identical(moments.get(tick + 1), after(before.stepped(), deeds.get(tick + 1) else []))
}

spec fn after(world: World?, deeds: [Deed]) -> World? {
  last = deeds.last() else return world
  (try after(world, deeds[..deeds.size - 1])).with_deed(last)
}

// Whether every moment before this tick is as it was in another timeline.
spec fn Timeline.agrees_before(self, tick: Tick, other: Timeline) -> Bool {
  every earlier in other.start..tick {
    identical(@moments.get(earlier), other.moments.get(earlier))
  }
}

pub fn Timeline.new(take world: World, span: Size = ten_minutes) -> Timeline {
  tick = world.tick()
  Timeline {
    moments: proof_only(SpecMap<Tick, World>().with_entry(tick, world)),
    marks: remark.just_made(world.restaurant),
    snapshots: [Frozen.of(world)],
    world,
    start: tick,
    now: tick,
    span,
  }
}

// The usual evening, this long after the doors opened.
pub fn Timeline.after(ticks: Tick) -> Timeline {
  var timeline = Timeline(World { restaurant: Restaurant(:palace, opening_seed) })
  for _ in 0..ticks { timeline.play() }
  timeline
}

pub fn Timeline.is_in_the_past(self) -> Bool { @world.tick() < @now }

pub fn Timeline.previous_mark(self) -> Tick? { @marks.last_where(it => it.at < @world.tick())?.at }
pub fn Timeline.next_mark(self) -> Tick? { @marks.first_where(it => it.at > @world.tick())?.at }

// Brings another moment into view.
pub fn Timeline.go_to(edit self, tick: Tick) {
  require @start <= tick <= @now

  // Looking changes nothing but what's in view.
  claim @world.tick() == tick and identical(self, Timeline { ..old self, world: @world })

  snapshot = @snapshots.last_where(it => it.tick() <= tick) else panic("one goes back to the start")
  if not (snapshot.tick() <= @world.tick() <= tick) { @world = snapshot.value }
  while @world.tick() < tick {
    invariant snapshot.tick() <= @world.tick() <= tick
    invariant identical(@moments.get(@world.tick()), @world)

    spec before = @world
    @world.step()
    deeds = @deeds.get(@world.tick()) else []
    for k, deed in deeds {
      invariant @world.tick() == before.tick() + 1
      invariant identical(after(before.stepped(), deeds[..k]), @world)

      @world.apply(deed)
    }
  }
}

// Moves on a tick, which is a new one unless the past is in view.
pub fn Timeline.play(edit self) {
  claim @world.tick() == old @world.tick() + 1 and @agrees_before(old @now + 1, old self)
  claim if old @is_in_the_past() {
    identical(self, Timeline { ..old self, world: @world })
  } else {
    identical((old @world).stepped(), @world)
      and @now == old @now + 1
      and @start == max(old @start, @now - @span)
  }

  if @is_in_the_past() { return @go_to(@world.tick() + 1) }
  @world.step()
  @now += 1
  @moments = proof_only(@moments.with_entry(@now, @world))
  start = max(@start, @now - @span)
  @start = start
  @marks.extend(remark.just_made(@world.restaurant))
  @marks.retain(mark => mark.at >= start)
  @tend_snapshots()
}

// Does a deed at the moment in view, which becomes Now. One that would change nothing isn't done.
pub fn Timeline.act(edit self, deed: Deed) {
  claim if (old @world).allows(deed) {
    identical((old @world).with_deed(deed), @world)
      and @now == old @world.tick()
      and @start == old @start
      and @agrees_before(@now, old self)
  } else {
    identical(self, old self)
  }

  if not @world.allows(deed) { return }
  now = @world.tick()
  @now = now
  @marks.retain(mark => mark.at <= now)
  @deeds.retain((tick, _) => tick <= now)
  @snapshots.retain(it => it.tick() < now)

  @world.apply(deed)
  @deeds.get_or_insert(now, []).push(deed)
  @moments = proof_only(@moments.with_entry(now, @world))
  if @snapshots.is_empty() { @snapshots.push(Frozen.of(@world)) }
  @tend_snapshots()
}

// Whether a passage was drawn after the moment in view, and so would be forgotten by a deed.
pub fn Timeline.has_later_drawing(self) -> Bool {
  @deeds.any((tick, deeds) => tick > @world.tick() and deeds.any(deed => deed is :draw(_)))
}

// Takes a snapshot of Now if one is due, and drops the oldest once no moment needs it.
fn Timeline.tend_snapshots(edit self) {
  proved require @world.tick() == @now
  claim identical(self, Timeline { ..old self, snapshots: @snapshots, deeds: @deeds })

  latest = @snapshots[@snapshots.size - 1].tick()
  var deeds_since = 0
  for tick in latest + 1..=@now { deeds_since += @deeds.get(tick)?.size else 0 }
  if @now - latest >= most_ticks_between_snapshots or deeds_since >= most_deeds_between_snapshots {
    @snapshots.push(Frozen.of(@world))
  }

  if @snapshots.get(1)?.tick() is some(second) and second <= @start {
    _ = @snapshots.remove(0)
    @deeds.retain((tick, _) => tick > second)
  }
}
