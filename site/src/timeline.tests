import ./helpers/whims { Whim, is_same_world }
import ./party { Livery, Party }
import ./remark { Kind }
import ./restaurant { Settings }
import ./score { Score }

fn Timeline.play_to(edit self, tick: Tick) {
  while @world.tick() < tick { @play() }
}

// A plain timeline, with a whole copy of every moment. `moments[k]` is at tick k, and
// `drawn_at` has the ticks at which passages were drawn.
type Model { moments: List<World>, drawn_at: List<Tick> = [], start: Tick = 0, in_view: Tick = 0 }

const short_span = 400

fn Model.play(edit self) {
  @in_view += 1
  if @in_view < @moments.size { return }
  var next = @moments[@in_view - 1]
  next.step()
  @moments.push(next)
  if @in_view - @start > short_span { @start += 1 }
}

fn Model.act(edit self, deed: Deed) {
  var changed = @moments[@in_view]
  changed.apply(deed)
  if is_same_world(changed, @moments[@in_view]) { return }
  @moments.truncate(@in_view)
  @moments.push(changed)
  in_view = @in_view
  @drawn_at.retain(tick => tick <= in_view)
  if deed is :draw(_) { @drawn_at.push(in_view) }
}

// The marks are read off the score, which goes up by one for each thing that's said.
fn Model.marks(self) -> List<(Tick, Kind)> {
  var marks = List<(Tick, Kind)>()
  for tick in max(@start, 1)..@moments.size {
    (was, score) = (@moments[tick - 1].restaurant.score, @moments[tick].restaurant.score)
    right = score.right_and_first + score.right_but_late - was.right_and_first - was.right_but_late
    marks.grow_by(score.declared - was.declared, (tick, :declaration))
    marks.grow_by(right, (tick, :announcement))
    marks.grow_by(score.too_soon - was.too_soon, (tick, :blunder))
  }

  marks
}

type Move = play(u8) | step_back | to_start | to_now | jump(u16) | act(Whim) | fidget

fn make_move(move: Move, edit timeline: Timeline, edit model: Model) {
  match move {
    :play(ticks) => for _ in 0..Int(ticks) + 1 {
      timeline.play()
      model.play()
      expect timeline.world.dust == model.moments[model.in_view].dust
    }
    :act(whim) => {
      deed = whim.deed(model.moments[model.in_view])
      timeline.act(deed)
      model.act(deed)
    }
    :fidget => for k in 0..most_deeds_between_snapshots + 2 {
      make_move(:act(:adjust(none, u8(k), true)), edit timeline, edit model)
    }
    :step_back => go_to(max(model.in_view - 1, model.start), edit timeline, edit model)
    :to_start => go_to(model.start, edit timeline, edit model)
    :to_now => go_to(model.moments.size - 1, edit timeline, edit model)
    :jump(pick) => {
      go_to(model.start + Int(pick) % (model.moments.size - model.start), edit timeline, edit model)
    }
  }
}

fn go_to(tick: Tick, edit timeline: Timeline, edit model: Model) {
  timeline.go_to(tick)
  model.in_view = tick
}

test "whatever is done, and when, it shows what a copy of every moment would" (moves: List<Move>) {
  set_time_limit(4m)
  compare_with_model(moves)
}

// The supper is the first party, and its gold begins to come home at about tick 1300.
test "it does so too with desserts among the moves, once there's gold for them" (
  moves: List<(Bool, Move)>,
) {
  set_time_limit(8m)
  dessert = Move.act(:dessert(0))
  var mixed = List.filled(4, Move.play(255)) + [dessert]
  for (is_hungry, move) in moves {
    mixed += if is_hungry { [move, dessert] } else { [move] }
  }

  compare_with_model(mixed)
}

fn compare_with_model(moves: [Move]) {
  first = World { restaurant: Restaurant(:bare, 1), settings: Settings { patience: 30 } }
  var timeline = Timeline(first, span: short_span), model = Model { moments: [first] }
  opening: List<Move> = [:act(:launch(:supper, :grill)), :play(200), :play(200)]
  for move in opening + moves + [Move.to_start, :play(255), :play(255)] {
    make_move(move, edit timeline, edit model)
    expect (timeline.start, timeline.now) == (model.start, model.moments.size - 1)
    expect is_same_world(timeline.world, model.moments[model.in_view])
    expect timeline.has_later_drawing() == model.drawn_at.any(tick => tick > model.in_view)

    marks = model.marks()
    expect timeline.marks.sorted_by(it => (it.at, Int(it.kind))).map(it => (it.at, it.kind))
      == marks
    ticks = marks.map(((tick, _)) => tick)
    expect timeline.previous_mark() == ticks.filter(tick => tick < model.in_view).max()
    expect timeline.next_mark() == ticks.filter(tick => tick > model.in_view).min()
  }
}

test "a more patient rival gets the same banquet right, unless he has already spoken" {
  var timeline = Timeline.after(3300)
  more_patience = Deed.adjust(Settings { patience: 360 })
  timeline.go_to(2308)
  timeline.act(more_patience)
  timeline.play_to(3300)
  expect timeline.world.restaurant.score == Score { declared: 1, too_soon: 1 }

  timeline.go_to(2307)
  timeline.act(more_patience)
  expect timeline.now == 2307 and timeline.marks.is_empty()
  timeline.play_to(3300)
  expect timeline.marks == [
    Remark { at: 2800, livery: :ruby, kind: :announcement },
    Remark { at: 2850, livery: :ruby, kind: :declaration },
  ]
  expect timeline.world.restaurant.score == Score { declared: 1, right_and_first: 1 }
  timeline.go_to(2306)
  expect timeline.world.settings.patience == 180
}

fn Timeline.party(self, livery: Livery) -> read Party {
  @world.restaurant.parties.first_where(it => it.livery == livery) else panic("it's seated")
}

test "two desserts leave the plate at once, and are cooked as well as the whole feast" {
  var timeline = Timeline.after(1800)
  plate = copy timeline.party(:ruby).homecomings
  for _ in 0..2 { timeline.act(:dessert(:ruby)) }
  expect plate.size == 159 and timeline.party(:ruby).homecomings == plate[..40]

  while timeline.party(:ruby).declared_at is none { timeline.play() }
  banquet = timeline.party(:ruby).banquet
  expect banquet.jobs_done == 70 and banquet.desserts.values() == [1, 1]
}

test "the rival hears a late dessert being cooked, and what he has said stands" {
  var timeline = Timeline.after(3400), ticks_heard = 0
  timeline.act(:dessert(:amethyst))
  while timeline.party(:amethyst).declared_at is none {
    timeline.play()
    amethyst = timeline.party(:amethyst)
    is_cooking = amethyst.banquet.ledger.shares.any((_, share) => {
      share.errand is :at_bench(_, it) and it.room == :pastry and it.is_cooking(timeline.now)
    })

    expect (amethyst.rival.quiet == 0) == is_cooking
    ticks_heard += Int(is_cooking)
  }

  declared = timeline.now
  timeline.play_to(declared + 419)
  expect ticks_heard >= 50
  expect timeline.marks.filter(it => it.livery == :amethyst).map(it => (it.at, it.kind))
    == [(3363, :announcement), (declared, :declaration)]
}

test "looking back doesn't change how the evening goes on" {
  var timeline = Timeline.after(3300)
  timeline.go_to(0)
  timeline.play_to(5533)
  var undisturbed = World { restaurant: Restaurant(:palace, opening_seed) }
  for _ in 0..5533 { undisturbed.step() }
  expect is_same_world(timeline.world, undisturbed)
  emerald = timeline.world.restaurant.parties.first_where(it => it.livery == :emerald)
  expect emerald?.declared_at == 5533 and emerald?.banquet.ledger.home == 544
}

test "moments over ten minutes old are forgotten for good, and take no room" {
  set_time_limit(4m)
  var timeline = Timeline.after(36_000)
  expect timeline.start == 0
  kept = timeline.snapshots.size
  timeline.play_to(43_200)
  expect timeline.start == 7200 and timeline.snapshots.size == kept

  timeline.go_to(7200)
  expect timeline.world.restaurant.score == Score { declared: 4, too_soon: 2, right_and_first: 2 }
  timeline.act(:close(0))
  timeline.play()
  expect (timeline.start, timeline.now) == (7200, 7201)
}

test "a mark stays for as long as its moment does" {
  var timeline = Timeline(Timeline.after(2000).world, span: 100)
  timeline.play_to(2408)
  expect timeline.start == 2308 and timeline.previous_mark() == 2308
  timeline.play()
  expect timeline.marks.is_empty()
}

test "both waiters get a mark when they speak in the same tick" {
  var timeline = Timeline.after(2307)
  timeline.act(:adjust(Settings { patience: 410 }))
  timeline.play_to(2851)
  expect timeline.marks.map(it => (it.at, it.kind)) == [(2850, :declaration), (2850, :announcement)]
  timeline.go_to(2850)
  expect timeline.previous_mark() is none and timeline.next_mark() is none
}

test "no moment is far from a snapshot, however much was done in one tick or in each" {
  var timeline = Timeline.after(10)
  for k in 0..500 {
    timeline.act(:adjust(Settings { patience: 30 + k }))
    if k >= 200 { timeline.play() }
  }

  timeline.play_to(1000)
  for tick in 0..=1000 {
    from = timeline.snapshots.last_where(it => it.tick() <= tick)?.tick() else panic("there's one")
    replayed = timeline.deeds.filter((at, _) => from < at <= tick).values().sum(it => it.size)
    expect tick - from < 300 and replayed < 16
  }
}
