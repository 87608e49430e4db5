// One banquet: its jobs walk, cook and multiply, and its gold finds its way home.
import ./building { PassageId }
import ./errand { Dish, Errand }
import ./gold { Grains, Ledger, ShareId }
import ./house { House }
import ./menu { Menu, Work }
import ./rooms { Room }
import ./ticks { Tick }
import ./trip { Trip }
import ./turn { gold_speed, is_turn, plea_speed, runner_speed }

// One purse is always enough for a job's offspring.
pub const purse_grains = 16
claim purse_grains >= menu.most_offspring

// `jobs_done` counts the menu's jobs, and `desserts` has how many times each dessert has been
// cooked. `purses` has the purse that was sent to each job, and is kept only for the proofs.
pub type Banquet {
  pub readonly menu: Menu,
  pub readonly ledger: Ledger<Errand>,
  pub readonly jobs_done: Int = 0,
  pub readonly desserts: Map<ShareId, Int> = Map(),
  purses: ProofOnly<SpecMap<ShareId, ShareId>> = proof_only(SpecMap<ShareId, ShareId>()),
}
  // No job is dropped or done twice.
  claim @jobs_done + gold.work_in(@ledger.shares) == @menu.work
  // Each dessert is a job until it has been cooked, and it's cooked just once.
  claim every id, times_cooked in @desserts {
    0 <= id < @ledger.next_id
      and times_cooked == if @ledger.errand_of(id)?.is_dessert() == true { 0 } else { 1 }
  }
  claim every id, share in @ledger.shares {
    if share.errand.is_dessert() { @desserts.has(id) }
  }
  // So the guests are never told that it's over while a dessert, or any of the menu, is still to
  // be cooked.
  claim if @ledger.is_declared { @is_all_cooked() }
  // A dessert is bound for the Pastry, and is cooked nowhere else.
  claim every _, share in @ledger.shares {
    match share.errand {
      :order(:dessert(_), trip) => trip.goal == :pastry
      :at_bench(:dessert(_), booking) => booking.room == :pastry
      else => true
    }
  }
  // Takings are bound for the hall.
  claim every _, share in @ledger.shares {
    if share.errand is :takings(trip) { trip.goal == :hall }
  }
  // Only a job that lacks gold has a plea, and one purse would be enough for it.
  claim every id, share in @ledger.shares {
    if share.errand is :short(offspring, _, plea) {
      offspring.size <= purse_grains
        and if plea is some(trip) { lacks_gold(@ledger, id) and trip.goal == :hall }
    }
  }
  // A purse is bound for the room of a job that still lacks gold, and whose plea is over.
  claim every _, share in @ledger.shares {
    if share.errand is :purse(job, trip) {
      share.grains == purse_grains
        and awaits_purse(@ledger, job)
        and @ledger.errand_of(job) is some(:short(_, room, _))
        and trip.goal == room
    }
  }
  // No job waits for a purse that isn't coming.
  claim every job, _ in @ledger.shares {
    if awaits_purse(@ledger, job) {
      @purses.get(job) is some(purse) and is_purse_for(@ledger, purse, job)
    }
  }
  // No job has two purses on their way to it.
  claim every id, share in @ledger.shares {
    if share.errand is :purse(job, _) { @purses.get(job) == id }
  }
  // The menu never changes, and a job that's done stays done.
  claim every method { @menu == old @menu and @jobs_done >= old @jobs_done }
  // No dessert is forgotten.
  claim every method {
    every id, _ in old @desserts { @desserts.has(id) }
  }

pub spec fn Banquet.is_all_cooked(self) -> Bool {
  @jobs_done == @menu.work and every _, times_cooked in @desserts { times_cooked == 1 }
}

// Whether it has one new dessert, which is in the hall with half of the grains that were home, and
// every other errand is as it was.
pub spec fn Banquet.has_one_more_dessert(self, before: Banquet) -> Bool {
  (id, half) = (before.ledger.next_id, before.ledger.home / 2)
  @ledger.issued == before.ledger.issued
    and @ledger.home == before.ledger.home - half
    and @ledger.grains_of(id) == half
    and @ledger.errand_of(id) is some(:order(:dessert(_), trip))
    and trip.is_at(:hall)
    and @desserts.size == before.desserts.size + 1
    and @jobs_done == before.jobs_done
    and every other: ShareId {
      other == id or identical(@ledger.shares.get(other), before.ledger.shares.get(other))
    }
}

// Whether it's a job with fewer grains than offspring.
spec fn lacks_gold(ledger: Ledger<Errand>, id: ShareId) -> Bool {
  ledger.shares.get(id) is some(share)
    and share.errand is :short(offspring, _, _)
    and share.grains < offspring.size
}

spec fn awaits_purse(ledger: Ledger<Errand>, id: ShareId) -> Bool {
  lacks_gold(ledger, id) and ledger.errand_of(id) is some(:short(_, _, none))
}

spec fn is_purse_for(ledger: Ledger<Errand>, id: ShareId, job: ShareId) -> Bool {
  ledger.errand_of(id) is some(:purse(to, _)) and to == job
}

// The whole token leaves the hall with the first order.
pub fn Banquet.new(menu: Menu, token: Grains, first_stop: Room) -> Banquet {
  claim result.menu == menu and result.ledger.issued == token and result.ledger.home == 0
  claim every _, share in result.ledger.shares {
    share.grains == token
      and share.errand is :order(_, trip)
      and trip.is_at(:hall)
      and trip.goal == first_stop
  }

  first = Errand.order(:course(menu.work), Trip(:hall, first_stop))
  Banquet { menu, ledger: Ledger.new(token, first) }
}

// A dessert with no gold could be cooking unnoticed, and one after the declaration would make the
// head waiter wrong.
pub fn Banquet.can_order_dessert(self) -> Bool { @ledger.home >= 2 and not @ledger.is_declared }

pub fn Banquet.order_dessert(edit self, now: Tick) {
  proved require @can_order_dessert()
  claim @has_one_more_dessert(old self)

  @desserts[@ledger.next_id] = 0
  @ledger.send_out(@ledger.home / 2, :order(:dessert(now), Trip(:hall, :pastry)))
}

pub fn Banquet.step(edit self, edit house: House) {
  spec was = old @ledger
  spec building = old house.building
  spec now = old house.now
  claim house.now == now and identical(house.building, building)
  claim if was.is_declared { identical(self, old self) }

  // Each errand has one turn in a tick.
  claim every id, share in was.shares {
    is_turn(id, share.errand, @ledger.errand_of(id), building, now)
  }

  // The head waiter counts no gold but the takings that were within a step of his desk.
  claim @ledger.home
    <= was.home + was.shares.values().sum(share => turn.grains_near_desk(share, building))

  ids = @ledger.shares.keys()
  for k, id in ids {
    invariant house.now == now and identical(house.building, building)
    invariant @ledger.next_id >= was.next_id
    invariant every j in 0..k {
      is_turn(ids[j], was.shares[ids[j]].errand, @ledger.errand_of(ids[j]), building, now)
    }

    invariant every j in k..ids.size { identical(@ledger.errand_of(ids[j]), was.errand_of(ids[j])) }
    invariant every j in k..ids.size {
      if was.errand_of(ids[j]) is some(:takings(_)) {
        @ledger.grains_of(ids[j]) == was.grains_of(ids[j])
      }
    }

    invariant @ledger.home
      <= was.home + was.shares.values()[..k].sum(share => turn.grains_near_desk(share, building))

    @run_errand(id, edit house)
  }
}

fn Banquet.run_errand(edit self, id: ShareId, edit house: House) {
  spec was = old @ledger
  spec building = old house.building
  claim house.now == old house.now and identical(house.building, building)
  claim @ledger.next_id >= was.next_id
  claim was.errand_of(id) is some(errand)
    and is_turn(id, errand, @ledger.errand_of(id), building, house.now)

  // An errand keeps its gold until it's over. Then takings go to the head waiter, and a purse to
  // its job.
  claim @is_over(id) or @ledger.grains_of(id) == was.grains_of(id)
  claim if @is_over(id) and was.errand_of(id) is some(:takings(_)) {
    @ledger.home == was.home + was.grains_of(id)
  } else {
    @ledger.home == was.home
  }

  claim every other in 0..was.next_id {
    if @is_over(id) and is_purse_for(was, id, other) {
      @ledger.grains_of(other) == was.grains_of(other) + was.grains_of(id)
    } else if other != id {
      @ledger.grains_of(other) == was.grains_of(other)
    }
  }

  // The other errands go on as they were, and a new one starts where its gold was.
  claim every other in 0..was.next_id {
    other == id or identical(@ledger.errand_of(other), was.errand_of(other))
  }

  claim every new in was.next_id..@ledger.next_id {
    turn.may_start(was.shares[id].errand, @ledger.errand_of(new), building)
  }

  // Gold is issued just when a plea ends: one purse, which is for the job that pleaded.
  claim if was.errand_of(id) is some(:short(_, _, some(_)))
      and @ledger.errand_of(id) is not some(:short(_, _, some(_))) {
    @ledger.issued == was.issued + purse_grains and is_purse_for(@ledger, was.next_id, id)
  } else {
    @ledger.issued == was.issued
  }

  // A job waits for as long as it lacks gold, and no longer.
  claim if was.errand_of(id) is some(:short(..)) {
    if lacks_gold(was, id) {
      lacks_gold(@ledger, id) and @jobs_done == old @jobs_done
    } else {
      @is_over(id) and @jobs_done == old @jobs_done + 1
    }
  }

  // Jobs are done one at a time, and only once they've been cooked.
  claim @jobs_done == old @jobs_done
    or (@jobs_done == old @jobs_done + 1
      and was.errand_of(id) is some(:at_bench(..) | :short(..))
      and @ledger.errand_of(id) is none | some(:takings(_)))

  // A dessert counts as cooked just as its time at the bench ends. It has no offspring.
  claim if was.errand_of(id) is some(:at_bench(:dessert(_), booking)) and house.now >= booking.end {
    @desserts.get(id) == 1
      and @ledger.errand_of(id) is some(:takings(_))
      and @ledger.next_id == was.next_id
  } else {
    identical(@desserts, old @desserts)
  }

  // One purse is enough.
  claim if was.errand_of(id) is some(:purse(job, _)) and @is_over(id) {
    not lacks_gold(@ledger, job)
  }

  share = @ledger.shares.get(id) else panic("an errand is only ended in its own turn")
  match copy share.errand {
    :order(dish, trip) => @ledger.update(id, carry_order(id, dish, trip, edit house))
    :at_bench(_, booking) if house.now < booking.end => {}
    :at_bench(:course(work), booking) => @finish(id, work, booking.room, edit house)
    :at_bench(:dessert(_), booking) => @finish_dessert(id, booking.room)
    :short(offspring, room, some(plea)) => @carry_plea(id, offspring, room, plea, house)
    :short(offspring, room, none) => if @ledger.grains_of(id) >= offspring.size {
      _ = @spawn(id, offspring, room, edit house)
    }
    :purse(job, trip) => @carry_purse(id, job, trip, house)
    :takings(trip) => @carry_takings(id, trip, house)
  }
}

spec fn Banquet.is_over(self, id: ShareId) -> Bool { not @ledger.shares.has(id) }

spec fn Banquet.work_of(self, id: ShareId) -> Int? { @ledger.shares.get(id)?.errand.work_left() }

fn carry_order(id: ShareId, dish: Dish, take trip: Trip, edit house: House) -> Errand {
  claim is_turn(id, Errand.order(dish, old trip), result, old house.building, old house.now)

  trip.advance(house.building, runner_speed(id))
  if trip.has_arrived() { :at_bench(dish, house.book(trip.room)) } else { :order(dish, trip) }
}

fn Banquet.finish(edit self, id: ShareId, work: Work, room: Room, edit house: House) {
  proved require @ledger.errand_of(id) is some(:at_bench(:course(it), _)) and it == work

  offspring = menu.offspring_of(work, edit house.rng)
  if offspring.is_empty() {
    @jobs_done += 1
    @ledger.update(id, :takings(Trip(room, :hall)))
  } else if not @spawn(id, offspring, room, edit house) {
    @ledger.update(id, :short(offspring, room, Trip(room, :hall)))
  }
}

fn Banquet.finish_dessert(edit self, id: ShareId, room: Room) {
  proved require @ledger.errand_of(id) is some(:at_bench(:dessert(_), _))

  @desserts[id] += 1
  @ledger.update(id, :takings(Trip(room, :hall)))
}

// Finishes a job by sending out its offspring. Returns false if it has too little gold for that.
fn Banquet.spawn(edit self, id: ShareId, offspring: [Work], room: Room, edit house: House) -> Bool {
  proved require @work_of(id) == 1 + offspring.sum() and not lacks_gold(@ledger, id)
  claim result == (old @ledger.grains_of(id) >= offspring.size)
  claim if not result { identical(self, old self) }

  trips = house.dispatch(room, offspring.size)
  var orders = List<Errand>()
  for k, work in offspring {
    invariant orders.sum(order => order.work_left()) == offspring[..k].sum()
    invariant orders.size == k and every order in orders {
      order is :order(:course(_), trip) and trip.starts_at(room, house.building)
    }

    orders.push(:order(:course(work), trips[k]))
  }

  if not @ledger.divide(id, orders) { return false }
  @jobs_done += 1
  true
}

// The job keeps its own grains while its plea is away, so the banquet can't be declared meanwhile.
fn Banquet.carry_plea(
  edit self,
  id: ShareId,
  offspring: List<Work>,
  room: Room,
  take plea: Trip,
  house: House,
) {
  proved require identical(@ledger.errand_of(id), Errand.short(offspring, room, plea))

  plea.advance(house.building, plea_speed)
  @ledger.update(id, :short(offspring, room, if plea.has_arrived() { none } else { plea }))
  if plea.has_arrived() {
    @purses = proof_only(@purses.with_entry(id, @ledger.next_id))
    @ledger.issue(purse_grains, :purse(id, Trip(:hall, room)))
  }
}

fn Banquet.carry_purse(edit self, id: ShareId, job: ShareId, take trip: Trip, house: House) {
  proved require identical(@ledger.errand_of(id), Errand.purse(job, trip))

  trip.advance(house.building, gold_speed)
  if trip.has_arrived() {
    @ledger.hand_over(id, job)
  } else {
    @ledger.update(id, :purse(job, trip))
  }
}

fn Banquet.carry_takings(edit self, id: ShareId, take trip: Trip, house: House) {
  proved require identical(@ledger.errand_of(id), Errand.takings(trip))

  trip.advance(house.building, gold_speed)
  if trip.has_arrived() { @ledger.bring_home(id) } else { @ledger.update(id, :takings(trip)) }
}

// Whether any of its jobs is being cooked, which is all that can be heard from the hall.
pub fn Banquet.is_noisy(self, now: Tick) -> Bool {
  @ledger.shares.any(
    (_, share) => share.errand is :at_bench(_, booking) and booking.is_cooking(now)
  )
}

pub fn Banquet.is_in(self, passage: PassageId) -> Bool {
  @ledger.shares.any((_, share) => share.errand.trip()?.is_in(passage) == true)
}
