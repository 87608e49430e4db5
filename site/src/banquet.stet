// One banquet: its jobs walk, cook and multiply, and its gold finds its way home.
import ./building { PassageId }
import ./errand { Errand }
import ./gold { Grains, Ledger, ShareId }
import ./house { House }
import ./kitchens { Booking }
import ./menu { Menu, Work }
import ./rooms { Room }
import ./ticks { Tick }
import ./trip { Trip }

// These are in paces for each tick.
const order_speed: F32 = 0.2
const gold_speed: F32 = 0.27
const plea_speed: F32 = 0.45

// One purse is always enough for a job's offspring.
pub const purse_grains = 16
claim purse_grains >= menu.most_offspring

pub type Banquet {
  pub readonly menu: Menu,
  pub readonly ledger: Ledger<Errand>,
  pub readonly jobs_done: Int = 0,
}

// The whole token leaves the hall with the first order.
pub fn Banquet.new(menu: Menu, token: Grains, first_stop: Room) -> Banquet {
  Banquet { menu, ledger: Ledger.new(token, Errand.order(menu.work, Trip(:hall, first_stop))) }
}

pub fn Banquet.step(edit self, edit house: House) {
  for id, share in copy @ledger.shares {
    match share.errand {
      :order(work, trip) => @deliver_order(id, work, trip, edit house)
      :at_bench(work, booking) => @cook(id, work, booking, edit house)
      :short(offspring, room, plea) => @wait_for_gold(id, offspring, room, plea, edit house)
      :purse(job, trip) => @deliver_purse(id, job, trip, house)
      :takings(trip) => @deliver_takings(id, trip, house)
    }
  }
}

fn Banquet.deliver_order(edit self, id: ShareId, work: Work, take trip: Trip, edit house: House) {
  // Some runners are quicker than others, so those that set off together soon draw apart.
  trip.advance(house.building, order_speed * (0.86 + F32(id % 5) * 0.07))
  if trip.has_arrived() {
    @ledger.update(id, :at_bench(work, house.book(trip.room)))
  } else {
    @ledger.update(id, :order(work, trip))
  }
}

fn Banquet.cook(edit self, id: ShareId, work: Work, booking: Booking, edit house: House) {
  if house.now < booking.end { return }
  offspring = menu.offspring_of(work, edit house.rng)
  if offspring.is_empty() {
    @jobs_done += 1
    @ledger.update(id, :takings(Trip(booking.room, :hall)))
  } else if not @spawn(id, offspring, booking.room, edit house) {
    @ledger.update(id, :short(offspring, booking.room, Trip(booking.room, :hall)))
  }
}

// Finishes a job by sending out its offspring. Returns false if it has too little gold for that.
fn Banquet.spawn(edit self, id: ShareId, offspring: [Work], room: Room, edit house: House) -> Bool {
  trips = house.dispatch(room, offspring.size)
  orders = List.filled_by(offspring.size, k => Errand.order(offspring[k], trips[k]))
  if not @ledger.divide(id, orders) { return false }
  @jobs_done += 1
  true
}

// The job keeps its own grains while its plea is away, so the banquet can't be declared meanwhile.
fn Banquet.wait_for_gold(
  edit self,
  id: ShareId,
  offspring: List<Work>,
  room: Room,
  take plea: Trip?,
  edit house: House,
) {
  if edit plea is some(trip) {
    trip.advance(house.building, plea_speed)
    if trip.has_arrived() { @ledger.issue(purse_grains, :purse(id, Trip(:hall, room))) }
    @ledger.update(id, :short(offspring, room, if trip.has_arrived() { none } else { trip }))
  } else if @ledger.grains_of(id) >= offspring.size {
    _ = @spawn(id, offspring, room, edit house)
  }
}

fn Banquet.deliver_purse(edit self, id: ShareId, job: ShareId, take trip: Trip, house: House) {
  trip.advance(house.building, gold_speed)
  if trip.has_arrived() {
    @ledger.hand_over(id, job)
  } else {
    @ledger.update(id, :purse(job, trip))
  }
}

fn Banquet.deliver_takings(edit self, id: ShareId, take trip: Trip, house: House) {
  trip.advance(house.building, gold_speed)
  if trip.has_arrived() { @ledger.bring_home(id) } else { @ledger.update(id, :takings(trip)) }
}

// Whether any of its jobs is being cooked, which is all that can be heard from the hall.
pub fn Banquet.is_noisy(self, now: Tick) -> Bool {
  @ledger.shares.any(
    (_, share) => share.errand is :at_bench(_, booking) and booking.is_cooking(now)
  )
}

pub fn Banquet.is_in(self, passage: PassageId) -> Bool {
  @ledger.shares.any((_, share) => share.errand.trip()?.is_in(passage) == true)
}
