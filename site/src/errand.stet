// The things that a share of gold can be doing.
import ./gold { Laden, ShareId }
import ./kitchens { Booking }
import ./menu { Work }
import ./rooms { Room }
import ./ticks { Tick }
import ./trip { Trip }

// What there is to cook. A course is part of the menu. A dessert is extra, and has no offspring.
pub type Dish = course(Work) | dessert(ordered_at: Tick)

// A job is an order on its way to a workstation, then at a bench there, and then perhaps short of
// gold for its offspring. If so, its plea walks to the hall, and a purse is sent back. Takings are
// the gold of a finished job, on its way home.
pub type Errand =
  | order(dish: Dish, trip: Trip)
  | at_bench(dish: Dish, booking: Booking)
  | short(offspring: List<Work>, room: Room, plea: Trip?)
  | purse(job: ShareId, trip: Trip)
  | takings(trip: Trip)

pub Errand is Laden {
  spec fn work_left(self) -> Int {
    match self {
      :order(:course(work), _) | :at_bench(:course(work), _) => work
      :short(offspring, _, _) => 1 + offspring.sum()
      :order(:dessert(_), _) | :at_bench(:dessert(_), _) | :purse(..) | :takings(_) => 0
    }
  }
}

pub fn Errand.is_job(self) -> Bool { self is :order(..) | :at_bench(..) | :short(..) }

pub spec fn Errand.is_dessert(self) -> Bool {
  self is :order(:dessert(_), _) | :at_bench(:dessert(_), _)
}

// The walk that it's taking, or that its plea is.
pub fn Errand.trip(self) -> Trip? {
  match self {
    :order(_, trip) | :purse(_, trip) | :takings(trip) => trip
    :short(_, _, plea) => plea
    :at_bench(..) => none
  }
}
