// The whole restaurant: it seats parties, moves them all on a tick at a time, and keeps the score.
import random
import ./banquet { Banquet }
import ./building { Passage, PassageId }
import ./gold { Grains }
import ./house { House }
import ./menu { Menu }
import ./party { Livery, Party }
import ./plans { Plan }
import ./rooms { Room }
import ./ticks { Tick, ticks_per_second }

// `patience` is how long a silence the rival waits for. With `has_walk_ins`, guests come unasked.
pub data Settings {
  token: Grains = 256,
  patience: Tick = 3 * ticks_per_second,
  has_walk_ins: Bool = true,
}

// `declared` is the head waiter's count, and the rest are the rival's.
pub data Score {
  declared: Int = 0,
  too_soon: Int = 0,
  right_and_first: Int = 0,
  right_but_late: Int = 0,
}

// Walk-ins leave some tables free for whoever is playing.
const walk_in_tables = 4
const walk_in_gap: Tick = 6 * ticks_per_second
const walk_in_menus: List<Menu> = [:supper, :feast, :feast, :feast, :coronation]

pub type Restaurant {
  pub readonly house: House,
  pub readonly parties: List<Party> = [],
  pub readonly score: Score = Score {},
  next_livery: Size = 0,
}

pub fn Restaurant.new(plan: Plan, seed: Int) -> Restaurant {
  var rng = random.new(seed)
  Restaurant { house: House { building: plan.build(edit rng), rng } }
}

// Seats a party, whose first order goes to `first_stop`, or else to any workstation that can be
// reached. Returns false if every table is taken.
pub fn Restaurant.launch(edit self, menu: Menu, token: Grains, first_stop: Room? = none) -> Bool {
  livery = @free_livery() else return false
  stop = first_stop else @house.workstation_reached_from(:hall) else :bakery
  @parties.push(Party(livery, Banquet(menu, token, stop), @house.now))
  @next_livery = Int(livery) + 1
  true
}

// The tables are used in turn, so that a new banquet isn't taken for the one that has just left.
fn Restaurant.free_livery(self) -> Livery? {
  in_turn = Livery.all[@next_livery..] + Livery.all[..@next_livery]
  in_turn.first_where(livery => @parties.all(party => party.livery != livery))
}

pub fn Restaurant.open_passage(edit self, take passage: Passage) { @house.building.open(passage) }

pub fn Restaurant.close_passage(edit self, id: PassageId) {
  @house.building.close(id)
  @demolish_empty_passages()
}

pub fn Restaurant.step(edit self, settings: Settings) {
  if settings.has_walk_ins and @house.now % walk_in_gap == 0 and @parties.size < walk_in_tables {
    _ = @launch(@house.rng.choice(walk_in_menus) else panic("there are menus"), settings.token)
  }

  @house.now += 1
  for edit party in @parties {
    party.step(edit @house, settings.patience)
    @score.count(party, @house.now)
  }

  @parties.retain(party => party.leaves_at() != @house.now)
  @demolish_empty_passages()
}

fn Restaurant.demolish_empty_passages(edit self) {
  @house.building.demolish(id => @parties.any(party => party.banquet.is_in(id)))
}

fn Score.count(edit self, party: Party, now: Tick) {
  if party.declared_at == now { @declared += 1 }
  if party.announcement is some(announcement) and announcement.at == now {
    match announcement.verdict {
      :too_soon(_) => @too_soon += 1
      :right_and_first => @right_and_first += 1
      :right_but_late => @right_but_late += 1
    }
  }
}
