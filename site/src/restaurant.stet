// The whole restaurant: it seats parties, moves them all on a tick at a time, and keeps the score.
import random
import ./banquet { Banquet }
import ./building { Closing, Passage, PassageId }
import ./gold { Grains }
import ./house { House }
import ./menu { Menu }
import ./party { Livery, Party }
import ./plans { Plan }
import ./rooms { Room }
import ./score { Score, count_keeps_up, is_score_of, order_is_ignored }
import ./ticks { Tick, ticks_per_second }

// `patience` is how long a silence the rival waits for. With `has_walk_ins`, guests come unasked.
pub data Settings {
  token: Grains = 256,
  patience: Tick = 3 * ticks_per_second,
  has_walk_ins: Bool = true,
}

// Walk-ins leave some tables free for whoever is playing.
const walk_in_tables = 4
const walk_in_gap: Tick = 6 * ticks_per_second
const walk_in_menus: List<Menu> = [:supper, :feast, :feast, :feast, :coronation]

// `departed` has the parties that have left, and is kept only for the proofs.
pub type Restaurant {
  pub readonly house: House,
  pub readonly parties: List<Party> = [],
  pub readonly score: Score = Score {},
  next_livery: Size = 0,
  departed: ProofOnly<List<Party>> = proof_only([]),
}
  // Each banquet of the evening counts once for each waiter who has spoken of it.
  claim is_score_of(@score, @departed + @parties)
  // Nobody leaves until every grain is home, and the rival has had his say.
  claim every party in @departed {
    party.banquet.ledger.home == party.banquet.ledger.issued and party.announcement is not none
  }
  // They go after the farewell, and no sooner or later.
  claim every party in @departed { party.is_over_by(@house.now) }
  claim every party in @parties {
    party.has_heard_all_by(@house.now) and not party.is_over_by(@house.now)
  }
  // No two parties share a table.
  claim every later, party in @parties {
    every earlier in 0..later { @parties[earlier].livery != party.livery }
  }
  // A party that has been seated is never forgotten.
  claim every method { @ever_seated() >= old @ever_seated() }

spec fn Restaurant.ever_seated(self) -> Int { @departed.size + @parties.size }

pub fn Restaurant.new(plan: Plan, seed: Int) -> Restaurant {
  var rng = random.new(seed)
  Restaurant { house: House { building: plan.build(edit rng), rng } }
}

// Seats a party, whose first order goes to `first_stop`, or else to any workstation that can be
// reached. Returns false if every table is taken.
pub fn Restaurant.launch(edit self, menu: Menu, token: Grains, first_stop: Room? = none) -> Bool {
  claim result == any livery: Livery {
    every party in old @parties { party.livery != livery }
  }

  claim if result {
    @parties.size == old @parties.size + 1
      and identical(@parties[..old @parties.size], old @parties)
  } else {
    identical(self, old self)
  }

  claim if result {
    @parties.last() is some(party)
      and party.banquet.menu == menu
      and party.banquet.ledger.issued == token
  }

  // Its first order is for the room that was chosen.
  claim if result and first_stop is some(room) and @parties.last() is some(party) {
    every _, share in party.banquet.ledger.shares {
      share.errand is :order(_, trip) and trip.goal == room
    }
  }

  livery = @free_livery() else return false

  // If the hall is shut in, the order waits there for a way to the bakery, as its card will say.
  stop = first_stop else @house.workstation_reached_from(:hall) else :bakery
  @parties.push(Party(livery, Banquet(menu, token, stop), @house.now))
  @next_livery = Int(livery) + 1
  true
}

// The tables are used in turn, so that a new banquet isn't taken for the one that has just left.
fn Restaurant.free_livery(self) -> Livery? {
  in_turn = Livery.all[@next_livery..] + Livery.all[..@next_livery]
  in_turn.first_where(livery => @parties.all(party => party.livery != livery))
}

// Does nothing unless there's a party at that table, and it can have one.
pub fn Restaurant.order_dessert(edit self, livery: Livery) {
  // The clock, the dice, the kitchens and the score are left alone.
  claim identical(self, Restaurant { ..old self, parties: @parties })
  claim @parties.size == old @parties.size

  // So is every other party. This one is refused only for too little gold at home, or all of it.
  claim every k, was in old @parties {
    if was.livery == livery and 2 <= was.banquet.ledger.home < was.banquet.ledger.issued {
      @parties[k].has_one_more_dessert(was)
    } else {
      identical(@parties[k], was)
    }
  }

  k = @parties.find_where(it => it.livery == livery and it.banquet.can_order_dessert()) else return
  @parties[k].order_dessert(@house.now)
}

pub fn Restaurant.draw_passage(edit self, take passage: Passage) {
  @house.building.draw_passage(passage)
}

pub fn Restaurant.close_passage(edit self, id: PassageId) {
  // That passage is no longer open, and every other that was open still is.
  claim every other: PassageId {
    @house.building.is_open(other) == (other != id and (old @house.building).is_open(other))
  }

  // If it was open, it's now the first to be reopened.
  spec was = old @house.building
  claim if was.is_open(id) {
    identical(@house.building.closings, was.closings + [Closing { id, passage: was.passages[id] }])
  } else {
    identical(@house.building.closings, was.closings)
  }

  @house.building.close(id)
  @demolish_empty_passages()
}

// Puts back the passage that was closed last, if any is left.
pub fn Restaurant.reopen_passage(edit self) {
  spec was = old @house.building
  claim if was.closings.last() is some(last) {
    identical(@house.building.passages.get(last.id), last.passage)
      and identical(@house.building.closings, was.closings[..was.closings.size - 1])
  } else {
    identical(self, old self)
  }

  // It's never doubled: it wasn't open before, and no other passage comes, goes or changes.
  claim every id: PassageId {
    if was.closings.last()?.id == id {
      @house.building.is_open(id) and not was.is_open(id)
    } else {
      identical(@house.building.passages.get(id), was.passages.get(id))
    }
  }

  // No errand or grain moves, and nor does the floor under any walker. Nothing else is turned back.
  claim identical(self, Restaurant {
    ..old self,
    house: House { ..old @house, building: @house.building },
  })

  claim every id, before in was.passages {
    @house.building.passages.get(id) is some(after)
      and identical(after, Passage { ..before, is_open: after.is_open })
  }

  @house.building.reopen()
}

pub fn Restaurant.step(edit self, settings: Settings) {
  // Guests come by themselves only if they may, and one party at a time.
  claim @ever_seated() == old @ever_seated()
    or (@ever_seated() == old @ever_seated() + 1
      and settings.has_walk_ins
      and old @parties.size < walk_in_tables)

  // The rival measures a silence by the clock, and goes by the patience that he has been given.
  claim @house.now == old @house.now + 1
  claim every party in @parties {
    every was in old @parties {
      if was.livery == party.livery { party.rival.is_a_tick_after(was.rival) }
    }
  }

  claim every party in @parties { party.keeps_to(settings.patience, @house.now) }

  if settings.has_walk_ins and @house.now % walk_in_gap == 0 and @parties.size < walk_in_tables {
    _ = @launch(@house.rng.choice(walk_in_menus) else panic("there are menus"), settings.token)
  }

  @house.now += 1
  spec (now, before) = (@house.now, @parties)
  for k, edit party in @parties {
    invariant @house.now == now and @parties.size == before.size
    invariant every i, it in @parties {
      it.livery == before[i].livery
        and it.has_heard_all_by(if i < k { now } else { now - 1 })
        and not it.is_over_by(now - 1)
    }

    invariant every it in @parties[..k] { it.keeps_to(settings.patience, now) }
    invariant every i, it in @parties {
      if i < k { it.rival.is_a_tick_after(before[i].rival) } else { it.rival == before[i].rival }
    }

    invariant is_score_of(@score, @departed + @parties)

    spec (counted, parties) = (@score, @departed + @parties)
    party.step(edit @house, settings.patience)
    @score.count(party, @house.now)
    proof count_keeps_up(counted, @score, parties, @departed.size + k, party, now)
  }

  prove every later, party in @parties {
    every earlier in 0..later { @parties[earlier].livery != party.livery }
  }

  spec everyone = @departed + @parties
  @departed = proof_only(@departed + @parties.filter(party => party.is_over_by(now)))
  @parties.retain(party => party.leaves_at() != @house.now)
  proof order_is_ignored(@score, everyone, @departed + @parties)
  @demolish_empty_passages()
}

fn Restaurant.demolish_empty_passages(edit self) {
  @house.building.demolish(id => @parties.any(party => party.banquet.is_in(id)))
}
