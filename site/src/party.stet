// A table of guests: their banquet, and what the two waiters have told them about it.
import ./banquet { Banquet }
import ./house { House }
import ./rival { Rival }
import ./ticks { Tick, ticks_per_second }

// There's a table for each livery, and a banquet's staff wear its color.
pub table Livery | title: Str  | color: u32 {
  ruby           | "Ruby"      | 0xff4d61
  sapphire       | "Sapphire"  | 0x4d8dff
  emerald        | "Emerald"   | 0x24c470
  amethyst       | "Amethyst"  | 0xb070ff
  turquoise      | "Turquoise" | 0x35dbe8
  rose           | "Rose"      | 0xff8fd0
}

// The rival is right if no job is left, even while gold is still on its way home.
pub type Verdict = too_soon(jobs_left: Int) | right_and_first | right_but_late

pub data Announcement { at: Tick, verdict: Verdict }

// How long the guests stay once both waiters have spoken.
pub const farewell: Tick = 7 * ticks_per_second

// `homecomings` has the time at which each grain came home.
pub type Party {
  pub readonly livery: Livery,
  pub readonly banquet: Banquet,
  pub readonly seated_at: Tick,
  pub readonly homecomings: List<Tick> = [],
  pub readonly declared_at: Tick? = none,
  pub readonly rival: Rival = Rival(),
  pub readonly announcement: Announcement? = none,
}
  // The head waiter's words, his score and the guests' leaving all go by `declared_at`. It's set
  // just when every grain is home.
  claim (@declared_at is not none) == (@banquet.ledger.home == @banquet.ledger.issued)
  // So the guests are never told that it's over while an errand is out, or a job is still to do.
  claim if @declared_at is not none {
    @banquet.ledger.shares.is_empty() and @banquet.is_all_cooked()
  }
  // Their plate has a grain on it for each that's home.
  claim @homecomings.size == @banquet.ledger.home
  // The rival has a verdict just when he has spoken.
  claim (@announcement is not none) == @rival.has_spoken
  // He's never called right while any of the menu is still to be cooked.
  claim if @announcement is some(said) and said.verdict is not :too_soon(_) {
    @banquet.jobs_done == @banquet.menu.work
  }

pub fn Party.new(livery: Livery, take banquet: Banquet, now: Tick) -> Party {
  proved require banquet.ledger.home == 0

  Party { livery, banquet, seated_at: now }
}

// Whether that's all that has changed, so that whatever the waiters have said still stands.
pub spec fn Party.has_one_more_dessert(self, before: Party) -> Bool {
  @banquet.has_one_more_dessert(before.banquet)
    and identical(self, Party { ..before, banquet: @banquet, homecomings: @homecomings })
}

// The grains that came home last are the ones that leave the plate.
pub fn Party.order_dessert(edit self, now: Tick) {
  proved require @banquet.can_order_dessert()
  claim @has_one_more_dessert(old self)

  @banquet.order_dessert(now)
  @homecomings.truncate(@banquet.ledger.home)
}

pub fn Party.step(edit self, edit house: House, patience: Tick) {
  claim house.now == old house.now

  // The head waiter speaks in the tick in which the last grain comes home, and never again.
  claim if old @declared_at is none {
    @declared_at is none or @declared_at == house.now
  } else {
    @declared_at == old @declared_at
  }

  // The rival hears cooking, and nothing else.
  claim (@rival.quiet == 0) == any _, share in @banquet.ledger.shares {
    share.errand is :at_bench(_, booking) and booking.start <= house.now < booking.end
  }

  claim @rival.is_a_tick_after(old @rival)
  claim @rival.has_spoken == (old @rival.has_spoken or @rival.has_waited(patience))

  // He's judged by how things stand as he speaks, and the verdict is never changed.
  claim if old @announcement is some(said) {
    @announcement == said
  } else if @announcement is some(said) {
    said.at == house.now and is_fair(said.verdict, @banquet)
  }

  @banquet.step(edit house)
  @homecomings.grow_by(@banquet.ledger.home - @homecomings.size, house.now)
  if @banquet.ledger.is_declared and @declared_at is none { @declared_at = house.now }
  if @rival.listen(@banquet.is_noisy(house.now), patience) {
    @announcement = Announcement { at: house.now, verdict: judge(@banquet) }
  }
}

// Whether it would be true to say that everybody has finished. Only an onlooker can know this.
fn judge(banquet: Banquet) -> Verdict {
  claim is_fair(result, banquet)

  jobs_left = banquet.ledger.shares.count((_, share) => share.errand.is_job())
  if jobs_left > 0 { return :too_soon(jobs_left) }
  if banquet.ledger.is_declared { :right_but_late } else { :right_and_first }
}

// What each verdict means, going by the menu, the desserts and the gold.
spec fn is_fair(verdict: Verdict, banquet: Banquet) -> Bool {
  is_all_cooked = banquet.is_all_cooked()
  match verdict {
    :too_soon(jobs_left) => not is_all_cooked
      and jobs_left >= 1
      and jobs_left == banquet.ledger.shares.values()
        .count(share => share.errand.work_left() > 0 or share.errand.is_dessert())
    :right_and_first => is_all_cooked and banquet.ledger.home < banquet.ledger.issued
    :right_but_late => is_all_cooked and banquet.ledger.home == banquet.ledger.issued
  }
}

// When the rival spoke too soon, if he did. The specs each say that in their own words.
pub fn Party.blunder_at(self) -> Tick? {
  if @announcement is some(said) and said.verdict is :too_soon(_) { said.at } else { none }
}

pub fn Party.has_blunder(self) -> Bool { @blunder_at() is not none }

// Whether all that the waiters have said was said by this time.
pub spec fn Party.has_heard_all_by(self, now: Tick) -> Bool {
  (@declared_at else now) <= now and (@announcement?.at else now) <= now
}

// Whether the rival has spoken if his patience has run out, and didn't speak just now unless it
// has.
pub spec fn Party.keeps_to(self, patience: Tick, now: Tick) -> Bool {
  if @rival.has_waited(patience) { @announcement is not none } else { @announcement?.at != now }
}

// Whether both waiters have spoken, and the farewell has passed by this time.
pub spec fn Party.is_over_by(self, now: Tick) -> Bool {
  @declared_at is some(declared)
    and @announcement is some(said)
    and now >= max(declared, said.at) + farewell
}

// When the guests go, which isn't known until both waiters have spoken.
pub fn Party.leaves_at(self) -> Tick? {
  claim (result is none) == (@declared_at is none or @announcement is none)
  claim if result is some(time) and @declared_at is some(declared) and @announcement is some(said) {
    time > declared and time > said.at
  }

  max(try @declared_at, (try @announcement).at) + farewell
}
