// The rules of the gold, in whole grains. Every errand of a banquet lives inside its ledger, beside
// the share that it carries, so there's nowhere for an errand without gold to be.

// A share is never empty. An errand with no gold could go on working without being missed.
pub type Grains = Int where it >= 1

pub type ShareId = Int

// How many of the menu's jobs an errand still stands for. The gold never depends on this. It's only
// here so that a banquet can prove that no work goes missing.
pub trait Laden {
  spec work_left(self) -> Int
}

pub data Share<Errand> { grains: Grains, errand: Errand }

// The head waiter sees only `issued` and `home`. The shares are what's really out in the building.
pub type Ledger<Errand: Laden + Copy + Owned> {
  pub readonly issued: Grains,
  pub readonly home: Int = 0,
  pub readonly shares: Map<ShareId, Share<Errand>>,
  pub readonly is_declared: Bool = false,
  pub readonly next_id: ShareId,
}
  // No grain is ever lost or forged.
  claim @home >= 0 and @home + total(@shares) == @issued
  // The head waiter declares the banquet finished just when every grain is home.
  claim @is_declared == (@home == @issued)
  // So he never speaks while an errand is out, and never keeps the guests waiting once none is.
  claim @is_declared == @shares.is_empty()
  claim every id, _ in @shares { 0 <= id < @next_id }
  claim @next_id >= 0

spec fn total<Errand: Laden + Copy + Owned>(shares: Map<ShareId, Share<Errand>>) -> Int {
  shares.values().sum(share => share.grains)
}

pub spec fn work_in<Errand: Laden + Copy + Owned>(shares: Map<ShareId, Share<Errand>>) -> Int {
  shares.values().sum(share => share.errand.work_left())
}

spec fn grains_in<Errand: Laden + Copy + Owned>(
  shares: Map<ShareId, Share<Errand>>,
  id: ShareId,
) -> Int {
  shares.get(id)?.grains else 0
}

// What an errand is doing, which is none once it's over.
pub spec fn Ledger.errand_of<Errand: Laden + Copy + Owned>(self, id: ShareId) -> Errand? {
  @shares.get(id)?.errand
}

// Issues a token, and gives all of it to the first errand.
pub fn Ledger.new<Errand: Laden + Copy + Owned>(
  token: Grains,
  take first: Errand,
) -> Ledger<Errand> {
  claim result.issued == token and result.home == 0 and result.shares.size == 1

  var shares = Map<ShareId, Share<Errand>>()
  shares[0] = Share { grains: token, errand: first }
  Ledger { issued: token, shares, next_id: 1 }
}

// How many grains an errand carries, which is 0 once it's over.
pub fn Ledger.grains_of<Errand: Laden + Copy + Owned>(self, id: ShareId) -> Int {
  @shares.get(id)?.grains else 0
}

// Records what an errand is doing now. No gold moves.
pub fn Ledger.update<Errand: Laden + Copy + Owned>(edit self, id: ShareId, take errand: Errand) {
  require @shares.has(id)
  claim @issued == old @issued and @home == old @home
  claim every other: ShareId { @grains_of(other) == (old self).grains_of(other) }
  claim work_in(@shares)
    == work_in(old @shares) - (old @shares)[id].errand.work_left() + errand.work_left()

  @shares[id] = Share { grains: @shares[id].grains, errand }
}

// Replaces a job with its offspring, which share its gold as evenly as whole grains allow. If there
// isn't a grain for each, this changes nothing and returns false.
pub fn Ledger.divide<Errand: Laden + Copy + Owned>(
  edit self,
  id: ShareId,
  offspring: [Errand],
) -> Bool {
  require @shares.has(id) and offspring.size >= 1
  spec inheritance = (old self).grains_of(id)
  spec parent_work = (old @shares).get(id)?.errand.work_left() else 0
  claim result == (inheritance >= offspring.size)
  claim if not result { identical(self, old self) }
  claim @issued == old @issued and @home == old @home
  claim if result {
    not @shares.has(id) and @next_id == old @next_id + offspring.size
  }

  claim every child in (old @next_id)..@next_id {
    0 <= @grains_of(child) - inheritance / offspring.size <= 1
  }

  claim if result {
    every k, errand in offspring { identical(@errand_of(old @next_id + k), errand) }
  }

  claim every other: ShareId {
    other == id or other >= old @next_id or identical(@shares.get(other), (old @shares).get(other))
  }

  claim if result {
    work_in(@shares) == work_in(old @shares) - parent_work + offspring.sum(it => it.work_left())
  }

  grains = @grains_of(id)
  if grains < offspring.size { return false }
  (each_gets, left_over) = (grains / offspring.size, grains % offspring.size)
  _ = @shares.swap_remove(id)
  spec (first_child, before) = (@next_id, @shares)
  for k, errand in offspring {
    invariant @next_id == first_child + k and @shares.size == before.size + k
    invariant every other, _ in @shares { 0 <= other < @next_id }
    invariant work_in(@shares) == work_in(before) + offspring[..k].sum(it => it.work_left())
    invariant total(@shares) == total(before) + each_gets * k + min(k, left_over)
    invariant every child in first_child..@next_id {
      0 <= grains_in(@shares, child) - each_gets <= 1
    }

    invariant every j in 0..k {
      identical(@shares.get(first_child + j)?.errand, offspring[j])
    }

    invariant every other: ShareId {
      other >= first_child or identical(@shares.get(other), before.get(other))
    }

    @shares[@next_id] = Share { grains: each_gets + (if k < left_over { 1 } else { 0 }), errand }
    @next_id += 1
  }

  true
}

// Issues more gold, for a courier to carry out. It's counted before it leaves the hall.
pub fn Ledger.issue<Errand: Laden + Copy + Owned>(edit self, grains: Grains, take courier: Errand) {
  require not @is_declared
  claim @issued == old @issued + grains and @home == old @home
  claim @grains_of(old @next_id) == grains
  claim every other in 0..(old @next_id) { @grains_of(other) == (old self).grains_of(other) }

  @shares[@next_id] = Share { grains, errand: courier }
  @next_id += 1
  @issued += grains
}

// Gives some of the gold that's home to a new errand. Once he has spoken, it's too late for that.
pub fn Ledger.send_out<Errand: Laden + Copy + Owned>(
  edit self,
  grains: Grains,
  take errand: Errand,
) {
  require not @is_declared and grains <= @home
  claim @issued == old @issued and @home == old @home - grains
  claim @grains_of(old @next_id) == grains
  claim every other in 0..(old @next_id) { @grains_of(other) == (old self).grains_of(other) }

  @shares[@next_id] = Share { grains, errand }
  @next_id += 1
  @home -= grains
}

// Ends a courier's errand, and adds its gold to a job's.
pub fn Ledger.hand_over<Errand: Laden + Copy + Owned>(edit self, courier: ShareId, job: ShareId) {
  require @shares.has(courier) and @shares.has(job) and courier != job
  claim @issued == old @issued and @home == old @home and not @shares.has(courier)
  claim @grains_of(job) == (old self).grains_of(job) + (old self).grains_of(courier)
  claim every other: ShareId {
    other == courier or other == job or @grains_of(other) == (old self).grains_of(other)
  }

  purse = @shares.swap_remove(courier) else panic("the courier has a share")
  if edit @shares.get(job) is some(share) { share.grains += purse.grains }
}

// Ends an errand at the head waiter's desk. He counts its gold, and that's all that he goes by.
pub fn Ledger.bring_home<Errand: Laden + Copy + Owned>(edit self, id: ShareId) {
  require @shares.has(id)
  claim @issued == old @issued and @home == old @home + (old self).grains_of(id)
  claim not @shares.has(id)
  claim work_in(@shares) == work_in(old @shares) - (old @shares)[id].errand.work_left()
  claim every other: ShareId {
    other == id or @grains_of(other) == (old self).grains_of(other)
  }

  share = @shares.swap_remove(id) else panic("the errand has a share")
  @home += share.grains
  @is_declared = @home == @issued
}
