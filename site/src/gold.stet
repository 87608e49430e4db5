// The rules of the gold, in whole grains. Every errand of a banquet lives inside its ledger, beside
// the share that it carries, so there's nowhere for an errand without gold to be.

// A share is never empty. An errand with no gold could go on working without being missed.
pub type Grains = Int where it >= 1

pub type ShareId = Int

pub data Share<Errand> { grains: Grains, errand: Errand }

// The head waiter sees only `issued` and `home`. The shares are what's really out in the building.
pub type Ledger<Errand: Copy + Owned> {
  pub readonly issued: Grains,
  pub readonly home: Int = 0,
  pub readonly shares: Map<ShareId, Share<Errand>>,
  pub readonly is_declared: Bool = false,
  pub readonly next_id: ShareId,
}
  // No grain is ever lost or forged.
  claim @home >= 0 and @home + total(@shares) == @issued
  // The head waiter declares the banquet finished just when every grain is home.
  claim @is_declared == (@home == @issued)
  // So he never speaks while an errand is out, and never keeps the guests waiting once none is.
  claim @is_declared == @shares.is_empty()
  claim every id, _ in @shares { id < @next_id }

spec fn total<Errand: Copy + Owned>(shares: Map<ShareId, Share<Errand>>) -> Int {
  shares.values().sum(share => share.grains)
}

spec fn grains_in<Errand: Copy + Owned>(shares: Map<ShareId, Share<Errand>>, id: ShareId) -> Int {
  shares.get(id)?.grains else 0
}

// Issues a token, and gives all of it to the first errand.
pub fn Ledger.new<Errand: Copy + Owned>(token: Grains, take first: Errand) -> Ledger<Errand> {
  claim result.issued == token and result.home == 0 and result.shares.size == 1

  var shares = Map<ShareId, Share<Errand>>()
  shares[0] = Share { grains: token, errand: first }
  Ledger { issued: token, shares, next_id: 1 }
}

// How many grains an errand carries, which is 0 once it's over.
pub fn Ledger.grains_of<Errand: Copy + Owned>(self, id: ShareId) -> Int {
  @shares.get(id)?.grains else 0
}

// Records what an errand is doing now. No gold moves.
pub fn Ledger.update<Errand: Copy + Owned>(edit self, id: ShareId, take errand: Errand) {
  require @shares.has(id)
  claim @issued == old @issued and @home == old @home
  claim every other: ShareId { @grains_of(other) == (old self).grains_of(other) }

  @shares[id] = Share { grains: @grains_of(id), errand }
}

// Replaces a job with its offspring, which share its gold as evenly as whole grains allow. If there
// isn't a grain for each, this changes nothing and returns false.
pub fn Ledger.divide<Errand: Copy + Owned>(edit self, id: ShareId, offspring: [Errand]) -> Bool {
  require @shares.has(id) and offspring.size >= 1
  spec inheritance = (old self).grains_of(id)
  claim result == (inheritance >= offspring.size)
  claim if not result { identical(self, old self) }
  claim @issued == old @issued and @home == old @home
  claim if result {
    not @shares.has(id) and @next_id == old @next_id + offspring.size
  }

  claim every child in (old @next_id)..@next_id {
    0 <= @grains_of(child) - inheritance / offspring.size <= 1
  }

  claim every other in 0..(old @next_id) {
    other == id or @grains_of(other) == (old self).grains_of(other)
  }

  grains = @grains_of(id)
  if grains < offspring.size { return false }
  (each_gets, left_over) = (grains / offspring.size, grains % offspring.size)
  _ = @shares.swap_remove(id)
  spec (first_child, before) = (@next_id, @shares)
  for k, errand in offspring {
    invariant @next_id == first_child + k and @shares.size == before.size + k
    invariant every other, _ in @shares { other < @next_id }
    invariant total(@shares) == total(before) + each_gets * k + min(k, left_over)
    invariant every child in first_child..@next_id {
      0 <= grains_in(@shares, child) - each_gets <= 1
    }

    invariant every other in 0..first_child {
      grains_in(@shares, other) == grains_in(before, other)
    }

    @shares[@next_id] = Share { grains: each_gets + (if k < left_over { 1 } else { 0 }), errand }
    @next_id += 1
  }

  true
}

// Issues more gold, for a courier to carry out. It's counted before it leaves the hall.
pub fn Ledger.issue<Errand: Copy + Owned>(edit self, grains: Grains, take courier: Errand) {
  require not @is_declared
  claim @issued == old @issued + grains and @home == old @home
  claim @grains_of(old @next_id) == grains
  claim every other in 0..(old @next_id) { @grains_of(other) == (old self).grains_of(other) }

  @shares[@next_id] = Share { grains, errand: courier }
  @next_id += 1
  @issued += grains
}

// Ends a courier's errand, and adds its gold to a job's.
pub fn Ledger.hand_over<Errand: Copy + Owned>(edit self, courier: ShareId, job: ShareId) {
  require @shares.has(courier) and @shares.has(job) and courier != job
  claim @issued == old @issued and @home == old @home and not @shares.has(courier)
  claim @grains_of(job) == (old self).grains_of(job) + (old self).grains_of(courier)
  claim every other: ShareId {
    other == courier or other == job or @grains_of(other) == (old self).grains_of(other)
  }

  purse = @shares.swap_remove(courier) else panic("the courier has a share")
  if edit @shares.get(job) is some(share) { share.grains += purse.grains }
}

// Ends an errand at the head waiter's desk. He counts its gold, and that's all that he goes by.
pub fn Ledger.bring_home<Errand: Copy + Owned>(edit self, id: ShareId) {
  require @shares.has(id)
  claim @issued == old @issued and @home == old @home + (old self).grains_of(id)
  claim not @shares.has(id)
  claim every other: ShareId {
    other == id or @grains_of(other) == (old self).grains_of(other)
  }

  share = @shares.swap_remove(id) else panic("the errand has a share")
  @home += share.grains
  @is_declared = @home == @issued
}
