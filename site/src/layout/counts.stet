// The counts of grains that go with a followed banquet's errands. Errands that are too close for a
// count each share one.
import shading { Vec2, vec2 }
import ../camera { Camera }
import ../errand { Errand }
import ../gold { Ledger, ShareId }
import ../house { House }
import ../sightings
import ./patch { Patch }

// An errand, with the place for a count of its own, and the larger one that a shared count takes.
pub data Carrier { id: ShareId, grains: Int, own: Patch, shared: Patch }

pub data Count { patch: Patch, errands: List<Carrier> }

pub fn Count.grains(self) -> Int {
  claim result == total([self])

  @errands.sum(errand => errand.grains)
}

// A shared count has a second line, as in "12" over "in 3". The style sheet has the same heights.
const own_height = 14
const shared_height = 24

fn width_for(grains: Int) -> Int { grains.with_commas().size * 7 + 8 }

// In pixels. A count that would have to go farther to get out from under a sign or a waiter's words
// stays by its errand instead.
const longest_sidestep: F32 = 36

// The counts of the errands that are in view.
pub fn of_banquet(
  ledger: Ledger<Errand>,
  house: House,
  camera: Camera,
  obstacles: [Patch],
) -> List<Count> {
  claim are_apart(result)

  // With the whole restaurant in view, no grain or errand is left out, or counted twice.
  claim if camera.zoom == 1 { ledger.home + total(result) == ledger.issued }

  claim if camera.zoom == 1 {
    every id: ShareId {
      mentions(result, id) == (if ledger.shares.has(id) { 1 } else { 0 })
    }
  }

  picture = Patch.of_window(camera.window)

  // Any total has to fit, and so does a second line, which is as wide as three digits.
  shared_width = width_for(max(ledger.issued - ledger.home, 100))
  var errands = List<Carrier>()
  ids = ledger.shares.keys()

  // The ledger lists each errand once.
  prove every id: ShareId {
    ids.count(it => it == id) == (if ledger.shares.has(id) { 1 } else { 0 })
  }

  for k, id in ids {
    invariant have_own_ids(errands)
    invariant every other: ShareId {
      errands.count(it => it.id == other) <= ids[..k].count(it => it == other)
    }

    invariant if camera.zoom == 1 {
      errands.sum(it => it.grains) == ledger.shares.values()[..k].sum(it => it.grains)
        and every other: ShareId {
          errands.count(it => it.id == other) == ids[..k].count(it => it == other)
        }
    }

    share = ledger.shares[id]
    place = sightings.place_of(id, share, house)
    if not camera.shows(place) { continue }
    head = camera.to_pixels(place - vec2(0, 1.5))
    own = above(head, width_for(share.grains), own_height, obstacles, picture)
    shared = above(head, shared_width, shared_height, obstacles, picture)
    errands.push(Carrier { id, grains: share.grains, own, shared })
  }

  gather(errands)
}

fn above(pixel: Vec2, width: Int, height: Int, obstacles: [Patch], picture: Patch) -> Patch {
  spot = Patch.around(pixel - vec2(0, F32(height) / 2), width, height).moved_into(picture)
  aside = spot.moved_off(obstacles, picture)
  if (aside.center() - spot.center()).length() <= longest_sidestep { aside } else { spot }
}

// Shared counts are put down first, each over a crowded errand that leaves room for it. Every other
// errand joins the nearest of those that are in its way, or else has a count of its own.
fn gather(errands: [Carrier]) -> List<Count> {
  proved require have_own_ids(errands)
  claim are_apart(result)
  claim total(result) == errands.sum(errand => errand.grains)
  claim every id: ShareId {
    mentions(result, id) == errands.count(errand => errand.id == id)
  }

  claim every count in result { count.is_own() or count.is_shared() }

  // An errand with room about it keeps its own count.
  claim every errand in errands {
    if errand.has_room(errands) { result.has(Count { patch: errand.own, errands: [errand] }) }
  }

  var shared = List<Count>(), rest = List<Carrier>()
  for k, errand in errands {
    invariant are_apart(shared) and have_own_ids(rest)
    invariant every count in shared {
      count.is_shared() and count.errands[0].is_crowded(errands) and errands.has(count.errands[0])
    }

    invariant every it in rest { errands[..k].has(it) }
    invariant every it in errands[..k] { it.is_crowded(errands) or rest.has(it) }
    invariant every it in rest {
      if it.is_crowded(errands) {
        any count in shared { count.patch.overlaps(it.shared) }
      }
    }

    invariant total(shared) + rest.sum(it => it.grains) == errands[..k].sum(it => it.grains)
    invariant every id: ShareId {
      mentions(shared, id) + rest.count(it => it.id == id) == errands[..k].count(it => it.id == id)
    }

    if errand.is_crowded(errands) and not shared.any(it => it.patch.overlaps(errand.shared)) {
      shared.push(Count { patch: errand.shared, errands: [errand] })
    } else {
      rest.push(errand)
    }
  }

  spec first = shared
  var own = List<Count>()
  for k, errand in rest {
    invariant shared.size == first.size
      and every i, count in shared { count.patch == first[i].patch and count.is_shared() }
    invariant are_apart(own)
    invariant every count in own { count.is_own() and rest[..k].has(count.errands[0]) }
    invariant every count in own {
      every it in first { not it.patch.overlaps(count.patch) }
    }

    invariant every it in rest[..k] {
      if it.has_room(errands) { own.has(Count { patch: it.own, errands: [it] }) }
    }

    invariant total(shared) + total(own) == total(first) + rest[..k].sum(it => it.grains)
    invariant every id: ShareId {
      mentions(shared, id) + mentions(own, id)
        == mentions(first, id) + rest[..k].count(it => it.id == id)
    }

    spot = if errand.is_crowded(errands) { errand.shared } else { errand.own }
    match nearest_in_the_way(shared, spot) {
      some(nearest) => shared[nearest].errands.push(errand)
      none => own.push(Count { patch: spot, errands: [errand] })
    }
  }

  shared + own
}

fn Carrier.is_crowded(self, errands: [Carrier]) -> Bool {
  errands.any(other => other.id != @id and other.own.overlaps(@own))
}

fn nearest_in_the_way(counts: [Count], spot: Patch) -> Int? {
  claim match result {
    some(k) => 0 <= k < counts.size and counts[k].patch.overlaps(spot)
    none => every count in counts { not count.patch.overlaps(spot) }
  }

  var nearest: Int? = none, least: F32 = 0
  for k, count in counts {
    invariant match nearest {
      some(i) => 0 <= i < k and counts[i].patch.overlaps(spot)
      none => every it in counts[..k] { not it.patch.overlaps(spot) }
    }

    if not count.patch.overlaps(spot) { continue }
    distance = (count.patch.center() - spot.center()).length()
    if nearest is none or distance < least { (nearest, least) = (k, distance) }
  }

  nearest
}

spec fn are_apart(counts: [Count]) -> Bool {
  every later, count in counts {
    every earlier in 0..later { not counts[earlier].patch.overlaps(count.patch) }
  }
}

spec fn total(counts: [Count]) -> Int { counts.sum(count => count.errands.sum(it => it.grains)) }

// How many times an errand is counted.
spec fn mentions(counts: [Count], id: ShareId) -> Int {
  counts.sum(count => count.errands.count(errand => errand.id == id))
}

spec fn have_own_ids(errands: [Carrier]) -> Bool {
  every later, errand in errands {
    every earlier in 0..later { errands[earlier].id != errand.id }
  }
}

// Whether no other errand's count, of either kind, would touch its own.
spec fn Carrier.has_room(self, errands: [Carrier]) -> Bool {
  every other in errands {
    other.id == @id or not (other.own.overlaps(@own) or other.shared.overlaps(@own))
  }
}

// Whether it's one errand's, in that errand's own place.
spec fn Count.is_own(self) -> Bool { @errands.size == 1 and @patch == @errands[0].own }

// Whether it has the larger place over its first errand, and touches where each other's would be.
spec fn Count.is_shared(self) -> Bool {
  @errands.size >= 1
    and @patch == @errands[0].shared
    and every it in @errands[1..] { @patch.overlaps(it.own) or @patch.overlaps(it.shared) }
}
