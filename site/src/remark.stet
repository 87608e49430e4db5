// Something that one of the waiters has said, which gets a mark on the timeline.
import ./party { Livery, Party }
import ./restaurant { Restaurant }
import ./ticks { Tick }

// A declaration is the head waiter's. The rival's announcement is either right, or a blunder.
pub table Kind | words: Str {
  declaration  | "the head waiter declares"
  announcement | "the rival is right about"
  blunder      | "the rival is too soon about"
}

pub data Remark { at: Tick, livery: Livery, kind: Kind }

// Whether just this was said, at that time, of a party that's in the restaurant.
pub spec fn Remark.is_true_of(self, restaurant: Restaurant) -> Bool {
  any party in restaurant.parties { @is_about(party) }
}

spec fn Remark.is_about(self, party: Party) -> Bool {
  is_too_soon = party.announcement?.verdict is some(:too_soon(_))
  party.livery == @livery and match @kind {
    :declaration => party.declared_at == @at
    :announcement => party.announcement?.at == @at and not is_too_soon
    :blunder => party.announcement?.at == @at and is_too_soon
  }
}

// What was said in a restaurant's latest tick, in the order that the parties were seated.
pub fn just_made(restaurant: Restaurant) -> List<Remark> {
  claim every said: Remark {
    result.has(said) == (said.at == restaurant.house.now and said.is_true_of(restaurant))
  }

  at = restaurant.house.now
  var remarks = List<Remark>()
  for k, party in restaurant.parties {
    invariant every said: Remark {
      remarks.has(said)
        == (said.at == at and any it in restaurant.parties[..k] { said.is_about(it) })
    }

    livery = party.livery
    if party.declared_at == at { remarks.push(Remark { at, livery, kind: :declaration }) }
    if party.announcement?.at == at {
      kind: Kind = if party.has_blunder() { :blunder } else { :announcement }
      remarks.push(Remark { at, livery, kind })
    }
  }

  remarks
}

// The first party to have been seated, of those that the rival has just been too soon about.
pub fn first_just_wronged(restaurant: Restaurant) -> read Party? {
  spec wronged = restaurant.parties.filter(party => {
    Remark { at: restaurant.house.now, livery: party.livery, kind: :blunder }.is_about(party)
  })

  claim result?.livery == wronged.first()?.livery

  restaurant.parties.first_where(party => party.blunder_at() == restaurant.house.now)
}
