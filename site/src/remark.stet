// Something that one of the waiters has said, which gets a mark on the timeline.
import ./party { Livery, Party }
import ./restaurant { Restaurant }
import ./ticks { Tick }

// A declaration is the head waiter's. The rival's announcement is either right, or a blunder.
pub table Kind | words: Str {
  declaration  | "the head waiter declares"
  announcement | "the rival is right about"
  blunder      | "the rival is too soon about"
}

pub data Remark { at: Tick, livery: Livery, kind: Kind }

// What was said in a restaurant's latest tick, in the order that the parties were seated.
pub fn just_made(restaurant: Restaurant) -> List<Remark> {
  at = restaurant.house.now
  var remarks = List<Remark>()
  for party in restaurant.parties {
    livery = party.livery
    if party.declared_at == at { remarks.push(Remark { at, livery, kind: :declaration }) }
    if party.announcement is some(said) and said.at == at {
      kind: Kind = if said.verdict is :too_soon(_) { :blunder } else { :announcement }
      remarks.push(Remark { at, livery, kind })
    }
  }

  remarks
}

// The first party to have been seated, of those that the rival has just been too soon about.
pub fn first_just_wronged(restaurant: Restaurant) -> read Party? {
  restaurant.parties.first_where(party => {
    party.announcement is some(said)
      and said.at == restaurant.house.now
      and said.verdict is :too_soon(_)
  })
}
