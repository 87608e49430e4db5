// What the page says about a party, in figures and in words.
import ./building { Building }
import ./errand { Errand }
import ./gold { Ledger }
import ./party { Party, farewell }
import ./restaurant { Restaurant }
import ./rooms { Room }
import ./ticks { Tick, seconds, ticks_per_second }

// Where a banquet's grains are. A purse on its way to a job counts as being at work.
pub data Whereabouts { home: Int, returning: Int, at_work: Int }

pub fn whereabouts(ledger: Ledger<Errand>) -> Whereabouts {
  // The three figures account for every grain.
  claim result.home == ledger.home
  claim result.home + result.returning + result.at_work == ledger.issued
  claim result.returning
    == ledger.shares.values().filter(it => it.errand is :takings(_)).sum(it => it.grains)

  var returning = 0, at_work = 0
  shares = ledger.shares.values()
  for k, share in shares {
    invariant returning + at_work == shares[..k].sum(it => it.grains)
    invariant returning == shares[..k].filter(it => it.errand is :takings(_)).sum(it => it.grains)

    if share.errand is :takings(_) { returning += share.grains } else { at_work += share.grains }
  }

  Whereabouts { home: ledger.home, returning, at_work }
}

// What's keeping the head waiter from speaking.
pub fn progress(party: Party, building: Building) -> Text {
  claim (result == "Finished. Every grain is home.")
    == (party.banquet.ledger.home == party.banquet.ledger.issued)

  ledger = party.banquet.ledger
  if ledger.is_declared { return "Finished. Every grain is home." }
  errands = ledger.shares.values().map(share => share.errand)
  jobs = errands.count(errand => errand.is_job())
  short = errands.count(errand => errand is :short(..))
  stranded = errands.filter_map(errand => errand.trip()).filter(trip => trip.is_stranded(building))

  var parts: List<Text> = [
    if jobs == 0 { "No jobs left" } else { "{jobs.with_noun("job", "jobs")} out" },
  ]
  if short > 0 { parts.push("{short} short of gold") }
  if not stranded.is_empty() {
    goals = Room.all.filter(room => stranded.any(trip => trip.goal == room)).map(room => room.title)
    parts.push("{stranded.size} with no way through to {goals.join(" or ")}")
  }

  parts.join(", ")
}

pub fn rival_view(party: Party) -> Text {
  if party.announcement is some(said) {
    return match said.verdict {
      :too_soon(jobs) => "Rival spoke too soon, and missed {jobs.with_noun("job", "jobs")}"
      :right_and_first => "Rival was right, and spoke first"
      :right_but_late => "Rival was right, but late"
    }
  }

  match party.rival.quiet {
    none => "Rival has heard nothing yet"
    some(0) => "Rival hears pots and pans"
    some(quiet) => "Rival has heard silence for {seconds(quiet).to_fixed(1)} s"
  }
}

// How long a waiter's words stay in the air. The guests are still there when they fade.
const speech: Tick = 5 * ticks_per_second
claim 0 < speech <= farewell

spec fn is_in_the_air(spoken_at: Tick?, now: Tick) -> Bool {
  spoken_at is some(at) and now < at + speech
}

// A sentence for each banquet that he has lately declared, in the order that he did.
pub fn head_waiter_says(restaurant: Restaurant) -> List<Text> {
  // Whatever he says is true of the party that he names.
  claim every words in result {
    any party in restaurant.parties {
      party.banquet.ledger.home == party.banquet.ledger.issued
        and is_in_the_air(party.declared_at, restaurant.house.now)
        and words == declaration_of(party)
    }
  }

  // Every party hears him out, whatever he has to say to the others.
  claim every party in restaurant.parties {
    if is_in_the_air(party.declared_at, restaurant.house.now) { result.has(declaration_of(party)) }
  }

  spoken_to(restaurant, it => it.declared_at).map(party => {
    "All {party.banquet.ledger.issued.with_commas()} grains are home. {party.livery.title} is finished."
  })
}

spec fn declaration_of(party: Party) -> Text {
  "All {party.banquet.ledger.home.with_commas()} grains are home. {party.livery.title} is finished."
}

pub fn rival_says(restaurant: Restaurant) -> List<Text> {
  claim every words in result {
    any party in restaurant.parties {
      is_in_the_air(party.announcement?.at, restaurant.house.now) and words == boast_of(party)
    }
  }

  claim every party in restaurant.parties {
    if is_in_the_air(party.announcement?.at, restaurant.house.now) { result.has(boast_of(party)) }
  }

  spoken_to(restaurant, it => it.announcement?.at).map(party => {
    boast = "Not a sound. {party.livery.title} is finished!"
    if party.announcement?.verdict is some(:too_soon(_)) { "{boast} …Oh." } else { boast }
  })
}

// He owns up just when he spoke too soon of the party that he names.
spec fn boast_of(party: Party) -> Text {
  "Not a sound. {party.livery.title} is finished!"
    + (if party.announcement?.verdict is some(:too_soon(_)) { " …Oh." } else { "" })
}

// The parties that have lately been spoken to, in that order.
fn spoken_to(restaurant: Restaurant, spoken_at: fn(Party) -> Tick?) -> List<Party> {
  restaurant.parties
    .filter(it => spoken_at(it) is some(at) and restaurant.house.now - at < speech)
    .sorted_by(it => spoken_at(it) else panic("it has been spoken to"))
}
