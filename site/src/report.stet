// What the page says about a party, in figures and in words.
import ./building { Building }
import ./errand { Errand }
import ./gold { Ledger }
import ./party { Party }
import ./restaurant { Restaurant }
import ./ticks { Tick, seconds, ticks_per_second }

// Where a banquet's grains are. A purse on its way to a job counts as being at work.
pub data Whereabouts { home: Int, returning: Int, at_work: Int }

pub fn whereabouts(ledger: Ledger<Errand>) -> Whereabouts {
  // The three figures account for every grain.
  claim result.home == ledger.home
  claim result.home + result.returning + result.at_work == ledger.issued
  claim result.returning
    == ledger.shares.values().filter(it => it.errand is :takings(_)).sum(it => it.grains)

  var returning = 0, at_work = 0
  shares = ledger.shares.values()
  for k, share in shares {
    invariant returning + at_work == shares[..k].sum(it => it.grains)
    invariant returning == shares[..k].filter(it => it.errand is :takings(_)).sum(it => it.grains)

    if share.errand is :takings(_) { returning += share.grains } else { at_work += share.grains }
  }

  Whereabouts { home: ledger.home, returning, at_work }
}

// What's keeping the head waiter from speaking.
pub fn progress(party: Party, building: Building) -> Text {
  claim (result == "Finished. Every grain is home.")
    == (party.banquet.ledger.home == party.banquet.ledger.issued)

  ledger = party.banquet.ledger
  if ledger.is_declared { return "Finished. Every grain is home." }
  errands = ledger.shares.values().map(share => share.errand)
  jobs = errands.count(errand => errand.is_job())
  short = errands.count(errand => errand is :short(..))
  stranded = errands.count(errand => errand.trip()?.is_stranded(building) == true)

  var parts: List<Text> = [
    if jobs == 0 { "No jobs left" } else { "{jobs.with_noun("job", "jobs")} out" },
  ]
  if short > 0 { parts.push("{short} short of gold") }
  if stranded > 0 { parts.push("{stranded} with no way through") }
  parts.join(", ")
}

pub fn rival_view(party: Party) -> Text {
  if party.announcement is some(said) {
    return match said.verdict {
      :too_soon(jobs) => "Rival spoke too soon, and missed {jobs.with_noun("job", "jobs")}"
      :right_and_first => "Rival was right, and spoke first"
      :right_but_late => "Rival was right, but late"
    }
  }

  match party.rival.quiet {
    none => "Rival has heard nothing yet"
    some(0) => "Rival hears pots and pans"
    some(quiet) => "Rival has heard silence for {seconds(quiet).to_fixed(1)} s"
  }
}

// How long a waiter's words stay in the air.
const speech: Tick = 5 * ticks_per_second

pub fn head_waiter_says(restaurant: Restaurant) -> Text? {
  // Whatever he says is true of the party that he names.
  claim if result is some(words) {
    any party in restaurant.parties {
      party.banquet.ledger.home == party.banquet.ledger.issued
        and words
          == "All {party.banquet.ledger.home.with_commas()} grains are home. {party.livery.title} is finished."
    }
  }

  // He does speak when a banquet is declared.
  claim every party in restaurant.parties {
    if party.declared_at == restaurant.house.now and restaurant.house.now >= 0 {
      result is not none
    }
  }

  party = try latest(restaurant, it => it.declared_at)
  "All {party.banquet.ledger.issued.with_commas()} grains are home. {party.livery.title} is finished."
}

pub fn rival_says(restaurant: Restaurant) -> Text? {
  // He owns up just when he spoke too soon of the party that he names.
  claim if result is some(words) {
    any party in restaurant.parties {
      party.announcement is some(said)
        and words
          == "Not a sound. {party.livery.title} is finished!"
            + (if said.verdict is :too_soon(_) { " …Oh." } else { "" })
    }
  }

  party = try latest(restaurant, it => it.announcement?.at)
  boast = "Not a sound. {party.livery.title} is finished!"
  if party.announcement?.verdict is some(:too_soon(_)) { "{boast} …Oh." } else { boast }
}

// The party that was spoken of last, unless that was a while ago.
fn latest(restaurant: Restaurant, spoken_at: fn(Party) -> Tick?) -> Party? {
  party = try restaurant.parties.max_by(it => spoken_at(it) else -1)
  if restaurant.house.now - (try spoken_at(party)) < speech { party } else { none }
}
