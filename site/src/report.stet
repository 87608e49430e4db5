// What the page says about a party, in figures and in words.
import ./building { Building }
import ./errand { Errand }
import ./gold { Ledger }
import ./party { Party, farewell }
import ./restaurant { Restaurant }
import ./rooms { Room }
import ./ticks { Tick, seconds, ticks_per_second }
import ./trip { Trip }

// Where a banquet's grains are. A purse on its way to a job counts as being at work.
pub data Whereabouts { home: Int, returning: Int, at_work: Int }

pub fn whereabouts(ledger: Ledger<Errand>) -> Whereabouts {
  // The three figures account for every grain.
  claim result.home == ledger.home
  claim result.home + result.returning + result.at_work == ledger.issued
  claim result.returning
    == ledger.shares.values().filter(it => it.errand is :takings(_)).sum(it => it.grains)

  var returning = 0, at_work = 0
  shares = ledger.shares.values()
  for k, share in shares {
    invariant returning + at_work == shares[..k].sum(it => it.grains)
    invariant returning == shares[..k].filter(it => it.errand is :takings(_)).sum(it => it.grains)

    if share.errand is :takings(_) { returning += share.grains } else { at_work += share.grains }
  }

  Whereabouts { home: ledger.home, returning, at_work }
}

// What's keeping the head waiter from speaking.
pub fn progress(party: Party, building: Building) -> Text {
  claim (result == "Finished. Every grain is home.")
    == (party.banquet.ledger.home == party.banquet.ledger.issued)

  ledger = party.banquet.ledger
  if ledger.is_declared { return "Finished. Every grain is home." }
  errands = ledger.shares.values().map(share => share.errand)
  jobs = errands.count(errand => errand.is_job())
  short = errands.count(errand => errand is :short(..))
  stranded = stranded_trips(party, building)

  var parts: List<Text> = [
    if jobs == 0 { "No jobs left" } else { "{jobs.with_noun("job", "jobs")} out" },
  ]
  if short > 0 { parts.push("{short} short of gold") }
  if not stranded.is_empty() {
    goals = goals_of(stranded).map(room => room.title)
    parts.push("{stranded.size} with no way through to {goals.join(" or ")}")
  }

  parts.join(", ")
}

// The rooms that any banquet's card names.
pub fn out_of_reach(restaurant: Restaurant) -> List<Room> {
  goals_of(restaurant.parties.flat_map(party => stranded_trips(party, restaurant.house.building)))
}

fn stranded_trips(party: Party, building: Building) -> List<Trip> {
  var trips = List<Trip>()
  for _, share in party.banquet.ledger.shares {
    if share.errand.trip() is some(trip) and trip.is_stranded(building) { trips.push(trip) }
  }

  trips
}

fn goals_of(trips: [Trip]) -> List<Room> {
  Room.all.filter(room => trips.any(trip => trip.goal == room))
}

pub fn rival_view(party: Party) -> Text {
  if party.announcement is some(said) {
    return match said.verdict {
      :too_soon(jobs) => "Rival spoke too soon, and missed {jobs.with_noun("job", "jobs")}"
      :right_and_first => "Rival was right, and spoke first"
      :right_but_late => "Rival was right, but late"
    }
  }

  match party.rival.quiet {
    none => "Rival has heard nothing yet"
    some(0) => "Rival hears pots and pans"
    some(quiet) => "Rival has heard silence for {seconds(quiet).to_fixed(1)} s"
  }
}

// How long a waiter's words stay in the air. The guests are still there when they fade.
const speech: Tick = 5 * ticks_per_second
claim 0 < speech <= farewell

spec fn is_in_the_air(spoken_at: Tick?, now: Tick) -> Bool {
  spoken_at is some(at) and now < at + speech
}

// Of more banquets than this, a waiter speaks in one breath, so that his words fit on a phone.
const most_one_by_one = 2

// What he says of the banquets that he has lately declared.
pub fn head_waiter_says(restaurant: Restaurant) -> List<Text> {
  // Whatever he says is true of each party that he names.
  spec named = restaurant.parties.filter(it => {
    it.banquet.ledger.home == it.banquet.ledger.issued
      and is_in_the_air(it.declared_at, restaurant.house.now)
  })

  // Every party hears him out, whatever he has to say to the others, and he says nothing else.
  claim if named.size <= most_one_by_one {
    (every party in named { result.has(declaration_of(party)) }) and every words in result {
      any party in named { words == declaration_of(party) }
    }
  } else {
    result == ["Every grain is home. {are_finished(named)}."]
  }

  parties = spoken_to(restaurant, it => it.declared_at)
  prove identical(parties, named)
  if parties.size > most_one_by_one { return ["Every grain is home. {are_finished(parties)}."] }
  parties.sorted_by(it => it.declared_at else panic("it has been declared")).map(party => {
    "All {party.banquet.ledger.issued.with_commas()} grains are home. {party.livery.title} is finished."
  })
}

spec fn declaration_of(party: Party) -> Text {
  "All {party.banquet.ledger.home.with_commas()} grains are home. {party.livery.title} is finished."
}

pub fn rival_says(restaurant: Restaurant) -> List<Text> {
  spec named =
    restaurant.parties.filter(it => is_in_the_air(it.announcement?.at, restaurant.house.now))

  claim if named.size <= most_one_by_one {
    (every party in named { result.has(boast_of(party)) }) and every words in result {
      any party in named { words == boast_of(party) }
    }
  } else {
    result == joint_boasts(named)
  }

  parties = spoken_to(restaurant, it => it.announcement?.at)
  if parties.size > most_one_by_one { return joint_boasts(parties) }

  parties.sorted_by(it => it.announcement?.at else panic("it has been announced")).map(party => {
    "Not a sound. {party.livery.title} is finished!{if party.has_blunder() { " …Oh." } else { "" }}"
  })
}

// He owns up just when he spoke too soon of the party that he names.
spec fn boast_of(party: Party) -> Text {
  "Not a sound. {party.livery.title} is finished!"
    + (if party.announcement?.verdict is some(:too_soon(_)) { " …Oh." } else { "" })
}

// The banquets that he owns up to have a sentence to themselves.
fn joint_boasts(parties: [Party]) -> List<Text> {
  spec too_soon = parties.filter(it => it.announcement?.verdict is some(:too_soon(_)))
  spec others = parties.filter(it => it.announcement?.verdict is not some(:too_soon(_)))
  claim result.size == min(too_soon.size, 1) + min(others.size, 1)
  claim others.is_empty() or result.first() == "Not a sound. {are_finished(others)}!"
  claim too_soon.is_empty() or result.last() == "Not a sound. {are_finished(too_soon)}! …Oh."

  (wrong, right) =
    (parties.filter(it => it.has_blunder()), parties.filter(it => not it.has_blunder()))
  var boasts = List<Text>()
  if not right.is_empty() { boasts.push("Not a sound. {are_finished(right)}!") }
  if not wrong.is_empty() { boasts.push("Not a sound. {are_finished(wrong)}! …Oh.") }
  boasts
}

// As in "Ruby, Emerald and Rose are finished".
fn are_finished(parties: [Party]) -> Text {
  require not parties.is_empty()

  titles = parties.map(party => party.livery.title)
  (others, last) = (titles[..titles.size - 1], titles[titles.size - 1])
  if others.is_empty() {
    "{last} is finished"
  } else {
    "{others.join(", ")} and {last} are finished"
  }
}

// The parties that have lately been spoken to.
fn spoken_to(restaurant: Restaurant, spoken_at: fn(Party) -> Tick?) -> List<Party> {
  restaurant.parties.filter(it => spoken_at(it) is some(at) and restaurant.house.now - at < speech)
}
