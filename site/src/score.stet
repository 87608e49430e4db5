// How often each waiter has spoken, and whether he was right.
import ./party { Party }
import ./ticks { Tick }

// `declared` is the head waiter's count, and the rest are the rival's.
pub data Score {
  declared: Int = 0,
  too_soon: Int = 0,
  right_and_first: Int = 0,
  right_but_late: Int = 0,
}

// Whether it counts each of these parties once for each waiter who has spoken of it.
pub spec fn is_score_of(score: Score, parties: [Party]) -> Bool {
  score.declared == parties.count(it => it.banquet.ledger.home == it.banquet.ledger.issued)
    and score.too_soon == parties.count(it => it.announcement?.verdict is some(:too_soon(_)))
    and score.right_and_first == parties.count(it => it.announcement?.verdict == :right_and_first)
    and score.right_but_late == parties.count(it => it.announcement?.verdict == :right_but_late)
}

// Adds what has just been said of a party.
pub fn Score.count(edit self, party: Party, now: Tick) {
  claim has_gained(self, old self, party, now)

  if party.declared_at == now { @declared += 1 }
  if party.announcement is some(announcement) and announcement.at == now {
    match announcement.verdict {
      :too_soon(_) => @too_soon += 1
      :right_and_first => @right_and_first += 1
      :right_but_late => @right_but_late += 1
    }
  }
}

// Whether a score has gained just what was said of this party at this time.
spec fn has_gained(score: Score, before: Score, party: Party, now: Tick) -> Bool {
  verdict = if party.announcement?.at == now { party.announcement?.verdict } else { none }
  score.declared == before.declared + Int(party.declared_at == now)
    and score.too_soon == before.too_soon + Int(verdict is some(:too_soon(_)))
    and score.right_and_first == before.right_and_first + Int(verdict == :right_and_first)
    and score.right_but_late == before.right_but_late + Int(verdict == :right_but_late)
}

// The score stays true as one party moves on a tick, if what the waiters say in that tick is
// counted.
pub proof fn count_keeps_up(
  before: Score,
  score: Score,
  parties: [Party],
  k: Int,
  party: Party,
  now: Tick,
) {
  require is_score_of(before, parties) and has_gained(score, before, party, now)
  require 0 <= k < parties.size
  require parties[k].declared_at
    == (if party.declared_at == now { none } else { party.declared_at })
  require parties[k].announcement
    == (if party.announcement?.at == now { none } else { party.announcement })
  claim is_score_of(score, parties.with_item_at(k, party))
}

pub proof fn order_is_ignored(score: Score, parties: [Party], shuffled: [Party]) {
  require is_score_of(score, parties) and is_permutation(parties, shuffled)
  claim is_score_of(score, shuffled)
}
