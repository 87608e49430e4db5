// How much work a banquet is, and how a job passes its work on. Neither waiter is told any of this.
import random { Rng }

// A count of jobs: one job, and all that will descend from it.
pub type Work = Int where it >= 1

pub table Menu | title: Str   | work: Work {
  supper       | "Supper"     | 16
  feast        | "Feast"      | 70
  coronation   | "Coronation" | 240
}

pub const most_offspring = 4

// Splits what's left of a job's work into uneven parts, one for each of its offspring. So some
// lines of descent run deep, and those are the ones that run short of gold.
pub fn offspring_of(work: Work, edit rng: Rng) -> List<Work> {
  // There's one job less to do than before, so no line goes on for ever.
  claim result.sum() == work - 1
  claim result.size <= most_offspring

  var parts = List<Work>(), left: Int = work - 1
  for _ in 1..rng.between(2, most_offspring) {
    invariant left >= 0 and parts.sum() + left == work - 1

    if left < 2 { break }
    part = rng.between(max(left / 6, 1), left * 2 / 3)
    parts.push(part)
    left -= part
  }

  if left > 0 { parts.push(left) }
  parts
}
