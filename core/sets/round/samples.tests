// Random sets of distances on a ladder.

import random
import ../numbers { Step }
import ./ladder { Ladder }
import ./round_set { RoundSet }

const steps = [1, 3, 12, 24, 120]
pub const most = 400

// A set, and the same numbers in a plain list.
pub data Sample { set: RoundSet, list: List<Int> }

pub fn ladder_of(sizes: [Int]) -> Ladder {
  Ladder.of(sizes.map(size => Step(size))) else panic("the steps are round")
}

// What a slider could move, or a group of them that's at most this deep.
pub fn any_sample(edit rng: random.Rng, depth: Int) -> Sample {
  step = steps[rng.below(steps.size)]
  if depth == 0 or rng.below(4) == 0 {
    limit = min(rng.below(5 * step), most)
    list = List.filled_by(limit / step + 1, n => n * step)
    return Sample { set: RoundSet.multiples(ladder_of(steps), step, limit), list }
  }

  (a, b) = (any_sample(edit rng, depth - 1), any_sample(edit rng, depth - 1))
  limit = rng.below(most + 1)
  sums =
    Set.of(a.list.flat_map(x => b.list.map(y => x + y))).keys().filter(n => n <= limit).sorted()
  set = a.set.plus(b.set, limit)
  if rng.below(4) > 0 { return Sample { set, list: sums } }

  end = rng.below(most + 1)
  Sample { set: set.in_steps_of(step, end), list: sums.filter(n => n % step == 0 and n <= end) }
}
