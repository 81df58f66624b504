// What "in proportion" has to mean to a user, however it's worked out. These tests don't use the
// model of the policies, so they share none of its beliefs.

import random
import ./helpers { board_of, group, slider }

const steps = [2, 3, 5, 7, 10, 20, 25, 50]

fn any_step(edit rng: random.Rng) -> Int { steps[rng.below(steps.size)] }

// Rounding can put the others half a step off their shares, and leave less than a step over.
test "among equal amounts, a slider with no step stays near its share" (seed: u64) {
  set_time_limit(120s)
  var rng = random.new(seed)
  for _ in 0..50 {
    (first, second) = (any_step(edit rng), any_step(edit rng))
    var members = List.filled_by(1 + rng.below(20), at => {
      if rng.below(4) == 0 { return slider("{at}", 1000, step: first) }
      group("{at}", [slider("x{at}", 500, step: first), slider("y{at}", 500, step: second)])
    })

    members.insert(rng.below(members.size + 1), slider("fine", 1000))
    var board = board_of(members + [slider("held", 1000)], :proportional)
    share = rng.below(81) - 40
    board.set("held", 1000 - share * members.size)
    expect 2 * (board.amount("fine") - 1000 - share).abs() < 3 * max(first, second)
  }
}
