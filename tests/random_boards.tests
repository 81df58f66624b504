// Makes random boards.

import random
import sliders { Policy, Slider }

pub type Small = Int where 0 <= it <= 12

// The makings of one slider. Those that no later sketch picks as their group have no members.
pub data Sketch {
  group: Small,
  amount: Small,
  below: Small?,
  above: Small?,
  step: Small,
  lock: Small,
  policy: Policy,
}

pub const steps = [1, 2, 3, 1, 5, 1, 4, 2, 1, 3, 7, 6, 1]
const groups = [0, 0, 0, 1, 2, 0, 1, 2, 3, 4, 0, 1, 0]

pub fn sketched(sketches: [Sketch], at: Int, scale: Int, step_sizes: [Int] = steps) -> Slider {
  var members = List<Slider>()
  for later in at + 1..sketches.size {
    if groups[sketches[later].group] % later == at {
      members.push(sketched(sketches, later, scale, step_sizes))
    }
  }

  sketch = sketches[at]
  amount = if members.is_empty() { sketch.amount * scale } else { members.sum(each => each.amount) }
  Slider {
    name: "{at}",
    amount,
    min: sketch.below.map(below => max(amount - below * scale, 0)) else 0,
    max: sketch.above.map(above => amount.saturating_add(above * scale)),
    step: step_sizes[sketch.step],
    is_locked: sketch.lock == 3,
    policy: sketch.policy,
    members,
  }
}

// The largest scale makes a whole that only just fits in an Int.
pub type Scale = Int where 1 <= it <= 109_802_048_057_794_950

// Generated sketches are often stuck fast. These have room to move.
pub fn roomy_sketches(edit rng: random.Rng, count: Int) -> List<Sketch> {
  List.filled_by(count, _ => Sketch {
    group: rng.below(13),
    amount: rng.below(13),
    below: if rng.below(5) == 0 { rng.below(13) } else { none },
    above: if rng.below(5) == 0 { rng.below(13) } else { none },
    step: if rng.below(3) == 0 { rng.below(13) } else { 0 },
    lock: rng.below(13),
    policy: Policy.all[rng.below(3)],
  })
}

// Every step size but the first, which stays 1, is drawn afresh for each board.
pub fn random_steps(edit rng: random.Rng, most: Int) -> List<Int> {
  List.filled_by(steps.size, at => if at == 0 { 1 } else { 1 + rng.below(most) })
}
