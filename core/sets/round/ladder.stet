// Round steps, such as those of bytes, cents or seconds, in which each divides every larger one.

import ../divisors { divides }
import ../numbers { Step }

pub type Ladder { steps: List<Step> }
  claim is_ladder(@steps) and @steps.has(1)

spec fn is_ladder(steps: [Step]) -> Bool {
  every a in steps {
    every b in steps {
      if a <= b { divides(a, b) }
    }
  }
}

pub spec fn Ladder.has(self, step: Int) -> Bool {
  any each in @steps { each == step }
}

// Returns none unless each step divides every larger one. Every ladder has the step 1.
pub fn Ladder.of(steps: [Step]) -> Ladder? {
  claim if result is some(ladder) {
    ladder.has(1) and every step in steps { ladder.has(step) }
  }

  claim never panics

  var distinct: List<Step> = [1]
  for step in steps {
    if distinct.has(step) { continue }
    if distinct.any(other => max(step, other) % min(step, other) != 0) { return none }

    distinct.push(step)
  }

  Ladder { steps: distinct }
}

proof fn smaller_divides(ladder: Ladder, a: Int, b: Int) {
  about ladder.has(a), ladder.has(b)
  claim if ladder.has(a) and ladder.has(b) and a <= b { divides(a, b) }
}
