// Sets of the distances that sliders can move. Read this file first.
//
// Sliders with steps of 3 and 5 can give 0, 3, 5, 6, 8, 9 and so on between them, but not 7, so a
// range can't describe them.
//
// This folder knows nothing of boards. It has three layers, and none imports from one above it.
// 1. This file adds sets together, and choices.stet searches them. A board's code calls these two.
// 2. They pass each call on to one of two ways to keep a set. runs.stet works for any steps, and
//    round/ is far quicker for steps that each divide every larger one. In that folder, read
//    ladder.stet, purse.stet, round_set.stet and then patterns.stet.
// 3. numbers.stet and divisors.stet have the types and lemmas that all of them share.

import ./divisors { divides }
import ./numbers { Distance, Step }
import ./round/ladder { Ladder }
import ./round/round_set { RoundSet }
import ./runs { Runs }

// Runs work for any steps, but there can be billions of them if the steps differ greatly in size.
// So a board whose steps are on a ladder keeps them all as round sets.
pub type Distances = runs(Runs) | round(RoundSet)

pub spec fn Distances.has(self, n: Int) -> Bool {
  match self {
    :runs(set) => set.has(n)
    :round(set) => set.has(n)
  }
}

// Only sets on the same ladder, or on none, can be combined.
pub spec fn Distances.ladder(self) -> Ladder? {
  match self {
    :runs(_) => none
    :round(set) => set.ladder
  }
}

pub spec fn are_on(sets: [Distances], ladder: Ladder?) -> Bool {
  every set in sets { set.ladder() == ladder }
}

// Returns 0, step, 2 * step and so on, as far as the limit.
pub fn Distances.multiples(ladder: Ladder?, step: Step, limit: Distance) -> Distances {
  proved require if ladder is some(steps) { steps.has(step) }
  claim result.ladder() == ladder
  claim every n: Int { result.has(n) == (0 <= n <= limit and divides(step, n)) }

  steps = ladder else return :runs(Runs.multiples(step, limit))
  :round(RoundSet.multiples(steps, step, limit))
}

pub fn Distances.only_zero(ladder: Ladder?) -> Distances {
  claim result.ladder() == ladder
  claim every n: Int { result.has(n) == (n == 0) }

  Distances.multiples(ladder, 1, 0)
}

// Keeps the multiples of the step, as far as the limit.
pub fn Distances.in_steps_of(self, step: Step, limit: Distance) -> Distances {
  proved require if @ladder() is some(steps) { steps.has(step) }
  claim result.ladder() == @ladder()
  claim every n: Int {
    result.has(n) == (@has(n) and n <= limit and divides(step, n))
  }

  claim never panics

  match self {
    :runs(set) => :runs(Runs.multiples(step, limit).intersection(set))
    :round(set) => :round(set.in_steps_of(step, limit))
  }
}

// The largest number, in a set that isn't empty.
pub fn Distances.farthest(self) -> Distance {
  proved require any n: Int { @has(n) }
  claim @has(result) and every n: Int {
    if @has(n) { n <= result }
  }

  claim never panics

  match self {
    :runs(set) => set.farthest()
    :round(set) => set.farthest()
  }
}

// The largest step that every number is a multiple of, or 1 if there's no number but 0.
pub fn Distances.grain(self) -> Step {
  claim every n: Int {
    if @has(n) { divides(result, n) }
  }

  claim never panics

  match self {
    :runs(set) => set.grain()
    :round(set) => set.grain()
  }
}

// Whether some multiple of the grain is missing, short of the largest number.
pub fn Distances.has_gaps(self) -> Bool {
  claim never panics

  match self {
    :runs(set) => set.has_gaps()
    :round(set) => set.has_gaps()
  }
}

// The number is the sum of one from each set.
pub spec fn is_sum(a: Distances, b: Distances, n: Int) -> Bool {
  any part: Int { a.has(part) and b.has(n - part) }
}

// The same, for any number of sets.
pub spec fn is_sum_of_all(sets: [Distances], n: Int) -> Bool {
  claim if result { n >= 0 }

  last = sets.last() else return n == 0
  any part: Int {
    last.has(part) and is_sum_of_all(sets[..sets.size - 1], n - part)
  }
}

pub spec fn is_sum_with_all(base: Distances, others: [Distances], n: Int) -> Bool {
  any part: Int { base.has(part) and is_sum_of_all(others, n - part) }
}

// Returns every sum of a number from each set, as far as the limit.
pub fn Distances.plus(self, other: Distances, limit: Distance) -> Distances {
  proved require other.ladder() == @ladder()
  claim result.ladder() == @ladder()
  claim every n: Int { result.has(n) == (n <= limit and is_sum(self, other, n)) }
  claim never panics

  match (self, other) {
    (:runs(ours), :runs(theirs)) => :runs(ours.plus(theirs, limit))
    (:round(ours), :round(theirs)) => :round(ours.plus(theirs, limit))
    else => panic("a board keeps all its sets one way")
  }
}

pub fn Distances.plus_all(self, others: [Distances], limit: Distance) -> Distances {
  proved require are_on(others, @ladder())
  claim result.ladder() == @ladder()
  claim every n in 0..=limit { result.has(n) == is_sum_with_all(self, others, n) }
  claim every n: Int {
    if result.has(n) { n <= limit or @has(n) }
  }

  claim never panics

  var sums = copy self
  for at, other in others {
    proof one_more_term(self, others[..at + 1], sums, limit)
    sums = sums.plus(other, limit)
  }

  sums
}

proof fn one_more_term(base: Distances, terms: [Distances], sums: Distances, limit: Distance) {
  require terms.size > 0
  require every n in 0..=limit {
    sums.has(n) == is_sum_with_all(base, terms[..terms.size - 1], n)
  }

  claim every n in 0..=limit {
    is_sum(sums, terms[terms.size - 1], n) == is_sum_with_all(base, terms, n)
  }

  sums_commute(sums, terms[terms.size - 1])
}

proof fn sums_commute(a: Distances, b: Distances) {
  claim every n: Int { is_sum(a, b, n) == is_sum(b, a, n) }
}
