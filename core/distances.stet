// Sets of the distances that sliders can move.
//
// Sliders with steps of 3 and 5 can give 0, 3, 5, 6, 8, 9 and so on between them, but not 7, so a
// range can't describe them.

import ./divisors { divides }
import ./runs { Runs }

pub type Distance = Int where it >= 0
pub type Stride = Int where it >= 1

// A distance that's counted in half units.
pub type Halves = i128 where 0 <= it <= 2 * i128(Int.max_value())

pub data Distances { runs: Runs }

pub spec fn Distances.has(self, n: Int) -> Bool { @runs.has(n) }

// Returns 0, step, 2 * step and so on, as far as the limit.
pub fn Distances.multiples(step: Stride, limit: Distance) -> Distances {
  claim every n: Int { result.has(n) == (0 <= n <= limit and divides(step, n)) }

  Distances { runs: Runs.multiples(step, limit) }
}

pub fn Distances.only_zero() -> Distances {
  claim every n: Int { result.has(n) == (n == 0) }

  Distances.multiples(1, 0)
}

// Keeps the multiples of the step, as far as the limit.
pub fn Distances.in_steps_of(self, step: Stride, limit: Distance) -> Distances {
  claim every n: Int {
    result.has(n) == (@has(n) and n <= limit and divides(step, n))
  }

  claim never panics

  Distances { runs: Runs.multiples(step, limit).intersection(@runs) }
}

// The largest number, in a set that isn't empty.
pub fn Distances.farthest(self) -> Distance {
  proved require any n: Int { @has(n) }
  claim @has(result) and every n: Int {
    if @has(n) { n <= result }
  }

  claim never panics

  @runs.farthest()
}

// The largest step that every number is a multiple of, or 1 if there's no number but 0.
pub fn Distances.grain(self) -> Stride {
  claim every n: Int {
    if @has(n) { divides(result, n) }
  }

  claim never panics

  @runs.grain()
}

// Whether some multiple of the grain is missing, short of the largest number.
pub fn Distances.has_gaps(self) -> Bool {
  claim never panics

  @runs.has_gaps()
}

// The number is the sum of one from each set.
pub spec fn is_sum(a: Distances, b: Distances, n: Int) -> Bool {
  any part: Int { a.has(part) and b.has(n - part) }
}

// The same, for any number of sets.
pub spec fn is_sum_of_all(sets: [Distances], n: Int) -> Bool {
  claim if result { n >= 0 }

  last = sets.last() else return n == 0
  any part: Int {
    last.has(part) and is_sum_of_all(sets[..sets.size - 1], n - part)
  }
}

pub spec fn is_sum_with_all(base: Distances, others: [Distances], n: Int) -> Bool {
  any part: Int { base.has(part) and is_sum_of_all(others, n - part) }
}

// Returns every sum of a number from each set, as far as the limit.
pub fn Distances.plus(self, other: Distances, limit: Distance) -> Distances {
  claim every n: Int { result.has(n) == (n <= limit and is_sum(self, other, n)) }
  claim never panics

  Distances { runs: @runs.plus(other.runs, limit) }
}

pub fn Distances.plus_all(self, others: [Distances], limit: Distance) -> Distances {
  claim every n in 0..=limit { result.has(n) == is_sum_with_all(self, others, n) }
  claim every n: Int {
    if result.has(n) { n <= limit or @has(n) }
  }

  claim never panics

  var sums = copy self
  for at, other in others {
    proof one_more_term(self, others[..at + 1], sums, limit)
    sums = sums.plus(other, limit)
  }

  sums
}

proof fn one_more_term(base: Distances, terms: [Distances], sums: Distances, limit: Distance) {
  require terms.size > 0
  require every n in 0..=limit {
    sums.has(n) == is_sum_with_all(base, terms[..terms.size - 1], n)
  }

  claim every n in 0..=limit {
    is_sum(sums, terms[terms.size - 1], n) == is_sum_with_all(base, terms, n)
  }

  sums_commute(sums, terms[terms.size - 1])
}

proof fn sums_commute(a: Distances, b: Distances) {
  claim every n: Int { is_sum(a, b, n) == is_sum(b, a, n) }
}
