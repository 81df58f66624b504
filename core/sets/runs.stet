// Sets of distances that are kept as runs of evenly spaced numbers. That works for any steps, and
// is cheap as long as the set has few gaps, or they're evenly spaced.

part proofs/runs

import ./divisors {
  are_coprime, divides, divides_exactly, divides_multiple, divides_product, divides_sum,
  divides_through, floor_remainder, rounds_down,
}
import ./numbers { Distance, Step, is_as_near }

// The numbers from first to last, both included, that are a stride apart.
type Run { first: Distance, last: Distance } where first <= last

pub type Runs { stride: Step, runs: List<Run> }
  claim are_whole(@runs, @stride)

pub spec fn Runs.has(self, n: Int) -> Bool { runs_have(@runs, @stride, n) }

spec fn Run.has(self, stride: Int, n: Int) -> Bool {
  @first <= n <= @last and divides(stride, n - @first)
}

spec fn runs_have(runs: [Run], stride: Int, n: Int) -> Bool {
  any run in runs { run.has(stride, n) }
}

// Each run is a whole number of strides long.
spec fn are_whole(runs: [Run], stride: Int) -> Bool {
  every run in runs { divides(stride, run.last - run.first) }
}

// Returns 0, step, 2 * step and so on, as far as the limit.
pub fn Runs.multiples(step: Step, limit: Distance) -> Runs {
  claim every n: Int { result.has(n) == (0 <= n <= limit and divides(step, n)) }

  Runs { stride: step, runs: [Run { first: 0, last: limit - limit % step }] }
}

// Joins the runs that overlap or continue each other.
fn Runs.merged(stride: Step, take runs: List<Run>) -> Runs {
  proved require are_whole(runs, stride)
  claim result.stride == stride
  claim every n: Int { result.has(n) == runs_have(old runs, stride, n) }
  claim never panics

  runs.sort_by(run => (run.first % stride, run.first))
  var joined = List<Run>()
  for at, run in runs {
    invariant every n: Int {
      runs_have(joined, stride, n) == runs_have(runs[..at], stride, n)
    }

    spec before = joined
    if edit joined.last() is some(previous)
        and previous.first % stride == run.first % stride
        and run.first - previous.last <= stride {
      proof joins(before, stride, run)
      previous.last = max(previous.last, run.last)
    } else {
      joined.push(run)
    }
  }

  Runs { stride, runs: joined }
}

// Returns the number that's closest to the target, or the smaller if two are as close. Returns none
// if the set is empty.
pub fn Runs.nearest(self, target: Distance) -> Distance? {
  claim if result is some(found) { @has(found) }
  claim every n: Int {
    if @has(n) { result is some(found) and is_as_near(found, n, target) }
  }

  claim never panics

  var candidates = List<Distance>()
  for at, run in @runs {
    invariant every candidate in candidates { @has(candidate) }
    invariant every n: Int {
      if runs_have(@runs[..at], @stride, n) {
        any candidate in candidates { is_as_near(candidate, n, target) }
      }
    }

    inside = target.clamp(run.first, run.last)
    below = inside - (inside - run.first) % @stride

    candidates.push(below)
    if below < run.last { candidates.push(below + @stride) }
  }

  candidates.min_by(candidate => ((candidate - target).abs(), candidate))
}

// Returns the smallest number that's at least the target, or none if they all fall short of it.
pub fn Runs.first_from(self, target: Distance) -> Distance? {
  claim if result is some(found) { @has(found) and found >= target }
  claim every n: Int {
    if @has(n) and n >= target { result is some(found) and found <= n }
  }

  claim never panics

  var candidates = List<Distance>()
  for at, run in @runs {
    invariant every candidate in candidates { @has(candidate) and candidate >= target }
    invariant every n: Int {
      if runs_have(@runs[..at], @stride, n) and n >= target {
        any candidate in candidates { candidate <= n }
      }
    }

    if run.last < target { continue }
    start = max(run.first, target)
    candidates.push(start + (run.last - start) % @stride)
  }

  candidates.min()
}

// The largest number, in a set that isn't empty.
pub fn Runs.farthest(self) -> Distance {
  proved require any n: Int { @has(n) }
  claim @has(result) and every n: Int {
    if @has(n) { n <= result }
  }

  claim never panics

  @runs.max_by(run => run.last)?.last else panic("the set isn't empty")
}

// The largest step that every number is a multiple of, or 1 if there's no number but 0.
pub fn Runs.grain(self) -> Step {
  claim every n: Int {
    if @has(n) { divides(result, n) }
  }

  claim never panics

  var divisor = 0
  for at, run in @runs {
    invariant divisor >= 0 and every n: Int {
      if runs_have(@runs[..at], @stride, n) { n == 0 or divides(divisor, n) }
    }

    spec before = divisor
    divisor = divisor.gcd(run.first)
    spec halfway = divisor
    if run.last > run.first { divisor = divisor.gcd(@stride) }
    proof finer_grain(run, @stride, before, halfway, divisor)
  }

  max(divisor, 1)
}

// Whether some multiple of the grain is missing, short of the largest number.
pub fn Runs.has_gaps(self) -> Bool {
  claim never panics

  // A set's runs are merged before it leaves this module, so no number is counted twice.
  var count: i128 = 0, largest = 0
  for run in @runs {
    count += i128((run.last - run.first) / @stride) + 1
    largest = max(largest, run.last)
  }

  count <= largest / @grain()
}

// The number is the sum of one from each set.
spec fn is_sum(a: Runs, b: Runs, n: Int) -> Bool {
  any part: Int { a.has(part) and b.has(n - part) }
}

// Returns every sum of a number from each set, as far as the limit.
pub fn Runs.plus(self, other: Runs, limit: Distance) -> Runs {
  claim every n: Int { result.has(n) == (n <= limit and is_sum(self, other, n)) }
  claim never panics

  if cost_of_sum(self, other) <= cost_of_sum(other, self) {
    sum_of(self, other, limit)
  } else {
    sum_of(other, self, limit)
  }
}

// The result has the stride of the base.
fn sum_of(base: Runs, other: Runs, limit: Distance) -> Runs {
  claim every n: Int { result.has(n) == (n <= limit and is_sum(base, other, n)) }
  claim never panics

  var runs = List<Run>(), merged_size = base.runs.size
  for at, run in other.runs {
    invariant every n: Int {
      runs_have(runs, base.stride, n)
        == (n <= limit and is_sum_with_runs(base, other.runs[..at], other.stride, n))
    }

    // Most new runs overlap old ones, so merging on the way keeps memory near the answer's size.
    if runs.size > 4 * merged_size {
      runs = Runs.merged(base.stride, runs).runs
      merged_size = runs.size
    }

    shifted = base.shifted(run.first, limit)
    sums = shifted.swept(other.stride, run.last - run.first, limit)
    runs.extend(sums.runs)
  }

  Runs.merged(base.stride, runs)
}

// Estimates how many runs sum_of makes. A short run is copied for every number in the other set.
// The copies of a long run join up, and leave at most one run for each remainder of the stride.
fn cost_of_sum(base: Runs, other: Runs) -> i128 {
  claim never panics

  divisor = base.stride.gcd(other.stride)
  long = base.runs.count(run => (run.last - run.first) / base.stride >= other.stride / divisor - 1)
  short = base.runs.size - long
  var cost: i128 = 0
  for run in other.runs {
    copies = i128((run.last - run.first) / other.stride) + 1
    joined = min(long * min(copies, base.stride / divisor), max(base.stride, long))

    // This is only an estimate, so one that's too large to hold can stay at the top.
    cost = cost.checked_add(short * copies + joined) else i128.max_value()
  }

  cost
}

// Adds the offset to every number, and drops those that pass the limit.
fn Runs.shifted(self, offset: Distance, limit: Distance) -> Runs {
  claim result.stride == @stride
  claim every n: Int { result.has(n) == (n <= limit and @has(n - offset)) }
  claim never panics

  runs =
    @up_to(limit - offset).map(run => Run { first: run.first + offset, last: run.last + offset })
  Runs { stride: @stride, runs }
}

// Adds each of 0, step, 2 * step … span to every number, in a set that's already within the limit.
fn Runs.swept(take self, step: Step, span: Distance, limit: Distance) -> Runs {
  proved require divides(step, span) and every n: Int {
    if @has(n) { n <= limit }
  }

  claim never panics

  claim result.stride == old @stride
  claim every n: Int {
    result.has(n) == (n <= limit and is_swept(old self, step, span, n))
  }

  spec start = self
  stride = @stride
  if step % stride == 0 and @runs.all(run => run.last - run.first >= step - stride) {
    // The usual case: each copy of a run continues the one before, so the run just grows.
    proof runs_grow(start, step, span, limit)
    for at, edit run in @runs {
      invariant every i in 0..@runs.size {
        @runs[i].first == start.runs[i].first
          and @runs[i].last
            == if i < at {
              grown_last(start.runs[i], stride, span, limit)
            } else {
              start.runs[i].last
            }
      }

      run.last += min(span, limit - run.last) / stride * stride
    }

    return self
  }

  // Each pass doubles the number of offsets that have been added.
  var sums = self, covered = 0
  while covered < span {
    invariant sums.stride == stride and 0 <= covered <= span and divides(step, covered)
    invariant every n: Int {
      sums.has(n) == (n <= limit and is_swept(start, step, covered, n))
    }

    decreases span - covered

    jump = min(covered + step, span - covered)
    copies = sums.shifted(jump, limit)
    proof sweep_doubles(start, step, covered, jump)
    doubled = Runs.merged(stride, copies.runs + sums.runs)

    // If this pass added nothing, no later one will. That saves dozens when the limit is huge.
    if doubled.runs == sums.runs {
      proof sweep_is_done(start, step, covered, jump, span, limit)
      break
    }

    sums = doubled
    covered += jump
  }

  sums
}

// Returns what's left of the total after each number that fits in it.
pub fn Runs.subtracted_from(self, total: Distance) -> Runs {
  claim every n: Int { result.has(n) == (0 <= n <= total and @has(total - n)) }
  claim never panics

  runs = @up_to(total).map(run => Run { first: total - run.last, last: total - run.first })
  Runs { stride: @stride, runs }
}

fn Runs.up_to(self, limit: Int) -> List<Run> {
  claim are_whole(result, @stride) and every run in result { run.last <= limit }
  claim every n: Int { runs_have(result, @stride, n) == (n <= limit and @has(n)) }
  claim never panics

  @runs.filter_map(run => {
    if run.first > limit { return none }
    end = min(run.last, limit)
    proof rounds_down(@stride, end - run.first)
    Run { first: run.first, last: end - (end - run.first) % @stride }
  })
}

// Two runs meet at most once in each common multiple of their strides. The Chinese remainder
// theorem says where.
pub fn Runs.intersection(self, other: Runs) -> Runs {
  claim every n: Int { result.has(n) == (@has(n) and other.has(n)) }
  claim never panics

  divisor = @stride.gcd(other.stride)
  cycle = other.stride / divisor
  period = i128(@stride) * cycle
  inverse = modular_inverse(@stride / divisor, cycle)
  spec strides = Strides { ours: @stride, theirs: other.stride, divisor, cycle, period, inverse }
  proof strides_agree(strides)
  var runs = List<Run>()
  for at, ours in @runs {
    invariant are_whole(runs, period)
    invariant every n: Int {
      runs_have(runs, period, n) == (runs_have(@runs[..at], @stride, n) and other.has(n))
    }

    spec earlier = runs
    for place, theirs in other.runs {
      invariant are_whole(runs, period)
      invariant every n: Int {
        runs_have(runs, period, n)
          == (runs_have(earlier, period, n)
            or (ours.has(@stride, n) and runs_have(other.runs[..place], other.stride, n)))
      }

      low = max(ours.first, theirs.first)
      high = min(ours.last, theirs.last)
      gap = theirs.first - ours.first
      proof runs_miss(strides, ours, theirs)
      if low > high or gap % divisor != 0 { continue }

      proof product_fits(inverse, gap / divisor)
      meeting = ours.first + (inverse * (gap / divisor)).floor_mod(cycle) * @stride
      first = low + (meeting - low).floor_mod(period)
      last = high - (high - meeting).floor_mod(period)
      proof runs_meet(strides, ours, theirs, meeting, first, last)
      if first <= last { runs.push(Run { first: Int(first), last: Int(last) }) }
    }
  }

  // If the period is too long for an Int, every run is a single number, and any stride will do.
  proof if period > Int.max_value() { single_numbers(runs, period) }
  Runs.merged(Int.of(period) else 1, runs)
}

// Euclid's extended algorithm, for two numbers with no common factor.
fn modular_inverse(number: Distance, modulus: Distance) -> i128 {
  claim -max(modulus, 1) <= result <= max(modulus, 1)
  claim if modulus > 0 and are_coprime(number, modulus) { divides(modulus, result * number - 1) }
  claim never panics

  var remainder = number, next_remainder = modulus
  var factor: i128 = 1, next_factor: i128 = 0
  while next_remainder > 0 {
    invariant if modulus > 0 {
      divides(modulus, factor * number - remainder)
        and divides(modulus, next_factor * number - next_remainder)
    }

    invariant if are_coprime(number, modulus) { are_coprime(remainder, next_remainder) }

    // The factors take turns to be negative, and never outgrow the modulus.
    invariant (factor >= 0
        and next_factor <= 0
        and factor * next_remainder - next_factor * remainder == modulus)
      or (factor <= 0
        and next_factor >= 0
        and next_factor * remainder - factor * next_remainder == modulus)
    invariant -max(modulus, 1) <= factor <= max(modulus, 1) and -modulus <= next_factor <= modulus
    decreases next_remainder

    quotient = remainder / next_remainder
    proof euclid_step(number, modulus, remainder, next_remainder, factor, next_factor)
    (remainder, next_remainder) = (next_remainder, remainder % next_remainder)
    (factor, next_factor) = (next_factor, factor - quotient * next_factor)
  }

  prove if are_coprime(number, modulus) { remainder == 1 } by {
    prove divides(remainder, remainder) == divides(remainder, 0)
    prove divides(2, 0)
  }

  factor
}
