// Sets of the distances that sliders can move.
//
// Sliders with steps of 3 and 5 can give 0, 3, 5, 6, 8, 9 and so on between them, but not 7, so a
// range can't describe them. A set is kept as runs of evenly spaced numbers, which makes a total in
// the billions about as cheap as one in the hundreds.

pub type Distance = Int where it >= 0
pub type Stride = Int where it >= 1

// The numbers from first to last, both included, that are a stride apart.
type Run { first: Distance, last: Distance } where first <= last

pub type Distances { stride: Stride, runs: List<Run> }

// Returns 0, step, 2 * step and so on, as far as the limit.
pub fn Distances.multiples(step: Stride, limit: Distance) -> Distances {
  Distances { stride: step, runs: [Run { first: 0, last: limit - limit % step }] }
}

pub fn Distances.only_zero() -> Distances { Distances.multiples(1, 0) }

// Joins the runs that overlap or continue each other.
fn Distances.merged(stride: Stride, take runs: List<Run>) -> Distances {
  runs.sort_by(run => (run.first % stride, run.first))
  var joined = List<Run>()
  for run in runs {
    if edit joined.last() is some(previous)
        and previous.first % stride == run.first % stride
        and run.first - previous.last <= stride {
      previous.last = max(previous.last, run.last)
    } else {
      joined.push(run)
    }
  }

  Distances { stride, runs: joined }
}

// Returns the number that's closest to the target, or the smaller if two are as close. Returns none
// if the set is empty.
pub fn Distances.nearest(self, target: Distance) -> Distance? {
  var candidates = List<Distance>()
  for run in @runs {
    inside = target.clamp(run.first, run.last)
    below = inside - (inside - run.first) % @stride
    candidates.push(below)
    if below < run.last { candidates.push(below + @stride) }
  }

  candidates.min_by(candidate => ((candidate - target).abs(), candidate))
}

// The largest number, in a set that isn't empty.
pub fn Distances.farthest(self) -> Distance {
  @runs.max_by(run => run.last)?.last else panic("the set isn't empty")
}

// The largest step that every number is a multiple of, or 1 if there's no number but 0.
pub fn Distances.grain(self) -> Stride {
  var divisor = 0
  for run in @runs {
    divisor = divisor.gcd(run.first)
    if run.last > run.first { divisor = divisor.gcd(@stride) }
  }

  max(divisor, 1)
}

// Returns every sum of a number from each set, as far as the limit.
pub fn Distances.plus(self, other: Distances, limit: Distance) -> Distances {
  if cost_of_sum(self, other) <= cost_of_sum(other, self) {
    sum_of(self, other, limit)
  } else {
    sum_of(other, self, limit)
  }
}

pub fn Distances.plus_all(self, others: [Distances], limit: Distance) -> Distances {
  var sums = copy self
  for other in others { sums = sums.plus(other, limit) }
  sums
}

// The result has the stride of the base.
fn sum_of(base: Distances, other: Distances, limit: Distance) -> Distances {
  var runs = List<Run>(), merged_size = base.runs.size
  for run in other.runs {
    // Most new runs overlap old ones, so merging on the way keeps memory near the answer's size.
    if runs.size > 4 * merged_size {
      runs = Distances.merged(base.stride, runs).runs
      merged_size = runs.size
    }

    runs.extend(
      base.shifted(run.first, limit).swept(other.stride, run.last - run.first, limit).runs
    )
  }

  Distances.merged(base.stride, runs)
}

// Estimates how many runs sum_of makes. A short run is copied for every number in the other set.
// The copies of a long run join up, and leave at most one run for each remainder of the stride.
fn cost_of_sum(base: Distances, other: Distances) -> i128 {
  divisor = base.stride.gcd(other.stride)
  long = base.runs.count(run => (run.last - run.first) / base.stride >= other.stride / divisor - 1)
  short = base.runs.size - long
  var cost: i128 = 0
  for run in other.runs {
    copies = i128((run.last - run.first) / other.stride) + 1
    joined = min(long * min(copies, base.stride / divisor), max(base.stride, long))
    cost += short * copies + joined
  }

  cost
}

// Adds the offset to every number, and drops those that pass the limit.
fn Distances.shifted(self, offset: Distance, limit: Distance) -> Distances {
  runs =
    @up_to(limit - offset).map(run => Run { first: run.first + offset, last: run.last + offset })
  Distances { stride: @stride, runs }
}

// Adds each of 0, step, 2 * step … span to every number, in a set that's already within the limit.
fn Distances.swept(take self, step: Stride, span: Distance, limit: Distance) -> Distances {
  stride = @stride
  if step % stride == 0 and @runs.all(run => run.last - run.first >= step - stride) {
    // The usual case: each copy of a run continues the one before, so the run just grows.
    for edit run in @runs { run.last += min(span, limit - run.last) / stride * stride }
    return self
  }

  // Each pass doubles the number of offsets that have been added.
  var sums = self, covered = 0
  while covered < span {
    decreases span - covered

    jump = min(covered + step, span - covered)
    sums = Distances.merged(stride, sums.shifted(jump, limit).runs + sums.runs)
    covered += jump
  }

  sums
}

// Returns what's left of the total after each number that fits in it.
pub fn Distances.subtracted_from(self, total: Distance) -> Distances {
  runs = @up_to(total).map(run => Run { first: total - run.last, last: total - run.first })
  Distances { stride: @stride, runs }
}

fn Distances.up_to(self, limit: Int) -> List<Run> {
  @runs.filter_map(run => {
    if run.first > limit { return none }
    end = min(run.last, limit)
    Run { first: run.first, last: end - (end - run.first) % @stride }
  })
}

// Two runs meet at most once in each common multiple of their strides. The Chinese remainder
// theorem says where.
pub fn Distances.intersection(self, other: Distances) -> Distances {
  divisor = @stride.gcd(other.stride)
  cycle = other.stride / divisor
  period = i128(@stride) * cycle
  inverse = modular_inverse(@stride / divisor, cycle)
  var runs = List<Run>()
  for ours in @runs {
    for theirs in other.runs {
      low = max(ours.first, theirs.first)
      high = min(ours.last, theirs.last)
      gap = theirs.first - ours.first
      if low > high or gap % divisor != 0 { continue }

      meeting = ours.first + (inverse * (gap / divisor)).floor_mod(cycle) * @stride
      first = low + (meeting - low).floor_mod(period)
      last = high - (high - meeting).floor_mod(period)
      if first <= last { runs.push(Run { first: Int(first), last: Int(last) }) }
    }
  }

  // If the period is too long for an Int, every run is a single number, and any stride will do.
  Distances.merged(Int.of(period) else 1, runs)
}

// Euclid's extended algorithm, for two numbers with no common factor.
fn modular_inverse(number: Distance, modulus: Distance) -> i128 {
  var remainder = number, next_remainder = modulus
  var factor: i128 = 1, next_factor: i128 = 0
  while next_remainder > 0 {
    decreases next_remainder

    quotient = remainder / next_remainder
    (remainder, next_remainder) = (next_remainder, remainder % next_remainder)
    (factor, next_factor) = (next_factor, factor - quotient * next_factor)
  }

  factor
}
