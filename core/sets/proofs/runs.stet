// Lemmas about runs.

part of runs

// A run that overlaps or continues the last one can be joined to it.
proof fn joins(runs: [Run], stride: Int, run: Run) {
  require stride > 0, runs.size > 0

  spec previous = runs[runs.size - 1]
  spec longer = Run { first: previous.first, last: max(previous.last, run.last) }

  require are_whole(runs, stride), divides(stride, run.last - run.first)
  require previous.first % stride == run.first % stride
  require previous.first <= run.first <= previous.last + stride

  claim divides(stride, longer.last - longer.first)
  claim every n: Int {
    runs_have(runs.with_item_at(runs.size - 1, longer), stride, n)
      == (runs_have(runs, stride, n) or run.has(stride, n))
  }
}

proof fn euclid_step(number: Int, modulus: Int, a: Int, b: Int, a_factor: Int, b_factor: Int) {
  require a >= 0, b > 0
  claim if are_coprime(a, b) { are_coprime(b, a % b) }
  claim if divides(modulus, a_factor * number - a) and divides(modulus, b_factor * number - b) {
    divides(modulus, (a_factor - a / b * b_factor) * number - a % b)
  }
}

// The numbers that `intersection` works out from two strides.
spec data Strides { ours: Int, theirs: Int, divisor: Int, cycle: Int, period: Int, inverse: Int }

spec fn Strides.agree(self) -> Bool {
  @ours > 0
    and @theirs > 0
    and @divisor > 0
    and @cycle > 0
    and @period > 0
    and @ours == @ours / @divisor * @divisor
    and @theirs == @cycle * @divisor
    and @period == @ours * @cycle
    and divides(@cycle, @inverse * (@ours / @divisor) - 1)
}

proof fn strides_agree(strides: Strides) {
  spec ours = strides.ours
  spec theirs = strides.theirs
  spec divisor = strides.divisor
  spec cycle = strides.cycle

  require 0 < ours <= Int.max_value(), 0 < theirs <= Int.max_value(), divisor == ours.gcd(theirs)
  require cycle == theirs / divisor, strides.period == ours * cycle
  require if cycle > 0 and are_coprime(ours / divisor, cycle) {
    divides(cycle, strides.inverse * (ours / divisor) - 1)
  }

  claim strides.agree()

  prove every common: Int {
    if divides(common, ours / divisor) and divides(common, cycle) { common == 1 }
  } by {
    divides_exactly(common * divisor, ours)
    prove divisor % (common * divisor) == 0
  }
}

proof fn scales(divisor: Int, n: Int, factor: Int) {
  require divisor > 0, factor > 0
  claim divides(divisor * factor, n * factor) == divides(divisor, n)
}

// The period is the least common multiple of the strides.
proof fn common_multiple(strides: Strides, n: Int) {
  require strides.agree()
  claim divides(strides.period, n) == (divides(strides.ours, n) and divides(strides.theirs, n))

  Strides { ours, theirs, divisor, cycle, period, inverse } = strides
  share = ours / divisor
  divides_product(ours, cycle)
  divides_product(theirs, share)
  prove period == share * theirs
  if divides(ours, n) and divides(theirs, n) {
    times = n / ours
    scales(cycle, times * share, divisor)
    divides_multiple(cycle, times * share, inverse)
    divides_multiple(cycle, inverse * share - 1, times)
    divides_sum(cycle, times * share * inverse, (inverse * share - 1) * times)
    scales(cycle, times, ours)
  }
}

proof fn runs_miss(strides: Strides, ours: Run, theirs: Run) {
  require strides.agree()
  claim every n: Int {
    if ours.has(strides.ours, n) and theirs.has(strides.theirs, n) {
      (theirs.first - ours.first) % strides.divisor == 0
    }
  }
}

proof fn is_a_meeting(strides: Strides, gap: Int, steps: Int) {
  require strides.agree(), gap % strides.divisor == 0
  require divides(strides.cycle, strides.inverse * (gap / strides.divisor) - steps)
  claim divides(strides.ours, steps * strides.ours)
  claim divides(strides.theirs, steps * strides.ours - gap)
}

proof fn runs_meet(strides: Strides, ours: Run, theirs: Run, meeting: Int, first: Int, last: Int) {
  spec gap = theirs.first - ours.first
  spec low = max(ours.first, theirs.first)
  spec high = min(ours.last, theirs.last)

  require strides.agree(), gap % strides.divisor == 0
  require meeting
    == ours.first
      + floor_remainder(strides.inverse * (gap / strides.divisor), strides.cycle) * strides.ours
  require first == low + floor_remainder(meeting - low, strides.period)
  require last == high - floor_remainder(high - meeting, strides.period)

  claim divides(strides.period, last - first) and low <= first and last <= high
  claim every n: Int {
    (ours.has(strides.ours, n) and theirs.has(strides.theirs, n))
      == (first <= n <= last and divides(strides.period, n - first))
  }

  is_a_meeting(
    strides,
    gap,
    floor_remainder(strides.inverse * (gap / strides.divisor), strides.cycle),
  )
  prove divides(strides.ours, meeting - ours.first)
    and divides(strides.theirs, meeting - theirs.first)
  prove divides(strides.period, meeting - first) and divides(strides.period, last - meeting)
  prove every n: Int {
    (ours.has(strides.ours, n) and theirs.has(strides.theirs, n))
      == (low <= n <= high and divides(strides.period, n - meeting))
  } by {
    common_multiple(strides, n - meeting)
  }
}

proof fn single_numbers(runs: [Run], period: Int) {
  require period > Int.max_value(), are_whole(runs, period)
  claim every n: Int { runs_have(runs, 1, n) == runs_have(runs, period, n) }
}

spec fn is_sum_with_runs(base: Runs, runs: [Run], stride: Int, n: Int) -> Bool {
  any part: Int { base.has(part) and runs_have(runs, stride, n - part) }
}

// The number is one in the set, plus a multiple of the step that's no more than the span.
spec fn is_swept(set: Runs, step: Int, span: Int, n: Int) -> Bool {
  any part: Int {
    set.has(part) and 0 <= n - part <= span and divides(step, n - part)
  }
}

proof fn sweep_doubles(set: Runs, step: Int, covered: Int, jump: Int) {
  require 0 <= covered, 0 <= jump <= covered + step, divides(step, covered), divides(step, jump)
  claim every n: Int {
    is_swept(set, step, covered + jump, n)
      == (is_swept(set, step, covered, n) or is_swept(set, step, covered, n - jump))
  }
}

proof fn sweep_is_done(set: Runs, step: Int, covered: Int, jump: Int, span: Int, limit: Int) {
  require 0 <= covered <= span, step <= jump, divides(step, covered), divides(step, span)
  require every n: Int {
    if n <= limit and is_swept(set, step, covered + jump, n) { is_swept(set, step, covered, n) }
  }

  claim every n: Int {
    if n <= limit {
      is_swept(set, step, span, n) == is_swept(set, step, covered, n)
    }
  }

  decreases span

  if span > covered {
    sweep_is_done(set, step, covered, jump, span - step, limit)
    sweep_doubles(set, step, span - step, step)
  }
}

spec fn grown_last(run: Run, stride: Step, span: Int, limit: Int) -> Int {
  run.last + min(span, limit - run.last) / stride * stride
}

spec fn grown_has(run: Run, stride: Step, span: Int, limit: Int, n: Int) -> Bool {
  run.first <= n <= grown_last(run, stride, span, limit) and divides(stride, n - run.first)
}

proof fn run_grows(set: Runs, run: Run, step: Step, span: Distance, limit: Distance) {
  spec stride = set.stride

  require set.runs.has(run), run.last <= limit, run.last - run.first >= step - stride
  require divides(stride, step), divides(step, span)

  claim divides(stride, grown_last(run, stride, span, limit) - run.first)
  claim run.last <= grown_last(run, stride, span, limit) <= limit
  claim every n: Int {
    if grown_has(run, stride, span, limit, n) { is_swept(set, step, span, n) }
  } by {
    rounds_down(step, n - run.first)
    offset = min(span, n - run.first - (n - run.first) % step)
    divides_through(stride, step, offset)
  }

  claim every part: Int, n: Int {
    if run.has(stride, part) and n <= limit and 0 <= n - part <= span and divides(step, n - part) {
      grown_has(run, stride, span, limit, n)
    }
  } by {
    divides_through(stride, step, n - part)
  }
}

// Where each copy of a run continues the one before, sweeping only makes the runs longer.
proof fn runs_grow(set: Runs, step: Step, span: Distance, limit: Distance) {
  spec stride = set.stride

  require every n: Int {
    if set.has(n) { n <= limit }
  }

  require step % stride == 0, divides(step, span)
  require every run in set.runs { run.last - run.first >= step - stride }

  claim every run in set.runs {
    divides(stride, grown_last(run, stride, span, limit) - run.first)
      and run.last <= grown_last(run, stride, span, limit) <= limit
  }

  claim every run in set.runs {
    every n: Int {
      if grown_has(run, stride, span, limit, n) { is_swept(set, step, span, n) }
    }
  } by {
    run_grows(set, run, step, span, limit)
  }

  claim every n: Int {
    if n <= limit and is_swept(set, step, span, n) {
      any run in set.runs { grown_has(run, stride, span, limit, n) }
    }
  }

  prove every run in set.runs { set.has(run.last) }
  prove every run in set.runs {
    every part: Int, n: Int {
      if run.has(stride, part)
          and n <= limit
          and 0 <= n - part <= span
          and divides(step, n - part) {
        grown_has(run, stride, span, limit, n)
      }
    }
  } by {
    run_grows(set, run, step, span, limit)
  }
}

proof fn finer_grain(run: Run, stride: Step, before: Distance, halfway: Distance, after: Distance) {
  require halfway == before.gcd(run.first)
  require after == if run.last > run.first { halfway.gcd(stride) } else { halfway }
  claim every n: Int {
    if divides(before, n) or run.has(stride, n) { n == 0 or divides(after, n) }
  }
}

proof fn product_fits(a: Int, b: Int) {
  require -(1 << 63) <= a <= 1 << 63, -(1 << 63) <= b <= 1 << 63
  claim -(1 << 126) <= a * b <= 1 << 126
}
