// Searches sets of distances on a ladder, without listing their numbers.
//
// What a purse pays is a range, less a gap that repeats at each of its steps. That's still so when
// it's counted back from a total, or has to agree with another purse.

part proofs/patterns

import ../divisors { divides, divides_sum, floor_remainder, remainders_repeat }
import ../numbers { Distance, Step, is_as_near }
import ./ladder { Ladder }
import ./purse { Purse }
import ./round_set { RoundSet }

// The numbers from the start to the width beyond it, and those a whole number of periods away.
data Window { period: Step, start: Distance, width: Distance }

// The numbers from low to high, both included, that are in every window.
type Pattern { low: Distance, high: Distance, windows: List<Window> }
  claim are_nested(@windows)

// The numbers that two sets share, where each is whatever's in any of some patterns. The sets are
// kept apart, since a search can skip most pairs of their patterns.
pub type Overlap { ours: List<Pattern>, theirs: List<Pattern>, ladder: ProofOnly<Ladder> }
  claim are_on(@ours, @ladder) and are_on(@theirs, @ladder)

pub spec fn Overlap.has(self, n: Int) -> Bool { is_in_any(@ours, n) and is_in_any(@theirs, n) }

spec fn is_in_any(patterns: [Pattern], n: Int) -> Bool {
  any pattern in patterns { pattern.has(n) }
}

spec fn Pattern.has(self, n: Int) -> Bool { @low <= n <= @high and is_in_all(@windows, n) }

spec fn is_in_all(windows: [Window], n: Int) -> Bool {
  every window in windows { window.has(n) }
}

spec fn Window.has(self, n: Int) -> Bool { floor_remainder(n - @start, @period) <= @width }

spec fn Pattern.is_on(self, ladder: Ladder) -> Bool {
  every window in @windows { ladder.has(window.period) }
}

spec fn are_on(patterns: [Pattern], ladder: Ladder) -> Bool {
  every pattern in patterns { pattern.is_on(ladder) }
}

// The start of each window is in all the earlier ones.
spec fn are_trimmed(windows: [Window]) -> Bool {
  are_nested(windows) and every at, window in windows { is_in_all(windows[..at], window.start) }
}

// Each period divides the later ones.
spec fn are_nested(windows: [Window]) -> Bool {
  every at, window in windows {
    every earlier in 0..at { divides(windows[earlier].period, window.period) }
  }
}

pub fn Overlap.of(a: RoundSet, b: RoundSet) -> Overlap {
  proved require a.ladder == b.ladder
  claim every n: Int { result.has(n) == (a.has(n) and b.has(n)) }
  claim never panics

  Overlap { ours: patterns_of(a), theirs: patterns_of(b), ladder: a.ladder }
}

// Only an overlap can be searched, so one set alone is overlapped with every distance.
pub fn Overlap.all_of(set: RoundSet) -> Overlap {
  claim every n: Int { result.has(n) == set.has(n) }
  claim never panics

  every_distance = Pattern { low: 0, high: Int.max_value(), windows: [] }
  Overlap { ours: patterns_of(set), theirs: [every_distance], ladder: set.ladder }
}

// The numbers in one set that leave a remainder of the total which is in the other.
pub fn Overlap.parts_of(total: Distance, own: RoundSet, rest: RoundSet) -> Overlap {
  proved require own.ladder == rest.ladder
  claim every n: Int { result.has(n) == (own.has(n) and rest.has(total - n)) }
  claim never panics

  Overlap {
    ours: patterns_of(own),
    theirs: all_subtracted_from(patterns_of(rest), total),
    ladder: own.ladder,
  }
}

fn patterns_of(set: RoundSet) -> List<Pattern> {
  claim are_on(result, set.ladder)
  claim every n: Int { is_in_any(result, n) == set.has(n) }
  claim never panics

  set.purses.map(purse => Pattern.of(purse, set.limit))
}

fn Pattern.of(purse: Purse, limit: Distance) -> Pattern {
  claim result.is_on(purse.ladder)
  claim every n: Int { result.has(n) == (n <= limit and purse.has(n)) }
  claim never panics

  windows = purse.rolls.map(roll => Window { period: roll.step, start: 0, width: roll.finer })
  Pattern { low: 0, high: Int(min(purse.value(), limit)), windows }
}

// Returns what's left of the total after each number that fits in it.
fn all_subtracted_from(patterns: [Pattern], total: Distance) -> List<Pattern> {
  claim every ladder: Ladder {
    if are_on(patterns, ladder) { are_on(result, ladder) }
  }

  claim every n: Int {
    is_in_any(result, n) == (n >= 0 and is_in_any(patterns, total - n))
  }

  claim never panics

  patterns.filter_map(pattern => pattern.subtracted_from(total))
}

fn Pattern.subtracted_from(self, total: Distance) -> Pattern? {
  claim if result is some(rest) {
    every ladder: Ladder {
      if @is_on(ladder) { rest.is_on(ladder) }
    }
  }

  claim every n: Int {
    (result is some(rest) and rest.has(n)) == (n >= 0 and @has(total - n))
  }

  claim never panics

  if @low > total { return none }
  windows = @windows.map(window => window.subtracted_from(total))
  Pattern { low: total - min(@high, total), high: total - @low, windows }
}

fn Window.subtracted_from(self, total: Distance) -> Window {
  claim result.period == @period
  claim every n: Int { result.has(n) == @has(total - n) }
  claim never panics

  start = Int((i128(total) - @start - @width).floor_mod(@period))
  proof mirrors(self, total, start)
  Window { ..self, start }
}

fn Pattern.intersection(self, other: Pattern, ladder: ProofOnly<Ladder>) -> Pattern {
  proved require @is_on(ladder) and other.is_on(ladder)
  claim every n: Int { result.has(n) == (@has(n) and other.has(n)) }
  claim never panics

  var windows = @windows + other.windows
  windows.sort_by(window => window.period)
  Pattern { low: max(@low, other.low), high: min(@high, other.high), windows }
}

// Returns the number that's closest to the target, or the smaller if two are as close. Returns none
// if the set is empty.
pub fn Overlap.nearest(self, target: Distance) -> Distance? {
  claim if result is some(found) { @has(found) }
  claim every n: Int {
    if @has(n) { result is some(found) and is_as_near(found, n, target) }
  }

  claim never panics

  above = @first_from(target)
  if above == target { return target }

  mirrored = Overlap {
    ours: all_subtracted_from(@ours, target),
    theirs: all_subtracted_from(@theirs, target),
    ladder: @ladder,
  }

  shortfall = mirrored.first_from(0) else return above
  if above is some(found) and found - target < shortfall { found } else { target - shortfall }
}

// Returns the smallest number that's at least the target, or none if they all fall short of it.
pub fn Overlap.first_from(self, target: Distance) -> Distance? {
  claim if result is some(found) { @has(found) and found >= target }
  claim every n: Int {
    if @has(n) and n >= target { result is some(found) and found <= n }
  }

  claim never panics

  (our_rest, their_rest) = (all_from(@ours, target), all_from(@theirs, target))
  var best: Distance? = none
  for at, ours in our_rest {
    invariant every n: Int {
      if is_in_any(our_rest[..at], n) and is_in_any(their_rest, n) {
        best is some(found) and found <= n
      }
    }

    spec earlier = best
    for place, theirs in their_rest {
      invariant if earlier is some(before) { best is some(found) and found <= before }
      invariant every n: Int {
        if ours.has(n) and is_in_any(their_rest[..place], n) { best is some(found) and found <= n }
      }

      // The first number that two patterns share is no sooner than the first of either.
      if best is some(least) and least <= max(ours.low, theirs.low) { continue }
      if ours.intersection(theirs, @ladder).first_from(target) is some(first) {
        best = min(best else first, first)
      }
    }
  }

  best
}

// Starts each pattern at its first number that's at least the target, and drops those with none.
fn all_from(patterns: [Pattern], target: Distance) -> List<Pattern> {
  claim every ladder: Ladder {
    if are_on(patterns, ladder) { are_on(result, ladder) }
  }

  claim every n: Int {
    is_in_any(result, n) == (n >= target and is_in_any(patterns, n))
  }

  claim never panics

  patterns.filter_map(pattern => Pattern { ..pattern, low: try pattern.first_from(target) })
}

fn Pattern.first_from(self, target: Distance) -> Distance? {
  claim if result is some(found) { @has(found) and found >= target }
  claim every n: Int {
    if @has(n) and n >= target { result is some(found) and found <= n }
  }

  claim never panics

  first = first_in_all(try trimmed(@windows), max(@low, target))
  if first <= @high { Int(first) } else { none }
}

// Moves the start of each window up to its first number that's in all the earlier ones. If it has
// none, then no number is in them all, since they repeat in each of its periods.
fn trimmed(windows: [Window]) -> List<Window>? {
  proved require are_nested(windows)
  claim if result is some(done) { are_trimmed(done) }
  claim every n: Int {
    is_in_all(windows, n) == (result is some(done) and is_in_all(done, n))
  }

  claim never panics

  var done = List<Window>()
  for at, window in windows {
    invariant are_trimmed(done)
      and done.size == at
      and every i in 0..at { done[i].period == windows[i].period }
    invariant every n: Int { is_in_all(done, n) == is_in_all(windows[..at], n) }

    first = first_in_all(done, window.start)
    proof trims(done, window, first)
    if first - window.start > window.width { return none }
    done.push(Window {
      period: window.period,
      start: Int(first % window.period),
      width: Int(window.width - (first - window.start)),
    })
  }

  done
}

spec fn is_first(windows: [Window], from: Int, first: Int) -> Bool {
  from <= first
    and is_in_all(windows, first)
    and every n in from..first { not is_in_all(windows, n) }
}

// The first number, from this one on, that's in all of some trimmed windows. One pass is enough,
// since a jump to the start of a window lands in all the earlier ones.
fn first_in_all(windows: [Window], from: Distance) -> i128 {
  proved require are_trimmed(windows)
  claim is_first(windows, from, result)
  claim never panics

  var first: i128 = from
  for at, window in windows {
    // No number that's been passed over is in all the windows so far.
    invariant is_first(windows[..at], from, first)

    offset = (first - window.start).floor_mod(window.period)
    proof jumps(windows, at, from, first, offset)
    if offset > window.width { first += window.period - offset }
  }

  first
}
