// Searches sets of distances on a ladder, without listing their numbers.
//
// What a purse pays is a range, less a gap that repeats at each of its steps. That's still so when
// it's counted back from a total, or has to agree with another purse.

import ./choices { is_as_near }
import ./distances { Distance, Stride }
import ./divisors { divides, floor_remainder }
import ./purses { Purses }

// The numbers from the start to the width beyond it, and those a whole number of periods away.
data Window { period: Stride, start: Distance, width: Distance }

// The numbers from low to high, both included, that are in every window.
type Pattern { low: Distance, high: Distance, windows: List<Window> }
  claim are_nested(@windows)

// The numbers that two sets share, where each is whatever's in any of some patterns. The sets are
// kept apart, since a search can skip most pairs of their patterns.
pub type Overlap { ours: List<Pattern>, theirs: List<Pattern> }

pub spec fn Overlap.has(self, n: Int) -> Bool { is_in_any(@ours, n) and is_in_any(@theirs, n) }

spec fn is_in_any(patterns: [Pattern], n: Int) -> Bool {
  any pattern in patterns { pattern.has(n) }
}

spec fn Pattern.has(self, n: Int) -> Bool { @low <= n <= @high and is_in_all(@windows, n) }

spec fn is_in_all(windows: [Window], n: Int) -> Bool {
  every window in windows {
    floor_remainder(n - window.start, window.period) <= window.width
  }
}

// Each period divides the later ones.
spec fn are_nested(windows: [Window]) -> Bool {
  every at, window in windows {
    every earlier in 0..at { divides(windows[earlier].period, window.period) }
  }
}

pub fn Overlap.of(a: Purses, b: Purses) -> Overlap {
  Overlap { ours: patterns_of(a), theirs: patterns_of(b) }
}

// The numbers in one set that leave a remainder of the total which is in the other.
pub fn Overlap.parts_of(total: Distance, own: Purses, rest: Purses) -> Overlap {
  Overlap { ours: patterns_of(own), theirs: all_subtracted_from(patterns_of(rest), total) }
}

fn patterns_of(set: Purses) -> List<Pattern> {
  set.purses.map(purse => Pattern {
    low: 0,
    high: Int(min(purse.value(), set.limit)),
    windows: purse.rolls.map(roll => Window { period: roll.step, start: 0, width: roll.finer }),
  })
}

// Returns what's left of the total after each number that fits in it.
fn all_subtracted_from(patterns: [Pattern], total: Distance) -> List<Pattern> {
  patterns.filter_map(pattern => pattern.subtracted_from(total))
}

fn Pattern.subtracted_from(self, total: Distance) -> Pattern? {
  if @low > total { return none }
  windows = @windows.map(window => Window {
    ..window,
    start: Int((i128(total) - window.start - window.width).floor_mod(window.period)),
  })

  Pattern { low: total - min(@high, total), high: total - @low, windows }
}

fn Pattern.intersection(self, other: Pattern) -> Pattern {
  var windows = @windows + other.windows
  windows.sort_by(window => window.period)
  Pattern { low: max(@low, other.low), high: min(@high, other.high), windows }
}

// Returns the number that's closest to the target, or the smaller if two are as close. Returns none
// if the set is empty.
pub fn Overlap.nearest(self, target: Distance) -> Distance? {
  above = @first_from(target)
  if above == target { return target }

  mirrored = Overlap {
    ours: all_subtracted_from(@ours, target),
    theirs: all_subtracted_from(@theirs, target),
  }

  shortfall = mirrored.first_from(0) else return above
  if above is some(found) and found - target < shortfall { found } else { target - shortfall }
}

// Returns the smallest number that's at least the target, or none if they all fall short of it.
pub fn Overlap.first_from(self, target: Distance) -> Distance? {
  (our_rest, their_rest) = (all_from(@ours, target), all_from(@theirs, target))
  var best: Distance? = none
  for ours in our_rest {
    for theirs in their_rest {
      // The first number that two patterns share is no sooner than the first of either.
      if best is some(least) and least <= max(ours.low, theirs.low) { continue }
      if ours.intersection(theirs).first_from(target) is some(first) {
        best = min(best else first, first)
      }
    }
  }

  best
}

// Starts each pattern at its first number that's at least the target, and drops those with none.
fn all_from(patterns: [Pattern], target: Distance) -> List<Pattern> {
  patterns.filter_map(pattern => Pattern { ..pattern, low: try pattern.first_from(target) })
}

fn Pattern.first_from(self, target: Distance) -> Distance? {
  first = first_in_all(try trimmed(@windows), max(@low, target))
  if first <= @high { Int(first) } else { none }
}

// Moves the start of each window up to its first number that's in all the earlier ones. If it has
// none, then no number is in them all, since they repeat in each of its periods.
fn trimmed(windows: [Window]) -> List<Window>? {
  var done = List<Window>()
  for window in windows {
    first = first_in_all(done, window.start)
    if first - window.start > window.width { return none }
    done.push(Window {
      period: window.period,
      start: Int(first % window.period),
      width: Int(window.width - (first - window.start)),
    })
  }

  done
}

// The first number, from this one on, that's in all of some trimmed windows. One pass is enough,
// since a jump to the start of a window lands in all the earlier ones.
fn first_in_all(windows: [Window], from: Distance) -> i128 {
  var first: i128 = from
  for window in windows {
    offset = (first - window.start).floor_mod(window.period)
    if offset > window.width { first += window.period - offset }
  }

  first
}
