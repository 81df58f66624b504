// Divides a distance in proportion to weights, in steps of one size and within each party's
// capacity.
//
// This is the Sainte-Laguë method of elections: each step goes to the party that's furthest behind
// its share. Rounding by largest remainders would be simpler, but there a party's part can shrink
// as the distance grows, so sliders would twitch backward during a smooth drag.

import ./sets/numbers { Distance, Step }

pub type Weight = Int where it >= 1

// One that takes a part, which can be no larger than its capacity.
pub data Party { weight: Weight, capacity: Distance }

// Returns each party's part, as a multiple of the step. They add up to the distance, unless no
// party has room for a step that still fits.
pub fn apportion(parties: [Party], step: Step, distance: Distance) -> List<Distance> {
  claim result.size == parties.size and every part in result { part % step == 0 }
  claim never panics

  in_steps = parties.map(party => Party { ..party, capacity: party.capacity / step })
  hand_out(in_steps, distance / step).map(count => count * step)
}

// Returns how many of the steps each party gets. From here on, capacities are counted in steps too.
//
// Handing them out singly would take as long as there are steps. So each round jumps to the last
// level at which every part fits, and hands out singly only those that fall due at the next.
fn hand_out(parties: [Party], steps: Distance) -> List<Distance> {
  claim result.size == parties.size and result.sum() <= steps
  claim every count in result { count <= steps }
  claim never panics

  var parts = List<Distance>.filled(parties.size, 0), left = steps
  var takers = List.filled_by(parties.size, at => at)

  // allow(may-not-terminate): each round fills a taker, or hands out the last step.
  while left > 0 {
    // Each step has either been handed out or is left.
    invariant parts.size == parties.size and parts.sum() + left == steps
    invariant every at in takers { 0 <= at < parties.size }

    takers = takers.filter(at => parts[at] < parties[at].capacity)
    prove every at in takers { 0 <= at < parties.size }
    heaviest = takers.map(at => parties[at].weight).max() else return parts

    level = last_level_where(steps, tried => {
      total_owed(parties, parts, takers, tried, heaviest) <= left
    })

    spec start = parts
    prove exact_total(parties, start, takers, 0, heaviest) == 0
    prove exact_total(parties, start, takers, level, heaviest) <= left
    for place, at in takers {
      invariant parts.size == parties.size and parts.sum() + left == steps
      invariant every each in 0..parts.size { parts[each] >= start[each] }
      invariant exact_total(parties, start, takers[place..], level, heaviest) <= left

      owed = parties[at].owed(parts[at], level, heaviest)
      prove takers[place..] == [at] + takers[place + 1..]
      prove exact_total(parties, start, takers[place + 1..], level, heaviest) >= 0
      prove owed <= max(parties[at].share(level, heaviest) - start[at], 0) <= left
      parts[at] += owed
      left -= owed
    }

    for next in falling_due(parties, parts, takers, level + 1, heaviest) {
      invariant parts.size == parties.size and parts.sum() + left == steps

      if left == 0 { break }
      prove parts[next.at] + left <= steps and left > 0
      parts[next.at] += 1
      left -= 1
    }
  }

  parts
}

fn total_owed(
  parties: [Party],
  parts: [Distance],
  takers: [Int],
  level: Distance,
  heaviest: Weight,
) -> i128 {
  claim result == exact_total(parties, parts, takers, level, heaviest)

  var total: i128 = 0
  for place, at in takers {
    invariant total == exact_total(parties, parts, takers[..place], level, heaviest)
    invariant 0 <= total <= place * Int.max_value()

    total += parties[at].owed(parts[at], level, heaviest)
  }

  total
}

// The same, in numbers that can't overflow.
spec fn exact_total(
  parties: [Party],
  parts: [Distance],
  takers: [Int],
  level: Int,
  heaviest: Int,
) -> Int {
  takers.sum(at => if 0 <= at < parties.size and at < parts.size {
    max(parties[at].share(level, heaviest) - parts[at], 0)
  } else {
    0
  })
}

// A party's next step. Its midpoint is doubled, to keep it whole.
data NextStep { at: Int, twice_midpoint: u64, weight: Weight }

// The steps that are owed at this level, with that of the party that's furthest behind first.
fn falling_due(
  parties: [Party],
  parts: [Distance],
  takers: [Int],
  level: Distance,
  heaviest: Weight,
) -> List<NextStep> {
  proved require parts.size == parties.size and every at in takers { 0 <= at < parties.size }
  claim every next in result { 0 <= next.at < parties.size }
  claim never panics

  var due = List<NextStep>()
  for at in takers {
    party = parties[at]
    if party.owed(parts[at], level, heaviest) == 0 { continue }
    due.push(NextStep { at, twice_midpoint: 2 * u64(parts[at]) + 1, weight: party.weight })
  }

  due.sort_with(is_further_behind)
  due
}

// How much more than its part a party is due, to the nearest step, once the heaviest party's exact
// share has reached the level.
fn Party.owed(self, part: Distance, level: Distance, heaviest: Weight) -> Distance {
  claim result == max(@share(level, heaviest) - part, 0)
  claim never panics

  twice_share = 2 * i128(level) * @weight / heaviest
  max(Int(min((twice_share + 1) / 2, @capacity)) - part, 0)
}

spec fn Party.share(self, level: Int, heaviest: Int) -> Int {
  opaque

  claim result <= @capacity and if level == 0 { result == 0 }

  if heaviest <= 0 { return 0 }
  min((2 * level * @weight / heaviest + 1) / 2, @capacity)
}

// Compares the midpoints of two parties' next steps, relative to their weights.
fn is_further_behind(a: NextStep, b: NextStep) -> Bool {
  i128(a.twice_midpoint) * b.weight < i128(b.twice_midpoint) * a.weight
}

// A binary search for the last level in 0..end that fits. Level 0 is taken to fit.
fn last_level_where(end: Distance, fits: fn(Distance) -> Bool) -> Distance {
  claim result == 0 or (result < end and fits(result))

  var low: Distance = 0, high = end
  while high - low > 1 {
    decreases high - low

    middle = low + (high - low) / 2
    if fits(middle) { low = middle } else { high = middle }
  }

  low
}
