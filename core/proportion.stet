// Divides a distance in proportion to weights, in whole steps and within each party's capacity.
//
// This is the Sainte-Laguë method of elections: each step goes to the party that's furthest behind
// its share. Rounding by largest remainders would be simpler, but there a party's part can shrink
// as the distance grows, so sliders would twitch backward during a smooth drag.

import ./sets/divisors { divides, divides_exactly, divides_product }
import ./sets/numbers { Distance, Step }

pub data Party { weight: Distance, step: Step, capacity: Distance } where capacity % step == 0

// Returns each party's part. They add up to the distance, unless nobody has a step left that fits.
pub fn apportion(parties: [Party], distance: Distance) -> List<Distance> {
  claim result.size == parties.size
  claim never panics

  var parts = by_weight(parties, distance)

  // Those with no weight share equally in whatever the others can't take.
  weightless =
    parties.map(party => Party { ..party, weight: if party.weight == 0 { 1 } else { 0 } })
  rest = by_weight(weightless, distance - total_of(parts))
  for at, part in rest { parts[at] += part }
  parts
}

// This stands in for `sum`, since the prover can't show that a call of that never overflows.
fn total_of(parts: [Distance]) -> Distance {
  proved require parts.sum() <= Int.max_value()
  claim result == parts.sum()
  claim never panics

  var total = 0
  for part in parts { total += part }
  total
}

// Handing out single steps would take as long as the distance. So each round jumps to the last
// level at which every part fits, and hands out only the steps that fall due at the next.
fn by_weight(parties: [Party], distance: Distance) -> List<Distance> {
  claim result.size == parties.size and result.sum() <= distance
  claim never panics

  var parts = List<Distance>.filled(parties.size, 0), left = distance
  var takers = List.filled_by(parties.size, at => at).filter(at => parties[at].weight > 0)

  // allow(may-not-terminate): each round fills a taker, or leaves too little for one's step.
  loop {
    invariant are_whole_steps(parties, parts) and parts.sum() + left == distance
    invariant every at in takers { 0 <= at < parties.size and parties[at].weight > 0 }

    takers = takers.filter(at => parts[at] < parties[at].capacity and parties[at].step <= left)
    prove every at in takers { 0 <= at < parties.size and parties[at].weight > 0 }
    heaviest = takers.map(at => parties[at].weight).max() else return parts

    prove heaviest > 0
    level = last_level_where(distance, tried => {
      total_owed(parties, parts, takers, tried, heaviest) <= left
    })

    spec start = parts
    prove exact_total(parties, start, takers, 0, heaviest) == 0
    prove exact_total(parties, start, takers, level, heaviest) <= left
    for place, at in takers {
      invariant are_whole_steps(parties, parts) and parts.sum() + left == distance
      invariant every each in 0..parts.size { parts[each] >= start[each] }
      invariant exact_total(parties, start, takers[place..], level, heaviest) <= left

      owed = parties[at].owed(parts[at], level, heaviest)
      prove takers[place..] == [at] + takers[place + 1..]
      prove exact_total(parties, start, takers[place + 1..], level, heaviest) >= 0
      prove owed <= max(parties[at].share(level, heaviest) - start[at], 0) <= left
      parts[at] += owed
      left -= owed
    }

    for next in falling_due(parties, parts, takers, level + 1, heaviest) {
      invariant are_whole_steps(parties, parts) and parts.sum() + left == distance

      step = parties[next.at].step
      if step > left { continue }
      parts[next.at] += step
      left -= step
    }
  }
}

spec fn are_whole_steps(parties: [Party], parts: [Distance]) -> Bool {
  parts.size == parties.size and every at, party in parties { divides(party.step, parts[at]) }
}

fn total_owed(
  parties: [Party],
  parts: [Distance],
  takers: [Int],
  level: Distance,
  heaviest: Step,
) -> i128 {
  claim result == exact_total(parties, parts, takers, level, heaviest)

  var total: i128 = 0
  for place, at in takers {
    invariant total == exact_total(parties, parts, takers[..place], level, heaviest)
    invariant 0 <= total <= place * Int.max_value()

    total += parties[at].owed(parts[at], level, heaviest)
  }

  total
}

// The same, in numbers that can't overflow.
spec fn exact_total(
  parties: [Party],
  parts: [Distance],
  takers: [Int],
  level: Int,
  heaviest: Int,
) -> Int {
  takers.sum(at => if 0 <= at < parties.size and at < parts.size {
    max(parties[at].share(level, heaviest) - parts[at], 0)
  } else {
    0
  })
}

// A party's next step. Its midpoint is doubled, to keep it whole.
data NextStep { at: Int, twice_midpoint: u64, weight: Distance }

// The steps that are owed at this level, with that of the party that's furthest behind first.
fn falling_due(
  parties: [Party],
  parts: [Distance],
  takers: [Int],
  level: Distance,
  heaviest: Step,
) -> List<NextStep> {
  proved require are_whole_steps(parties, parts) and every at in takers { 0 <= at < parties.size }
  claim every next in result { 0 <= next.at < parties.size }
  claim never panics

  var due = List<NextStep>()
  for at in takers {
    party = parties[at]
    if party.owed(parts[at], level, heaviest) == 0 { continue }
    due.push(NextStep {
      at,
      twice_midpoint: 2 * u64(parts[at]) + u64(party.step),
      weight: party.weight,
    })
  }

  due.sort_with(is_further_behind)
  due
}

// How much more than its part a party is due, to the nearest step, once the heaviest party's exact
// share has reached the level.
fn Party.owed(self, part: Distance, level: Distance, heaviest: Step) -> Distance {
  claim result == max(@share(level, heaviest) - part, 0)
  claim never panics

  twice_share = 2 * i128(level) * @weight / heaviest
  steps = (twice_share + @step) / (2 * i128(@step))
  max(Int(min(steps * @step, @capacity)) - part, 0)
}

spec fn Party.share(self, level: Int, heaviest: Int) -> Int {
  opaque

  claim result <= @capacity and if level == 0 { result == 0 }
  claim divides(@step, result)

  if heaviest <= 0 { return 0 }
  steps = (2 * level * @weight / heaviest + @step) / (2 * @step)
  divides_product(@step, steps)
  divides_exactly(@step, @capacity)
  min(steps * @step, @capacity)
}

// Compares the midpoints of two parties' next steps, relative to their weights.
fn is_further_behind(a: NextStep, b: NextStep) -> Bool {
  i128(a.twice_midpoint) * b.weight < i128(b.twice_midpoint) * a.weight
}

// A binary search for the last level in 0..end that fits. Level 0 is taken to fit.
fn last_level_where(end: Distance, fits: fn(Distance) -> Bool) -> Distance {
  claim result == 0 or (result < end and fits(result))

  var low: Distance = 0, high = end
  while high - low > 1 {
    decreases high - low

    middle = low + (high - low) / 2
    if fits(middle) { low = middle } else { high = middle }
  }

  low
}
