// Divides a distance in proportion to weights, in whole steps and within each party's capacity.
//
// This is the Sainte-Laguë method of elections: each step goes to the party that's furthest behind
// its share. Rounding by largest remainders would be simpler, but there a party's part can shrink
// as the distance grows, so sliders would twitch backward during a smooth drag.

import ./distances { Distance, Stride }

pub data Party { weight: Distance, step: Stride, capacity: Distance } where capacity % step == 0

// Returns each party's part. They add up to the distance, unless nobody has a step left that fits.
pub fn apportion(parties: [Party], distance: Distance) -> List<Distance> {
  var parts = by_weight(parties, distance)

  // Those with no weight share equally in whatever the others can't take.
  weightless =
    parties.map(party => Party { ..party, weight: if party.weight == 0 { 1 } else { 0 } })
  rest = by_weight(weightless, distance - parts.sum())
  for at, part in rest { parts[at] += part }
  parts
}

// Handing out single steps would take as long as the distance. So each round jumps to the last
// level at which every part fits, and hands out only the steps that fall due at the next.
fn by_weight(parties: [Party], distance: Distance) -> List<Distance> {
  var parts = List<Distance>.filled(parties.size, 0), left = distance
  var takers = List.filled_by(parties.size, at => at).filter(at => parties[at].weight > 0)

  // allow(may-not-terminate): each round fills a taker, or leaves too little for one's step.
  loop {
    takers.retain(at => parts[at] < parties[at].capacity and parties[at].step <= left)
    heaviest = takers.map(at => parties[at].weight).max() else return parts

    level = last_level_where(distance, tried => {
      takers.sum(at => i128(parties[at].owed(parts[at], tried, heaviest))) <= left
    })

    for at in takers {
      owed = parties[at].owed(parts[at], level, heaviest)
      parts[at] += owed
      left -= owed
    }

    var due = takers.filter(at => parties[at].owed(parts[at], level + 1, heaviest) > 0)
    due.sort_with((a, b) => is_further_behind(parties[a], parts[a], parties[b], parts[b]))
    for at in due {
      if parties[at].step > left { continue }
      parts[at] += parties[at].step
      left -= parties[at].step
    }
  }
}

// How much more than its part a party is due, to the nearest step, once the heaviest party's exact
// share has reached the level.
fn Party.owed(self, part: Distance, level: Distance, heaviest: Distance) -> Distance {
  twice_share = 2 * i128(level) * @weight / heaviest
  steps = (twice_share + @step) / (2 * i128(@step))
  max(Int(min(steps * @step, @capacity)) - part, 0)
}

// Compares the midpoints of two parties' next steps, relative to their weights.
fn is_further_behind(a: Party, a_part: Distance, b: Party, b_part: Distance) -> Bool {
  (2 * i128(a_part) + a.step) * b.weight < (2 * i128(b_part) + b.step) * a.weight
}

// A binary search for the last level in 0..end that fits. Level 0 is taken to fit.
fn last_level_where(end: Distance, fits: fn(Distance) -> Bool) -> Distance {
  var low: Distance = 0, high = end
  while high - low > 1 {
    decreases high - low

    middle = low + (high - low) / 2
    if fits(middle) { low = middle } else { high = middle }
  }

  low
}
