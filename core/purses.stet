// Sets of distances for sliders whose steps are on a ladder, kept as what any of a few purses pays.
//
// One purse is enough until a group's limit cuts it into pieces. So the cost depends on how many
// steps and limits there are, and not on how large they are.

import ./distances { Distance, Stride }
import ./divisors { divides }
import ./ladder { Ladder }
import ./purse { Purse }

// The purses may pay more than the limit. They're only cut at it when that matters, since most
// limits just say how far to look.
pub type Purses {
  pub readonly purses: List<Purse>,
  pub readonly limit: Distance,
  pub readonly ladder: ProofOnly<Ladder>,
}
  claim are_on(@purses, @ladder)

pub spec fn Purses.has(self, n: Int) -> Bool { n <= @limit and any_pays(@purses, n) }

spec fn any_pays(purses: [Purse], n: Int) -> Bool {
  any purse in purses { purse.has(n) }
}

spec fn are_on(purses: [Purse], ladder: Ladder) -> Bool {
  every purse in purses { purse.is_on(ladder) }
}

// Returns 0, step, 2 * step and so on, as far as the limit.
pub fn Purses.multiples(ladder: Ladder, step: Stride, limit: Distance) -> Purses {
  Purses { purses: [Purse.of(step, limit)], limit, ladder: proof_only(ladder) }
}

// Keeps the multiples of the step, as far as the limit.
pub fn Purses.in_steps_of(self, step: Stride, limit: Distance) -> Purses {
  purses = @purses.map(purse => purse.in_steps_of(step))
  Purses { purses, limit: min(@limit, limit), ladder: @ladder }
}

// Returns every sum of a number from each set, as far as the limit.
pub fn Purses.plus(self, other: Purses, limit: Distance) -> Purses {
  var sums = List<Purse>()
  others = other.as_far_as(limit)
  for ours in @as_far_as(limit) {
    for theirs in others { sums.push(ours.plus(theirs)) }
  }

  Purses { purses: without_covered(sums, limit), limit, ladder: @ladder }
}

// Purses that pay just what's in the set, for anyone who looks no farther than the end.
fn Purses.as_far_as(self, end: Distance) -> List<Purse> {
  if end <= @limit { @purses } else { @pieces() }
}

// Purses that pay just what's in the set.
fn Purses.pieces(self) -> List<Purse> { @purses.flat_map(purse => purse.cut_at(@limit)) }

// Most sums are covered by others. If those were kept, each group with a limit could multiply the
// number of purses.
fn without_covered(take purses: List<Purse>, limit: Distance) -> List<Purse> {
  // Comparing every pair would be slow on a wide board. With the richest first, only remainders
  // matter, so a purse is set aside once another has all of its remainders.
  purses.sort_by(purse => -purse.value())
  var rivals = List<Purse>(), set_aside = List<Purse>()
  for purse in take purses {
    if rivals.any(rival => rival.covers(purse, limit)) { continue }

    for at in reverse 0..rivals.size {
      if not purse.has_remainders_of(rivals[at]) { continue }
      rival = rivals.swap_remove(at)
      if not purse.covers(rival, limit) { set_aside.push(rival) }
    }

    rivals.push(purse)
  }

  set_aside + rivals
}

// The largest number.
pub fn Purses.farthest(self) -> Distance { Int(@pieces().map(piece => piece.value()).max() else 0) }

// The largest step that every number is a multiple of, or 1 if there's no number but 0.
pub fn Purses.grain(self) -> Stride {
  @purses.filter_map(purse => purse.rolls.first()?.step).filter(step => step <= @limit).min() else 1
}

// Whether some multiple of the grain is missing, short of the largest number.
//
// Think of a number's digits, where each step is a place. A purse that pays a number also pays any
// with smaller digits. So, as with 299, 349 and 357 on the way to 357, it's enough to try the last
// number before each step's last multiple.
pub fn Purses.has_gaps(self) -> Bool {
  (grain, farthest) = (@grain(), @farthest())
  steps = Set.of(@purses.flat_map(purse => purse.rolls.map(roll => roll.step)))
  steps.any(step => {
    last_multiple = farthest - farthest % step
    last_multiple >= grain and not @purses.any(purse => purse.pays(last_multiple - grain))
  })
}
