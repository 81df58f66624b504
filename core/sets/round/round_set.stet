// Sets of distances for sliders whose steps are on a ladder, kept as what any of a few purses pays.
//
// One purse is enough until a group's limit cuts it into pieces. So the cost depends on how many
// steps and limits there are, and not on how large they are.

import ../divisors { divides, divides_through }
import ../numbers { Distance, Step }
import ./ladder { Ladder }
import ./purse { Purse, any_pays }

// The purses may pay more than the limit. They're only cut at it when that matters, since most
// limits just say how far to look.
pub type RoundSet {
  pub readonly purses: List<Purse>,
  pub readonly limit: Distance,
  pub readonly ladder: ProofOnly<Ladder>,
}
  claim are_on(@purses, @ladder)

pub spec fn RoundSet.has(self, n: Int) -> Bool { n <= @limit and any_pays(@purses, n) }

spec fn are_on(purses: [Purse], ladder: Ladder) -> Bool {
  every purse in purses { purse.ladder == ladder }
}

// Returns 0, step, 2 * step and so on, as far as the limit.
pub fn RoundSet.multiples(ladder: Ladder, step: Step, limit: Distance) -> RoundSet {
  proved require ladder.has(step)
  claim result.ladder == ladder
  claim every n: Int { result.has(n) == (0 <= n <= limit and divides(step, n)) }
  claim never panics

  RoundSet {
    purses: [Purse.of(proof_only(ladder), step, limit)],
    limit,
    ladder: proof_only(ladder),
  }
}

// Keeps the multiples of the step, as far as the limit.
pub fn RoundSet.in_steps_of(self, step: Step, limit: Distance) -> RoundSet {
  proved require @ladder.has(step)
  claim result.ladder == @ladder
  claim every n: Int {
    result.has(n) == (@has(n) and n <= limit and divides(step, n))
  }

  claim never panics

  purses = @purses.map(purse => purse.in_steps_of(step))
  RoundSet { purses, limit: min(@limit, limit), ladder: @ladder }
}

spec fn is_sum(a: [Purse], b: [Purse], n: Int) -> Bool {
  any part: Int { any_pays(a, part) and any_pays(b, n - part) }
}

// Returns every sum of a number from each set, as far as the limit.
pub fn RoundSet.plus(self, other: RoundSet, limit: Distance) -> RoundSet {
  proved require @ladder == other.ladder
  claim result.ladder == @ladder
  claim every n: Int {
    result.has(n) == (n <= limit and any part: Int { @has(part) and other.has(n - part) })
  }

  claim never panics

  var sums = List<Purse>()
  (our_purses, their_purses) = (@as_far_as(limit), other.as_far_as(limit))
  for at, ours in our_purses {
    invariant are_on(sums, @ladder)
    invariant every n: Int {
      any_pays(sums, n) == is_sum(our_purses[..at], their_purses, n)
    }

    spec earlier = sums
    for place, theirs in their_purses {
      invariant every n: Int {
        any_pays(sums, n)
          == (any_pays(earlier, n)
            or any part: Int { ours.has(part) and any_pays(their_purses[..place], n - part) })
      }

      sums.push(ours.plus(theirs))
    }
  }

  RoundSet { purses: without_covered(sums, limit, @ladder), limit, ladder: @ladder }
}

// Purses that pay just what's in the set, for anyone who looks no farther than the end.
fn RoundSet.as_far_as(self, end: Distance) -> List<Purse> {
  claim are_on(result, @ladder)
  claim every n: Int {
    if n <= end { any_pays(result, n) == @has(n) }
  }

  claim never panics

  if end <= @limit { @purses } else { @pieces() }
}

// Purses that pay just what's in the set.
fn RoundSet.pieces(self) -> List<Purse> {
  claim are_on(result, @ladder) and every piece in result { piece.value() <= @limit }
  claim every n: Int { any_pays(result, n) == @has(n) }
  claim never panics

  var pieces = List<Purse>()
  for at, purse in @purses {
    invariant every n: Int {
      any_pays(pieces, n) == (n <= @limit and any_pays(@purses[..at], n))
    }

    pieces.append(purse.cut_at(@limit))
  }

  pieces
}

// Most sums are covered by others. If those were kept, each group with a limit could multiply the
// number of purses.
fn without_covered(
  take purses: List<Purse>,
  limit: Distance,
  ladder: ProofOnly<Ladder>,
) -> List<Purse> {
  proved require are_on(purses, ladder)
  claim are_on(result, ladder)
  claim every n: Int {
    if n <= limit { any_pays(result, n) == any_pays(old purses, n) }
  }

  claim never panics

  // Comparing every pair would be slow on a wide board. With the richest first, only remainders
  // matter, so a purse is set aside once another has all of its remainders.
  purses.sort_by(purse => -purse.value())
  var rivals = List<Purse>(), set_aside = List<Purse>()
  spec sorted = purses
  for done, purse in take purses {
    invariant are_on(rivals, ladder) and are_on(set_aside, ladder)
    invariant every n: Int {
      if n <= limit {
        (any_pays(rivals, n) or any_pays(set_aside, n)) == any_pays(sorted[..done], n)
      }
    }

    if rivals.any(rival => rival.covers(purse, limit)) { continue }

    for at in reverse 0..rivals.size {
      invariant every n: Int {
        if n <= limit {
          (purse.has(n) or any_pays(rivals, n) or any_pays(set_aside, n))
            == any_pays(sorted[..done + 1], n)
        }
      }

      if not purse.has_remainders_of(rivals[at]) { continue }
      rival = rivals.swap_remove(at)
      if not purse.covers(rival, limit) { set_aside.push(rival) }
    }

    rivals.push(purse)
  }

  set_aside + rivals
}

// The largest number.
pub fn RoundSet.farthest(self) -> Distance {
  claim every n: Int {
    if @has(n) { @has(result) and n <= result }
  }

  claim never panics

  Int(@pieces().map(piece => piece.value()).max() else 0)
}

// The largest step that every number is a multiple of, or 1 if there's no number but 0.
pub fn RoundSet.grain(self) -> Step {
  claim every n: Int {
    if @has(n) { divides(result, n) }
  }

  claim never panics

  finest = @purses.filter_map(purse => purse.finest_step()).min() else return 1
  prove every purse in @purses {
    every n: Int {
      if purse.has(n) { divides(finest, n) }
    }
  } by {
    if purse.finest_step() is some(step) { divides_through(finest, step, n) }
  }

  if finest <= @limit { finest } else { 1 }
}

// Whether some multiple of the grain is missing, short of the largest number.
//
// Think of a number's digits, where each step is a place. A purse that pays a number also pays any
// with smaller digits. So, as with 299, 349 and 357 on the way to 357, it's enough to try the last
// number before each step's last multiple.
pub fn RoundSet.has_gaps(self) -> Bool {
  claim never panics

  (grain, farthest) = (@grain(), @farthest())
  steps = Set.of(@purses.flat_map(purse => purse.rolls.map(roll => roll.step)))
  steps.any(step => {
    last_multiple = farthest - farthest % step
    last_multiple >= grain and not @purses.any(purse => purse.pays(last_multiple - grain))
  })
}
