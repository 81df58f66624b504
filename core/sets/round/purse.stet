// The amounts that a purse of coins can pay exactly, where each coin divides every larger one.
//
// A slider that can move ten steps of 25 is like a roll of ten coins of 25. What several can move
// between them is then a short list of rolls, however many gaps there are in what it pays.

part proofs/purse

import ../divisors { divides, divides_through, floor_remainder, remainders_repeat, rounds_down }
import ../numbers { Distance, Step }
import ./ladder { Ladder }

// Coins of one size, which are worth the span in all. The purse's finer coins are worth less than
// one of these. If they weren't, they'd leave no gap, and these would have joined their roll.
pub data Roll { step: Step, span: Distance, finer: Distance }

// The finest roll is first.
pub type Purse { pub readonly rolls: List<Roll>, pub readonly ladder: ProofOnly<Ladder> }
  claim are_tidy(@rolls) and every roll in @rolls { @ladder.has(roll.step) }

// Only the finer coins can pay what's left over from a roll's step, and nothing else is in the way.
pub spec fn Purse.has(self, n: Int) -> Bool { rolls_have(@rolls, n) }

pub spec fn any_pays(purses: [Purse], n: Int) -> Bool {
  any purse in purses { purse.has(n) }
}

spec fn rolls_have(rolls: [Roll], n: Int) -> Bool {
  0 <= n <= value_of(rolls) and every roll in rolls { floor_remainder(n, roll.step) <= roll.finer }
}

spec fn value_of(rolls: [Roll]) -> Int {
  last = rolls.last() else return 0
  last.finer + last.span
}

spec fn are_tidy(rolls: [Roll]) -> Bool {
  every at, roll in rolls {
    roll.finer == value_of(rolls[..at])
      and roll.finer < roll.step <= roll.span
      and divides(roll.step, roll.span)
      and every earlier in 0..at { divides(rolls[earlier].step, roll.step) }
  }
}

// No coin is larger than the step.
spec fn Purse.is_within(self, step: Int) -> Bool {
  every roll in @rolls { roll.step <= step }
}

// The number is one that the rolls pay, plus some coins of a size that are worth the span in all.
spec fn is_paid_with(rolls: [Roll], step: Int, span: Int, n: Int) -> Bool {
  any part: Int {
    rolls_have(rolls, part) and 0 <= n - part <= span and divides(step, n - part)
  }
}

spec fn is_paid_by_both(a: [Roll], b: [Roll], n: Int) -> Bool {
  any part: Int { rolls_have(a, part) and rolls_have(b, n - part) }
}

fn Purse.empty(ladder: ProofOnly<Ladder>) -> Purse { Purse { rolls: [], ladder } }

// As many coins of one size as fit within the limit.
pub fn Purse.of(ladder: ProofOnly<Ladder>, step: Step, limit: Distance) -> Purse {
  proved require ladder.has(step)
  claim result.ladder == ladder and result.is_within(step)
  claim every n: Int { result.has(n) == (0 <= n <= limit and divides(step, n)) }
  claim never panics

  Purse.empty(ladder).with_coins(step, limit - limit % step)
}

// The most that it can pay.
pub fn Purse.value(self) -> i128 {
  claim result == value_of(@rolls)
  claim @has(result) by { pays_all(@rolls, @rolls.size) }
  claim never panics

  last = @rolls.last() else return 0
  i128(last.finer) + last.span
}

// Returns none if it has no coins.
pub fn Purse.finest_step(self) -> Step? {
  claim if result is some(step) { @ladder.has(step) }
  claim every n: Int {
    if @has(n) { n == 0 or (result is some(step) and divides(step, n)) }
  }

  claim never panics

  @rolls.first()?.step
}

pub fn Purse.pays(self, n: Distance) -> Bool {
  claim result == @has(n)
  claim never panics

  n <= @value() and @rolls.all(roll => n % roll.step <= roll.finer)
}

// Adds coins that are worth the span in all, and are no finer than any that it has.
fn Purse.with_coins(take self, step: Step, span: Distance) -> Purse {
  proved require @ladder.has(step) and @is_within(step) and divides(step, span)
  claim result.ladder == old @ladder and result.is_within(step)
  claim value_of(result.rolls) <= value_of(old @rolls) + span
  claim every n: Int { result.has(n) == is_paid_with(old @rolls, step, span, n) }
  claim never panics

  if span == 0 { return self }

  spec before = @rolls
  if edit @rolls.last() is some(last) and last.span >= step - last.step {
    // No distance is too large for an Int, so coins beyond that would never be used.
    room = Int.max_value() - last.span
    proof rounds_down(last.step, room)
    proof divides_through(last.step, step, span)
    last.span += min(span, room - room % last.step)
    proof coins_join(before, @rolls, step, span)
  } else {
    @rolls.push(Roll { step, span, finer: Int(@value()) })
    proof coins_follow(before, @rolls, step, span)
  }

  self
}

// The coins of both purses.
pub fn Purse.plus(self, other: Purse) -> Purse {
  proved require @ladder == other.ladder
  claim result.ladder == @ladder
  claim every n: Int {
    result.has(n) == any part: Int { @has(part) and other.has(n - part) }
  }

  claim never panics

  var sum = Purse.empty(@ladder), ours = 0, theirs = 0
  while ours < @rolls.size or theirs < other.rolls.size {
    invariant 0 <= ours <= @rolls.size and 0 <= theirs <= other.rolls.size and sum.ladder == @ladder
    invariant if ours < @rolls.size { sum.is_within(@rolls[ours].step) }
    invariant if theirs < other.rolls.size { sum.is_within(other.rolls[theirs].step) }

    // The sum has the coins of the rolls that have been taken so far.
    invariant every n: Int {
      sum.has(n) == is_paid_by_both(@rolls[..ours], other.rolls[..theirs], n)
    }

    decreases @rolls.size + other.rolls.size - ours - theirs

    if theirs == other.rolls.size
        or (ours < @rolls.size and @rolls[ours].step <= other.rolls[theirs].step) {
      proof one_more_roll(@rolls, ours, other.rolls[..theirs], sum.rolls)
      sum = sum.with_coins(@rolls[ours].step, @rolls[ours].span)
      ours += 1
    } else {
      proof one_more_roll(other.rolls, theirs, @rolls[..ours], sum.rolls)
      sum = sum.with_coins(other.rolls[theirs].step, other.rolls[theirs].span)
      theirs += 1
    }
  }

  sum
}

// Pays just the multiples of the step, by changing the finer coins for whole steps.
pub fn Purse.in_steps_of(self, step: Step) -> Purse {
  proved require @ladder.has(step)
  claim result.ladder == @ladder
  claim every n: Int { result.has(n) == (@has(n) and divides(step, n)) }
  claim never panics

  var changed = Purse.empty(@ladder)
  for at, roll in @rolls {
    invariant if at < @rolls.size { changed.is_within(max(step, @rolls[at].step)) }

    changed = if roll.step < step {
      proof finer_coins_change(@rolls, at, step)
      Purse.of(@ladder, step, roll.span)
    } else {
      proof coarser_coins_stay(@rolls, at, step, changed.rolls)
      changed.with_coins(roll.step, roll.span)
    }
  }

  changed
}

// Purses that between them pay what this one does, as far as the limit and no farther. One may not
// be enough. To pay at most 21 from 1, 1, 10 and 10, leave out either a 1 or a 10.
pub fn Purse.cut_at(self, limit: Distance) -> List<Purse> {
  claim every piece in result { piece.ladder == @ladder and piece.value() <= limit }
  claim every n: Int { any_pays(result, n) == (n <= limit and @has(n)) }
  claim never panics

  if @value() <= limit { return [self] }

  var pieces: List<Purse> = [Purse.empty(@ladder)]
  for at, roll in @rolls {
    invariant every piece in pieces {
      piece.ladder == @ladder and if at < @rolls.size { piece.is_within(@rolls[at].step) }
    }

    invariant every n: Int {
      any_pays(pieces, n) == (n <= room_below(@rolls, at, limit) and rolls_have(@rolls[..at], n))
    }

    invariant every piece in pieces { value_of(piece.rolls) <= room_below(@rolls, at, limit) }

    // The coins so far have to fit in what the next size leaves of the limit.
    room = if @rolls.get(at + 1) is some(next) { limit % next.step } else { limit }
    whole_steps = room - room % roll.step
    proof first_are_tidy(@rolls, at)
    proof cuts(@rolls, at, limit, room, whole_steps)
    finer = Purse { rolls: @rolls[..at], ladder: @ladder }
    if min(roll.span, whole_steps) <= room - roll.finer {
      pieces = [finer.with_coins(roll.step, min(roll.span, whole_steps))]
    } else {
      pieces = each_with_coins(pieces, roll.step, whole_steps)
      prove every n: Int {
        any_pays(pieces, n)
          == is_paid_within(finer.rolls, room - whole_steps, roll.step, whole_steps, n)
      }

      if whole_steps > 0 {
        pieces.push(finer.with_coins(roll.step, whole_steps - roll.step))
      }
    }
  }

  pieces
}

fn each_with_coins(purses: [Purse], step: Step, span: Distance) -> List<Purse> {
  proved require divides(step, span)
    and every purse in purses { purse.ladder.has(step) and purse.is_within(step) }
  claim result.size == purses.size and every at, purse in result {
    purse.ladder == purses[at].ladder
      and purse.is_within(step)
      and value_of(purse.rolls) <= value_of(purses[at].rolls) + span
  }

  claim every n: Int {
    any_pays(result, n) == any part: Int {
      any_pays(purses, part) and 0 <= n - part <= span and divides(step, n - part)
    }
  }

  claim never panics

  purses.map(purse => purse.with_coins(step, span))
}

// If this is true, it pays all that the other does, as far as the limit.
pub fn Purse.covers(self, other: Purse, limit: Distance) -> Bool {
  proved require @ladder == other.ladder
  claim if result {
    every n: Int {
      if n <= limit and other.has(n) { @has(n) }
    }
  }

  claim never panics

  min(other.value(), limit) <= @value() and @has_remainders_of(other)
}

// Nothing that the other pays would fall in a gap between this one's coins.
pub fn Purse.has_remainders_of(self, other: Purse) -> Bool {
  proved require @ladder == other.ladder
  claim if result {
    every n: Int {
      if other.has(n) {
        every roll in @rolls { floor_remainder(n, roll.step) <= roll.finer }
      }
    }
  }

  claim never panics

  @rolls.all(roll => other.largest_remainder(roll.step) <= roll.finer)
}

// The most that's left over when an amount that it pays is divided by the step.
fn Purse.largest_remainder(self, step: Step) -> Distance {
  proved require @ladder.has(step)
  claim every n: Int {
    if @has(n) { floor_remainder(n, step) <= result }
  }

  claim never panics

  count = @rolls.find_where(roll => roll.step >= step) else @rolls.size
  proof remainders_are_limited(self, count, step)
  roll = @rolls[..count].last() else return 0
  roll.finer + min(roll.span, step - roll.step)
}
