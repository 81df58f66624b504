// The amounts that a purse of coins can pay exactly, where each coin divides every larger one.
//
// A slider that can move ten steps of 25 is like a roll of ten coins of 25. What several can move
// between them is then a short list of rolls, however many gaps there are in what it pays.

import ./distances { Distance, Stride }
import ./divisors { divides, floor_remainder }
import ./ladder { Ladder }

// Coins of one size, which are worth the span in all. The purse's finer coins are worth less than
// one of these. If they weren't, they'd leave no gap, and these would have joined their roll.
pub data Roll { step: Stride, span: Distance, finer: Distance }

// The finest roll is first.
pub type Purse { pub readonly rolls: List<Roll> }
  claim are_tidy(@rolls)

// Only the finer coins can pay what's left over from a roll's step, and nothing else is in the way.
pub spec fn Purse.has(self, n: Int) -> Bool { rolls_have(@rolls, n) }

spec fn rolls_have(rolls: [Roll], n: Int) -> Bool {
  0 <= n <= value_of(rolls) and every roll in rolls { floor_remainder(n, roll.step) <= roll.finer }
}

spec fn value_of(rolls: [Roll]) -> Int {
  last = rolls.last() else return 0
  last.finer + last.span
}

spec fn are_tidy(rolls: [Roll]) -> Bool {
  every at, roll in rolls {
    roll.finer == value_of(rolls[..at])
      and roll.finer < roll.step <= roll.span
      and divides(roll.step, roll.span)
      and every earlier in 0..at { divides(rolls[earlier].step, roll.step) }
  }
}

pub spec fn Purse.is_on(self, ladder: Ladder) -> Bool {
  every roll in @rolls { ladder.has(roll.step) }
}

// As many coins of one size as fit within the limit.
pub fn Purse.of(step: Stride, limit: Distance) -> Purse {
  Purse { rolls: [] }.with_coins(step, limit - limit % step)
}

// The most that it can pay.
pub fn Purse.value(self) -> i128 {
  last = @rolls.last() else return 0
  i128(last.finer) + last.span
}

pub fn Purse.pays(self, n: Distance) -> Bool {
  n <= @value() and @rolls.all(roll => n % roll.step <= roll.finer)
}

// Adds coins that are worth the span in all, and are no finer than any that it has.
fn Purse.with_coins(take self, step: Stride, span: Distance) -> Purse {
  if span == 0 { return self }
  if edit @rolls.last() is some(last) and last.span >= step - last.step {
    // No distance is too large for an Int, so coins beyond that would never be used.
    last.span += min(span, (Int.max_value() - last.span) / last.step * last.step)
  } else {
    @rolls.push(Roll { step, span, finer: Int(@value()) })
  }

  self
}

// The coins of both purses.
pub fn Purse.plus(self, other: Purse) -> Purse {
  var sum = Purse { rolls: [] }, ours = 0, theirs = 0
  while ours < @rolls.size or theirs < other.rolls.size {
    if theirs == other.rolls.size
        or (ours < @rolls.size and @rolls[ours].step <= other.rolls[theirs].step) {
      sum = sum.with_coins(@rolls[ours].step, @rolls[ours].span)
      ours += 1
    } else {
      sum = sum.with_coins(other.rolls[theirs].step, other.rolls[theirs].span)
      theirs += 1
    }
  }

  sum
}

// Pays just the multiples of the step, by changing the finer coins for whole steps.
pub fn Purse.in_steps_of(self, step: Stride) -> Purse {
  var changed = Purse { rolls: [] }
  for roll in @rolls {
    changed = if roll.step < step {
      Purse.of(step, roll.span)
    } else {
      changed.with_coins(roll.step, roll.span)
    }
  }

  changed
}

// Purses that between them pay what this one does, as far as the limit and no farther. One may not
// be enough. To pay at most 21 from 1, 1, 10 and 10, leave out either a 1 or a 10.
pub fn Purse.cut_at(self, limit: Distance) -> List<Purse> {
  if @value() <= limit { return [self] }

  var pieces: List<Purse> = [Purse { rolls: [] }]
  for at, roll in @rolls {
    // The coins so far have to fit in what the next size leaves of the limit.
    room = if @rolls.get(at + 1) is some(next) { limit % next.step } else { limit }
    whole_steps = room - room % roll.step
    finer = Purse { rolls: @rolls[..at] }
    if min(roll.span, whole_steps) <= room - roll.finer {
      pieces = [finer.with_coins(roll.step, min(roll.span, whole_steps))]
    } else {
      pieces = pieces.map(piece => piece.with_coins(roll.step, whole_steps))
      if whole_steps > 0 {
        pieces.push(finer.with_coins(roll.step, whole_steps - roll.step))
      }
    }
  }

  pieces
}

// If this is true, it pays all that the other does, as far as the limit.
pub fn Purse.covers(self, other: Purse, limit: Distance) -> Bool {
  min(other.value(), limit) <= @value() and @has_remainders_of(other)
}

// Nothing that the other pays would fall in a gap between this one's coins.
pub fn Purse.has_remainders_of(self, other: Purse) -> Bool {
  @rolls.all(roll => other.largest_remainder(roll.step) <= roll.finer)
}

// The most that's left over when an amount that it pays is divided by the step.
fn Purse.largest_remainder(self, step: Stride) -> Distance {
  roll = @rolls.last_where(each => each.step < step) else return 0
  roll.finer + min(roll.span, step - roll.step)
}
