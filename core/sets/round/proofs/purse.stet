// Lemmas about what a purse can pay.

part of purse

proof fn first_are_tidy(rolls: [Roll], count: Size) {
  require are_tidy(rolls), count <= rolls.size
  claim are_tidy(rolls[..count])
}

// A multiple of a roll's step makes no difference to the finer rolls.
proof fn finer_repeat(rolls: [Roll], at: Int, a: Int, b: Int) {
  require are_tidy(rolls), 0 <= at < rolls.size, divides(rolls[at].step, a - b)
  claim every roll in rolls[..at + 1] {
    floor_remainder(a, roll.step) == floor_remainder(b, roll.step)
  } by {
    remainders_repeat(a, b, roll.step, rolls[at].step)
  }
}

// A roll pays all the whole steps in a number, and the finer ones pay what's left.
proof fn splits(rolls: [Roll], at: Int, n: Int) {
  require are_tidy(rolls), 0 <= at < rolls.size

  spec rest = floor_remainder(n, rolls[at].step)

  claim rolls_have(rolls[..at + 1], n)
    == (0 <= n - rest <= rolls[at].span and rolls_have(rolls[..at], rest))

  finer_repeat(rolls, at, n, rest)
}

proof fn pays_with_last(rolls: [Roll], at: Int) {
  require are_tidy(rolls), 0 <= at < rolls.size

  spec roll = rolls[at]

  claim every n: Int {
    if rolls_have(rolls[..at + 1], n) { is_paid_with(rolls[..at], roll.step, roll.span, n) }
  }

  claim every n: Int, part: Int {
    if rolls_have(rolls[..at], part)
        and 0 <= n - part <= roll.span
        and divides(roll.step, n - part) {
      rolls_have(rolls[..at + 1], n)
    }
  } by {
    splits(rolls, at, n)
  }
}

// Coins that would leave a gap become a roll of their own.
proof fn coins_follow(before: [Roll], after: [Roll], step: Step, span: Distance) {
  require are_tidy(before), value_of(before) < step <= span, divides(step, span)
  require every roll in before { divides(roll.step, step) }
  require after == before + [Roll { step, span, finer: value_of(before) }]
  claim are_tidy(after)
  claim every n: Int { rolls_have(after, n) == is_paid_with(before, step, span, n) }

  pays_with_last(after, before.size)
}

// Coins that would leave no gap just make the last roll longer.
proof fn coins_join(before: [Roll], after: [Roll], step: Step, span: Distance) {
  require are_tidy(before), before.size > 0, after.size == before.size

  spec at = before.size - 1
  spec last = before[at]
  spec longer = after[at].span

  require after == before.with_item_at(at, Roll { ..last, span: longer })
  require divides(last.step, step), divides(step, span), last.span >= step - last.step
  require divides(last.step, longer), last.span <= longer <= last.span + span
  require longer == last.span + span or longer + last.step > Int.max_value()

  claim are_tidy(after)
  claim every n: Int {
    if rolls_have(after, n) { is_paid_with(before, step, span, n) }
  } by {
    splits(after, at, n)
    whole = n - floor_remainder(n, last.step)
    coins = min(span, whole - floor_remainder(whole, step))
    remainders_repeat(n, n - coins, last.step, step)
    splits(before, at, n - coins)
  }

  claim every n: Int, part: Int {
    if rolls_have(before, part) and 0 <= n - part <= span and divides(step, n - part) {
      rolls_have(after, n)
    }
  } by {
    remainders_repeat(n, part, last.step, step)
    splits(before, at, part)
    splits(after, at, n)
  }

  prove after[..at] == before[..at] and after[..at + 1] == after and before[..at + 1] == before
}

proof fn one_more_roll(rolls: [Roll], at: Size, others: [Roll], sum: [Roll]) {
  require are_tidy(rolls), at < rolls.size
  require every n: Int {
    rolls_have(sum, n) == is_paid_by_both(rolls[..at], others, n)
  }

  spec roll = rolls[at]

  claim every n: Int {
    is_paid_with(sum, roll.step, roll.span, n) == is_paid_by_both(rolls[..at + 1], others, n)
  }

  pays_with_last(rolls, at)
  prove every n: Int, ours: Int {
    if rolls_have(rolls[..at + 1], ours) and rolls_have(others, n - ours) {
      is_paid_with(sum, roll.step, roll.span, n)
    }
  } by {
    rest = floor_remainder(ours, roll.step)
    prove rolls_have(sum, rest + n - ours)
  }
}

proof fn finer_coins_change(rolls: [Roll], at: Size, step: Step) {
  require are_tidy(rolls), at < rolls.size, divides(rolls[at].step, step)
  claim every n: Int {
    if divides(step, n) { rolls_have(rolls[..at + 1], n) == (0 <= n <= rolls[at].span) }
  } by {
    divides_through(rolls[at].step, step, n)
  }
}

proof fn pays_all(rolls: [Roll], count: Int) {
  require are_tidy(rolls), 0 <= count <= rolls.size
  claim rolls_have(rolls[..count], value_of(rolls[..count]))
  decreases count

  if count > 0 {
    roll = rolls[count - 1]
    pays_all(rolls, count - 1)
    splits(rolls, count - 1, roll.finer + roll.span)
  }
}

proof fn coarser_coins_stay(rolls: [Roll], at: Size, step: Step, changed: [Roll]) {
  require are_tidy(rolls), at < rolls.size, divides(step, rolls[at].step)
  require every n: Int {
    rolls_have(changed, n) == (rolls_have(rolls[..at], n) and divides(step, n))
  }

  spec roll = rolls[at]

  claim every n: Int {
    is_paid_with(changed, roll.step, roll.span, n)
      == (rolls_have(rolls[..at + 1], n) and divides(step, n))
  }

  pays_with_last(rolls, at)
  prove every n: Int, part: Int {
    if divides(roll.step, n - part) { divides(step, n) == divides(step, part) }
  } by {
    divides_through(step, roll.step, n - part)
  }
}

// What's left of the limit for the rolls before this one, once it has paid every whole step.
spec fn room_below(rolls: [Roll], at: Int, limit: Int) -> Int {
  roll = rolls.get(at) else return limit
  floor_remainder(limit, roll.step)
}

// The same as is_paid_with, where the rolls pay no more than the limit.
spec fn is_paid_within(rolls: [Roll], limit: Int, step: Int, span: Int, n: Int) -> Bool {
  any part: Int {
    part <= limit and rolls_have(rolls, part) and 0 <= n - part <= span and divides(step, n - part)
  }
}

// Within some room, either every whole step that fits leaves enough for the finer rolls, or all but
// the last does.
proof fn cuts(rolls: [Roll], at: Size, limit: Distance, room: Int, whole_steps: Int) {
  require are_tidy(rolls), at < rolls.size

  spec roll = rolls[at]
  spec finer = rolls[..at]
  spec most = min(roll.span, whole_steps)

  require room == if at + 1 < rolls.size { limit % rolls[at + 1].step } else { limit }
  require whole_steps == room - room % roll.step

  claim room == room_below(rolls, at + 1, limit)
    and room - whole_steps == room_below(rolls, at, limit)
  claim 0 <= whole_steps <= room < whole_steps + roll.step and divides(roll.step, whole_steps)
  claim if most <= room - roll.finer {
    every n: Int {
      is_paid_with(finer, roll.step, most, n) == (n <= room and rolls_have(rolls[..at + 1], n))
    }
  }

  claim if most > room - roll.finer {
    every n: Int {
      (n <= room and rolls_have(rolls[..at + 1], n))
        == (is_paid_within(finer, room - whole_steps, roll.step, whole_steps, n)
          or is_paid_with(finer, roll.step, whole_steps - roll.step, n))
    }
  }

  pays_with_last(rolls, at)
}

proof fn remainders_are_limited(purse: Purse, count: Size, step: Step) {
  require count <= purse.rolls.size, purse.ladder.has(step)
  require count == 0 or purse.rolls[count - 1].step < step
  require count == purse.rolls.size or purse.rolls[count].step >= step
  claim every n: Int {
    if purse.has(n) {
      floor_remainder(n, step) <= value_of(purse.rolls[..count])
        and if purse.rolls[..count].last() is some(roll) {
          floor_remainder(n, step) <= roll.finer + step - roll.step
        }
    }
  } by {
    rest = room_below(purse.rolls, count, n)
    if purse.rolls.get(count) is some(next) { remainders_repeat(n, rest, step, next.step) }

    if purse.rolls[..count].last() is some(roll) {
      left = floor_remainder(n, step)
      remainders_repeat(n, left, roll.step, step)
    }
  }
}
