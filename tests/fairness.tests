// What "in proportion" has to mean to a user, however it's worked out. These tests don't use the
// model of the policies, so they share none of its beliefs.

import random
import sliders { Board, Slider }
import ./helpers { board_of, group, slider }
import ./plain_board { allows }

const steps = [2, 3, 5, 7, 10, 20, 25, 50]

fn any_step(edit rng: random.Rng) -> Int { steps[rng.below(steps.size)] }

// Rounding can put the others half a step off their shares, and leave less than a step over.
test "among equal amounts, a slider with no step stays near its share" (seed: u64) {
  set_time_limit(120s)
  var rng = random.new(seed)
  for _ in 0..50 {
    (first, second) = (any_step(edit rng), any_step(edit rng))
    var members = List.filled_by(1 + rng.below(20), at => {
      if rng.below(4) == 0 { return slider("{at}", 1000, step: first) }
      group("{at}", [slider("x{at}", 500, step: first), slider("y{at}", 500, step: second)])
    })

    members.insert(rng.below(members.size + 1), slider("fine", 1000))
    var board = board_of(members + [slider("held", 1000)], :proportional)
    share = rng.below(81) - 40
    board.set("held", 1000 - share * members.size)
    expect 2 * (board.amount("fine") - 1000 - share).abs() < 3 * max(first, second)
  }
}

// Nobody takes a part that another, which is further behind its share, has room to take instead.
// That's asked of sliders with the same step, and of any slider that was at zero.
fn expect_no_fairer_trade(members: [Slider], board: Board) {
  for ahead in members {
    change = board.amount(ahead.name) - ahead.amount
    for behind in members {
      if behind.step != ahead.step and (ahead.amount > 0 or behind.amount == 0) { continue }
      traded = ahead.step * behind.step / ahead.step.gcd(behind.step)
      now = board.amount(behind.name)
      if change.abs() < traded or not allows(behind, now + change.sign() * traded) { continue }

      // These are the two parts halfway through the trade, doubled.
      (more, less) = (2 * change.abs() - traded, 2 * (now - behind.amount).abs() + traded)
      expect more * behind.amount <= less * ahead.amount
      expect ahead.amount != behind.amount or more <= less
    }
  }
}

test "no slider takes a part that another has a better right to" (seed: u64) {
  set_time_limit(120s)
  var rng = random.new(seed)
  for _ in 0..50 {
    sizes = List.filled_by(3, _ => any_step(edit rng))
    members = List.filled_by(2 + rng.below(7), at => {
      amount = [0, 100, 100, rng.below(500)][rng.below(4)]
      Slider {
        ..slider("{at}", amount, step: sizes[rng.below(3)]),
        min: if rng.below(5) == 0 { rng.below(amount + 1) } else { 0 },
        max: if rng.below(5) == 0 { amount + rng.below(100) } else { none },
        is_locked: rng.below(12) == 0,
      }
    })

    groups = List.filled_by(rng.below(3), at => {
      group("g{at}", ["x{at}", "y{at}"].map(name => slider(name, 60, step: any_step(edit rng))))
    })

    var all = members + groups + [slider("held", 300)]
    rng.shuffle(edit all)
    var board = board_of(all, :proportional)
    board.set("held", rng.below(601))
    expect_no_fairer_trade(members, board)
  }
}
