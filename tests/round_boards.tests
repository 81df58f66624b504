// Random boards in which each step divides every larger one.

import random
import sliders { Board, LimitError, MemberError, Policy, Slider }
import ./checks { expect_all_ends_are_reached }
import ./helpers { group, quickly, slider }
import ./plain_board { flattened }

const units: List<List<Int>> = [
  [1, 512, 4096, 1 << 20, 1 << 30, 1 << 40],
  [1, 5, 25, 100, 10_000, 100_000, 100_000_000],
  [1, 60, 3600, 86_400, 604_800],
]

// Those of bytes, cents or seconds, or else some that are made up.
fn any_steps(edit rng: random.Rng) -> List<Int> {
  if rng.below(2) == 0 { return units[rng.below(units.size)] }
  var steps: List<Int> = [1]
  while steps.last() is some(last) and last < 1 << 40 and steps.size < 10 {
    steps.push(last * (2 + rng.below(1 << rng.below(11))))
  }

  steps
}

// A few steps or very many, and perhaps a little more.
fn any_amount(edit rng: random.Rng, step: Int) -> Int {
  count = rng.below(1 << rng.below(if rng.below(2) == 0 { 4 } else { 30 }))
  min(count, (1 << 56) / step) * step + if rng.below(3) == 0 { rng.below(step) } else { 0 }
}

// A slider, or a group of them, that comes to this many with all that it contains.
fn any_slider(edit rng: random.Rng, name: Str, count: Int, steps: [Int], is_flat: Bool) -> Slider {
  var members = List<Slider>(), left = count - 1
  while left > 0 {
    size = if is_flat or rng.below(3) == 0 { 1 } else { 1 + rng.below(left) }
    members.push(any_slider(edit rng, "{name}.{members.size}", size, steps, is_flat))
    left -= size
  }

  step = steps[rng.below(steps.size)]
  plain = if members.is_empty() {
    slider(name, any_amount(edit rng, step), step: step)
  } else {
    policy = Policy.all[rng.below(3)]
    Slider { ..group(name, members, policy), step: if rng.below(5) == 0 { step } else { 1 } }
  }

  (below, above) = (any_amount(edit rng, step), any_amount(edit rng, step))
  Slider {
    ..plain,
    min: if rng.below(2) == 0 { max(plain.amount - below, 0) } else { 0 },
    max: if rng.below(2) == 0 { plain.amount + above } else { none },
    is_locked: rng.below(20) == 0,
  }
}

fn total_after(take board: Board, target: Int) -> Int { board.set_total(target) }

fn try_every_call(whole: Slider, change: Int) {
  quickly(() => {
    board = Board.new(whole)
    (lowest, highest) = (board.lowest_total().amount, board.highest_total().amount)
    expect lowest <= total_after(board, whole.amount + change) <= highest
    expect total_after(board, 0) == lowest and total_after(board, Int.max_value()) == highest
  })

  quickly(() => expect_all_ends_are_reached(whole))
  for each in flattened(whole) {
    quickly(() => {
      var board = Board.new(whole)
      _ = board.set_limits(each.name, max(each.amount + change, 0), none) catch LimitError(_) {}
      board.add(each.name, slider("new", change.abs())) catch MemberError(_) {}
      board.remove(each.name) catch MemberError(_) {}
    })
  }
}

test "every call is quick on a board of up to a dozen sliders with round steps" (seed: u64) {
  set_time_limit(120s)
  var rng = random.new(seed)
  for _ in 0..5 {
    steps = any_steps(edit rng)
    whole = any_slider(edit rng, "all", 3 + rng.below(11), steps, rng.below(2) == 0)
    try_every_call(whole, any_amount(edit rng, steps[rng.below(steps.size)]) - whole.amount / 4)
  }
}
