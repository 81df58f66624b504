// That every call is quick on random boards in which each step divides every larger one.

import random
import sliders { Board, LimitError, MemberError, Slider }
import ./checks { expect_all_ends_are_reached }
import ./helpers { quickly, slider }
import ./plain_board { flattened }
import ./random_boards { Recipe, any_board, any_size }

const units: List<List<Int>> = [
  [1, 512, 4096, 1 << 20, 1 << 30, 1 << 40],
  [1, 5, 25, 100, 10_000, 100_000, 100_000_000],
  [1, 60, 3600, 86_400, 604_800],
]

// Those of bytes, cents or seconds, or else some that are made up.
fn any_round_steps(edit rng: random.Rng) -> List<Int> {
  if rng.below(2) == 0 { return units[rng.below(units.size)] }
  var steps: List<Int> = [1]
  while steps.last() is some(last) and last < 1 << 40 and steps.size < 10 {
    steps.push(last * (2 + rng.below(1 << rng.below(11))))
  }

  steps
}

fn total_after(take board: Board, target: Int) -> Int { board.set_total(target) }

fn try_every_call(whole: Slider, change: Int) {
  quickly(() => {
    board = Board.new(whole)
    (lowest, highest) = (board.lowest_total().amount, board.highest_total().amount)
    expect lowest <= total_after(board, whole.amount + change) <= highest
    expect total_after(board, 0) == lowest and total_after(board, Int.max_value()) == highest
  })

  quickly(() => expect_all_ends_are_reached(whole))
  for each in flattened(whole) {
    quickly(() => {
      var board = Board.new(whole)
      _ = board.set_limits(each.name, max(each.amount + change, 0), none) catch LimitError(_) {}
      board.add(each.name, slider("new", change.abs())) catch MemberError(_) {}
      board.remove(each.name) catch MemberError(_) {}
    })
  }
}

test "every call is quick on a board of up to a dozen sliders with round steps" (seed: u64) {
  set_time_limit(120s)
  var rng = random.new(seed)
  for _ in 0..5 {
    steps = any_round_steps(edit rng)
    recipe = Recipe {
      count: 3 + rng.below(11),
      sizes: :many_steps,
      steps,
      groups: [0, 50][rng.below(2)],
      stepped_groups: 20,
      limits: 50,
      locks: 5,
    }

    whole = any_board(edit rng, recipe)
    step = steps[rng.below(steps.size)]
    try_every_call(whole, any_size(edit rng, :many_steps, step) - whole.amount / 4)
  }
}
