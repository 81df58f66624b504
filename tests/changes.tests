// Changes the total and the limits of random boards, and adds and removes sliders, between ordinary
// edits.

import random
import sliders { Board, Slider }
import ./checks { expect_balanced, expect_sound, with_only }
import ./game { Game }
import ./plain_blockers { blockers_of_total }
import ./plain_board { flattened, group_of, reachable_totals }
import ./random_boards { Recipe, Scale, any_board, any_steps, roomy }

// The names are drawn from a few, so some are taken and some have been freed.
fn any_newcomer(edit rng: random.Rng) -> Slider {
  (count, first) = ([1, 1, 2, 4][rng.below(4)], rng.below(30))
  any_board(edit rng, roomy(count), first)
}

test "the board follows the model through a long run of changes" (seed: u64) {
  set_time_limit(120s)
  var rng = random.new(seed)
  model = any_board(edit rng, roomy(10))
  var game = Game.new(model)
  for _ in 0..45 {
    all = flattened(game.model)
    picked = all[rng.below(all.size)]
    match rng.below(9) {
      0 => game.set(picked.name, picked.amount + rng.below(31) - 15)
      1 => game.set_total(game.model.amount + rng.below(41) - 20)
      2 => game.remove(picked.name)
      3..=5 => {
        min = if rng.below(3) == 0 { 0 } else { picked.amount + rng.below(21) - 12 }
        max = if rng.below(3) == 0 { none } else { picked.amount + rng.below(25) - 10 }
        game.set_limits(picked.name, min, max)
      }
      else => {
        group = if rng.below(4) == 0 {
          picked
        } else {
          group_of(game.model, picked.name) else picked
        }

        game.add(group, rng.below(group.members.size + 1), any_newcomer(edit rng))
      }
    }

    game.expect_readings_of_model()
  }

  game.expect_true_readings()
}

// Narrow limits and larger steps, so that the limits often lie between two reachable amounts.
test "with steps of up to 40, new limits match the model" (seed: u64) {
  set_time_limit(120s)
  var rng = random.new(seed)
  steps = any_steps(edit rng, 40)
  model = any_board(edit rng, Recipe { count: 7, sizes: :up_to_twelve(7), steps })
  for picked in flattened(model) {
    var game = Game.new(model)
    min = (picked.amount + rng.below(81) - 50).abs()
    game.set_limits(picked.name, min, min + rng.below(25))
    game.expect_readings_of_model()
  }
}

test "the total's range and its blockers match the model" (seed: u64) {
  set_time_limit(120s)
  var rng = random.new(seed)
  for _ in 0..10 {
    var whole = any_board(edit rng, roomy(1 + rng.below(9)))

    // The model lists every total, so it needs an end. The next test goes without.
    whole.max = whole.amount + rng.below(60)
    board = Board.new(whole)
    (lowest, highest) = (board.lowest_total(), board.highest_total())
    totals = reachable_totals(whole, 100)
    expect totals.first() == lowest.amount and totals.last() == highest.amount
    expect reachable_totals(with_only(whole, lowest.blockers), 100).first() == lowest.amount
    expect reachable_totals(with_only(whole, highest.blockers), 100).last() == highest.amount
    for (stop, sign) in [(lowest, -1), (highest, 1)] {
      expect Set.of(stop.blockers) == blockers_of_total(whole, sign)
      expect_sound(stop.blockers, whole)
    }
  }
}

test "with huge amounts, the total reaches both ends of its range" (seed: u64, scale: Scale) {
  set_time_limit(120s)
  var rng = random.new(seed)
  (steps, unit) = (any_steps(edit rng, 100), if rng.below(2) == 0 { scale } else { 7 })
  whole = any_board(edit rng, Recipe { ..roomy(8), sizes: :up_to_twelve(unit), steps })
  start = Board.new(whole)
  (lowest, highest) = (start.lowest_total(), start.highest_total())
  expect Board.new(with_only(whole, lowest.blockers)).lowest_total().amount == lowest.amount
  expect Board.new(with_only(whole, highest.blockers)).highest_total().amount == highest.amount

  (low, high) = (lowest.amount, highest.amount)
  for (target, end) in [(Int.min_value(), low), (low, low), (high, high), (Int.max_value(), high)] {
    var board = copy start
    expect board.set_total(target) == end
    expect_balanced(whole, board)
  }
}
