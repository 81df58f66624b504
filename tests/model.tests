// Plays random edits, drags and locks on random boards. Boards that are small enough are compared
// with the plain models, and the rest are checked for fair moves that reach the ends of each range.

import random
import sliders { Board }
import ./checks { expect_all_ends_are_reached }
import ./game { Game }
import ./plain_board { flattened, named }
import ./random_boards { Recipe, Scale, Sizes, any_board, any_steps, cramped, roomy }

const slider_count = 8

type Pick = Int where 0 <= it < slider_count
type Offset = Int where -15 <= it <= 15
type Ending = let_go | return_first | cancel
type Event = set(Pick, Offset) | lock(Pick, Bool) | drag(Pick, [Offset; 2], Ending)

fn play_drag(edit game: Game, name: Str, offsets: [Offset], ending: Ending) {
  (before, from) = (copy game.model, game.amount(name))
  game.begin_drag(name)
  for offset in offsets {
    game.drag_to(from + offset)
    game.expect_true_readings()
  }

  if ending is :return_first { game.drag_to(from) }
  if ending is :cancel { game.cancel_drag() } else { game.end_drag() }
  expect ending is :let_go or game.model == before
}

test "amounts and readings match the model after every event" (seed: u64, events: [Event; 5]) {
  set_time_limit(120s)
  var rng = random.new(seed)
  var game = Game.new(any_board(edit rng, cramped(slider_count)))
  for event in events {
    match event {
      :set(pick, offset) => game.set("{pick}", game.amount("{pick}") + offset)
      :lock(pick, is_locked) => game.set_locked("{pick}", is_locked)
      :drag(pick, offsets, ending) => play_drag(edit game, "{pick}", offsets, ending)
    }

    game.expect_true_readings()
  }
}

test "with huge amounts, moves are fair and end where the ranges say" (seed: u64, scale: Scale) {
  var rng = random.new(seed)
  expect_all_ends_are_reached(any_board(edit rng, Recipe {
    ..cramped(8),
    sizes: :up_to_twelve(scale),
  }))
}

// The run is long and the board has room, so that the order of touches keeps deciding.
test "each group's policy decides who gives way, through a long run of events" (seed: u64) {
  set_time_limit(120s)
  var rng = random.new(seed)
  var game = Game.new(any_board(edit rng, roomy(14)))
  for _ in 0..30 {
    name = "{rng.below(14)}"
    target = game.amount(name) + rng.below(31) - 15
    if rng.below(2) == 0 {
      game.set(name, target)
      game.end_drag()  // With nothing held, this isn't a touch.
    } else {
      game.begin_drag(name)
      game.drag_to(target)
      if rng.below(3) > 0 { game.end_drag() } else { game.cancel_drag() }
    }

    // Locking isn't a touch.
    other = named(game.model, "{rng.below(14)}")
    game.set_locked(other.name, other.is_locked)
  }
}

test "exactly the right blockers are named on roomier boards too" (seed: u64) {
  set_time_limit(120s)
  var rng = random.new(seed)
  Game.new(any_board(edit rng, roomy(12))).expect_true_readings()
}

// This one doesn't use the model of the blockers, so it shares none of that model's beliefs.
test "without steps, a limit is only blamed if it's reached" (seed: u64) {
  var rng = random.new(seed)
  whole = any_board(edit rng, Recipe { ..cramped(8), steps: [1] })
  var board = Board.new(whole)
  for reading in board.readings() {
    board.begin_drag(reading.name)
    for stop in [reading.lowest, reading.highest] {
      board.drag_to(stop.amount)
      for blocker in stop.blockers {
        if blocker is :minimum(name, limit) | :maximum(name, limit) {
          expect board.amount(name) == limit
        }
      }
    }

    board.cancel_drag()
  }
}

test "with steps of up to 40, moves and readings match the model" (seed: u64) {
  set_time_limit(120s)
  var rng = random.new(seed)
  steps = any_steps(edit rng, 40)
  expect_model_is_matched(edit rng, Recipe { count: 7, sizes: :up_to_twelve(7), steps })
}

test "with steps that each divide the next, moves and readings match the model" (seed: u64) {
  set_time_limit(120s)
  var rng = random.new(seed)
  steps = [[1, 1, 3, 12], [1, 2, 6, 18], [1, 4, 8, 24]][rng.below(3)]
  sizes = Sizes.up_to_twelve(1 + rng.below(7))
  expect_model_is_matched(edit rng, Recipe { count: 9, sizes, steps, limits: 50 })
}

fn expect_model_is_matched(edit rng: random.Rng, recipe: Recipe) {
  whole = any_board(edit rng, recipe)
  var game = Game.new(whole)
  game.expect_true_readings()
  for slider in flattened(whole) {
    game.begin_drag(slider.name)
    game.drag_to(slider.amount + rng.below(201) - 100)
    game.cancel_drag()
  }
}

test "with forty sliders and steps of up to 1,000, moves are fair and reach the ends" (seed: u64) {
  set_time_limit(120s)
  var rng = random.new(seed)
  (scale, steps) = (1 + rng.below(1000), any_steps(edit rng, 1000))

  // With few groups, each of them is wide.
  recipe = Recipe { ..roomy(40), sizes: :up_to_twelve(scale), steps, groups: 10 }
  expect_all_ends_are_reached(any_board(edit rng, recipe))
}

test "with steps of any size, moves are fair and reach the ends" (seed: u64, scale: Scale) {
  set_time_limit(120s)
  var rng = random.new(seed)

  // No slider holds more than a few hundred of its steps, which keeps the search short.
  steps = List.filled_by(4, _ => scale / 8 + 1 + rng.below(scale))
  recipe = Recipe { count: 4, sizes: :up_to_twelve(scale), steps }
  expect_all_ends_are_reached(any_board(edit rng, recipe))
}
