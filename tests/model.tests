// Plays random edits, drags and locks on random boards. Boards that are small enough are compared
// with the plain models, and the rest are checked for fair moves that reach the ends of each range.

import random
import sliders { Board, Slider }
import ./checks { expect_all_ends_are_reached }
import ./game { Game }
import ./plain_board { change_all, flattened, named }
import ./random_boards { Scale, Sketch, random_steps, roomy_sketches, sketched, steps }

const slider_count = 8

type Pick = Int where 0 <= it < slider_count
type Offset = Int where -15 <= it <= 15
type Ending = let_go | return_first | cancel
type Event = set(Pick, Offset) | lock(Pick, Bool) | drag(Pick, [Offset; 2], Ending)

fn play_drag(edit game: Game, name: Str, offsets: [Offset], ending: Ending) {
  (before, from) = (copy game.model, game.amount(name))
  game.begin_drag(name)
  for offset in offsets {
    game.drag_to(from + offset)
    game.expect_true_readings()
  }

  if ending is :return_first { game.drag_to(from) }
  if ending is :cancel { game.cancel_drag() } else { game.end_drag() }
  expect ending is :let_go or game.model == before
}

test "amounts and readings match the model after every event" (
  sketches: [Sketch; slider_count],
  events: [Event; 5],
) {
  set_time_limit(120s)
  var game = Game.new(sketched(sketches, 0, 1))
  for event in events {
    match event {
      :set(pick, offset) => game.set("{pick}", game.amount("{pick}") + offset)
      :lock(pick, is_locked) => game.set_locked("{pick}", is_locked)
      :drag(pick, offsets, ending) => play_drag(edit game, "{pick}", offsets, ending)
    }

    game.expect_true_readings()
  }
}

test "with huge amounts, moves are fair and end where the ranges say" (
  sketches: [Sketch; slider_count],
  scale: Scale,
) {
  expect_all_ends_are_reached(sketched(sketches, 0, scale))
}

test "each group's policy decides who gives way, through a long run of events" (seed: u64) {
  set_time_limit(120s)
  var rng = random.new(seed)
  var game = Game.new(sketched(roomy_sketches(edit rng, 14), 0, 1))
  for _ in 0..30 {
    name = "{rng.below(14)}"
    target = game.amount(name) + rng.below(31) - 15
    if rng.below(2) == 0 {
      game.set(name, target)
      game.end_drag()  // With nothing held, this isn't a touch.
    } else {
      game.begin_drag(name)
      game.drag_to(target)
      if rng.below(3) > 0 { game.end_drag() } else { game.cancel_drag() }
    }

    // Locking isn't a touch.
    other = named(game.model, "{rng.below(14)}")
    game.set_locked(other.name, other.is_locked)
  }
}

test "exactly the right blockers are named on roomier boards too" (seed: u64) {
  set_time_limit(120s)
  var rng = random.new(seed)
  Game.new(sketched(roomy_sketches(edit rng, 12), 0, 1)).expect_true_readings()
}

// This one doesn't use the model of the blockers, so it shares none of that model's beliefs.
test "without steps, a limit is only blamed if it's reached" (sketches: [Sketch; slider_count]) {
  var whole = sketched(sketches, 0, 1)
  change_all(edit whole, (edit slider) => slider.step = 1)
  var board = Board.new(whole)
  for reading in board.readings() {
    board.begin_drag(reading.name)
    for stop in [reading.lowest, reading.highest] {
      board.drag_to(stop.amount)
      for blocker in stop.blockers {
        if blocker is :minimum(name, limit) | :maximum(name, limit) {
          expect board.amount(name) == limit
        }
      }
    }

    board.cancel_drag()
  }
}

test "with steps of up to 40, moves and readings match the model" (seed: u64) {
  set_time_limit(120s)
  var rng = random.new(seed)
  sketches = roomy_sketches(edit rng, 7).map(sketch => Sketch { ..sketch, step: rng.below(13) })
  expect_model_is_matched(edit rng, sketched(sketches, 0, 7, random_steps(edit rng, 40)))
}

test "with steps that each divide the next, moves and readings match the model" (seed: u64) {
  set_time_limit(120s)
  var rng = random.new(seed)
  sketches = roomy_sketches(edit rng, 9).map(sketch => Sketch {
    ..sketch,
    below: if rng.below(2) == 0 { rng.below(13) } else { none },
    above: if rng.below(2) == 0 { rng.below(13) } else { none },
    step: rng.below(13),
  })

  round = [[1, 1, 3, 12], [1, 2, 6, 18], [1, 4, 8, 24]][rng.below(3)]
  step_sizes = List.filled_by(steps.size, at => round[at % 4])
  expect_model_is_matched(edit rng, sketched(sketches, 0, 1 + rng.below(7), step_sizes))
}

fn expect_model_is_matched(edit rng: random.Rng, whole: Slider) {
  var game = Game.new(whole)
  game.expect_true_readings()
  for slider in flattened(whole) {
    game.begin_drag(slider.name)
    game.drag_to(slider.amount + rng.below(201) - 100)
    game.cancel_drag()
  }
}

test "with forty sliders and steps of up to 1,000, moves are fair and reach the ends" (seed: u64) {
  set_time_limit(120s)
  var rng = random.new(seed)
  scale = 1 + rng.below(1000)
  expect_all_ends_are_reached(
    sketched(roomy_sketches(edit rng, 40), 0, scale, random_steps(edit rng, 1000))
  )
}

test "with steps of any size, moves are fair and reach the ends" (seed: u64, scale: Scale) {
  set_time_limit(120s)
  var rng = random.new(seed)

  // No slider holds more than a few hundred of its steps, which keeps the search short.
  step_sizes = steps.map(_ => scale / 8 + 1 + rng.below(scale))
  expect_all_ends_are_reached(sketched(roomy_sketches(edit rng, 4), 0, scale, step_sizes))
}
