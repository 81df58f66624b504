// What README.md warns of, and that each remedy works.

import sliders { Slider }
import ./helpers { amounts, board_of, budget, group, locked, slider }

fn salt_after_more_water(salt: Slider) -> Int {
  dry = group("dry", [slider("flour", 1000, step: 25), salt], :proportional)
  var board = board_of([slider("water", 600), slider("milk", 1000), dry], :proportional)
  expect board.set("water", 648) == 648
  board.amount("salt")
}

test "a small slider in a group can be emptied, unless it has a minimum or a lock" {
  expect salt_after_more_water(slider("salt", 24)) == 0
  expect salt_after_more_water(slider("salt", 24, min: 20)) >= 20
  expect salt_after_more_water(locked(slider("salt", 24))) == 24
}

test "a slider at zero in a group can receive, unless its maximum is zero" {
  (max, received) = each((Int.max_value(), 40), (0, 0))
  pair = group("pair", [slider("x", 100, step: 50), slider("y", 0, max: max)], :proportional)
  var board = board_of([slider("w", 100), slider("z", 100), pair], :proportional)
  expect board.set("w", 20) == 20 and board.amount("y") == received
}

test "lowering and raising the total loses the mix, but not that of the board it's copied from" {
  board = budget()
  var preview = copy board
  preview.set_total(0)
  preview.set_total(1000)
  expect amounts(preview) == [400, 600, 0, 0] and amounts(board) == [400, 300, 100, 200]
}

test "small edits go to the largest neighbor, unless they're one drag" {
  var typed = board_of([slider("a", 300), slider("b", 400), slider("c", 300)], :proportional)
  var dragged = copy typed
  dragged.begin_drag("a")
  for target in reverse 0..300 {
    typed.set("a", target)
    dragged.drag_to(target)
  }

  expect amounts(typed) == [0, 700, 300] and amounts(dragged) == [0, 571, 429]
}
