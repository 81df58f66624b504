import sliders { Board }
import ./helpers { amounts, board_of, slider }

fn three() -> Board {
  board_of([slider("a", 10), slider("b", 89), slider("c", 1)], :proportional)
}

test "a drag brings back the sliders that it squeezed to zero" {
  var board = three()
  board.begin_drag("a")
  board.drag_to(100)
  expect amounts(board) == [100, 0, 0]
  board.drag_to(11)
  expect amounts(board) == [11, 88, 1]
  board.drag_to(10)
  expect amounts(board) == [10, 89, 1]
}

test "a new drag starts from where the last one ended" {
  var board = three()
  board.begin_drag("a")
  board.drag_to(100)
  board.end_drag()
  board.begin_drag("a")
  board.drag_to(10)
  expect amounts(board) == [10, 45, 45]
}

test "canceling puts everything back, and lets go" {
  var board = three()
  board.begin_drag("b")
  board.drag_to(0)
  expect board.dragged() == "b"
  board.cancel_drag()
  expect amounts(board) == [10, 89, 1] and board.dragged() is none
}

test "other events are refused during a drag" {
  var board = three()
  board.begin_drag("a")
  expect board.begin_drag("b") fails :drag_in_progress
  expect board.set("b", 5) fails :drag_in_progress
  expect board.set_locked("b", true) fails :drag_in_progress
}

test "with nothing held, a move is refused and letting go is harmless" {
  var board = three()
  expect board.begin_drag("z") fails :unknown_slider("z")
  expect board.drag_to(5) fails :no_drag
  board.end_drag()
  board.cancel_drag()
  expect amounts(board) == [10, 89, 1]
}

test "a slider stays put from when it's locked until it's unlocked" {
  var board = three()
  board.set_locked("b", true)
  board.set("a", 50)
  expect amounts(board) == [11, 89, 0]
  board.set_locked("b", false)
  board.set("a", 50)
  expect amounts(board) == [50, 50, 0]
}
