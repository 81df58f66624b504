import ./helpers { amounts, board_of, group, slider }

test "untouched sliders give way first, and then those touched longest ago" {
  var board = board_of(["a", "b", "c", "d"].map(name => slider(name, 25)), :least_recent)
  board.set("b", 30)
  expect amounts(board) == [20, 30, 25, 25]
  board.set("a", 25)
  expect amounts(board) == [25, 30, 20, 25]
  board.set("d", 55)
  expect amounts(board) == [25, 20, 0, 55]
  board.set("d", 50)
  expect amounts(board) == [25, 20, 5, 50]
}

test "a drag counts as a touch unless it's canceled" {
  var board = board_of(["a", "b", "c"].map(name => slider(name, 10)), :least_recent)
  is_canceled = each(true, false)
  board.begin_drag("a")
  if is_canceled { board.cancel_drag() } else { board.end_drag() }
  board.set("c", 15)
  expect amounts(board) == if is_canceled { [5, 10, 15] } else { [10, 5, 15] }
}

test "touching a member touches its group" {
  pair = group("g", [slider("a", 5), slider("b", 5)])
  var board = board_of([pair, slider("c", 10), slider("d", 10)], :least_recent)
  board.set("a", 7)
  board.set("d", 14)
  expect amounts(board) == [10, 7, 3, 6, 14]
}

test "touches also decide who takes a change in the group's own total" {
  recent = group("g", ["a", "b", "c"].map(name => slider(name, 10)), :least_recent)
  var board = board_of([recent, slider("d", 10)])
  board.set("b", 10)
  board.set("a", 10)
  if each(true, false) { board.set("g", 15) } else { board.set("d", 25) }
  expect amounts(board) == [15, 10, 5, 0, 25]
}
