import sliders { Slider }
import ./helpers { amounts, board_of, group, locked, slider }

test "those after a slider give way first, and then those before it, nearest first" {
  var board = board_of(["a", "b", "c", "d", "e"].map(name => slider(name, 10)))
  board.set("c", 25)
  expect amounts(board) == [10, 10, 25, 0, 5]
  board.set("c", 33)
  expect amounts(board) == [10, 7, 33, 0, 0]
  board.set("c", 3)
  expect amounts(board) == [10, 7, 3, 30, 0]
}

test "locks and limits hold, however wild the target" {
  var board = board_of([slider("a", 10, min: 2), locked(slider("b", 10)), slider("c", 10, 4, 15)])
  expect board.set("a", each(17, Int.max_value())) == 16
  expect amounts(board) == [16, 10, 4]
  expect board.set("a", each(4, Int.min_value())) == 5
  expect board.set("b", 0) == 10 and board.set("all", 99) == 30
  expect amounts(board) == [5, 10, 15]
}

test "a target snaps to the nearest step, and a tie takes the shorter move" {
  var board = board_of([slider("a", 33, step: 10), slider("b", 67)])
  expect board.set("a", each(28, 38)) == 33
  expect board.set("a", 39) == 43
  expect board.set("a", 0) == 3
}

test "a neighbor gives less than it could, if that lets the steps add up" {
  var board = board_of([slider("a", 0), slider("b", 50, step: 5), slider("c", 30, step: 3)])
  expect board.set("a", 11) == 11
  expect amounts(board) == [11, 45, 24]
  expect board.set("a", 18) == 17  // No fives and threes make 7.
}

test "a member trades only within its group" {
  var board = board_of([group("g", [slider("a", 6), slider("b", 4)]), slider("c", 10)])
  expect board.set("a", 15) == 10
  expect amounts(board) == [10, 10, 0, 10]
}

test "a group takes its members along, within their locks and limits" {
  inner = group("inner", [slider("a", 6, min: 1, max: 8), locked(slider("b", 4))])
  var board = board_of([group("outer", [inner]), slider("c", 10)])
  board.set("c", 20)
  expect amounts(board) == [5, 5, 1, 4, 15]
  board.set("outer", 20)
  expect amounts(board) == [12, 12, 8, 4, 8]
}

test "a group moves only where its step and its members' steps agree" {
  var board =
    board_of([Slider { ..group("g", [slider("a", 0, step: 4)]), step: 6 }, slider("b", 30)])
  expect board.set("g", 7) == 12
  expect board.set("g", 30) == 24
}

test "the members of a locked group still trade with each other" {
  var board = board_of([locked(group("g", [slider("a", 6), slider("b", 4)])), slider("c", 10)])
  board.set("c", 15)
  board.set("a", 1)
  expect amounts(board) == [10, 1, 9, 10]
}
