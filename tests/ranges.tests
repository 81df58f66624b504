import sliders { Board }
import ./helpers { board_of, group, locked, slider }

fn ranges(board: Board) -> List<(Int, Int)> {
  readings = board.readings()
  for reading in readings { expect board.reading(reading.name) == reading }
  readings.map(reading => (reading.lowest.amount, reading.highest.amount))
}

test "a range allows for the locks and limits of the others, and of members" {
  pair = group("g", [slider("a", 20, min: 5), locked(slider("b", 10))])
  board = board_of([pair, slider("c", 70, min: 40)])
  expect ranges(board) == [(100, 100), (15, 60), (20, 20), (10, 10), (40, 85)]
  expect board.readings().map(reading => reading.group) == [none, "all", "g", "g", "all"]
  expect board.reading("b").is_locked and board.reading("b").amount == 10
}

test "a range ends where the steps last add up" {
  board = board_of([slider("a", 50, step: 4), slider("b", 50, step: 10)])
  expect ranges(board) == [(100, 100), (10, 90), (10, 90)]
}

test "the held slider keeps its range until it's let go" {
  var board = board_of([slider("a", 0, max: 7), slider("b", 30, step: 3), slider("c", 30, step: 5)])
  board.begin_drag("a")
  board.drag_to(5)
  expect ranges(board)[1] == (0, 6) and board.reading("a").amount == 5
  board.end_drag()
  expect ranges(board)[1] == (0, 5)
}
