// Rules that take several calls to state. Each function makes the real calls, and is only here to
// be proved.

part of sliders

// Wherever a drag goes, returning to its starting point restores every amount.
internal fn drag_and_return(edit board: Board, name: Str, path: [Int]) {
  claim board.tree.amounts == old board.tree.amounts
  claim succeeds == (old board).accepts(name)

  start = board.amount(name)
  drag_along(edit board, name, path)
  board.drag_to(start)
  board.end_drag()
}

// So does canceling it.
internal fn drag_and_cancel(edit board: Board, name: Str, path: [Int]) {
  claim identical(board, old board)

  drag_along(edit board, name, path)
  board.cancel_drag()
}

// An edit can take a slider to either end of the range that's shown, and never beyond.
internal fn edit_within_range(edit board: Board, name: Str, target: Int) -> Bool {
  claim succeeds == (old board).accepts(name)
  claim if succeeds { result }

  reading = board.reading(name)
  proof if board.tree.find(name) is some(id) { fair_moves_are_reachable(board.tree, id) }
  keeps_to_range(reading, target, board.set(name, target))
}

// So can a drag, whichever way it has come.
internal fn drag_within_range(edit board: Board, name: Str, path: [Int], target: Int) -> Bool {
  claim succeeds == (old board).accepts(name)
  claim if succeeds { result }

  proof if board.tree.find(name) is some(id) { fair_moves_are_reachable(board.tree, id) }
  drag_along(edit board, name, path)
  reading = board.reading(name)
  keeps_to_range(reading, target, board.drag_to(target))
}

fn keeps_to_range(reading: Reading, target: Int, landed: Int) -> Bool {
  (lowest, highest) = (reading.lowest.amount, reading.highest.amount)
  if target <= lowest { return landed == lowest }
  if target >= highest { return landed == highest }
  lowest <= landed <= highest
}

fn drag_along(edit board: Board, name: Str, path: [Int]) {
  board.begin_drag(name)
  spec begun = board
  for target in path {
    // No move changes what the drag remembers of its start.
    invariant identical(board.drag, begun.drag)

    board.drag_to(target)
  }
}
