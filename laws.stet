// Rules that take several calls to state. Each function makes the real calls, and is only here to
// be proved.

part of sliders

// Wherever a drag goes, returning to its starting point restores every amount.
internal fn drag_and_return(edit board: Board, name: Str, path: [Int]) {
  claim board.tree.amounts == old board.tree.amounts
  claim succeeds == (old board).accepts(name)

  start = board.amount(name)
  drag_along(edit board, name, path)
  board.drag_to(start)
  board.end_drag()
}

// So does canceling it.
internal fn drag_and_cancel(edit board: Board, name: Str, path: [Int]) {
  claim identical(board, old board)

  drag_along(edit board, name, path)
  board.cancel_drag()
}

// An edit can take a slider to either end of the range that's shown, and never beyond.
internal fn edit_within_range(edit board: Board, name: Str, target: Int) -> Bool {
  claim succeeds == (old board).accepts(name)
  claim if succeeds { result }

  reading = board.reading(name)
  proof if board.tree.find(name) is some(id) { fair_moves_are_reachable(board.tree, id) }
  keeps_to_range(reading.lowest, reading.highest, target, board.set(name, target))
}

// So can a drag, whichever way it has come.
internal fn drag_within_range(edit board: Board, name: Str, path: [Int], target: Int) -> Bool {
  claim succeeds == (old board).accepts(name)
  claim if succeeds { result }

  proof if board.tree.find(name) is some(id) { fair_moves_are_reachable(board.tree, id) }
  drag_along(edit board, name, path)
  reading = board.reading(name)
  keeps_to_range(reading.lowest, reading.highest, target, board.drag_to(target))
}

// So can a change of the total, in the total's own range.
internal fn total_within_range(edit board: Board, target: Int) -> Bool {
  claim succeeds == (old board.drag is none)
  claim if succeeds { result }

  (lowest, highest) = (board.lowest_total(), board.highest_total())
  proof fair_totals_are_reachable(board.tree)
  keeps_to_range(lowest, highest, target, board.set_total(target))
}

fn keeps_to_range(lowest: Stop, highest: Stop, target: Int, landed: Int) -> Bool {
  if target <= lowest.amount { return landed == lowest.amount }
  if target >= highest.amount { return landed == highest.amount }
  lowest.amount <= landed <= highest.amount
}

fn drag_along(edit board: Board, name: Str, path: [Int]) {
  board.begin_drag(name)
  spec begun = board
  for target in path {
    // No move changes what the drag remembers of its start.
    invariant identical(board.drag, begun.drag)

    board.drag_to(target)
  }
}
