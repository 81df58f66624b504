// Rules about a whole drag. Each function makes the real calls, and is only here to be proved.

part of sliders

// Wherever a drag goes, returning to its starting point restores every amount.
internal fn drag_and_return(edit board: Board, name: Str, path: [Int]) {
  claim board.tree.amounts == old board.tree.amounts
  claim succeeds == (old board).accepts(name)

  start = board.amount(name)
  drag_along(edit board, name, path)
  board.drag_to(start)
  board.end_drag()
}

// So does canceling it.
internal fn drag_and_cancel(edit board: Board, name: Str, path: [Int]) {
  claim identical(board, old board)

  drag_along(edit board, name, path)
  board.cancel_drag()
}

fn drag_along(edit board: Board, name: Str, path: [Int]) {
  board.begin_drag(name)
  spec begun = board
  for target in path {
    // No move changes what the drag remembers of its start.
    invariant identical(board.drag, begun.drag)

    board.drag_to(target)
  }
}
