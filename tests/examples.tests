// Worked examples that cross several features, with their exact answers and words.

import sliders { Board, Slider }
import ./helpers { amounts, board_of, budget, group, locked, quickly, slider }

test "within a drag, a neighbor jumps back up when a coarser one takes over" {
  var board = budget()
  board.begin_drag("fun")
  board.drag_to(162)
  expect amounts(board) == [400, 238, 162, 200]
  board.drag_to(163)
  expect amounts(board) == [400, 287, 163, 150]
  board.drag_to(100)
  expect amounts(board) == [400, 300, 100, 200]
}

test "a newcomer whose step isn't round comes, sits through an edit and goes" {
  var board = budget()
  board.add("budget", slider("gym", 60, step: 30))
  expect amounts(board) == [400, 255, 85, 200, 60]
  board.set("fun", 185)
  expect amounts(board) == [400, 205, 185, 150, 60]
  board.remove("gym")
  expect amounts(board) == [400, 237, 213, 150]
}

test "a board is quick again once its one step that isn't round is removed" {
  (mib, gib) = (1 << 20, 1 << 30)
  members: List<Slider> = [
    slider("data", 100 * gib, step: gib),
    slider("log", 100 * mib, max: 500 * mib),
    slider("spare", 0, max: 1000, step: 1000),
  ]

  quickly(() => {
    var board = board_of(members, :proportional)
    board.remove("spare")
    expect board.highest_total().amount == 9_223_372_036_305_321_984
  })
}

test "sliders at zero share as equals, with the coarsest step first" {
  empty = [slider("a", 0, step: 25), slider("b", 0, step: 10), slider("c", 0)]
  var board = board_of([slider("x", 100)] + empty, :proportional)
  board.set("x", 10)
  expect amounts(board) == [10, 25, 30, 35]
}

test "exact shares are of what's left once a slider at zero has taken what it must" {
  others = [slider("a", 110, step: 10), slider("b", 90, step: 5), slider("z", 0)]
  var board = board_of([slider("x", 100)] + others, :proportional)
  board.set("x", 53)
  expect amounts(board) == [53, 130, 115, 2]
}

fn refusal_to_add(parent: Str, newcomer: Slider, before: Str? = none) -> Text {
  var board = budget()
  board.add(parent, newcomer, before) catch e { return "{e}" }
  panic("it's refused")
}

test "a newcomer with several faults is refused for the first" {
  fun = slider("fun", 5000)
  expect refusal_to_add("budget", fun) == "more than one slider is named fun"
  expect refusal_to_add("budget", Slider { ..fun, step: 0 }) == "the step of fun is less than 1"
  expect refusal_to_add("food", Slider { ..fun, step: 0 }) == "food has no members"
}

fn refusal_to_remove(take board: Board, name: Str) -> Text {
  board.remove(name) catch e { return "{e}" }
  panic("it's refused")
}

test "a removal with several faults is refused for the first" {
  h = group("h", [locked(slider("p", 5))], :proportional)
  g = group("g", [h, locked(slider("q", 5))], :proportional)
  board = board_of([g, slider("r", 10, max: 10)], :proportional)
  expect refusal_to_remove(board, "g") == "p is locked"
  expect refusal_to_remove(board, "p") == "p is its group's only member"
}

fn refusal_to_drag(take board: Board, target: Int) -> Text {
  _ = board.drag_to(target) catch e { return "{e}" }
  panic("it's refused")
}

test "a call in the wrong place is refused in plain words" {
  expect refusal_to_remove(budget(), "budget") == "budget is the whole"
  expect refusal_to_remove(budget(), "car") == "no slider is named car"
  expect refusal_to_add("budget", slider("car", 5), "budget") == "budget isn't directly in budget"
  expect refusal_to_drag(budget(), 5) == "no slider is being dragged"
}
