import sliders { Board, Slider, Stop }
import ./helpers { amounts, board_of, budget, group, locked, slider, tens }

test "the members share a change of the total, within their locks, limits and steps" {
  var board = budget()
  expect board.set_total(1300) == 1300 and amounts(board) == [400, 450, 150, 300]

  board = budget()
  expect board.set_total(each(0, -1, Int.min_value())) == 550
  expect amounts(board) == [400, 150, 0, 0]
}

test "an edit or a drag still doesn't move the whole" {
  var board = budget()
  expect board.set("budget", 1300) == 1000
  board.begin_drag("budget")
  expect board.drag_to(1300) == 1000 and board.readings() == budget().readings()
}

test "the total lands on the nearest amount, and of two takes the shorter move" {
  for (target, a, b) in [(115, 60, 50), (116, 60, 60), (500, 70, 60), (85, 40, 50), (104, 50, 50)] {
    var board = tens()
    expect board.set_total(target) == a + b and amounts(board) == [a, b]
  }
}

fn in_twenties() -> Slider {
  Slider { ..group("all", [slider("a", 60), slider("b", 40)], :proportional), step: 20, max: 150 }
}

test "the whole's own step, limits and lock bind the total" {
  var board = Board.new(in_twenties())
  expect board.set_total(500) == 140 and amounts(board) == [84, 56]

  board = Board.new(Slider { ..in_twenties(), min: 50 })
  expect board.set_total(0) == 60

  board = Board.new(locked(in_twenties()))
  expect board.set_total(each(0, 80, 120, 500)) == 100 and amounts(board) == [60, 40]
}

test "each group passes the change on by its own policy" {
  pair = group("g", [slider("a", 10), slider("b", 30)], :next_neighbor)
  var board = board_of([pair, slider("c", 60)], :proportional)
  board.set_total(50)
  expect amounts(board) == [20, 0, 20, 30]
}

test "changing the total isn't a touch" {
  var board = board_of(["a", "b", "c"].map(name => slider(name, 10)), :least_recent)
  board.set_total(25)
  board.set_total(22)
  expect amounts(board) == [2, 10, 10]
}

test "the total can be as large as an Int, and come back to nothing" {
  var board = board_of([slider("a", 1), slider("b", 0)], :proportional)
  expect board.set_total(Int.max_value()) == Int.max_value()
  expect amounts(board) == [Int.max_value(), 0]
  expect board.set_total(0) == 0
  expect board.set_total(10) == 10 and amounts(board) == [5, 5]
}

test "a whole with no members can change too" {
  var board = Board.new(slider("all", 10, step: 4))
  expect board.set_total(0) == 2
}

test "the total can't be changed during a drag" {
  var board = budget()
  board.begin_drag("fun")
  expect board.set_total(1300) fails :drag_in_progress
  expect board.readings() == budget().readings() and board.dragged() == "fun"
}

test "the total's range names its blockers" {
  largest = Int.max_value()
  expect budget().lowest_total()
    == Stop { amount: 550, blockers: [:locked("rent"), :minimum("food", 150)] }
  expect budget().highest_total()
    == Stop { amount: largest, blockers: [:maximum("budget", largest)] }

  expect tens().lowest_total() == Stop { amount: 0, blockers: [:minimum("all", 0)] }
  expect tens().highest_total()
    == Stop { amount: 130, blockers: [:maximum("a", 70), :maximum("b", 60)] }
  expect Board.new(in_twenties()).highest_total()
    == Stop { amount: 140, blockers: [:maximum("all", 150), :step("all", 20)] }
}

test "both ends of a locked whole's range name its lock" {
  board = Board.new(locked(in_twenties()))
  stop = Stop { amount: 100, blockers: [:locked("all")] }
  expect board.lowest_total() == stop and board.highest_total() == stop
}

test "steps that fall short of the largest possible amount are named" {
  var board = board_of([slider("a", 50, step: 10), slider("b", 50, step: 25)])
  highest = board.highest_total()
  expect highest.amount == Int.max_value() - 2
    and board.set_total(Int.max_value()) == highest.amount
  expect highest.blockers == [:step("a", 10), :step("b", 25), :maximum("all", Int.max_value())]
}

test "during a drag, the total's range is as if the drag ended now" {
  whole = Slider { ..group("all", [slider("a", 0, max: 4), slider("b", 8, step: 4)]), step: 3 }
  var board = Board.new(whole)
  expect board.lowest_total().amount == 8
  board.begin_drag("a")
  board.drag_to(4)
  expect board.lowest_total().amount == 2 and board.dragged() == "a"
  board.cancel_drag()
  expect board.lowest_total().amount == 8
}
