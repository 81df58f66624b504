import sliders { Board, Stop }
import ./helpers { amounts, board_of, budget, group, locked, slider }

test "a slider that's already within its new limits stays put, and then goes by them" {
  var board = budget()
  expect board.set_limits("food", 100, 500) == 300 and board.amounts() == budget().amounts()
  expect board.reading("food").lowest == Stop { amount: 100, blockers: [:minimum("food", 100)] }
  expect board.reading("food").highest == Stop { amount: 500, blockers: [:maximum("food", 500)] }
  expect board.set("food", 0) == 100 and amounts(board) == [400, 100, 150, 350]
}

test "a slider comes down to a new maximum, past its old minimum" {
  var board = budget()
  expect board.set_limits("food", 0, 120) == 120 and amounts(board) == [400, 120, 180, 300]
  expect board.set_limits("food", 0, none) == 120 and amounts(board) == [400, 120, 180, 300]
  expect board.reading("food").lowest.amount == 0 and board.reading("food").highest.amount == 600
}

test "a slider rises to a new minimum, which then holds up the total" {
  var board = budget()
  expect board.set_limits("fun", 250, none) == 250 and amounts(board) == [400, 200, 250, 150]
  expect board.lowest_total().amount == 800
}

test "a slider rises past its old maximum" {
  var board = board_of([slider("a", 10, max: 10), slider("b", 30)])
  expect board.set_limits("a", 25, 25) == 25 and amounts(board) == [25, 15]
}

test "a refusal of new limits says why, and changes nothing" {
  var board = budget()
  expect board.set_limits("fun", each(451, 500, Int.max_value()), none) fails :out_of_reach(450, [
    :locked("rent"),
    :minimum("food", 150),
    :total("budget", 1000),
  ])
  expect board.set_limits("fun", -1, each(none, -2, 500)) fails :negative_minimum("fun")
  expect board.set_limits("fun", 200, 100) fails :minimum_above_maximum("fun")
  expect board.set_limits("fun", 0, Int.min_value()) fails :minimum_above_maximum("fun")
  expect board.set_limits("car", -1, none) fails :unknown_slider("car")
  expect board.readings() == budget().readings()

  board.begin_drag("food")
  expect board.set_limits(each("fun", "food", "car"), each(-1, 0), none) fails :drag_in_progress
  expect board.readings() == budget().readings() and board.dragged() == "food"
}

test "neighbors make way for new limits as in a typed edit" {
  var board = board_of([slider("a", 40), slider("b", 30, max: 40), slider("c", 30)])
  expect board.set_limits("a", 0, 25) == 25 and amounts(board) == [25, 40, 35]
}

test "a group passes the move on to its members, and keeps its limits as the total changes" {
  living = group("living", [slider("food", 400), slider("bus", 200)], :proportional)
  var board = board_of([living, slider("fun", 400)], :proportional)
  expect board.set_limits("living", 0, 450) == 450 and amounts(board) == [450, 300, 150, 550]
  expect board.set_total(2000) == 2000 and amounts(board) == [450, 300, 150, 1550]
}

test "giving new limits isn't a touch" {
  var board = board_of([slider("a", 30), slider("b", 30), slider("c", 40)], :least_recent)
  expect board.set_limits("a", 40, none) == 40 and amounts(board) == [40, 20, 40]
  board.set("c", 20)
  expect amounts(board) == [60, 20, 20]
}

test "a slider takes the first step that's within its limits, even if one outside is nearer" {
  var board = budget()
  expect board.set_limits("savings", 201, none) == 250
  expect board.set_limits("savings", 0, 199) == 150

  // Its steps still count from where they did.
  expect board.set("savings", 199) == 150 and board.set("savings", 90) == 100
}

test "the others' steps can take a slider beyond its new limit" {
  var board = board_of([slider("a", 0), slider("b", 5, step: 5), slider("c", 9, step: 3)])
  expect board.set_limits("a", 7, none) == 8 and amounts(board) == [8, 0, 6]
}

test "limits that lie between two steps are refused, and the far one is among the blockers" {
  var board = budget()
  expect board.set_limits("savings", 260, 290) fails :out_of_reach(250, [
    :maximum("savings", 290),
    :step("savings", 50),
  ])
  expect board.set_limits("savings", 110, 140) fails :out_of_reach(150, [
    :minimum("savings", 110),
    :step("savings", 50),
  ])
  expect board.readings() == budget().readings()
}

test "a locked slider takes only limits that it's already within" {
  var board = budget()
  expect board.set_limits("rent", 410, none) fails :out_of_reach(400, [:locked("rent")])
  expect board.set_limits("rent", 0, 390) fails :out_of_reach(400, [:locked("rent")])
  expect board.set_limits("rent", 350, 400) == 400 and board.set("rent", 0) == 400
  board.set_locked("rent", false)
  expect board.set("rent", 0) == 350
}

test "members' limits and locks hold their group back, but a group's lock doesn't hold them" {
  pair = group("g", [slider("a", 10, min: 4), locked(slider("b", 10))])
  var board = board_of([pair, slider("c", 10)])
  expect board.set_limits("g", 0, 12) fails :out_of_reach(14, [:minimum("a", 4), :locked("b")])

  board = board_of([locked(group("g", [slider("a", 10), slider("b", 10)])), slider("c", 10)])
  expect board.set_limits("a", 15, none) == 15 and amounts(board) == [20, 15, 5, 10]
  expect board.set_limits("a", 21, none) fails :out_of_reach(20, [:total("g", 20)])
}

test "new limits on the whole bind the total, and never change it" {
  var board = budget()
  expect board.set_limits("budget", 0, 900) fails :out_of_reach(1000, [:total("budget", 1000)])
  expect board.set_limits("budget", 1100, none) fails :out_of_reach(1000, [:total("budget", 1000)])
  expect board.set_limits("budget", 900, 1200) == 1000
  expect board.lowest_total() == Stop { amount: 900, blockers: [:minimum("budget", 900)] }
  expect board.set_total(2000) == 1200
}

test "drags, adding and removing go by the new limits" {
  var board = board_of([slider("a", 40), slider("b", 60)])
  board.set_limits("a", 30, 50)
  board.begin_drag("b")
  expect board.drag_to(100) == 70
  board.cancel_drag()
  expect board.remove("b") fails :no_room(10, [:maximum("a", 50)])
  expect board.add("all", slider("c", 80)) fails :no_room(70, [:minimum("a", 30)])
}

test "limits can be as large as an Int" {
  largest = Int.max_value()
  var board = Board.new(group("all", [slider("a", 0), slider("b", largest)]))
  expect board.set_limits("a", largest, largest) == largest and amounts(board) == [largest, 0]
  expect board.set_limits("a", 0, 0) == 0 and amounts(board) == [0, largest]
}

fn refusal_of(min: Int, max: Int?) -> Text {
  var board = budget()
  _ = board.set_limits("savings", min, max) catch e { return "{e}" }
  panic("it's refused")
}

test "a refusal of new limits can be printed" {
  expect refusal_of(-1, none) == "the minimum of savings is negative"
  expect refusal_of(2, 1) == "the minimum of savings is above its maximum"
  expect refusal_of(260, 290)
    == "the slider can get no farther than 250: savings can't go above 290, savings moves in steps of 50"
}
