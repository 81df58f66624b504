import sliders { Slider }
import ./helpers { amounts, board_of, budget, group, locked, slider }

test "the others receive a removed slider's amount, and its name is free again" {
  var board = budget()
  board.remove("food")
  expect board.amounts().keys() == ["budget", "rent", "fun", "savings"]
  expect amounts(board) == [400, 200, 400]
  board.add("budget", slider("food", 300, min: 150), before: "fun")
  expect board.readings() == budget().readings()
}

test "a refusal says why, and changes nothing" {
  var board = budget()
  expect board.remove("rent") fails :locked("rent")
  expect board.remove("budget") fails :is_the_whole("budget")
  expect board.remove("car") fails :unknown_slider("car")
  board.begin_drag("fun")
  expect board.remove(each("food", "fun")) fails :drag_in_progress
  expect board.readings() == budget().readings()
}

test "an only member stays, and so does whatever holds a locked slider, even at zero" {
  var board = board_of([group("g", [group("h", [locked(slider("a", 0))])]), slider("b", 10)])
  expect board.remove("h") fails :only_member("h")
  expect board.remove("g") fails :locked("a")
  board.set_locked("a", false)
  board.remove("g")
  expect board.amounts().keys() == ["all", "b"]
}

test "neighbors receive as if the slider had been lowered to zero" {
  var board = board_of([slider("a", 40), slider("b", 30), slider("c", 30, min: 20)])
  board.add("all", slider("x", 25), before: "c")
  board.remove("x")
  expect amounts(board) == [40, 15, 45]
  board.remove("c")
  expect amounts(board) == [40, 60]
}

test "touches last through adding, removing and changing the total" {
  var board = board_of([slider("a", 30), slider("b", 30), slider("c", 40)], :least_recent)
  board.set("a", 30)
  board.add("all", slider("d", 10), before: "a")
  expect amounts(board) == [10, 30, 20, 40]
  board.remove("b")
  expect amounts(board) == [10, 30, 60]
  board.set_total(30)
  expect board.amounts().keys()[1..] == ["d", "a", "c"] and amounts(board) == [10, 20, 0]
}

test "removing isn't a touch" {
  var board =
    board_of([group("g", [slider("a", 5), slider("b", 5)]), slider("c", 10)], :least_recent)
  board.remove("a")
  board.set_total(17)
  expect amounts(board) == [7, 7, 10]
}

test "a group leaves a locked group, with everything in it" {
  living = group("living", [slider("food", 400, max: 450), slider("bus", 200)], :proportional)
  var board = board_of([locked(living), slider("fun", 400)], :proportional)
  board.add("living", group("pets", [slider("cat", 60), slider("dog", 90)], :proportional))
  board.remove("pets")
  expect amounts(board) == [600, 400, 200, 400]
  expect board.amount("cat") fails :unknown_slider("cat")
  expect board.remove("bus") fails :no_room(50, [:maximum("food", 450)])
  expect amounts(board) == [600, 400, 200, 400]
}

test "limits and steps in the slider don't hold it back, but the others' steps do" {
  stuck = Slider { ..group("g", [slider("a", 10, min: 10, step: 3)]), min: 9, step: 7 }
  var board = board_of([stuck, slider("b", 3, step: 5), slider("c", 7, step: 4)])
  expect board.remove("c") fails :no_room(5, [:step("g", 7), :step("a", 3), :step("b", 5)])
  board.remove("g")
  expect amounts(board) == [13, 7]
}
