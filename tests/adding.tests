import sliders { Board, Slider }
import ./helpers { amounts, board_of, budget, group, locked, slider, tens }

test "a newcomer arrives with its amount, in the place that it's given" {
  var board = budget()
  board.add("budget", locked(slider("insurance", 150)), before: "fun")
  expect board.amounts().keys()[1..] == ["rent", "food", "insurance", "fun", "savings"]
  expect amounts(board) == [400, 225, 150, 75, 150] and board.amount("budget") == 1000
  expect board.reading("insurance").is_locked and board.reading("insurance").group == "budget"
}

test "a refusal says why, and changes nothing" {
  var board = budget()
  car = slider("car", 50)
  expect board.add("budget", slider("car", 500)) fails :no_room(450, [
    :locked("rent"),
    :minimum("food", 150),
  ])
  expect board.add("budget", slider("fun", 0)) fails :duplicate_name("fun")
  expect board.add("budget", group("g", [car, slider("budget", 0)])) fails :duplicate_name("budget")
  expect board.add("budget", group("g", [car, car])) fails :duplicate_name("car")
  expect board.add("budget", Slider { ..car, min: -1 }) fails :negative_minimum("car")
  expect board.add("budget", Slider { ..car, step: 0 }) fails :step_below_one("car")
  expect board.add("budget", Slider { ..car, amount: -1 }) fails :outside_limits("car")
  expect board.add("budget", Slider { ..car, members: [slider("gas", 1)] }) fails :wrong_total(
    "car"
  )
  expect board.add("food", car) fails :no_members("food")
  expect board.add("budget", car, before: "budget") fails :not_a_member("budget", "budget")
  expect board.add("bugdet", car) fails :unknown_slider("bugdet")
  expect board.add("budget", car, before: "car") fails :unknown_slider("car")

  board.begin_drag("fun")
  expect board.add("budget", car) fails :drag_in_progress
  expect board.readings() == budget().readings()
}

test "the others have to give exactly the amount" {
  var board = tens()
  expect board.add("all", slider("c", 25)) fails :no_room(20, [:step("a", 10), :step("b", 10)])
  board.add("all", slider("c", 20))
  expect amounts(board) == [40, 40, 20]
}

test "the group's total is named if the newcomer is larger" {
  var board = tens()
  expect board.add("all", slider("c", each(101, Int.max_value()))) fails :no_room(100, [
    :total("all", 100),
  ])
  board.add("all", slider("c", 100))
  expect amounts(board) == [0, 0, 100]
}

test "neighbors give as if the newcomer had been raised in its place" {
  start = board_of([slider("a", 40), slider("b", 30), slider("c", 30, min: 20)])
  var board = copy start
  board.add("all", slider("x", 25), before: "c")
  expect amounts(board) == [40, 15, 25, 20]

  board = start
  board.add("all", slider("x", 45))
  expect amounts(board) == [35, 0, 20, 45]
}

test "a group joins a locked group, and nothing outside that moves" {
  living = group("living", [slider("food", 400, max: 450), slider("bus", 200)], :proportional)
  var board = board_of([locked(living), slider("fun", 400)], :proportional)
  pets = group("pets", [slider("cat", 60), slider("dog", 90)], :proportional)
  expect board.add("all", pets, before: "bus") fails :not_a_member("bus", "all")
  board.add("living", pets)
  expect board.amounts().keys()[1..] == ["living", "food", "bus", "pets", "cat", "dog", "fun"]
  expect amounts(board) == [600, 300, 150, 150, 60, 90, 400]
}

test "a newcomer's limits and step bind only once it's there, and count from its amount" {
  var board = board_of([slider("a", 100)])
  board.add("all", slider("x", 13, min: 7, step: 5))
  expect amounts(board) == [87, 13] and board.set("x", 0) == 8
}

test "adding touches the newcomer and the groups around it, but not its members" {
  var board = board_of([group("g", [slider("a", 30)]), slider("b", 30)], :least_recent)
  board.add("g", group("x", [slider("y", 10), slider("z", 10)], :least_recent))
  board.set_total(55)
  expect amounts(board) == [30, 10, 20, 10, 10, 25]
  board.set("x", 15)
  expect amounts(board) == [30, 15, 15, 5, 10, 25]
}

test "a refusal for room can be printed" {
  var board = budget()
  board.add("budget", slider("car", 500)) catch e {
    expect "{e}"
      == "the nearest that the others can make up is 450: rent is locked, food can't go below 150"
  }

  expect board.amount("car") fails :unknown_slider("car")
}
