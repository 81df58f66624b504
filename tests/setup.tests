import sliders { Board, Slider }

fn alone(take member: Slider) -> Board {
  Board.new(Slider { name: "all", amount: 10, members: [member] })
}

test "a board holds the amounts that it was given, in the order they were written" {
  board = Board.new(Slider {
    name: "all",
    amount: 10,
    members: [
      Slider { name: "a", amount: 7, members: [Slider { name: "a1", amount: 7 }] },
      Slider { name: "b", amount: 3, step: 2 },
    ],
  })

  expect board.amounts().keys() == ["all", "a", "a1", "b"]
  expect board.amounts().values() == [10, 7, 7, 3]
  expect board.amount("b") == 3
  expect board.amount("c") fails :unknown_slider("c")
}

test "a faulty slider is refused by name" {
  a = Slider { name: "a", amount: 10 }
  expect alone(Slider { ..a, name: "all" }) fails :duplicate_name("all")
  expect alone(Slider { ..a, min: -1 }) fails :negative_minimum("a")
  expect alone(Slider { ..a, step: each(0, -5) }) fails :step_below_one("a")
  expect alone(Slider { ..a, min: 11 }) fails :outside_limits("a")
  expect alone(Slider { ..a, max: 9 }) fails :outside_limits("a")
  expect alone(Slider { ..a, amount: -1 }) fails :outside_limits("a")
  expect alone(Slider { ..a, amount: 9 }) fails :wrong_total("all")
  expect alone(Slider { ..a, members: [Slider { name: "a1", amount: 11 }] }) fails :wrong_total("a")
}

test "a wrong setting anywhere comes before a repeated name, and that before a wrong total" {
  (a, b) = (Slider { name: "a", amount: 1 }, Slider { name: "b", amount: 1, step: 0 })
  expect alone(Slider { name: "g", amount: 10, members: [a, a, b] }) fails :step_below_one("b")
  expect alone(Slider { name: "g", amount: 10, members: [a, a] }) fails :duplicate_name("a")
}

test "members whose sum overflows are refused" {
  members = ["a", "b", "c"].map(name => Slider { name, amount: Int.max_value() })
  expect Board.new(Slider { name: "all", amount: 1, members }) fails :wrong_total("all")
}
