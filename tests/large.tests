import sliders { Board, Slider }
import ./checks { expect_ends_are_reached }
import ./helpers { board_of, group, slider }

// The highest amount in a slider's range, which a drag is checked to reach.
fn highest_reached(whole: Slider, name: Str) -> Int {
  readings = Board.new(whole).readings()
  reading = readings.first_where(each => each.name == name) else panic("the name exists")
  expect_ends_are_reached(whole, reading)
  reading.highest.amount
}

test "a thousand sliders in one group" {
  members = List.filled_by(1000, at => slider("{at}", 600, step: at % 5 + 1))
  expect highest_reached(group("all", members, :proportional), "0") == 600_000
}

fn deeply_nested() -> Slider {
  var nested = slider("core", 10, min: 1)
  for level in 0..200 {
    nested = group("g{level}", [nested, slider("s{level}", 10)], :proportional)
  }

  nested
}

test "groups two hundred deep" {
  expect highest_reached(group("all", [deeply_nested(), slider("a", 0)]), "a") == 2009
}

test "a thousand sliders join one by one, and leave again" {
  set_time_limit(120s)
  var board = board_of([slider("first", 1_000_000)], :least_recent)
  for at in 0..1000 {
    board.add("all", slider("{at}", 600, step: at % 5 + 1), before: "first")
  }

  expect board.amount("first") == 400_000 and board.amounts().size == 1002
  for at in 0..1000 { board.remove("{at}") }
  expect board.readings() == board_of([slider("first", 1_000_000)]).readings()
}

test "a group two hundred deep joins, grows with the total and leaves" {
  var board = board_of([slider("a", 4020)], :proportional)
  board.add("all", deeply_nested())
  expect board.set_total(8040) == 8040 and board.amount("core") == 20
  board.remove("g199")
  expect board.amounts().values() == [8040, 8040]
}

test "new limits among a thousand sliders, and on a group two hundred deep" {
  wide = List.filled_by(1000, at => slider("{at}", 600, step: at % 5 + 1))
  var board = board_of(wide + [deeply_nested()], :proportional)
  expect board.set_limits("4", 300_001, none) == 300_005
  expect board.set_limits("g199", 0, 1) == 1 and board.amount("core") == 1
  expect board.set_limits("g199", 0, 0) fails :out_of_reach(1, [:minimum("core", 1)])
}

test "groups of prices with no common factor" {
  groups = [[999, 1499, 350], [4999, 799, 1250], [899, 1099, 2499]].map(prices => {
    group("g{prices[0]}", prices.map(price => slider("{price}", price * 10, step: price)))
  })

  whole = group("all", groups + [slider("cash", 0)], :proportional)
  expect highest_reached(whole, "cash") == 143_930
}
