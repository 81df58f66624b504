import sliders { Board }
import ./helpers { board_of, group, slider }

fn expect_ends_are_reached(edit board: Board, name: Str) {
  readings = board.readings()
  reading = readings.first_where(each => each.name == name) else panic("the name exists")
  board.begin_drag(name)
  expect board.drag_to(0) == reading.lowest.amount
  expect board.drag_to(Int.max_value()) == reading.highest.amount
}

test "a thousand sliders in one group" {
  var board =
    board_of(List.filled_by(1000, at => slider("{at}", 600, step: at % 5 + 1)), :proportional)
  expect_ends_are_reached(edit board, "0")
  expect board.amount("0") == 600_000
}

test "groups two hundred deep" {
  var nested = slider("core", 10, min: 1)
  for level in 0..200 {
    nested = group("g{level}", [nested, slider("s{level}", 10)], :proportional)
  }

  var board = board_of([nested, slider("a", 0)])
  expect_ends_are_reached(edit board, "a")
  expect board.amount("a") == 2009
}

test "groups of prices with no common factor" {
  groups = [[999, 1499, 350], [4999, 799, 1250], [899, 1099, 2499]].map(prices => {
    group("g{prices[0]}", prices.map(price => slider("{price}", price * 10, step: price)))
  })

  var board = board_of(groups + [slider("cash", 0)], :proportional)
  expect_ends_are_reached(edit board, "cash")
  expect board.amount("cash") == 143_930
}
