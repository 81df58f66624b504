import ./helpers { amounts, board_of, group, slider }

test "the others give and receive in proportion to their amounts" {
  var board = board_of([slider("a", 40), slider("b", 40), slider("c", 20)], :proportional)
  board.set("a", 70)
  expect amounts(board) == [70, 20, 10]
  board.set("a", 10)
  expect amounts(board) == [10, 60, 30]
}

test "when one reaches its limit, the rest keep their proportions" {
  members = [slider("a", 10), slider("b", 30, min: 27), slider("c", 40), slider("d", 20)]
  var board = board_of(members, :proportional)
  board.set("a", 43)
  expect amounts(board) == [43, 27, 20, 10]
}

test "sliders at zero share equally in what the others can't take" {
  members = [slider("a", 90), slider("b", 0), slider("c", 10, max: 20), slider("d", 0)]
  var board = board_of(members, :proportional)
  board.set("a", 85)
  expect amounts(board) == [85, 0, 15, 0]
  board.set("a", 71)
  expect amounts(board) == [71, 5, 20, 4]
}

test "a coarse slider rounds its share, and the fine ones spread the difference" {
  members = [slider("a", 0), slider("b", 25), slider("c", 50, step: 10), slider("d", 25)]
  var board = board_of(members, :proportional)
  board.set("a", 24)
  expect amounts(board) == [24, 18, 40, 18]
}

test "proportions yield to the only steps that add up" {
  members = [slider("a", 0), slider("b", 30, step: 3), slider("c", 30, step: 5)]
  var board = board_of(members, :proportional)
  board.set("a", 9)
  expect amounts(board) == [9, 21, 30]
}

test "each group divides its change by its own policy" {
  even = group("even", [slider("a", 20), slider("b", 20)], :proportional)
  ordered = group("ordered", [slider("c", 20), slider("d", 20)], :next_neighbor)
  var board = board_of([even, ordered, slider("e", 0)], :proportional)
  board.set("e", 20)
  expect amounts(board) == [30, 15, 15, 30, 10, 20, 20]
}

test "what a group's steps can't give is spread over all the others" {
  gappy = group("g", [slider("fine", 1), slider("coarse", 99, step: 50)])
  var board = board_of([slider("a", 0), slider("b", 100), slider("c", 100), gappy], :proportional)
  board.set("a", 61)
  expect amounts(board) == [61, 70, 70, 99, 0, 99]
}

test "a group whose steps leave gaps goes ahead of a slider with its step" {
  // The group's share of 3 is halfway between the 1 and the 5 that it can give.
  gappy = group("g", [slider("fine", 1), slider("coarse", 99, step: 5)])
  var board = board_of([slider("a", 0), slider("b", 100), gappy], :proportional)
  board.set("a", 6)
  expect amounts(board) == [6, 95, 99, 0, 99]
}

test "one slider doesn't bear the rounding of many groups" {
  // Each group can give 0 or 10, but not its share of 5.
  teams = List.filled_by(10, at => {
    group("team {at}", [slider("x{at}", 100, step: 10), slider("y{at}", 100, step: 25)])
  })

  var board = board_of([slider("a", 0), slider("cash", 200)] + teams, :proportional)
  board.set("a", 55)
  expect board.amount("cash") == 195
  for at, team in teams {
    expect board.amount(team.name) == if at % 2 == 0 { 200 } else { 190 }
  }
}

test "when a coarse slider can't take its share, the others divide it in proportion" {
  equals = ["b", "c", "d", "e"].map(name => slider(name, 1000, step: 100))
  var board = board_of([slider("a", 0), slider("x", 1000, step: 250)] + equals, :proportional)
  board.set("a", 700)
  expect amounts(board) == [700, 1000, 800, 800, 800, 900]
}

test "a slider at zero doesn't receive the share that a coarse one can't take" {
  members = [
    slider("a", 200),
    slider("x", 200, step: 25),
    slider("b", 100, step: each(10, 20)),
    slider("empty", 0, step: 10),
  ]

  var board = board_of(members, :proportional)
  board.set("a", 160)
  expect amounts(board) == [160, 200, 140, 0]
}

test "a slider at zero receives nothing, if the others' steps can add up without it" {
  members = [slider("a", 90), slider("b", 90, step: 25), slider("c", 90, step: 10), slider("d", 0)]
  var board = board_of(members, :proportional)
  board.set("a", 50)
  expect amounts(board) == [50, 90, 130, 0]
}

test "a slider at zero doesn't receive what a group's steps leave to a coarser slider" {
  members = [
    slider("a", 300),
    slider("b", 58, max: 93, step: 25),
    slider("c", 120, step: 25),
    slider("d", 464, step: 20),
    slider("e", 100, step: 20),
    group("g", [slider("x", 60, step: 50), slider("y", 60, step: 7)]),
    slider("empty", 0, step: 10),
  ]

  var board = board_of(members, :proportional)
  expect board.set("a", 53) == 53 and board.amount("empty") == 0
}

test "coarse sliders that have to give less than their shares do so together" {
  equals = ["b", "c"].map(name => slider(name, 700, step: 7))
  var board = board_of([slider("a", 0)] + equals + [slider("d", 700, step: 5)], :proportional)
  board.set("a", 101)
  expect amounts(board) == [101, 672, 672, 655]
}

test "small sliders don't pay for a coarse slider's rounding" {
  dough = [
    slider("water", 100),
    slider("flour", 240, step: 10),
    slider("salt", 4),
    slider("yeast", 10),
  ]
  var board = board_of(dough, :proportional)
  board.set("water", 194)
  expect amounts(board) == [194, 150, 3, 7]
}

test "a coarse slider takes the step nearest its share, whether it gives or receives" {
  members = [slider("savings", 200), slider("food", 320, step: 10), slider("fun", 31)]
  var board = board_of(members, :proportional)
  board.begin_drag("savings")
  board.drag_to(308)
  expect amounts(board) == [308, 220, 23]
  board.drag_to(92)
  expect amounts(board) == [92, 420, 39]
  board.drag_to(200)
  expect amounts(board) == [200, 320, 31]
}

test "the coarsest step goes first, and what's left is shared out afresh" {
  others = [slider("a", 100, step: 50), slider("b", 180, step: 10), slider("c", 75, step: 25)]
  var board = board_of([slider("x", 0)] + others, :proportional)
  board.set("x", 110)
  expect amounts(board) == [110, 50, 120, 75]
}

test "a coarse slider's share includes its part of what a limit keeps from another" {
  others = [slider("a", 200, step: 25), slider("b", 200, max: 205), slider("c", 100)]
  var board = board_of([slider("x", 100)] + others, :proportional)
  board.set("x", 35)
  expect amounts(board) == [35, 250, 205, 110]
}

test "a share that's halfway between two steps takes the smaller" {
  members = [slider("x", 0), slider("a", 100, step: 10), slider("b", 100)]
  var board = board_of(members, :proportional)
  board.set("x", 30)
  expect amounts(board) == [30, 90, 80]
}

test "small sliders make up a move that nothing else can, unless they're locked" {
  dough = [
    slider("water", 330),
    slider("flour", 500, step: 25),
    slider("rye", 150, step: 25),
    slider("salt", 12),
    slider("yeast", 8),
  ]

  var board = board_of(dough, :proportional)
  board.set("water", 350)
  expect amounts(board) == [350, 500, 150, 0, 0]

  board = board_of(dough, :proportional)
  for name in ["salt", "yeast"] { board.set_locked(name, true) }
  board.set("water", 350)
  expect amounts(board) == [355, 475, 150, 12, 8]
}
