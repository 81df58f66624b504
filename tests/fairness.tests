// What "in proportion" has to mean to a user, however it's worked out. These tests don't use the
// model of the policies, so they share none of its beliefs.

import random
import sliders { Board, Slider }
import ./helpers { board_of, group, slider }
import ./plain_board { allows, distances, flattened }
import ./random_boards { Recipe, any_board }

const steps = [2, 3, 5, 7, 10, 20, 25, 50]

fn any_step(edit rng: random.Rng) -> Int { steps[rng.below(steps.size)] }

// The bound is that of the worst of all the boards that this can draw, which is the next test's.
test "among equal amounts, a slider with no step stays near its share" (seed: u64) {
  set_time_limit(120s)
  var rng = random.new(seed)
  for _ in 0..50 {
    (first, second) = (any_step(edit rng), any_step(edit rng))
    var members = List.filled_by(1 + rng.below(20), at => {
      if rng.below(4) == 0 { return slider("{at}", 1000, step: first) }
      group("{at}", [slider("x{at}", 500, step: first), slider("y{at}", 500, step: second)])
    })

    members.insert(rng.below(members.size + 1), slider("fine", 1000))
    var board = board_of(members + [slider("held", 1000)], :proportional)
    share = rng.below(81) - 40
    board.set("held", 1000 - share * members.size)
    expect 10 * (board.amount("fine") - 1000 - share).abs() <= 9 * max(first, second)
  }
}

test "a slider with no step takes all of a move that's shorter than the others' step" {
  coarse = List.filled_by(15, at => slider("{at}", 1000, step: 50))
  var board = board_of(coarse + [slider("fine", 1000), slider("held", 1000)], :proportional)
  board.set("held", 1000 - 3 * 16)
  expect board.amount("fine") == 1000 + 3 + 45
}

test "beside one step size, a slider is half a step off at most, unless no more steps fit" (
  seed: u64,
) {
  set_time_limit(120s)
  var rng = random.new(seed)
  for _ in 0..50 {
    step = any_step(edit rng)
    coarse = List.filled_by(1 + rng.below(20), at => slider("{at}", 1000, step: step))
    var board = board_of(coarse + [slider("fine", 1000), slider("held", 1000)], :proportional)
    share = rng.below(81) - 40
    board.set("held", 1000 - share * (coarse.size + 1))
    part = (board.amount("fine") - 1000).abs()
    expect 2 * (part - share.abs()).abs() <= step or share.abs() < part < step
  }
}

// Nobody takes a part that another, which is further behind its share, has room to take instead.
// That's asked of sliders with the same step, and of any slider that was at zero.
fn expect_no_fairer_trade(members: [Slider], board: Board) {
  for ahead in members {
    change = board.amount(ahead.name) - ahead.amount
    for behind in members {
      if behind.step != ahead.step and (ahead.amount > 0 or behind.amount == 0) { continue }
      traded = ahead.step * behind.step / ahead.step.gcd(behind.step)
      now = board.amount(behind.name)
      if change.abs() < traded or not allows(behind, now + change.sign() * traded) { continue }

      // These are the two parts halfway through the trade, doubled.
      (more, less) = (2 * change.abs() - traded, 2 * (now - behind.amount).abs() + traded)
      expect more * behind.amount <= less * ahead.amount
      expect ahead.amount != behind.amount or more <= less
    }
  }
}

test "no slider takes a part that another has a better right to" (seed: u64) {
  set_time_limit(120s)
  var rng = random.new(seed)
  for _ in 0..50 {
    sizes = List.filled_by(3, _ => any_step(edit rng))
    members = List.filled_by(2 + rng.below(7), at => {
      amount = [0, 100, 100, rng.below(500)][rng.below(4)]
      Slider {
        ..slider("{at}", amount, step: sizes[rng.below(3)]),
        min: if rng.below(5) == 0 { rng.below(amount + 1) } else { 0 },
        max: if rng.below(5) == 0 { amount + rng.below(100) } else { none },
        is_locked: rng.below(12) == 0,
      }
    })

    groups = List.filled_by(rng.below(3), at => {
      group("g{at}", ["x{at}", "y{at}"].map(name => slider(name, 60, step: any_step(edit rng))))
    })

    var all = members + groups + [slider("held", 300)]
    rng.shuffle(edit all)
    var board = board_of(all, :proportional)
    board.set("held", rng.below(601))
    expect_no_fairer_trade(members, board)
  }
}

// A slider that could take part of a move.
data Taker { slider: Slider, step: Int, most: Int, has_gaps: Bool }

fn taker(slider: Slider, sign: Int, distance: Int) -> Taker {
  parts = distances([slider], sign, distance).keys()
  var step = 0, most = 0
  for part in parts { (step, most) = (step.gcd(part), max(most, part)) }
  Taker { slider, step: max(step, 1), most, has_gaps: (parts.size - 1) * step < most }
}

fn share_at(takers: [Taker], rate: F64) -> F64 {
  var total = 0.0
  for each in takers {
    total += min(rate * F64(max(each.slider.amount, 1)), F64(each.most))
  }

  total
}

// Closes in on the rate at which all the shares add up to the distance.
fn exact_share(first: [Taker], all: [Taker], distance: Int) -> F64 {
  var low = 0.0, high = F64(distance)
  for _ in 0..60 {
    middle = (low + high) / 2.0
    if share_at(all, middle) < F64(distance) { low = middle } else { high = middle }
  }

  share_at(first, high)
}

fn moved_by(sliders: [Slider], board: Board) -> Int {
  sliders.sum(each => board.amount(each.name) - each.amount)
}

// Of all the totals that add up to what these sliders took, none was nearer the first ones' share.
fn expect_first_are_nearest(takers: [Taker], sign: Int, board: Board) {
  leader = takers.min_by(each => (-each.step, not each.has_gaps)) else return
  first =
    takers.filter(each => each == leader or (not leader.has_gaps and each.step == leader.step))
  (own, rest) = (first.map(each => each.slider), takers.filter(each => not first.has(each)))
  distance = moved_by(takers.map(each => each.slider), board).abs()
  taken = moved_by(own, board).abs()

  // The share is lowered by far less than any two of its fractions differ, to break ties downward.
  share = exact_share(first, takers, distance) - 0.000_001
  later = distances(rest.map(each => each.slider), sign, distance)
  totals = distances(own, sign, distance).keys().filter(total => later.has(distance - total))
  expect totals.min_by(total => (F64(total) - share).abs()) == taken
}

fn expect_nearest_totals(members: [Slider], board: Board) {
  change = moved_by(members, board)
  (sign, distance) = (change.sign(), change.abs())
  others = members.filter(member => member.amount > 0)
  empty = members.filter(member => member.amount == 0)

  without_empty = distances(others, sign, distance)
  least = distances(empty, sign, distance).keys().filter(n => without_empty.has(distance - n)).min()
  expect least == moved_by(empty, board).abs()
  for sliders in [others, empty] {
    expect_first_are_nearest(sliders.map(each => taker(each, sign, distance)), sign, board)
  }
}

fn proportional_board(count: Int) -> Recipe {
  Recipe {
    count,
    sizes: :everyday,
    steps,
    policies: [:proportional],
    groups: 15,
    stepped_sliders: 67,
    stepped_groups: 0,
    limits: 30,
  }
}

test "at every depth, those that go first take the total nearest their exact share" (seed: u64) {
  set_time_limit(120s)
  var rng = random.new(seed)
  for _ in 0..10 {
    recipe = proportional_board(3 + rng.below(20))
    members = any_board(edit rng, recipe).members
    var board = board_of(members + [slider("held", 120)], :proportional)
    board.set("held", rng.below(241))
    expect_nearest_totals(members, board)
    for inner in members.flat_map(flattened) { expect_nearest_totals(inner.members, board) }
  }
}
