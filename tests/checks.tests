// Checks that any test can make. They list no distances, so they suit boards of any size.

import sliders { Blocker, Board, Reading, Slider }
import ./plain_board { allows, change_all, flattened, named, others_of }

// Every slider has kept to the lock, limits and step that it had at the start, and every group adds
// up to its total.
pub fn expect_balanced(start: Slider, board: Board) {
  amounts = board.amounts()
  for slider in flattened(start) {
    amount = amounts[slider.name]
    expect allows(slider, amount)
    expect slider.members.is_empty() or slider.members.sum(each => amounts[each.name]) == amount
  }
}

// The named slider has gone one way and the others in its group the other, and nothing else has
// moved.
pub fn expect_fair_move(start: Slider, name: Str, target: Int, board: Board) {
  expect_balanced(start, board)
  expect board.amount(start.name) == start.amount

  held = named(start, name)
  sign = (board.amount(name) - held.amount).sign()
  (along, against) = (flattened(held), others_of(start, name).flat_map(flattened))
  for slider in flattened(start) {
    amount = board.amount(slider.name)
    expect target != held.amount or amount == slider.amount

    way = if along.has(slider) { sign } else if against.has(slider) { -sign } else { 0 }
    expect [0, way].has((amount - slider.amount).sign())
  }
}

// A drag reaches both ends of the range in a new board's reading, by fair moves, and goes no
// farther.
pub fn expect_ends_are_reached(whole: Slider, reading: Reading) {
  (low, high) = (reading.lowest.amount, reading.highest.amount)
  var board = Board.new(whole)
  board.begin_drag(reading.name)
  expect board.drag_to(Int.min_value()) == low and board.drag_to(0) == low
  expect board.drag_to(Int.max_value()) == high
  for target in [low, low + (high - low) / 3, high] {
    board.drag_to(target)
    expect_fair_move(whole, reading.name, target, board)
  }
}

pub fn expect_all_ends_are_reached(whole: Slider) {
  for reading in Board.new(whole).readings() { expect_ends_are_reached(whole, reading) }
}

// There's a blocker, none is repeated, and each is true of its slider.
pub fn expect_sound(blockers: [Blocker], whole: Slider) {
  expect not blockers.is_empty() and Set.of(blockers).size == blockers.size
  expect blockers.all(blocker => is_true(blocker, whole))
}

fn is_true(blocker: Blocker, whole: Slider) -> Bool {
  match blocker {
    :locked(name) => named(whole, name).is_locked
    :minimum(name, least) => named(whole, name).min == least
    :maximum(name, most) => named(whole, name).max == most
    :step(name, step) => named(whole, name).step == step and step > 1
    :total(name, total) => named(whole, name).amount == total
  }
}

// Takes away every lock, limit and step that isn't among the blockers.
pub fn with_only(take whole: Slider, blockers: [Blocker]) -> Slider {
  change_all(edit whole, (edit slider) => {
    if not blockers.has(:locked(slider.name)) { slider.is_locked = false }
    if not blockers.has(:minimum(slider.name, slider.min)) { slider.min = 0 }
    if slider.max is some(most) and not blockers.has(:maximum(slider.name, most)) {
      slider.max = none
    }

    if not blockers.has(:step(slider.name, slider.step)) { slider.step = 1 }
  })

  whole
}
