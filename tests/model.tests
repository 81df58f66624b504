// Plays random events on random boards, and checks every rule in NOTES.md after each.

import random
import sliders { Blocker, Board, Policy, Slider }
import ./plain_blockers { blockers_at_end }
import ./plain_board { allows, change_all, flattened, group_of, named, others_of, reachable }
import ./plain_policy { Touches, amounts_after }

pub type Small = Int where 0 <= it <= 12

// The makings of one slider. Those that no later sketch picks as their group have no members.
pub data Sketch {
  group: Small,
  amount: Small,
  below: Small?,
  above: Small?,
  step: Small,
  lock: Small,
  policy: Policy,
}

const steps = [1, 2, 3, 1, 5, 1, 4, 2, 1, 3, 7, 6, 1]
const groups = [0, 0, 0, 1, 2, 0, 1, 2, 3, 4, 0, 1, 0]

pub fn sketched(sketches: [Sketch], at: Int, scale: Int, step_sizes: [Int] = steps) -> Slider {
  var members = List<Slider>()
  for later in at + 1..sketches.size {
    if groups[sketches[later].group] % later == at {
      members.push(sketched(sketches, later, scale, step_sizes))
    }
  }

  sketch = sketches[at]
  amount = if members.is_empty() { sketch.amount * scale } else { members.sum(each => each.amount) }
  Slider {
    name: "{at}",
    amount,
    min: sketch.below.map(below => max(amount - below * scale, 0)) else 0,
    max: sketch.above.map(above => amount.saturating_add(above * scale)),
    step: step_sizes[sketch.step],
    is_locked: sketch.lock == 3,
    policy: sketch.policy,
    members,
  }
}

fn expect_fair_move(start: Slider, name: Str, target: Int, board: Board) {
  held = named(start, name)
  sign = (board.amount(name) - held.amount).sign()
  (along, against) = (flattened(held), others_of(start, name).flat_map(flattened))
  expect board.amount(start.name) == start.amount
  for slider in flattened(start) {
    amount = board.amount(slider.name)
    expect allows(slider, amount)
    expect slider.members.is_empty()
      or slider.members.sum(each => board.amount(each.name)) == amount
    expect target != held.amount or amount == slider.amount

    way = if along.has(slider) { sign } else if against.has(slider) { -sign } else { 0 }
    expect [0, way].has((amount - slider.amount).sign())
  }
}

fn expect_exact_move(start: Slider, touches: Touches, name: Str, target: Int, board: Board) {
  expect_fair_move(start, name, target, board)
  from = named(start, name).amount
  expect board.amount(name)
    == reachable(start, name).min_by(to => ((to - target).abs(), (to - from).abs()))
  expect board.amounts() == amounts_after(start, touches, name, board.amount(name))
}

// Takes away every lock, limit and step that isn't among the blockers.
pub fn with_only(take whole: Slider, blockers: [Blocker]) -> Slider {
  change_all(edit whole, (edit slider) => {
    if not blockers.has(:locked(slider.name)) { slider.is_locked = false }
    if not blockers.has(:minimum(slider.name, slider.min)) { slider.min = 0 }
    if slider.max is some(most) and not blockers.has(:maximum(slider.name, most)) {
      slider.max = none
    }

    if not blockers.has(:step(slider.name, slider.step)) { slider.step = 1 }
  })

  whole
}

pub fn is_true(blocker: Blocker, whole: Slider) -> Bool {
  match blocker {
    :locked(name) => named(whole, name).is_locked
    :minimum(name, least) => named(whole, name).min == least
    :maximum(name, most) => named(whole, name).max == most
    :step(name, step) => named(whole, name).step == step and step > 1
    :total(name, total) => named(whole, name).amount == total
  }
}

// The state at the start of a drag, and the slider that's held.
pub data Held { name: Text, start: Slider }

pub fn expect_true_readings(now: Slider, held: Held?, board: Board) {
  for reading in board.readings() {
    name = reading.name
    expect reading == board.reading(name) and reading.is_locked == named(now, name).is_locked
    expect reading.group == group_of(now, name).map(group => group.name)

    start = if held is some(drag) and drag.name == name { drag.start } else { now }
    (lowest, highest) = (reading.lowest, reading.highest)
    amounts = reachable(start, name)
    expect amounts.first() == lowest.amount and amounts.last() == highest.amount
    expect reachable(with_only(start, lowest.blockers), name).first() == lowest.amount
    expect reachable(with_only(start, highest.blockers), name).last() == highest.amount
    for (stop, sign) in [(lowest, -1), (highest, 1)] {
      expect Set.of(stop.blockers) == blockers_at_end(start, name, sign)
      expect Set.of(stop.blockers).size == stop.blockers.size
      expect not stop.blockers.is_empty() and stop.blockers.all(blocker => is_true(blocker, start))
    }
  }
}

const slider_count = 8

type Pick = Int where 0 <= it < slider_count
type Offset = Int where -15 <= it <= 15
type Ending = let_go | return_first | cancel
type Event = set(Pick, Offset) | lock(Pick, Bool) | drag(Pick, [Offset; 2], Ending)

pub fn with_amounts_of(take whole: Slider, board: Board) -> Slider {
  amounts = board.amounts()
  change_all(
    edit whole,
    (edit slider) => slider.amount = amounts.get(slider.name) else panic("it's listed"),
  )
  whole
}

fn play_drag(edit board: Board, held: Held, touches: Touches, offsets: [Offset], ending: Ending) {
  (before, from) = (board.amounts(), board.amount(held.name))
  board.begin_drag(held.name)
  for offset in offsets {
    board.drag_to(from + offset)
    expect_exact_move(held.start, touches, held.name, from + offset, board)
    expect_true_readings(with_amounts_of(held.start, board), held, board)
  }

  if ending is :return_first { board.drag_to(from) }
  if ending is :cancel { board.cancel_drag() } else { board.end_drag() }
  expect ending is :let_go or board.amounts() == before
}

test "every rule holds after every event" (sketches: [Sketch; slider_count], events: [Event; 5]) {
  set_time_limit(120s)
  var model = sketched(sketches, 0, 1), board = Board.new(model), touches = Touches {}
  for event in events {
    match event {
      :set(pick, offset) => {
        target = board.amount("{pick}") + offset
        board.set("{pick}", target)
        expect_exact_move(model, touches, "{pick}", target, board)
        touches.add(model, "{pick}")
      }
      :lock(pick, is_locked) => {
        before = board.amounts()
        board.set_locked("{pick}", is_locked)
        change_all(edit model, (edit slider) => if slider.name == "{pick}" {
          slider.is_locked = is_locked
        })

        expect board.amounts() == before
      }
      :drag(pick, offsets, ending) => {
        play_drag(edit board, Held { name: "{pick}", start: model }, touches, offsets, ending)
        if ending is not :cancel { touches.add(model, "{pick}") }
      }
    }

    model = with_amounts_of(model, board)
    expect_true_readings(model, none, board)
  }
}

// The largest scale makes a whole that only just fits in an Int.
pub type Scale = Int where 1 <= it <= 109_802_048_057_794_950

test "with huge amounts, moves are fair and end where the ranges say" (
  sketches: [Sketch; slider_count],
  scale: Scale,
) {
  expect_ends_are_reached(sketched(sketches, 0, scale))
}

pub fn expect_ends_are_reached(whole: Slider) {
  var board = Board.new(whole)
  for reading in board.readings() {
    (low, high) = (reading.lowest.amount, reading.highest.amount)
    board.begin_drag(reading.name)
    expect board.drag_to(Int.min_value()) == low and board.drag_to(Int.max_value()) == high
    for target in [low, low + (high - low) / 3, high] {
      board.drag_to(target)
      expect_fair_move(whole, reading.name, target, board)
    }

    board.cancel_drag()
  }
}

// The boards above are often stuck fast, and few have been touched much. These have room to move,
// and long runs of events, so that the order of touches keeps deciding who gives way.
pub fn roomy_sketches(edit rng: random.Rng, count: Int) -> List<Sketch> {
  List.filled_by(count, _ => Sketch {
    group: rng.below(13),
    amount: rng.below(13),
    below: if rng.below(5) == 0 { rng.below(13) } else { none },
    above: if rng.below(5) == 0 { rng.below(13) } else { none },
    step: if rng.below(3) == 0 { rng.below(13) } else { 0 },
    lock: rng.below(13),
    policy: Policy.all[rng.below(3)],
  })
}

test "each group's policy decides who gives way, through a long run of events" (seed: u64) {
  set_time_limit(120s)
  var rng = random.new(seed)
  var model = sketched(roomy_sketches(edit rng, 14), 0, 1), board = Board.new(model)
  var touches = Touches {}
  for _ in 0..30 {
    name = "{rng.below(14)}"
    target = board.amount(name) + rng.below(31) - 15
    is_typed = rng.below(2) == 0
    if is_typed {
      board.set(name, target)
    } else {
      board.begin_drag(name)
      board.drag_to(target)
    }

    expect board.amounts() == amounts_after(model, touches, name, board.amount(name))
    if is_typed or rng.below(3) > 0 {
      board.end_drag()
      touches.add(model, name)
    } else {
      board.cancel_drag()
    }

    // Locking isn't a touch.
    other = named(model, "{rng.below(14)}")
    board.set_locked(other.name, other.is_locked)
    model = with_amounts_of(model, board)
  }
}

test "exactly the right blockers are named on roomier boards too" (seed: u64) {
  set_time_limit(120s)
  var rng = random.new(seed)
  whole = sketched(roomy_sketches(edit rng, 12), 0, 1)
  expect_true_readings(whole, none, Board.new(whole))
}

// This one doesn't use the model of the blockers, so it shares none of that model's beliefs.
test "without steps, a limit is only blamed if it's reached" (sketches: [Sketch; slider_count]) {
  var whole = sketched(sketches, 0, 1)
  change_all(edit whole, (edit slider) => slider.step = 1)
  var board = Board.new(whole)
  for reading in board.readings() {
    board.begin_drag(reading.name)
    for stop in [reading.lowest, reading.highest] {
      board.drag_to(stop.amount)
      for blocker in stop.blockers {
        if blocker is :minimum(name, limit) | :maximum(name, limit) {
          expect board.amount(name) == limit
        }
      }
    }

    board.cancel_drag()
  }
}

// Every step size but the first, which stays 1, is drawn afresh for each board.
pub fn random_steps(edit rng: random.Rng, most: Int) -> List<Int> {
  List.filled_by(steps.size, at => if at == 0 { 1 } else { 1 + rng.below(most) })
}

test "with steps of up to 40, moves and readings match the model" (seed: u64) {
  set_time_limit(120s)
  var rng = random.new(seed)
  sketches = roomy_sketches(edit rng, 7).map(sketch => Sketch { ..sketch, step: rng.below(13) })
  expect_model_is_matched(edit rng, sketched(sketches, 0, 7, random_steps(edit rng, 40)))
}

test "with steps that each divide the next, moves and readings match the model" (seed: u64) {
  set_time_limit(120s)
  var rng = random.new(seed)
  sketches = roomy_sketches(edit rng, 9).map(sketch => Sketch {
    ..sketch,
    below: if rng.below(2) == 0 { rng.below(13) } else { none },
    above: if rng.below(2) == 0 { rng.below(13) } else { none },
    step: rng.below(13),
  })

  round = [[1, 1, 3, 12], [1, 2, 6, 18], [1, 4, 8, 24]][rng.below(3)]
  step_sizes = List.filled_by(steps.size, at => round[at % 4])
  expect_model_is_matched(edit rng, sketched(sketches, 0, 1 + rng.below(7), step_sizes))
}

fn expect_model_is_matched(edit rng: random.Rng, whole: Slider) {
  var board = Board.new(whole)
  expect_true_readings(whole, none, board)
  for slider in flattened(whole) {
    target = slider.amount + rng.below(201) - 100
    board.begin_drag(slider.name)
    board.drag_to(target)
    expect_exact_move(whole, Touches {}, slider.name, target, board)
    board.cancel_drag()
  }
}

test "with forty sliders and steps of up to 1,000, moves are fair and reach the ends" (seed: u64) {
  set_time_limit(120s)
  var rng = random.new(seed)
  scale = 1 + rng.below(1000)
  expect_ends_are_reached(
    sketched(roomy_sketches(edit rng, 40), 0, scale, random_steps(edit rng, 1000))
  )
}

test "with steps of any size, moves are fair and reach the ends" (seed: u64, scale: Scale) {
  set_time_limit(120s)
  var rng = random.new(seed)

  // No slider holds more than a few hundred of its steps, which keeps the search short.
  step_sizes = steps.map(_ => scale / 8 + 1 + rng.below(scale))
  expect_ends_are_reached(sketched(roomy_sketches(edit rng, 4), 0, scale, step_sizes))
}
