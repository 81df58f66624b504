// Plays random events on random boards, and checks every rule in NOTES.md after each. The model
// lists each possible distance one by one, and calls none of the package's code.

import sliders { Blocker, Board, Policy, Slider }

type Small = Int where 0 <= it <= 12

// The makings of one slider. Those that no later sketch picks as their group have no members.
data Sketch {
  group: Small,
  amount: Small,
  below: Small?,
  above: Small?,
  step: Small,
  lock: Small,
  policy: Policy,
}

const steps = [1, 2, 3, 1, 5, 1, 4, 2, 1, 3, 7, 6, 1]
const groups = [0, 0, 0, 1, 2, 0, 1, 2, 3, 4, 0, 1, 0]

fn sketched(sketches: [Sketch], at: Int, scale: Int) -> Slider {
  var members = List<Slider>()
  for later in at + 1..sketches.size {
    if groups[sketches[later].group] % later == at {
      members.push(sketched(sketches, later, scale))
    }
  }

  sketch = sketches[at]
  amount = if members.is_empty() { sketch.amount * scale } else { members.sum(each => each.amount) }
  Slider {
    name: "{at}",
    amount,
    min: sketch.below.map(below => max(amount - below * scale, 0)) else 0,
    max: sketch.above.map(above => amount.saturating_add(above * scale)),
    step: steps[sketch.step],
    is_locked: sketch.lock == 3,
    policy: sketch.policy,
    members,
  }
}

fn flattened(slider: Slider) -> List<Slider> { [slider] + slider.members.flat_map(flattened) }

fn change_all(edit slider: Slider, change: fn(edit Slider)) {
  change(edit slider)
  for edit member in slider.members { change_all(edit member, change) }
}

fn named(whole: Slider, name: Str) -> Slider {
  flattened(whole).first_where(slider => slider.name == name) else panic("the name exists")
}

fn others_of(whole: Slider, name: Str) -> List<Slider> {
  for group in flattened(whole) {
    others = group.members.filter(member => member.name != name)
    if others.size < group.members.size { return others }
  }

  []
}

fn allows(slider: Slider, amount: Int) -> Bool {
  if slider.is_locked { return amount == slider.amount }
  slider.min <= amount <= (slider.max else amount) and (amount - slider.amount) % slider.step == 0
}

// Every distance, up to the most, that some sliders can move between them. The sign says which way.
fn distances(sliders: [Slider], sign: Int, most: Int) -> Set<Int> {
  var sums = Set.of([0])
  for slider in sliders {
    inner = distances(slider.members, sign, most)
    var next = Set<Int>()
    for distance in 0..=most {
      if not allows(slider, slider.amount + sign * distance) { continue }
      if not slider.members.is_empty() and not inner.has(distance) { continue }
      for sum in sums {
        if sum + distance <= most { next.add(sum + distance) }
      }
    }

    sums = next
  }

  sums
}

// Every amount that a slider can be moved to, in rising order.
fn reachable(whole: Slider, name: Str) -> List<Int> {
  slider = named(whole, name)
  [-1, 1]
    .flat_map(sign => {
      others = distances(others_of(whole, name), -sign, whole.amount)
      both = distances([slider], sign, whole.amount).intersection(others)
      both.map(distance => slider.amount + sign * distance)
    })
    .sorted()
}

fn expect_fair_move(start: Slider, name: Str, target: Int, board: Board) {
  held = named(start, name)
  sign = (board.amount(name) - held.amount).sign()
  (along, against) = (flattened(held), others_of(start, name).flat_map(flattened))
  expect board.amount(start.name) == start.amount
  for slider in flattened(start) {
    amount = board.amount(slider.name)
    expect allows(slider, amount)
    expect slider.members.is_empty()
      or slider.members.sum(each => board.amount(each.name)) == amount
    expect target != held.amount or amount == slider.amount

    way = if along.has(slider) { sign } else if against.has(slider) { -sign } else { 0 }
    expect [0, way].has((amount - slider.amount).sign())
  }
}

fn expect_nearest_move(start: Slider, name: Str, target: Int, board: Board) {
  expect_fair_move(start, name, target, board)
  from = named(start, name).amount
  expect board.amount(name)
    == reachable(start, name).min_by(to => ((to - target).abs(), (to - from).abs()))
}

// Takes away every lock, limit and step that isn't among the blockers.
fn with_only(take whole: Slider, blockers: [Blocker]) -> Slider {
  change_all(edit whole, (edit slider) => {
    if not blockers.has(:locked(slider.name)) { slider.is_locked = false }
    if not blockers.has(:minimum(slider.name, slider.min)) { slider.min = 0 }
    if slider.max is some(most) and not blockers.has(:maximum(slider.name, most)) {
      slider.max = none
    }

    if not blockers.has(:step(slider.name, slider.step)) { slider.step = 1 }
  })

  whole
}

fn is_true(blocker: Blocker, whole: Slider) -> Bool {
  match blocker {
    :locked(name) => named(whole, name).is_locked
    :minimum(name, least) => named(whole, name).min == least
    :maximum(name, most) => named(whole, name).max == most
    :step(name, step) => named(whole, name).step == step and step > 1
    :total(name, total) => named(whole, name).amount == total
  }
}

// The state at the start of a drag, and the slider that's held.
data Held { name: Text, start: Slider }

fn expect_true_readings(now: Slider, held: Held?, board: Board) {
  for reading in board.readings() {
    name = reading.name
    expect reading == board.reading(name) and reading.is_locked == named(now, name).is_locked

    start = if held is some(drag) and drag.name == name { drag.start } else { now }
    (lowest, highest) = (reading.lowest, reading.highest)
    amounts = reachable(start, name)
    expect amounts.first() == lowest.amount and amounts.last() == highest.amount
    expect reachable(with_only(start, lowest.blockers), name).first() == lowest.amount
    expect reachable(with_only(start, highest.blockers), name).last() == highest.amount
    for stop in [lowest, highest] {
      expect not stop.blockers.is_empty() and stop.blockers.all(blocker => is_true(blocker, start))
    }
  }
}

const slider_count = 8

type Pick = Int where 0 <= it < slider_count
type Offset = Int where -15 <= it <= 15
type Ending = let_go | return_first | cancel
type Event = set(Pick, Offset) | lock(Pick, Bool) | drag(Pick, [Offset; 2], Ending)

fn with_amounts_of(take whole: Slider, board: Board) -> Slider {
  amounts = board.amounts()
  change_all(
    edit whole,
    (edit slider) => slider.amount = amounts.get(slider.name) else panic("it's listed"),
  )
  whole
}

fn play_drag(edit board: Board, held: Held, offsets: [Offset], ending: Ending) {
  (before, from) = (board.amounts(), board.amount(held.name))
  board.begin_drag(held.name)
  for offset in offsets {
    board.drag_to(from + offset)
    expect_nearest_move(held.start, held.name, from + offset, board)
    expect_true_readings(with_amounts_of(held.start, board), held, board)
  }

  if ending is :return_first { board.drag_to(from) }
  if ending is :cancel { board.cancel_drag() } else { board.end_drag() }
  expect ending is :let_go or board.amounts() == before
}

test "every rule holds after every event" (sketches: [Sketch; slider_count], events: [Event; 5]) {
  set_time_limit(120s)
  var model = sketched(sketches, 0, 1), board = Board.new(model)
  for event in events {
    match event {
      :set(pick, offset) => {
        target = board.amount("{pick}") + offset
        board.set("{pick}", target)
        expect_nearest_move(model, "{pick}", target, board)
      }
      :lock(pick, is_locked) => {
        before = board.amounts()
        board.set_locked("{pick}", is_locked)
        change_all(edit model, (edit slider) => if slider.name == "{pick}" {
          slider.is_locked = is_locked
        })

        expect board.amounts() == before
      }
      :drag(pick, offsets, ending) =>
        play_drag(edit board, Held { name: "{pick}", start: model }, offsets, ending)
    }

    model = with_amounts_of(model, board)
    expect_true_readings(model, none, board)
  }
}

// The largest scale makes a whole that only just fits in an Int.
type Scale = Int where 1 <= it <= 109_802_048_057_794_950

test "with huge amounts, moves are fair and end where the ranges say" (
  sketches: [Sketch; slider_count],
  scale: Scale,
) {
  whole = sketched(sketches, 0, scale)
  var board = Board.new(whole)
  for reading in board.readings() {
    (low, high) = (reading.lowest.amount, reading.highest.amount)
    board.begin_drag(reading.name)
    expect board.drag_to(Int.min_value()) == low and board.drag_to(Int.max_value()) == high
    for target in [low, low + (high - low) / 3, high] {
      board.drag_to(target)
      expect_fair_move(whole, reading.name, target, board)
    }

    board.cancel_drag()
  }
}
