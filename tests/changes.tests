// Changes the total and the limits of random boards, and adds and removes sliders, between ordinary
// edits. The model adds and removes in the ticket's words, by moving a plain slider from zero or to
// it.

import random
import sliders { Blocker, Board, LimitError, MemberError, Slider }
import ./helpers { slider }
import ./model {
  Scale, Sketch, expect_true_readings, is_true, random_steps, roomy_sketches, sketched,
  with_amounts_of, with_only,
}
import ./plain_blockers { blockers_at_end, blockers_of_amount, blockers_of_total }
import ./plain_board {
  allows, change_all, distances, flattened, group_of, named, others_of, reachable, reachable_totals,
}
import ./plain_policy { Touches, amounts_after, amounts_with_total }

// A board, and the model that it's kept in step with.
type Game { board: Board, model: Slider, touches: Touches = Touches {} }

fn Game.set(edit self, name: Str, target: Int) {
  landed = @board.set(name, target)
  @expect_amounts(amounts_after(@model, @touches, name, landed))
  @touches.add(@model, name)
}

fn Game.set_total(edit self, target: Int) {
  from = @model.amount
  nearest = reachable_totals(@model, 2 * (target - from).abs())
      .min_by(to => ((to - target).abs(), (to - from).abs()))
    else panic("the total can stay put")
  expect @board.set_total(target) == nearest
  @expect_amounts(amounts_with_total(@model, @touches, nearest))
}

fn Game.add(edit self, group: Slider, at: Int, newcomer: Slider) {
  before = group.members.get(at)?.name
  names = flattened(@model).map(each => each.name)
  if group.members.is_empty() {
    expect @board.add(group.name, newcomer) fails :no_members(group.name)
  } else if flattened(newcomer).first_where(each => names.has(each.name)) is some(taken) {
    expect @board.add(group.name, newcomer, before) fails :duplicate_name(taken.name)
  } else if not distances(group.members, -1, newcomer.amount).has(newcomer.amount) {
    @board.add(group.name, newcomer, before) catch MemberError(refusal) {
      return @expect_no_room(refusal, group, newcomer, -1)
    }

    panic("it's refused")
  } else {
    @board.add(group.name, newcomer, before)
    @change(group.name, (edit each) => each.members.insert(at, slider(newcomer.name, 0)))
    var amounts = amounts_after(@model, @touches, newcomer.name, newcomer.amount)
    for each in flattened(newcomer) { amounts[each.name] = each.amount }
    @change(newcomer.name, (edit each) => each = newcomer)
    @expect_amounts(amounts)
    @touches.add(@model, newcomer.name)
  }
}

fn Game.remove(edit self, name: Str) {
  (leaver, others) = (named(@model, name), others_of(@model, name))
  group = group_of(@model, name) else {
    expect @board.remove(name) fails :is_the_whole(name)
    return
  }

  if others.is_empty() {
    expect @board.remove(name) fails :only_member(name)
  } else if flattened(leaver).first_where(each => each.is_locked) is some(fixed) {
    expect @board.remove(name) fails MemberError.locked(fixed.name)
  } else if not distances(others, 1, leaver.amount).has(leaver.amount) {
    @board.remove(name) catch MemberError(refusal) {
      return @expect_no_room(refusal, group, leaver, 1)
    }

    panic("it's refused")
  } else {
    @board.remove(name)
    @change(name, (edit each) => each = slider(name, leaver.amount))
    var amounts = amounts_after(@model, @touches, name, 0)
    _ = amounts.swap_remove(name)
    @change(group.name, (edit each) => each.members = others)
    @expect_amounts(amounts)
    @touches.names.retain(touched => not flattened(leaver).any(gone => gone.name == touched))
  }
}

fn Game.set_limits(edit self, name: Str, min: Int, max: Int?) {
  if min < 0 {
    expect @board.set_limits(name, min, max) fails :negative_minimum(name)
    return
  }

  if min > (max else min) {
    expect @board.set_limits(name, min, max) fails :minimum_above_maximum(name)
    return
  }

  // Its old limits don't hold it back.
  from = named(@model, name).amount
  within =
    reachable(with_limits(@model, name, 0, none), name).filter(to => min <= to <= (max else to))
  to = within.min_by(to => (to - from).abs()) else {
    _ = @board.set_limits(name, min, max) catch LimitError(refusal) {
      return @expect_out_of_reach(refusal, name, min, max)
    }

    panic("it's refused")
  }

  expect @board.set_limits(name, min, max) == to
  amounts = amounts_after(@model, @touches, name, to)
  @model = with_limits(@model, name, min, max)
  @expect_amounts(amounts)
}

fn with_limits(take whole: Slider, name: Str, min: Int, max: Int?) -> Slider {
  change_all(edit whole, (edit each) => if each.name == name { each = Slider { ..each, min, max } })
  whole
}

fn Game.change(edit self, name: Str, change: fn(edit Slider)) {
  change_all(edit @model, (edit each) => if each.name == name { change(edit each) })
}

fn Game.expect_amounts(edit self, amounts: Map<Text, Int>) {
  expect @board.amounts() == amounts
  expect flattened(@model).all(each => allows(each, amounts[each.name]))
  @model = with_amounts_of(@model, @board)
}

fn Game.expect_no_room(self, refusal: MemberError, group: Slider, mover: Slider, sign: Int) {
  :no_room(most, blockers) = refusal else panic("it's refused for room")
  others = group.members.filter(member => member.name != mover.name)
  expect Set.of(blockers) == blockers_of_amount(group, others, sign, mover.amount)
  expect_sound(blockers, @model)

  // With nothing but the blockers in their way, the others can still do no better.
  for members in [others, others.map(other => with_only(other, blockers))] {
    expect distances(members, sign, mover.amount).keys().max() == most
  }
}

fn Game.expect_out_of_reach(self, refusal: LimitError, name: Str, min: Int, max: Int?) {
  :out_of_reach(farthest, blockers) = refusal else panic("it's refused as out of reach")
  sign = if named(@model, name).amount < min { 1 } else { -1 }
  free = reachable(with_limits(@model, name, 0, none), name)
  short = free.filter(to => if sign > 0 { to < min } else { to > (max else to) })
  expect short.max_by(to => sign * to) == farthest

  asked = if sign > 0 {
    with_limits(@model, name, 0, max)
  } else {
    with_limits(@model, name, min, none)
  }

  expect Set.of(blockers) == blockers_at_end(asked, name, sign)
  expect_sound(blockers, asked)

  // With nothing but the blockers in its way, the slider can still do no better.
  expect reachable(with_only(asked, blockers), name).max_by(to => sign * to) == farthest
}

fn expect_sound(blockers: [Blocker], whole: Slider) {
  expect not blockers.is_empty() and Set.of(blockers).size == blockers.size
  expect blockers.all(blocker => is_true(blocker, whole))
}

// The names are drawn from a few, so some are taken and some have been freed.
fn any_newcomer(edit rng: random.Rng) -> Slider {
  var newcomer = sketched(roomy_sketches(edit rng, [1, 1, 2, 4][rng.below(4)]), 0, 1)
  first = rng.below(30)
  change_all(edit newcomer, (edit each) => {
    each.name = "{first + (each.name.to_int() else panic("sketches are numbered"))}"
  })

  newcomer
}

test "the board follows the model through a long run of changes" (seed: u64) {
  set_time_limit(120s)
  var rng = random.new(seed)
  model = sketched(roomy_sketches(edit rng, 10), 0, 1)
  var game = Game { board: Board.new(model), model }
  for _ in 0..45 {
    all = flattened(game.model)
    picked = all[rng.below(all.size)]
    match rng.below(9) {
      0 => game.set(picked.name, picked.amount + rng.below(31) - 15)
      1 => game.set_total(game.model.amount + rng.below(41) - 20)
      2 => game.remove(picked.name)
      3..=5 => {
        min = if rng.below(3) == 0 { 0 } else { picked.amount + rng.below(21) - 12 }
        max = if rng.below(3) == 0 { none } else { picked.amount + rng.below(25) - 10 }
        game.set_limits(picked.name, min, max)
      }
      else => {
        group = if rng.below(4) == 0 {
          picked
        } else {
          group_of(game.model, picked.name) else picked
        }

        game.add(group, rng.below(group.members.size + 1), any_newcomer(edit rng))
      }
    }

    // This checks the order, the groups, the locks and the limits, after a refusal too.
    expect game.board.readings() == Board.new(game.model).readings()
  }

  expect_true_readings(game.model, none, game.board)
}

// Narrow limits and larger steps, so that the limits often lie between two reachable amounts.
test "with steps of up to 40, new limits match the model" (seed: u64) {
  set_time_limit(120s)
  var rng = random.new(seed)
  sketches = roomy_sketches(edit rng, 7).map(sketch => Sketch { ..sketch, step: rng.below(13) })
  model = sketched(sketches, 0, 7, random_steps(edit rng, 40))
  for picked in flattened(model) {
    var game = Game { board: Board.new(model), model }
    min = (picked.amount + rng.below(81) - 50).abs()
    game.set_limits(picked.name, min, min + rng.below(25))
    expect game.board.readings() == Board.new(game.model).readings()
  }
}

test "the total's range and its blockers match the model" (seed: u64) {
  set_time_limit(120s)
  var rng = random.new(seed)
  for _ in 0..10 {
    var whole = sketched(roomy_sketches(edit rng, 1 + rng.below(9)), 0, 1)

    // The model lists every total, so it needs an end. The next test goes without.
    whole.max = whole.amount + rng.below(60)
    board = Board.new(whole)
    (lowest, highest) = (board.lowest_total(), board.highest_total())
    totals = reachable_totals(whole, 100)
    expect totals.first() == lowest.amount and totals.last() == highest.amount
    expect reachable_totals(with_only(whole, lowest.blockers), 100).first() == lowest.amount
    expect reachable_totals(with_only(whole, highest.blockers), 100).last() == highest.amount
    for (stop, sign) in [(lowest, -1), (highest, 1)] {
      expect Set.of(stop.blockers) == blockers_of_total(whole, sign)
      expect_sound(stop.blockers, whole)
    }
  }
}

test "with huge amounts, the total reaches both ends of its range" (seed: u64, scale: Scale) {
  set_time_limit(120s)
  var rng = random.new(seed)
  step_sizes = random_steps(edit rng, 100)
  whole =
    sketched(roomy_sketches(edit rng, 8), 0, if rng.below(2) == 0 { scale } else { 7 }, step_sizes)
  start = Board.new(whole)
  (lowest, highest) = (start.lowest_total(), start.highest_total())
  expect Board.new(with_only(whole, lowest.blockers)).lowest_total().amount == lowest.amount
  expect Board.new(with_only(whole, highest.blockers)).highest_total().amount == highest.amount

  (low, high) = (lowest.amount, highest.amount)
  for (target, end) in [(Int.min_value(), low), (low, low), (high, high), (Int.max_value(), high)] {
    var board = copy start
    expect board.set_total(target) == end
    for each in flattened(whole) {
      amount = board.amount(each.name)
      expect allows(each, amount)
      expect each.members.is_empty()
        or each.members.sum(inner => board.amount(inner.name)) == amount
    }
  }
}
