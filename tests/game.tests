// Keeps a board in step with the plain models. Each method makes one call of both, and checks that
// they agree.

import sliders { Board, LimitError, MemberError, Slider, Stop }
import ./checks { expect_balanced, expect_fair_move, expect_sound, with_only }
import ./helpers { slider }
import ./plain_blockers { blockers_at_end, blockers_of_amount }
import ./plain_board {
  change_all, distances, flattened, group_of, named, others_of, reachable, reachable_totals,
}
import ./plain_policy { Touches, amounts_after, amounts_with_total }

pub type Game {
  board: Board,
  // The sliders as they are now.
  pub readonly model: Slider,
  touches: Touches = Touches {},
  held: Held? = none,
}

// The slider that's being dragged, and the model at the drag's start.
type Held { name: Text, start: Slider }

pub fn Game.new(take model: Slider) -> Game { Game { board: Board.new(model), model } }

pub fn Game.amount(self, name: Str) -> Int { named(@model, name).amount }

pub fn Game.set(edit self, name: Str, target: Int) {
  landed = @board.set(name, target)
  @expect_move(@model, name, target, landed)
  @touches.add(@model, name)
}

pub fn Game.begin_drag(edit self, name: Str) {
  @board.begin_drag(name)
  @held = Held { name, start: @model }
}

pub fn Game.drag_to(edit self, target: Int) {
  held = @held else panic("a slider is held")
  landed = @board.drag_to(target)
  @expect_move(held.start, held.name, target, landed)
}

pub fn Game.end_drag(edit self) {
  @board.end_drag()
  if @held.take() is some(held) { @touches.add(@model, held.name) }
  @expect_amounts(amounts_of(@model))
}

pub fn Game.cancel_drag(edit self) {
  @board.cancel_drag()
  if @held.take() is some(held) { @model = held.start }
  @expect_amounts(amounts_of(@model))
}

pub fn Game.set_locked(edit self, name: Str, is_locked: Bool) {
  @board.set_locked(name, is_locked)
  @change(name, (edit each) => each.is_locked = is_locked)
  @expect_amounts(amounts_of(@model))
}

pub fn Game.set_total(edit self, target: Int) {
  from = @model.amount
  nearest = reachable_totals(@model, 2 * (target - from).abs())
      .min_by(to => ((to - target).abs(), (to - from).abs()))
    else panic("the total can stay put")
  expect @board.set_total(target) == nearest
  @expect_amounts(amounts_with_total(@model, @touches, nearest))
}

// The model adds a plain slider at zero, raises it, and then puts the newcomer in its place.
pub fn Game.add(edit self, group: Slider, at: Int, newcomer: Slider) {
  before = group.members.get(at)?.name
  names = flattened(@model).map(each => each.name)
  if group.members.is_empty() {
    expect @board.add(group.name, newcomer) fails :no_members(group.name)
  } else if flattened(newcomer).first_where(each => names.has(each.name)) is some(taken) {
    expect @board.add(group.name, newcomer, before) fails :duplicate_name(taken.name)
  } else if not distances(group.members, -1, newcomer.amount).has(newcomer.amount) {
    @board.add(group.name, newcomer, before) catch MemberError(refusal) {
      return @expect_no_room(refusal, group, newcomer, -1)
    }

    panic("it's refused")
  } else {
    @board.add(group.name, newcomer, before)
    @change(group.name, (edit each) => each.members.insert(at, slider(newcomer.name, 0)))
    var amounts = amounts_after(@model, @touches, newcomer.name, newcomer.amount)
    for each in flattened(newcomer) { amounts[each.name] = each.amount }
    @change(newcomer.name, (edit each) => each = newcomer)
    @expect_amounts(amounts)
    @touches.add(@model, newcomer.name)
  }
}

// The model puts a plain slider in the leaver's place, and lowers it to zero.
pub fn Game.remove(edit self, name: Str) {
  (leaver, others) = (named(@model, name), others_of(@model, name))
  group = group_of(@model, name) else {
    expect @board.remove(name) fails :is_the_whole(name)
    return
  }

  if others.is_empty() {
    expect @board.remove(name) fails :only_member(name)
  } else if flattened(leaver).first_where(each => each.is_locked) is some(fixed) {
    expect @board.remove(name) fails MemberError.locked(fixed.name)
  } else if not distances(others, 1, leaver.amount).has(leaver.amount) {
    @board.remove(name) catch MemberError(refusal) {
      return @expect_no_room(refusal, group, leaver, 1)
    }

    panic("it's refused")
  } else {
    @board.remove(name)
    @change(name, (edit each) => each = slider(name, leaver.amount))
    var amounts = amounts_after(@model, @touches, name, 0)
    _ = amounts.swap_remove(name)
    @change(group.name, (edit each) => each.members = others)
    @expect_amounts(amounts)
    @touches.names.retain(touched => not flattened(leaver).any(gone => gone.name == touched))
  }
}

pub fn Game.set_limits(edit self, name: Str, min: Int, max: Int?) {
  if min < 0 {
    expect @board.set_limits(name, min, max) fails :negative_minimum(name)
    return
  }

  if min > (max else min) {
    expect @board.set_limits(name, min, max) fails :minimum_above_maximum(name)
    return
  }

  // Its old limits don't hold it back.
  from = named(@model, name).amount
  within =
    reachable(with_limits(@model, name, 0, none), name).filter(to => min <= to <= (max else to))
  to = within.min_by(to => (to - from).abs()) else {
    _ = @board.set_limits(name, min, max) catch LimitError(refusal) {
      return @expect_out_of_reach(refusal, name, min, max)
    }

    panic("it's refused")
  }

  expect @board.set_limits(name, min, max) == to
  amounts = amounts_after(@model, @touches, name, to)
  @model = with_limits(@model, name, min, max)
  @expect_amounts(amounts)
}

// Every range, blocker, lock and group is as the models say.
pub fn Game.expect_true_readings(self) {
  for reading in @board.readings() {
    name = reading.name
    expect reading == @board.reading(name) and reading.is_locked == named(@model, name).is_locked
    expect reading.group == group_of(@model, name).map(group => group.name)

    start = if @held is some(held) and held.name == name { held.start } else { @model }
    for (stop, sign) in [(reading.lowest, -1), (reading.highest, 1)] {
      expect_true_stop(stop, start, name, sign)
    }
  }
}

// The readings are those of a new board with the model's sliders. That's a quick check of their
// order, groups, locks and limits.
pub fn Game.expect_readings_of_model(self) {
  expect @board.readings() == Board.new(@model).readings()
}

// The sign says which end of the slider's range it is.
fn expect_true_stop(stop: Stop, whole: Slider, name: Str, sign: Int) {
  expect Set.of(stop.blockers) == blockers_at_end(whole, name, sign)
  expect_sound(stop.blockers, whole)

  // With nothing but the blockers in its way, the slider can still do no better.
  for each in [whole, with_only(whole, stop.blockers)] {
    expect reachable(each, name).max_by(to => sign * to) == stop.amount
  }
}

fn Game.expect_move(edit self, start: Slider, name: Str, target: Int, landed: Int) {
  from = named(start, name).amount
  expect reachable(start, name).min_by(to => ((to - target).abs(), (to - from).abs())) == landed
  expect_fair_move(start, name, target, @board)
  @expect_amounts(amounts_after(start, @touches, name, landed))
}

fn amounts_of(whole: Slider) -> Map<Text, Int> {
  Map.of(flattened(whole), each => (each.name, each.amount))
}

fn with_limits(take whole: Slider, name: Str, min: Int, max: Int?) -> Slider {
  change_all(edit whole, (edit each) => if each.name == name { each = Slider { ..each, min, max } })
  whole
}

fn Game.change(edit self, name: Str, change: fn(edit Slider)) {
  change_all(edit @model, (edit each) => if each.name == name { change(edit each) })
}

fn Game.expect_amounts(edit self, amounts: Map<Text, Int>) {
  expect @board.amounts() == amounts
  expect_balanced(@model, @board)
  change_all(edit @model, (edit each) => each.amount = amounts[each.name])
}

fn Game.expect_no_room(self, refusal: MemberError, group: Slider, mover: Slider, sign: Int) {
  :no_room(most, blockers) = refusal else panic("it's refused for room")
  others = group.members.filter(member => member.name != mover.name)
  expect Set.of(blockers) == blockers_of_amount(group, others, sign, mover.amount)
  expect_sound(blockers, @model)

  // With nothing but the blockers in their way, the others can still do no better.
  for members in [others, others.map(other => with_only(other, blockers))] {
    expect distances(members, sign, mover.amount).keys().max() == most
  }
}

fn Game.expect_out_of_reach(self, refusal: LimitError, name: Str, min: Int, max: Int?) {
  :out_of_reach(farthest, blockers) = refusal else panic("it's refused as out of reach")
  sign = if named(@model, name).amount < min { 1 } else { -1 }
  free = reachable(with_limits(@model, name, 0, none), name)
  short = free.filter(to => if sign > 0 { to < min } else { to > (max else to) })
  expect short.max_by(to => sign * to) == farthest

  asked = if sign > 0 {
    with_limits(@model, name, 0, max)
  } else {
    with_limits(@model, name, min, none)
  }

  expect_true_stop(Stop { amount: farthest, blockers }, asked, name, sign)
}
