// Nested groups of sliders that share one total. When one is moved, the others in its group give
// way, within their locks, limits and steps.

pub module

part laws

import ./core/blockers { explain, joint_room, own_room }
import ./core/build { is_copy_of }
import ./core/leeway { fair_moves_are_reachable, fair_totals_are_reachable }
import ./core/limits { limited, stops_short }
import ./core/members { added, falls_short, removed }
import ./core/nodes { Id, Node, whole_id }
import ./core/reach { all_stops, is_end, is_end_of_total, stop_at, stop_of, stop_of_total }
import ./core/rebalance { with_slider_moved, with_total_moved }
import ./core/rules {
  can_make_up, has_place, is_free_to_go, is_fair_addition, is_fair_removal, is_nearest_move,
  is_nearest_total, is_shortest_within,
}
import ./core/tree { Tree, nodes_with_limits, only_unlocked_moved, too_many_touches }
import ./core/description
import ./core/setup

pub type Slider = description.Slider
pub type Policy = description.Policy
pub type SetupError = setup.SetupError
pub type MemberError = members.MemberError
pub type LimitError = limits.LimitError
pub type Stop = reach.Stop
pub type Blocker = blockers.Blocker

// What there is to show of one slider. Both ends of its range can be reached, though steps may rule
// out some of the amounts between them.
pub data Reading {
  name: Text,
  // The group that it's a member of. The whole has none.
  group: Text?,
  amount: Int,
  is_locked: Bool,
  lowest: Stop,
  highest: Stop,
}

// A call that fails with one of these has changed nothing.
pub type UsageError =
  | unknown_slider(Text)
  | no_drag
  // Every other change is refused during a drag. Otherwise a return to the drag's start would have
  // to undo that change, or move a locked slider.
  | drag_in_progress

pub UsageError is Shown {
  fn text(self) -> Text {
    match self {
      :unknown_slider(name) => "no slider is named {name}"
      :no_drag => "no slider is being dragged"
      :drag_in_progress => "a slider is still being dragged"
    }
  }
}

// Each position of a drag is worked out from its start and not from the last position, so rounding
// never builds up, and a slider that was squeezed to zero gets its share back.
type Drag { held: Id, start: Tree }

// A set of sliders and their present amounts.
pub type Board { tree: Tree, drag: Drag? = none }
  claim if @drag is some(drag) {
    drag.held < @tree.nodes.size and only_unlocked_moved(drag.start, @tree)
  }

  // No event moves or removes a locked slider.
  claim every pub method {
    every id, node in old @tree.nodes {
      if node.is_locked {
        @tree.find(node.name) is some(now) and @tree.amounts[now] == (old @tree.amounts)[id]
      }
    }
  }

  // Nothing else changes the whole.
  claim every pub method except [set_total] {
    @tree.amounts[whole_id] == (old @tree.amounts)[whole_id]
  }

  // Nothing else locks or unlocks a slider. The other three claim for themselves what they keep.
  claim every pub method except [set_locked, set_limits, add, remove] {
    identical(@tree.nodes, old @tree.nodes)
  }

  // Nothing else takes hold of a slider, or lets go of one.
  claim every pub method except [begin_drag, end_drag, cancel_drag] { identical(@drag, old @drag) }

  // No other event changes a limit, a step or a group's members.
  claim every pub method except [set_limits, add, remove] {
    @tree.nodes.size == (old @tree.nodes).size and every id, node in old @tree.nodes {
      identical(node, Node { ..@tree.nodes[id], is_locked: node.is_locked })
    }
  }

// The outermost slider is the whole. Its amount is the total that its members share.
pub fn Board.new(whole: Slider) -> Board fails SetupError {
  claim if succeeds {
    is_copy_of(result.tree.nodes, whole_id, whole)
      and result.drag is none
      and every id, node in result.tree.nodes {
        result.tree.amounts[id] == node.origin and result.tree.touches[id] == 0
      }
  }

  claim never panics except ["deep recursion"]

  Board { tree: Tree.new(whole) }
}

pub fn Board.amount(self, name: Str) -> Int fails UsageError {
  claim succeeds == (@tree.find(name) is not none)
  claim if @tree.find(name) is some(id) { succeeds and result == @tree.amounts[id] }
  claim never panics

  @tree.amounts[@id_of(name)]
}

// Returns every amount by its slider's name, in the order that the sliders were written.
pub fn Board.amounts(self) -> Map<Text, Int> {
  claim result.size == @tree.nodes.size
  claim every id, node in @tree.nodes { result.get(node.name) == @tree.amounts[id] }
  claim result.keys() == @tree.nodes.map(node => node.name)
  claim never panics

  var amounts = Map<Text, Int>()
  for id, node in @tree.nodes {
    invariant amounts.size == id
      and every later in id..@tree.nodes.size { not amounts.has(@tree.nodes[later].name) }

    amounts[node.name] = @tree.amounts[id]
  }

  amounts
}

// The held slider's range is that of its drag, and stays the same throughout. Any other's is where
// it could go if the drag ended now.
pub fn Board.reading(self, name: Str) -> Reading fails UsageError {
  claim succeeds == (@tree.find(name) is not none)
  claim if @tree.find(name) is some(id) { succeeds and @is_shown_by(result, id) }

  @reading_of(@id_of(name))
}

// Returns every slider's reading, in the order that they were written, so the whole is first.
pub fn Board.readings(self) -> List<Reading> {
  claim result.size == @tree.nodes.size
    and every id, reading in result { @is_shown_by(reading, id) }

  (lowest, highest) = (all_stops(@tree, :down), all_stops(@tree, :up))
  var readings = List.filled_by(@tree.nodes.size, id => @reading_with(id, lowest[id], highest[id]))
  if @drag is some(drag) { readings[drag.held] = @reading_of(drag.held) }
  readings
}

// A typed edit. Moves the slider to the reachable amount that's nearest the target, and returns
// that.
pub fn Board.set(edit self, name: Str, target: Int) -> ignorable Int fails UsageError {
  claim succeeds == (old self).accepts(name)
  claim if fails { identical(self, old self) }
  claim if succeeds {
    (old @tree).find(name) is some(id)
      and is_nearest_move(old @tree, id, target, @tree.amounts)
      and result == @tree.amounts[id]
  }

  claim never panics except ["deep recursion", too_many_touches]

  id = @id_between_drags(name)
  @tree = with_slider_moved(@tree, id, target)
  @tree.touch(id)
  @tree.amounts[id]
}

// Takes hold of a slider. A locked one can be held too, but won't move.
pub fn Board.begin_drag(edit self, name: Str) fails UsageError {
  claim succeeds == (old self).accepts(name)
  claim if fails { identical(self, old self) }
  claim identical(@tree, old @tree)
  claim if succeeds {
    @drag is some(drag) and @tree.find(name) == drag.held and identical(drag.start, @tree)
  }

  claim never panics

  @drag = Drag { held: @id_between_drags(name), start: @tree }
}

// Moves the held slider to the reachable amount that's nearest the target, and returns that.
pub fn Board.drag_to(edit self, target: Int) -> ignorable Int fails UsageError {
  claim fails == (old @drag is none)
  claim if fails { identical(self, old self) }
  claim identical(@drag, old @drag)
  claim if succeeds {
    @drag is some(drag)
      and is_nearest_move(drag.start, drag.held, target, @tree.amounts)
      and result == @tree.amounts[drag.held]
  }

  claim never panics except ["deep recursion"]

  drag = @drag else fail :no_drag
  @tree = with_slider_moved(drag.start, drag.held, target)
  @tree.amounts[drag.held]
}

// Lets go, and keeps the amounts. It does nothing if no slider is held.
pub fn Board.end_drag(edit self) {
  claim @drag is none and @tree.amounts == old @tree.amounts
  claim never panics except [too_many_touches]

  if @drag.take() is some(drag) { @tree.touch(drag.held) }
}

// Lets go, and puts every amount back. It does nothing if no slider is held.
pub fn Board.cancel_drag(edit self) {
  claim if old @drag is none { identical(self, old self) }
  claim never panics

  if @drag.take() is some(drag) { @tree = drag.start }
}

// The name of the slider that's being dragged.
pub fn Board.dragged(self) -> Str? {
  claim (result is none) == (@drag is none)
  claim if @drag is some(drag) and result is some(name) { @tree.find(name) == drag.held }
  claim never panics

  @tree.nodes[(try @drag).held].name
}

// Locking a group fixes its total. Its members can still trade with each other.
pub fn Board.set_locked(edit self, name: Str, is_locked: Bool) fails UsageError {
  claim succeeds == (old self).accepts(name)
  claim if fails { identical(self, old self) }
  claim @tree.amounts == old @tree.amounts
  claim if succeeds {
    @tree.find(name) is some(id) and @tree.nodes[id].is_locked == is_locked
  }

  claim every id, node in old @tree.nodes {
    node.name == name or @tree.nodes[id].is_locked == node.is_locked
  }

  claim never panics

  @tree.set_locked(@id_between_drags(name), is_locked)
}

// Replaces both of a slider's limits, and returns its amount. If it's outside them, it moves just
// far enough to be within them, as in a typed edit, so the whole can't. It isn't a touch.
pub fn Board.set_limits(edit self, name: Str, min: Int, max: Int?) -> ignorable Int
    fails UsageError | LimitError {
  claim if fails { identical(self, old self) }
  claim fails UsageError == not (old self).accepts(name)
  claim if not fails UsageError and (old @tree).find(name) is some(id) {
    if min < 0 {
      fails LimitError.negative_minimum(_)
    } else if max is some(most) and min > most {
      fails LimitError.minimum_above_maximum(_)
    } else if fails LimitError.out_of_reach(farthest, _) {
      stops_short(old @tree, id, min, max, farthest)
    } else {
      succeeds
        and identical(@tree.nodes, nodes_with_limits(old @tree.nodes, id, min, max))
        and is_shortest_within(old @tree, id, min, max, @tree.amounts)
        and result == @tree.amounts[id]
    }
  }

  // Limits that the slider is already within are always taken, and disturb nothing.
  claim if not fails UsageError and (old @tree).find(name) is some(id) {
    amount = (old @tree).amounts[id]
    if 0 <= min <= amount <= (max else amount) { succeeds and @tree.amounts == old @tree.amounts }
  }

  claim @tree.touches == old @tree.touches

  // These four work out a refusal's stop, as they do a reading's, and are only tested not to panic.
  claim never panics except ["deep recursion", stop_at, explain, own_room, joint_room]

  id = @id_between_drags(name)
  @tree = limited(@tree, id, min, max)
  @tree.amounts[id]
}

// Moves the whole to the amount nearest the target that its members can make up, within its own
// lock, limits and step, and returns that. It isn't a touch.
pub fn Board.set_total(edit self, target: Int) -> ignorable Int fails UsageError {
  claim succeeds == (old @drag is none)
  claim if fails { identical(self, old self) }
  claim if succeeds {
    is_nearest_total(old @tree, target, @tree.amounts) and result == @tree.amounts[whole_id]
  }

  claim @tree.touches == old @tree.touches
  claim never panics except ["deep recursion"]

  @refuse_during_drag()
  @tree = with_total_moved(@tree, target)
  @tree.amounts[whole_id]
}

// The lowest that set_total can go. During a drag, it's where it could go if the drag ended now.
pub fn Board.lowest_total(self) -> Stop {
  claim is_end_of_total(@tree, :down, result.amount)

  stop_of_total(@tree, :down)
}

// Likewise the highest. A whole with no maximum has the largest Int as its maximum.
pub fn Board.highest_total(self) -> Stop {
  claim is_end_of_total(@tree, :up, result.amount)

  stop_of_total(@tree, :up)
}

// Adds a slider, or a whole group, just before one of a group's members or else last. The others
// give exactly its amount, as if it had been raised from zero there. It's a touch.
pub fn Board.add(edit self, group: Str, newcomer: Slider, before: Str? = none)
    fails UsageError | MemberError | SetupError {
  claim if fails { identical(self, old self) }
  claim fails UsageError
    == not ((old self).accepts(group) and if before is some(name) { (old self).accepts(name) })
  claim if not fails UsageError and (old @tree).find(group) is some(id) {
    next = if before is some(name) { (old @tree).find(name) } else { none }
    if not has_place(old @tree, id, next) {
      fails MemberError
    } else if fails MemberError.no_room(most, _) {
      falls_short(old @tree, (old @tree).nodes[id].members, :down, newcomer.amount, most)
    } else {
      fails SetupError or (succeeds and is_fair_addition(old @tree, id, newcomer, @tree))
    }
  }

  claim never panics except ["deep recursion", joint_room, too_many_touches]

  id = @id_between_drags(group)
  next = if before is some(name) { @id_of(name) } else { none }
  @tree = added(@tree, id, next, newcomer)
}

// Removes a slider, with everything in it. The others in its group receive exactly its amount, as
// if it had been lowered to zero. It isn't a touch.
pub fn Board.remove(edit self, name: Str) fails UsageError | MemberError {
  claim if fails { identical(self, old self) }
  claim fails UsageError == not (old self).accepts(name)
  claim if not fails UsageError and (old @tree).find(name) is some(id) {
    (others, amount) = ((old @tree).other_ids(id), (old @tree).amounts[id])
    succeeds == (is_free_to_go(old @tree, id) and can_make_up(old @tree, others, amount))
      and (if succeeds { is_fair_removal(old @tree, id, @tree) })
      and if fails MemberError.no_room(most, _) {
        falls_short(old @tree, others, :up, amount, most)
      }
  }

  claim never panics except ["deep recursion", joint_room]

  @tree = removed(@tree, @id_between_drags(name))
}

fn Board.reading_of(self, id: Id) -> Reading {
  start = if @drag is some(drag) and drag.held == id { drag.start } else { @tree }
  @reading_with(id, stop_of(start, id, :down), stop_of(start, id, :up))
}

fn Board.reading_with(self, id: Id, take lowest: Stop, take highest: Stop) -> Reading {
  node = @tree.nodes[id]
  group = node.group.map(parent => @tree.nodes[parent].name)
  Reading {
    name: node.name,
    group,
    amount: @tree.amounts[id],
    is_locked: node.is_locked,
    lowest,
    highest,
  }
}

// The reading is true of the slider.
spec fn Board.is_shown_by(self, reading: Reading, id: Id) -> Bool {
  require id < @tree.nodes.size

  start = if @drag is some(drag) and drag.held == id { drag.start } else { @tree }
  reading.name == @tree.nodes[id].name
    and reading.group == @tree.nodes[id].group.map(group => @tree.nodes[group].name)
    and reading.amount == @tree.amounts[id]
    and reading.is_locked == @tree.nodes[id].is_locked
    and is_end(start, id, :down, reading.lowest.amount)
    and is_end(start, id, :up, reading.highest.amount)
}

// Whether a slider of this name can be edited, locked or taken hold of now.
spec fn Board.accepts(self, name: Str) -> Bool {
  @drag is none and @tree.nodes.any(node => node.name == name)
}

fn Board.id_between_drags(self, name: Str) -> Id fails UsageError {
  @refuse_during_drag()
  @id_of(name)
}

fn Board.refuse_during_drag(self) fails UsageError {
  if @drag is not none { fail :drag_in_progress }
}

fn Board.id_of(self, name: Str) -> Id fails UsageError {
  @tree.find(name) else fail :unknown_slider(name)
}
