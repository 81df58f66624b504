// Gives a slider new limits, and moves it just far enough to be within them.

part proofs/limits

import ./blockers { Blocker, explain, joint_room, own_room }
import ./leeway { Direction, can_reach, fair_moves_are_reachable, moved_by, reachable }
import ./nodes { Amount, Id, is_inside, whole_id }
import ./reach { is_end, stop_at, stop_of }
import ./rebalance { no_one_outgrows_the_group, with_slider_moved }
import ./rules { is_fair_move, is_fair_within, is_shortest_within }
import ./tree { Tree, nodes_with_limits, only_unlocked_moved }

// A call that fails with one of these has changed nothing.
pub type LimitError =
  | negative_minimum(Text)
  | minimum_above_maximum(Text)
  // The farthest amount that the slider can get to, short of the limits, and what blocks it there.
  | out_of_reach(Int, List<Blocker>)

pub LimitError is Shown {
  fn text(self) -> Text {
    match self {
      :negative_minimum(name) => "the minimum of {name} is negative"
      :minimum_above_maximum(name) => "the minimum of {name} is above its maximum"
      :out_of_reach(farthest, blockers) => {
        reasons = blockers.map(blocker => "{blocker}").join(", ")
        "the slider can get no farther than {farthest}: {reasons}"
      }
    }
  }
}

// The slider can get to the farthest amount, which is short of the limits. It can't get past that
// without passing both of them, so no fair move brings it within them.
pub spec fn stops_short(tree: Tree, id: Id, min: Amount, max: Int?, farthest: Int) -> Bool {
  require id < tree.nodes.size

  if tree.amounts[id] < min {
    farthest < min and is_end_within(tree, id, 0, max, :up, farthest)
  } else {
    max is some(most) and farthest > most and is_end_within(tree, id, min, none, :down, farthest)
  }
}

// With these limits in place of its own, the slider's range would end there, and no fair move would
// take it farther.
spec fn is_end_within(
  tree: Tree,
  id: Id,
  min: Amount,
  max: Int?,
  direction: Direction,
  end: Int,
) -> Bool {
  require id < tree.nodes.size

  (any loose: Tree {
    differs_in_limits(tree, loose, id, min, max) and is_end(loose, id, direction, end)
  })
    and every amounts: List<Amount> {
      if is_fair_within(tree, id, min, max, amounts) { moved_by(direction, end, amounts[id]) <= 0 }
    }
}

spec fn differs_in_limits(tree: Tree, other: Tree, id: Id, min: Amount, max: Int?) -> Bool {
  require id < tree.nodes.size

  identical(other.nodes, nodes_with_limits(tree.nodes, id, min, max))
    and other.amounts == tree.amounts
}

// Replaces both of a slider's limits. If it has to move, the others give way as in a typed edit.
pub fn limited(tree: Tree, id: Id, min: Int, max: Int?) -> Tree fails LimitError {
  proved require id < tree.nodes.size
  claim if min < 0 {
    fails :negative_minimum(_)
  } else if max is some(most) and min > most {
    fails :minimum_above_maximum(_)
  } else {
    succeeds or (fails :out_of_reach(farthest, _) and stops_short(tree, id, min, max, farthest))
  }

  claim if succeeds {
    min >= 0
      and identical(result.nodes, nodes_with_limits(tree.nodes, id, min, max))
      and is_shortest_within(tree, id, min, max, result.amounts)
  }

  claim if 0 <= min <= tree.amounts[id] <= (max else tree.amounts[id]) {
    succeeds and result.amounts == tree.amounts
  }

  claim if succeeds {
    result.amounts[whole_id] == tree.amounts[whole_id] and result.touches == tree.touches
  }

  claim never panics except ["deep recursion", stop_at, explain, own_room, joint_room]

  (name, amount) = (tree.nodes[id].name, tree.amounts[id])
  if min < 0 { fail :negative_minimum(name) }
  if max is some(most) and min > most { fail :minimum_above_maximum(name) }

  // On its way to one of the new limits, the slider is bound only by the other.
  within = if amount < min {
    loose = tree.with_limits(id, 0, max)
    proof same_moves(tree, loose, id, 0, max, min, max)
    moved_as_far_as(loose, id, :up, min)
  } else if max is some(most) and amount > most {
    loose = tree.with_limits(id, min, none)
    proof same_moves(tree, loose, id, min, none, min, max)
    moved_as_far_as(loose, id, :down, most)
  } else {
    tree
  }

  within.with_limits(id, min, max)
}

// Moves a slider to the first amount that it can reach at or beyond the mark. The amount nearest
// the mark won't do, since that may fall short.
fn moved_as_far_as(tree: Tree, id: Id, direction: Direction, mark: Int) -> Tree fails LimitError {
  proved require id < tree.nodes.size
    and mark >= 0
    and moved_by(direction, tree.amounts[id], mark) > 0
  claim if succeeds {
    is_fair_move(tree, id, result.amounts)
      and moved_by(direction, mark, result.amounts[id]) >= 0
      and every other: List<Amount> {
        if is_fair_move(tree, id, other) and moved_by(direction, mark, other[id]) >= 0 {
          moved_by(direction, result.amounts[id], other[id]) >= 0
        }
      }
  }

  claim if succeeds {
    only_unlocked_moved(tree, result) and result.touches == tree.touches
  }

  claim if fails {
    fails :out_of_reach(farthest, _)
      and moved_by(direction, mark, farthest) < 0
      and is_end(tree, id, direction, farthest)
      and every other: List<Amount> {
        if is_fair_move(tree, id, other) { moved_by(direction, farthest, other[id]) <= 0 }
      }
  }

  claim never panics except ["deep recursion", stop_at, explain, own_room, joint_room]

  proof fair_moves_are_reachable(tree, id)
  start = tree.amounts[id]
  distance = reachable(tree, id, direction).first_from((mark - start).abs()) else {
    stop = stop_of(tree, id, direction)
    fail :out_of_reach(stop.amount, stop.blockers)
  }

  proof if tree.nodes[id].group is some(group) {
    no_one_outgrows_the_group(tree, group, id, direction, distance)
  }

  target = start + direction.sign * distance
  prove can_reach(tree, id, direction, moved_by(direction, start, target))
  with_slider_moved(tree, id, target)
}
