// Gives a slider new limits, and moves it just far enough to be within them.

import ./blockers { Blocker }
import ./leeway { Direction, reachable }
import ./reach { stop_of }
import ./rebalance { moved }
import ./tree { Id, Tree }

// A call that fails with one of these has changed nothing.
pub type LimitError =
  | negative_minimum(Text)
  | minimum_above_maximum(Text)
  // The farthest amount that the slider can get to, short of the limits, and what blocks it there.
  | out_of_reach(Int, List<Blocker>)

pub LimitError is Shown {
  fn text(self) -> Text {
    match self {
      :negative_minimum(name) => "the minimum of {name} is negative"
      :minimum_above_maximum(name) => "the minimum of {name} is above its maximum"
      :out_of_reach(farthest, blockers) => {
        reasons = blockers.map(blocker => "{blocker}").join(", ")
        "the slider can get no farther than {farthest}: {reasons}"
      }
    }
  }
}

// Replaces both of a slider's limits. If it has to move, the others give way as in a typed edit.
pub fn limited(tree: Tree, id: Id, min: Int, max: Int?) -> Tree fails LimitError {
  proved require id < tree.nodes.size

  (name, amount) = (tree.nodes[id].name, tree.amounts[id])
  if min < 0 { fail :negative_minimum(name) }
  if max is some(most) and min > most { fail :minimum_above_maximum(name) }

  // On its way to one of the new limits, the slider is bound only by the other.
  within = if amount < min {
    moved_as_far_as(tree.with_limits(id, 0, max), id, :up, min)
  } else if max is some(most) and amount > most {
    moved_as_far_as(tree.with_limits(id, min, none), id, :down, most)
  } else {
    tree
  }

  within.with_limits(id, min, max)
}

// Moves a slider to the first amount that it can reach at or beyond the mark. The amount nearest
// the mark won't do, since that may fall short.
fn moved_as_far_as(tree: Tree, id: Id, direction: Direction, mark: Int) -> Tree fails LimitError {
  start = tree.amounts[id]
  distance = reachable(tree, id, direction).first_from((mark - start).abs()) else {
    stop = stop_of(tree, id, direction)
    fail :out_of_reach(stop.amount, stop.blockers)
  }

  moved(tree, id, start + direction.sign * distance)
}
