// What a move may do, in the words of NOTES.md. These are only for claims, and know nothing of how
// a move is worked out.

import ./tree { Amount, Id, Tree, is_balanced, is_inside, whole_id }

// The amounts are a fair move, and no other takes the held slider nearer the target. Of two that
// are as near, it's the shorter.
pub spec fn is_nearest_move(tree: Tree, held: Id, target: Int, amounts: [Amount]) -> Bool {
  require held < tree.nodes.size

  is_fair_move(tree, held, amounts) and every other: List<Amount> {
    if is_fair_move(tree, held, other) {
      is_no_worse(amounts[held], other[held], tree.amounts[held], target)
    }
  }
}

pub spec fn is_no_worse(ours: Int, other: Int, start: Int, target: Int) -> Bool {
  gap(ours, target) < gap(other, target)
    or (gap(ours, target) == gap(other, target) and gap(ours, start) <= gap(other, start))
}

pub spec fn gap(a: Int, b: Int) -> Int { max(a - b, b - a) }

// Moving the held slider may leave the board with these amounts.
pub spec fn is_fair_move(tree: Tree, held: Id, amounts: [Amount]) -> Bool {
  require held < tree.nodes.size

  if not is_balanced(tree.nodes, amounts) { return false }
  change = amounts[held] - tree.amounts[held]
  every id, node in tree.nodes {
    own = amounts[id] - tree.amounts[id]
    if node.is_locked or not is_in_play(tree, held, id) {
      own == 0
    } else if is_inside(tree.nodes, id, held) {
      goes_with(own, change)
    } else {
      goes_with(own, -change)
    }
  }
}

// The slider is somewhere within the held one's group, and isn't that group itself.
pub spec fn is_in_play(tree: Tree, held: Id, id: Int) -> Bool {
  require held < tree.nodes.size

  tree.nodes[held].group is some(group) and id != group and is_inside(tree.nodes, id, group)
}

// The amounts are a fair change of the total, and no other takes it nearer the target. Of two that
// are as near, it's the shorter.
pub spec fn is_nearest_total(tree: Tree, target: Int, amounts: [Amount]) -> Bool {
  is_fair_total(tree, amounts) and every other: List<Amount> {
    if is_fair_total(tree, other) {
      is_no_worse(amounts[whole_id], other[whole_id], tree.amounts[whole_id], target)
    }
  }
}

// Changing the total may leave the board with these amounts.
pub spec fn is_fair_total(tree: Tree, amounts: [Amount]) -> Bool {
  if not is_balanced(tree.nodes, amounts) { return false }
  change = amounts[whole_id] - tree.amounts[whole_id]
  every id, node in tree.nodes {
    own = amounts[id] - tree.amounts[id]
    if node.is_locked { own == 0 } else { goes_with(own, change) }
  }
}

// A change is nothing, or is in the same direction as another.
pub spec fn goes_with(change: Int, other: Int) -> Bool {
  change == 0 or (change > 0 and other > 0) or (change < 0 and other < 0)
}
