// What a move may do, in the words of NOTES.md. These are only for claims, and know nothing of how
// a move is worked out.

import ./tree { Amount, Id, Tree, is_balanced, is_inside }

// Moving the held slider may leave the board with these amounts.
pub spec fn is_fair_move(tree: Tree, held: Id, amounts: [Amount]) -> Bool {
  require held < tree.nodes.size

  if not is_balanced(tree.nodes, amounts) { return false }
  change = amounts[held] - tree.amounts[held]
  every id, node in tree.nodes {
    own = amounts[id] - tree.amounts[id]
    if node.is_locked or not is_in_play(tree, held, id) {
      own == 0
    } else if is_inside(tree.nodes, id, held) {
      goes_with(own, change)
    } else {
      goes_with(own, -change)
    }
  }
}

// The slider is somewhere within the held one's group, and isn't that group itself.
pub spec fn is_in_play(tree: Tree, held: Id, id: Int) -> Bool {
  require held < tree.nodes.size

  tree.nodes[held].group is some(group) and id != group and is_inside(tree.nodes, id, group)
}

// A change is nothing, or is in the same direction as another.
pub spec fn goes_with(change: Int, other: Int) -> Bool {
  change == 0 or (change > 0 and other > 0) or (change < 0 and other < 0)
}
