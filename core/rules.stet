// What a change may do, in the words of NOTES.md. These are only for claims, and know nothing of
// how one is worked out.

import ./build { is_copy_of }
import ./description { Slider }
import ./nodes {
  Amount, Id, allows, has_same_settings, is_balanced, is_inside, is_under, total_of, whole_id,
}
import ./tree { Tree, nodes_with_limits }

// The amounts are a fair move, and no other takes the held slider nearer the target. Of two that
// are as near, it's the shorter.
pub spec fn is_nearest_move(tree: Tree, held: Id, target: Int, amounts: [Amount]) -> Bool {
  require held < tree.nodes.size

  is_fair_move(tree, held, amounts) and every other: List<Amount> {
    if is_fair_move(tree, held, other) {
      is_no_worse(amounts[held], other[held], tree.amounts[held], target)
    }
  }
}

pub spec fn is_no_worse(ours: Int, other: Int, start: Int, target: Int) -> Bool {
  gap(ours, target) < gap(other, target)
    or (gap(ours, target) == gap(other, target) and gap(ours, start) <= gap(other, start))
}

pub spec fn gap(a: Int, b: Int) -> Int { max(a - b, b - a) }

// Moving the held slider may leave the board with these amounts.
pub spec fn is_fair_move(tree: Tree, held: Id, amounts: [Amount]) -> Bool {
  require held < tree.nodes.size

  is_balanced(tree.nodes, amounts) and is_trade(tree, held, amounts)
}

// The held slider has gone one way and the others in its group the other, and nothing else has
// moved.
pub spec fn is_trade(tree: Tree, held: Id, amounts: [Amount]) -> Bool {
  require held < tree.nodes.size, amounts.size == tree.nodes.size

  change = amounts[held] - tree.amounts[held]
  every id, node in tree.nodes {
    own = amounts[id] - tree.amounts[id]
    if node.is_locked or not is_in_play(tree, held, id) {
      own == 0
    } else if is_inside(tree.nodes, id, held) {
      goes_with(own, change)
    } else {
      goes_with(own, -change)
    }
  }
}

// The slider is somewhere within the held one's group, and isn't that group itself.
pub spec fn is_in_play(tree: Tree, held: Id, id: Int) -> Bool {
  require held < tree.nodes.size

  tree.nodes[held].group is some(group) and id != group and is_inside(tree.nodes, id, group)
}

// A move of the slider may leave these amounts, if it has these limits in place of its own.
pub spec fn is_fair_within(tree: Tree, id: Id, min: Amount, max: Int?, amounts: [Amount]) -> Bool {
  require id < tree.nodes.size

  is_balanced(nodes_with_limits(tree.nodes, id, min, max), amounts) and is_trade(tree, id, amounts)
}

// The amounts are a fair move to within the limits, and no other is shorter.
pub spec fn is_shortest_within(
  tree: Tree,
  id: Id,
  min: Amount,
  max: Int?,
  amounts: [Amount],
) -> Bool {
  require id < tree.nodes.size

  is_fair_within(tree, id, min, max, amounts) and every other: List<Amount> {
    if is_fair_within(tree, id, min, max, other) {
      gap(amounts[id], tree.amounts[id]) <= gap(other[id], tree.amounts[id])
    }
  }
}

// The amounts are a fair change of the total, and no other takes it nearer the target. Of two that
// are as near, it's the shorter.
pub spec fn is_nearest_total(tree: Tree, target: Int, amounts: [Amount]) -> Bool {
  is_fair_total(tree, amounts) and every other: List<Amount> {
    if is_fair_total(tree, other) {
      is_no_worse(amounts[whole_id], other[whole_id], tree.amounts[whole_id], target)
    }
  }
}

// Changing the total may leave the board with these amounts.
pub spec fn is_fair_total(tree: Tree, amounts: [Amount]) -> Bool {
  if not is_balanced(tree.nodes, amounts) { return false }
  change = amounts[whole_id] - tree.amounts[whole_id]
  every id, node in tree.nodes {
    own = amounts[id] - tree.amounts[id]
    if node.is_locked { own == 0 } else { goes_with(own, change) }
  }
}

// The slider has members, and the one to go before is among them.
pub spec fn has_place(tree: Tree, group: Id, before: Id?) -> Bool {
  require group < tree.nodes.size

  members = tree.nodes[group].members
  not members.is_empty() and if before is some(id) { members.has(id) }
}

// The slider isn't the whole or an only member, and nothing in it is locked.
pub spec fn is_free_to_go(tree: Tree, id: Id) -> Bool {
  require id < tree.nodes.size

  not tree.other_ids(id).is_empty() and every inner, node in tree.nodes {
    not (node.is_locked and is_inside(tree.nodes, inner, id))
  }
}

// The newcomer has joined the group just as it was written, the group's members have given its
// amount, and nothing else has come, gone or changed.
pub spec fn is_fair_addition(before: Tree, group: Id, newcomer: Slider, after: Tree) -> Bool {
  require group < before.nodes.size

  (any amounts: List<Amount> {
    is_fair_share(before, before.nodes[group].members, -newcomer.amount, amounts)
      and every id in 0..before.nodes.size { is_kept(before, id, amounts[id], after) }
  })
    and any place in 0..after.nodes.size {
      is_copy_of(after.nodes, place, newcomer)
        and is_in_group(after, place, before.nodes[group].name)
        and every id, node in after.nodes {
          if is_inside(after.nodes, id, place) {
            after.amounts[id] == node.origin
          } else {
            has_name(before, node.name)
          }
        }
    }
}

// The slider has gone with all that it contains, the others in its group have received its amount,
// and nothing else has come, gone or changed.
pub spec fn is_fair_removal(before: Tree, gone: Id, after: Tree) -> Bool {
  require gone < before.nodes.size

  (every node in after.nodes { has_name(before, node.name) }) and any amounts: List<Amount> {
    is_fair_share(before, before.other_ids(gone), before.amounts[gone], amounts)
      and every id, node in before.nodes {
        if is_inside(before.nodes, id, gone) {
          not has_name(after, node.name)
        } else {
          is_kept(before, id, amounts[id], after)
        }
      }
  }
}

// The slider is still in the same group, with the same lock, limits, step and policy, and now has
// this amount.
pub spec fn is_kept(before: Tree, id: Id, amount: Int, after: Tree) -> Bool {
  require id < before.nodes.size

  any now, node in after.nodes {
    has_same_settings(before.nodes[id], node)
      and after.amounts[now] == amount
      and if before.nodes[id].group is some(group) {
        is_in_group(after, now, before.nodes[group].name)
      }
  }
}

pub spec fn has_name(tree: Tree, name: Str) -> Bool {
  any node in tree.nodes { node.name == name }
}

pub spec fn is_in_group(tree: Tree, id: Int, name: Str) -> Bool {
  tree.nodes.get(id)?.group is some(group) and tree.nodes[group].name == name
}

pub spec fn can_make_up(tree: Tree, ids: [Id], change: Int) -> Bool {
  any amounts: List<Amount> { is_fair_share(tree, ids, change, amounts) }
}

// Some sliders have made exactly this change between them, all in one direction and within their
// locks, limits and steps. Nothing outside them has moved.
pub spec fn is_fair_share(tree: Tree, ids: [Id], change: Int, amounts: [Amount]) -> Bool {
  amounts.size == tree.nodes.size
    and total_of(ids, amounts) == total_of(ids, tree.amounts) + change
    and every id, node in tree.nodes {
      own = amounts[id] - tree.amounts[id]
      if is_under(tree.nodes, id, ids) {
        allows(node, amounts[id], amounts)
          and goes_with(own, change)
          and (own == 0 or not node.is_locked)
      } else {
        own == 0
      }
    }
}

// A change is nothing, or is in the same direction as another.
pub spec fn goes_with(change: Int, other: Int) -> Bool {
  change == 0 or (change > 0 and other > 0) or (change < 0 and other < 0)
}
