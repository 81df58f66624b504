// How far a slider can move, first by itself and then given the others in its group.

import ./distances { Distance, Distances }
import ./tree { Id, Tree }

pub table Direction | sign: Int {
  down              | -1
  up                | 1
}

pub table Direction.opposite(self) -> Direction {
  :down => :up
  :up   => :down
}

// Returns none if the slider has no limit that way.
pub fn distance_to_limit(tree: Tree, id: Id, direction: Direction) -> Distance? {
  match direction {
    :down => tree.amounts[id] - tree.nodes[id].min
    :up => (try tree.nodes[id].max) - tree.amounts[id]
  }
}

// The distances, up to the limit, that a slider could move if the others made way for it. They
// always include 0. A group can only move by what its members can between them.
pub fn leeway(tree: Tree, id: Id, direction: Direction, limit: Distance) -> Distances {
  node = tree.nodes[id]
  if node.is_locked { return Distances.only_zero() }

  room = min(distance_to_limit(tree, id, direction) else limit, limit)
  own = Distances.multiples(node.step, room)
  if node.members.is_empty() { return own }

  // allow(may-not-terminate): each call goes one level down the tree.
  own.intersection(joint_leeway(tree, node.members, direction, room))
}

// The distances, up to the limit, that some sliders can move between them, all in one direction.
fn joint_leeway(tree: Tree, ids: [Id], direction: Direction, limit: Distance) -> Distances {
  Distances.only_zero().plus_all(leeway_terms(tree, ids, direction, limit), limit)
}

// Sets whose sum is the sliders' joint leeway. A group with no constraint of its own is replaced by
// its members' sets, since adding those one by one is far cheaper than adding two sets that are
// both full of gaps.
pub fn leeway_terms(
  tree: Tree,
  ids: [Id],
  direction: Direction,
  limit: Distance,
) -> List<Distances> {
  var terms = List<Distances>(), pending = copy ids

  // allow(may-not-terminate): each slider is visited once.
  while pending.pop() is some(id) {
    node = tree.nodes[id]
    has_limit = match direction {
      :down => node.min > 0
      :up => node.max is not none
    }

    if node.members.is_empty() or node.is_locked or node.step > 1 or has_limit {
      terms.push(leeway(tree, id, direction, limit))
    } else {
      pending.extend(node.members)
    }
  }

  terms
}

// The distances that a slider can move, and that the others in its group can make up exactly. They
// always include 0.
pub fn reachable(tree: Tree, id: Id, direction: Direction) -> Distances {
  group = tree.nodes[id].group else return Distances.only_zero()
  own = leeway(tree, id, direction, tree.amounts[group])
  own.intersection(joint_leeway(tree, tree.others(id), direction.opposite(), own.farthest()))
}
