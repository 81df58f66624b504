// How far a slider can move, first by itself and then given the others in its group.

part proofs/leeway

import ./nodes { Amount, Id, allows, is_inside, total_of, whole_id }
import ./rules { can_make_up, is_fair_move, is_fair_share, is_fair_total }
import ./sets/choices { Choices }
import ./sets/distances { Distances, are_on, is_sum_of_all, is_sum_with_all }
import ./sets/divisors { divides }
import ./sets/numbers { Distance }
import ./tree { Tree, siblings_are_apart, total_without }

pub table Direction | sign: Int {
  down              | -1
  up                | 1
}

pub table Direction.opposite(self) -> Direction {
  :down => :up
  :up   => :down
}

// The slider could move this far, if the others made way for it.
pub spec fn can_move(tree: Tree, id: Int, direction: Direction, distance: Int) -> Bool {
  claim if result { distance >= 0 }
  decreases (max(tree.nodes.size - id, 0), 0)

  node = tree.nodes.get(id) else return distance == 0
  if node.is_locked { return distance == 0 }
  to = if direction is :up { tree.amounts[id] + distance } else { tree.amounts[id] - distance }
  distance >= 0
    and to >= node.min
    and (if node.max is some(most) { to <= most })
    and divides(node.step, distance)
    and (node.members.is_empty() or can_share(tree, node.members, direction, distance))
}

// The sliders could move this far between them, all in one direction.
pub spec fn can_share(tree: Tree, ids: [Id], direction: Direction, distance: Int) -> Bool {
  claim if result { distance >= 0 }
  decreases (max(tree.nodes.size - lowest_id(ids), 0), ids.size + 1)

  last = ids.last() else return distance == 0
  any part in 0..=distance {
    can_move(tree, last, direction, part)
      and can_share(tree, ids[..ids.size - 1], direction, distance - part)
  }
}

// The slider can move this far, and the others in its group can make that up exactly.
pub spec fn can_reach(tree: Tree, id: Id, direction: Direction, distance: Int) -> Bool {
  require id < tree.nodes.size

  can_move(tree, id, direction, distance)
    and can_share(tree, tree.other_ids(id), direction.opposite(), distance)
}

// Returns none if the slider has no limit that way.
pub fn distance_to_limit(tree: Tree, id: Id, direction: Direction) -> Distance? {
  match direction {
    :down => tree.amounts[id] - tree.nodes[id].min
    :up => (try tree.nodes[id].max) - tree.amounts[id]
  }
}

// How far the whole is from zero, or from the largest possible amount.
pub fn distance_to_extreme(tree: Tree, direction: Direction) -> Distance {
  match direction {
    :down => tree.amounts[whole_id]
    :up => Int.max_value() - tree.amounts[whole_id]
  }
}

// The distances, up to the limit, that a slider could move if the others made way for it. They
// always include 0. A group can only move by what its members can between them.
pub fn leeway(tree: Tree, id: Id, direction: Direction, limit: Distance) -> Distances {
  proved require id < tree.nodes.size
  claim is_leeway(result, tree, id, direction, limit)
  claim never panics except ["deep recursion"]

  node = tree.nodes[id]
  if node.is_locked { return Distances.only_zero(tree.ladder) }

  room = min(distance_to_limit(tree, id, direction) else limit, limit)
  if node.members.is_empty() { return Distances.multiples(tree.ladder, node.step, room) }

  // allow(may-not-terminate): each call goes one level down the tree.
  joint_leeway(tree, node.members, direction, room).in_steps_of(node.step, room)
}

pub spec fn is_leeway(
  set: Distances,
  tree: Tree,
  id: Id,
  direction: Direction,
  limit: Int,
) -> Bool {
  set.ladder() == tree.ladder and every n: Int {
    set.has(n) == (n <= limit and can_move(tree, id, direction, n))
  }
}

pub spec fn is_joint_leeway(
  set: Distances,
  tree: Tree,
  ids: [Id],
  direction: Direction,
  limit: Distance,
) -> Bool {
  set.ladder() == tree.ladder
    and every n in 0..=limit { set.has(n) == can_share(tree, ids, direction, n) }
}

// The distances, up to the limit, that some sliders can move between them, all in one direction.
pub fn joint_leeway(tree: Tree, ids: [Id], direction: Direction, limit: Distance) -> Distances {
  proved require every id in ids { id < tree.nodes.size }
  claim result.ladder() == tree.ladder
  claim every n: Int {
    result.has(n) == (n <= limit and can_share(tree, ids, direction, n))
  }

  claim never panics except ["deep recursion"]

  Distances.only_zero(tree.ladder).plus_all(leeway_terms(tree, ids, direction, limit), limit)
}

// For each slider, the joint leeway of those after it.
pub fn leeway_after_each(
  tree: Tree,
  ids: [Id],
  direction: Direction,
  limit: Distance,
) -> List<Distances> {
  proved require every id in ids { id < tree.nodes.size }
  claim result.size == ids.size
  claim every at, set in result { is_joint_leeway(set, tree, ids[at + 1..], direction, limit) }
  claim never panics except ["deep recursion"]

  var later = List.filled(ids.size, Distances.only_zero(tree.ladder))
  for at in reverse 1..ids.size {
    invariant every done in max(at - 1, 0)..ids.size {
      is_joint_leeway(later[done], tree, ids[done + 1..], direction, limit)
    }

    terms = leeway_terms(tree, [ids[at]], direction, limit)
    sums = later[at].plus_all(terms, limit)
    proof one_more_sharer(tree, ids[at..], direction, limit, later[at], terms, sums)
    later[at - 1] = sums
  }

  later
}

// Sets whose sum is the sliders' joint leeway. A group with no constraint of its own is replaced by
// its members' sets, since adding those one by one is far cheaper than adding two sets that are
// both full of gaps.
pub fn leeway_terms(
  tree: Tree,
  ids: [Id],
  direction: Direction,
  limit: Distance,
) -> List<Distances> {
  proved require every id in ids { id < tree.nodes.size }
  claim are_on(result, tree.ladder)
  claim every n in 0..=limit {
    is_sum_of_all(result, n) == can_share(tree, ids, direction, n)
  }

  claim never panics except ["deep recursion"]

  var terms = List<Distances>(), pending = copy ids

  // allow(may-not-terminate): each slider is visited once.
  while pending.pop() is some(id) {
    invariant every each in pending { each < tree.nodes.size }
    invariant every n in 0..=limit {
      is_split(terms, tree, pending, direction, n) == can_share(tree, ids, direction, n)
    }

    node = tree.nodes[id]
    has_limit = match direction {
      :down => node.min > 0
      :up => node.max is not none
    }

    if node.members.is_empty() or node.is_locked or node.step > 1 or has_limit {
      term = leeway(tree, id, direction, limit)
      proof becomes_a_term(terms, term, tree, pending, id, direction, limit)
      terms.push(term)
    } else {
      proof opens_up(terms, tree, pending, id, direction)
      pending.extend(node.members)
    }
  }

  terms
}

// The distances that a slider can move, and that the others in its group can make up exactly. They
// always include 0.
pub fn reachable(tree: Tree, id: Id, direction: Direction) -> Choices {
  require id < tree.nodes.size
  claim every n: Int { result.has(n) == can_reach(tree, id, direction, n) }
  claim never panics except ["deep recursion"]

  proof can_stay(tree, id, direction)
  group = tree.nodes[id].group else return Choices.among(Distances.only_zero(tree.ladder))
  proof stays_in_group(tree, id, direction)
  own = leeway(tree, id, direction, tree.amounts[group])
  Choices.in_both(own, joint_leeway(tree, tree.others(id), direction.opposite(), own.farthest()))
}
