// Lemmas about how far sliders can move.

part of leeway

// This is only here to show that the recursion of can_share ends.
spec fn lowest_id(ids: [Id]) -> Int {
  claim every id in ids { result <= id }
  claim if ids.is_empty() {
    result == Int.max_value()
  } else {
    any id in ids { id == result }
  }

  last = ids.last() else return Int.max_value()
  min(last, lowest_id(ids[..ids.size - 1]))
}

pub proof fn can_stay(tree: Tree, id: Id, direction: Direction) {
  claim can_move(tree, id, direction, 0)
  decreases (max(tree.nodes.size - id, 0), 0)

  if id < tree.nodes.size and not tree.nodes[id].members.is_empty() {
    all_can_stay(tree, tree.nodes[id].members, direction)
  }
}

pub proof fn all_can_stay(tree: Tree, ids: [Id], direction: Direction) {
  claim can_share(tree, ids, direction, 0)
  decreases (max(tree.nodes.size - lowest_id(ids), 0), ids.size + 1)

  if ids.last() is some(last) {
    can_stay(tree, last, direction)
    all_can_stay(tree, ids[..ids.size - 1], direction)
  }
}

pub proof fn gives_at_most_all(tree: Tree, ids: [Id], distance: Int) {
  claim if can_share(tree, ids, :down, distance) { distance <= total_of(ids, tree.amounts) }

  if ids.last() is some(last) {
    prove every part in 0..=distance {
      if can_move(tree, last, :down, part)
          and can_share(tree, ids[..ids.size - 1], :down, distance - part) {
        distance <= total_of(ids, tree.amounts)
      }
    } by {
      gives_at_most_all(tree, ids[..ids.size - 1], distance - part)
    }
  }
}

pub proof fn others_make_up_the_group(tree: Tree, id: Id) {
  require id < tree.nodes.size
  claim if tree.nodes[id].group is some(group) {
    total_of(tree.other_ids(id), tree.amounts) + tree.amounts[id] == tree.amounts[group]
  }
}

pub proof fn stays_in_group(tree: Tree, id: Id, direction: Direction) {
  require id < tree.nodes.size
  claim if tree.nodes[id].group is some(group) {
    every n: Int {
      if can_reach(tree, id, direction, n) { n <= tree.amounts[group] }
    }
  }

  prove every n: Int {
    if can_share(tree, tree.other_ids(id), :down, n) {
      n <= total_of(tree.other_ids(id), tree.amounts)
    }
  } by {
    gives_at_most_all(tree, tree.other_ids(id), n)
  }
}

// Two lists of sliders can move this far between them.
pub spec fn can_both_share(
  tree: Tree,
  a: [Id],
  b: [Id],
  direction: Direction,
  distance: Int,
) -> Bool {
  any part in 0..=distance {
    can_share(tree, b, direction, part) and can_share(tree, a, direction, distance - part)
  }
}

proof fn shares_add(tree: Tree, a: [Id], b: [Id], direction: Direction, x: Int, y: Int) {
  require can_share(tree, a, direction, x), can_share(tree, b, direction, y)
  claim can_share(tree, a + b, direction, x + y)
  decreases b.size

  if b.last() is some(last) {
    prove every part in 0..=y {
      if can_move(tree, last, direction, part)
          and can_share(tree, b[..b.size - 1], direction, y - part) {
        can_share(tree, a + b, direction, x + y)
      }
    } by {
      shares_add(tree, a, b[..b.size - 1], direction, x, y - part)
    }
  }
}

proof fn shares_split(tree: Tree, a: [Id], b: [Id], direction: Direction, distance: Int) {
  require can_share(tree, a + b, direction, distance)
  claim can_both_share(tree, a, b, direction, distance)
  decreases b.size

  if b.last() is some(last) {
    rest = b[..b.size - 1]
    prove every part in 0..=distance {
      if can_move(tree, last, direction, part)
          and can_share(tree, a + rest, direction, distance - part) {
        can_both_share(tree, a, b, direction, distance)
      }
    } by {
      shares_split(tree, a, rest, direction, distance - part)
    }
  }
}

pub proof fn shares_join(tree: Tree, a: [Id], b: [Id], direction: Direction, distance: Int) {
  claim can_share(tree, a + b, direction, distance)
    == can_both_share(tree, a, b, direction, distance)

  if can_share(tree, a + b, direction, distance) { shares_split(tree, a, b, direction, distance) }
  prove every part in 0..=distance {
    if can_share(tree, b, direction, part) and can_share(tree, a, direction, distance - part) {
      can_share(tree, a + b, direction, distance)
    }
  } by {
    shares_add(tree, a, b, direction, distance - part, part)
  }
}

// The distance can be split between some sets, and some sliders that are still to be looked at.
spec fn is_split(
  terms: [Distances],
  tree: Tree,
  ids: [Id],
  direction: Direction,
  distance: Int,
) -> Bool {
  any part in 0..=distance {
    is_sum_of_all(terms, part) and can_share(tree, ids, direction, distance - part)
  }
}

proof fn becomes_a_term(
  terms: [Distances],
  term: Distances,
  tree: Tree,
  ids: [Id],
  id: Id,
  direction: Direction,
  limit: Distance,
) {
  require is_leeway(term, tree, id, direction, limit)
  claim every n in 0..=limit {
    is_split(terms + [term], tree, ids, direction, n)
      == is_split(terms, tree, ids + [id], direction, n)
  }
}

// A group with no constraint of its own can move just as its members can.
proof fn opens_up(terms: [Distances], tree: Tree, ids: [Id], id: Id, direction: Direction) {
  require id < tree.nodes.size

  spec node = tree.nodes[id]

  require not node.members.is_empty(), not node.is_locked, node.step == 1
  require if direction is :down { node.min == 0 } else { node.max is none }

  claim every n: Int {
    is_split(terms, tree, ids + node.members, direction, n)
      == is_split(terms, tree, ids + [id], direction, n)
  }

  prove every n: Int {
    can_move(tree, id, direction, n) == can_share(tree, node.members, direction, n)
  } by {
    gives_at_most_all(tree, node.members, n)
  }

  prove every n: Int {
    can_share(tree, ids + node.members, direction, n) == can_share(tree, ids + [id], direction, n)
  } by {
    shares_join(tree, ids, node.members, direction, n)
  }
}

proof fn one_joins_in(tree: Tree, ids: [Id], at: Int, direction: Direction, part: Int, rest: Int) {
  require 0 <= at < ids.size
  require can_move(tree, ids[at], direction, part),
    can_share(tree, ids.without(at), direction, rest)
  claim can_share(tree, ids, direction, part + rest)

  shares_split(tree, ids[..at], ids[at + 1..], direction, rest)
  prove every after in 0..=rest {
    if can_share(tree, ids[at + 1..], direction, after)
        and can_share(tree, ids[..at], direction, rest - after) {
      can_share(tree, ids, direction, part + rest)
    }
  } by {
    shares_add(tree, ids[..at + 1], ids[at + 1..], direction, rest - after + part, after)
  }
}

pub proof fn order_is_ignored(tree: Tree, a: [Id], b: [Id], direction: Direction, distance: Int) {
  require is_permutation(a, b), can_share(tree, a, direction, distance)
  claim can_share(tree, b, direction, distance)
  decreases a.size

  // The lists are the same size.
  permutation_size(a, b)

  // The last of one is somewhere in the other.
  permutation_has_same_items(a, b)
  if a.last() is some(last) and b.find(last) is some(at) {
    // Without that slider, they're still reorderings of each other.
    prove is_permutation(a[..a.size - 1], b.without(at))

    // So the rest can make up their part in the other order.
    prove every rest in 0..=distance {
      if can_share(tree, a[..a.size - 1], direction, rest) {
        can_share(tree, b.without(at), direction, rest)
      }
    } by {
      order_is_ignored(tree, a[..a.size - 1], b.without(at), direction, rest)
    }

    // Then the slider takes its place again.
    prove every part in 0..=distance {
      if can_move(tree, b[at], direction, part)
          and can_share(tree, b.without(at), direction, distance - part) {
        can_share(tree, b, direction, distance)
      }
    } by {
      one_joins_in(tree, b, at, direction, part, distance - part)
    }
  }
}

// can_share takes off the last slider, and this takes off the first.
pub proof fn first_and_rest(tree: Tree, ids: [Id], direction: Direction) {
  require ids.size > 0
  claim every n: Int {
    can_share(tree, [ids[0]], direction, n) == can_move(tree, ids[0], direction, n)
  }

  claim every n: Int {
    can_share(tree, ids, direction, n) == any rest in 0..=n {
      can_share(tree, ids[1..], direction, rest) and can_move(tree, ids[0], direction, n - rest)
    }
  } by {
    shares_join(tree, [ids[0]], ids[1..], direction, n)
  }
}

proof fn one_more_sharer(
  tree: Tree,
  ids: [Id],
  direction: Direction,
  limit: Distance,
  rest: Distances,
  terms: [Distances],
  sums: Distances,
) {
  require ids.size > 0,
    sums.ladder() == tree.ladder,
    is_joint_leeway(rest, tree, ids[1..], direction, limit)
  require every n in 0..=limit {
    is_sum_of_all(terms, n) == can_share(tree, [ids[0]], direction, n)
  }

  require every n in 0..=limit { sums.has(n) == is_sum_with_all(rest, terms, n) }
  claim is_joint_leeway(sums, tree, ids, direction, limit)

  first_and_rest(tree, ids, direction)
}

pub spec fn moved_by(direction: Direction, from: Int, to: Int) -> Int {
  if direction is :up { to - from } else { from - to }
}

proof fn parts_add_up(tree: Tree, ids: [Id], direction: Direction, after: [Amount]) {
  require after.size == tree.nodes.size
  require every id in ids {
    id < after.size
      and can_move(tree, id, direction, moved_by(direction, tree.amounts[id], after[id]))
  }

  claim can_share(
    tree,
    ids,
    direction,
    moved_by(direction, total_of(ids, tree.amounts), total_of(ids, after)),
  )

  if not ids.is_empty() { parts_add_up(tree, ids[..ids.size - 1], direction, after) }
}

// If a slider and all that it contains went one way and kept the rules, it could move that far.
proof fn moved_so_can_move(tree: Tree, outer: Id, direction: Direction, after: [Amount]) {
  require outer < tree.nodes.size, after.size == tree.nodes.size
  require every id, node in tree.nodes {
    if is_inside(tree.nodes, id, outer) {
      allows(node, after[id], after)
        and moved_by(direction, tree.amounts[id], after[id]) >= 0
        and (not node.is_locked or after[id] == tree.amounts[id])
    }
  }

  claim can_move(tree, outer, direction, moved_by(direction, tree.amounts[outer], after[outer]))
  decreases tree.nodes.size - outer

  node = tree.nodes[outer]
  prove every id in 0..after.size {
    every member in node.members {
      if is_inside(tree.nodes, id, member) { is_inside(tree.nodes, id, outer) }
    }
  }

  prove every member in node.members {
    can_move(tree, member, direction, moved_by(direction, tree.amounts[member], after[member]))
  } by {
    moved_so_can_move(tree, member, direction, after)
  }

  parts_add_up(tree, node.members, direction, after)
}

proof fn fair_move_is_reachable(tree: Tree, held: Id, direction: Direction, after: [Amount]) {
  require held < tree.nodes.size, is_fair_move(tree, held, after)
  require moved_by(direction, tree.amounts[held], after[held]) > 0
  claim can_reach(tree, held, direction, moved_by(direction, tree.amounts[held], after[held]))

  moved_so_can_move(tree, held, direction, after)
  if tree.nodes[held].group is some(group) {
    prove every other in tree.other_ids(held) {
      can_move(
        tree,
        other,
        direction.opposite(),
        moved_by(direction.opposite(), tree.amounts[other], after[other]),
      )
    } by {
      prove every id in 0..after.size {
        not (is_inside(tree.nodes, id, other) and is_inside(tree.nodes, id, held))
      } by {
        siblings_are_apart(tree, id, other, held)
      }
    }

    parts_add_up(tree, tree.other_ids(held), direction.opposite(), after)
    total_without(tree.nodes[group].members, held, after)
    others_make_up_the_group(tree, held)
  }
}

// So can_reach leaves out no move that the rules allow.
pub proof fn fair_moves_are_reachable(tree: Tree, held: Id) {
  require held < tree.nodes.size
  claim can_reach(tree, held, :up, 0) and can_reach(tree, held, :down, 0)
  claim every after: List<Amount> {
    if is_fair_move(tree, held, after) and after[held] > tree.amounts[held] {
      can_reach(tree, held, :up, after[held] - tree.amounts[held])
    }
  } by {
    fair_move_is_reachable(tree, held, :up, after)
  }

  claim every after: List<Amount> {
    if is_fair_move(tree, held, after) and after[held] < tree.amounts[held] {
      can_reach(tree, held, :down, tree.amounts[held] - after[held])
    }
  } by {
    fair_move_is_reachable(tree, held, :down, after)
  }

  all_can_stay(tree, tree.other_ids(held), :up)
}

// Likewise, can_move leaves out no change of the total that the rules allow.
pub proof fn fair_totals_are_reachable(tree: Tree) {
  claim can_move(tree, whole_id, :up, 0) and can_move(tree, whole_id, :down, 0)
  claim every after: List<Amount> {
    if is_fair_total(tree, after) and after[whole_id] > tree.amounts[whole_id] {
      can_move(tree, whole_id, :up, after[whole_id] - tree.amounts[whole_id])
    }
  } by {
    moved_so_can_move(tree, whole_id, :up, after)
  }

  claim every after: List<Amount> {
    if is_fair_total(tree, after) and after[whole_id] < tree.amounts[whole_id] {
      can_move(tree, whole_id, :down, tree.amounts[whole_id] - after[whole_id])
    }
  } by {
    moved_so_can_move(tree, whole_id, :down, after)
  }

  can_stay(tree, whole_id, :up)
}

// Nor does can_share leave out any way for some sliders to make up a distance.
pub proof fn fair_shares_are_reachable(tree: Tree, ids: [Id], direction: Direction, distance: Int) {
  require distance >= 0, every id in ids { id < tree.nodes.size }
  claim if can_make_up(tree, ids, direction.sign * distance) {
    can_share(tree, ids, direction, distance)
  }

  prove every after: List<Amount> {
    if is_fair_share(tree, ids, direction.sign * distance, after) {
      can_share(tree, ids, direction, distance)
    }
  } by {
    prove every id in ids {
      can_move(tree, id, direction, moved_by(direction, tree.amounts[id], after[id]))
    } by {
      moved_so_can_move(tree, id, direction, after)
    }

    parts_add_up(tree, ids, direction, after)
  }
}
