// Lemmas that follow a move down through the groups that share it.

part of rebalance

// These sliders, and all that they contain, still have their amounts from before the move.
spec fn is_unmoved(tree: Tree, amounts: [Amount], ids: [Id]) -> Bool {
  amounts.size == tree.nodes.size and every id in 0..amounts.size {
    if is_under(tree.nodes, id, ids) { amounts[id] == tree.amounts[id] }
  }
}

// A slider keeps every rule, and has only moved in the direction of the change.
spec fn has_moved_well(tree: Tree, amounts: [Amount], id: Int, change: Int) -> Bool {
  0 <= id < tree.nodes.size
    and amounts.size == tree.nodes.size
    and allows(tree.nodes[id], amounts[id], amounts)
    and goes_with(amounts[id] - tree.amounts[id], change)
    and (if tree.nodes[id].is_locked { amounts[id] == tree.amounts[id] })
}

// These sliders have made the change between them, and no other amount differs from before.
spec fn is_shared(tree: Tree, before: [Amount], after: [Amount], ids: [Id], change: Int) -> Bool {
  before.size == tree.nodes.size
    and after.size == tree.nodes.size
    and total_of(ids, after) == total_of(ids, tree.amounts) + change
    and every id in 0..after.size {
      if is_under(tree.nodes, id, ids) {
        has_moved_well(tree, after, id, change)
      } else {
        after[id] == before[id]
      }
    }
}

// Whether a slider has moved well depends only on its own amount and its members'.
proof fn stays_well(tree: Tree, ids: [Id], a: [Amount], b: [Amount], id: Int, change: Int) {
  require is_under(tree.nodes, id, ids), has_moved_well(tree, a, id, change), b.size == a.size
  require every other in 0..a.size {
    if is_under(tree.nodes, other, ids) { b[other] == a[other] }
  }

  claim has_moved_well(tree, b, id, change)

  prove every member in tree.nodes[id].members { is_under(tree.nodes, member, ids) }
}

proof fn nothing_is_shared(tree: Tree, amounts: [Amount], ids: [Id]) {
  require is_unmoved(tree, amounts, ids)
  claim is_shared(tree, amounts, amounts, ids, 0)

  prove every id in 0..amounts.size {
    if is_under(tree.nodes, id, ids) { has_moved_well(tree, amounts, id, 0) }
  } by {
    stays_well(tree, ids, tree.amounts, amounts, id, 0)
  }
}

proof fn members_are_ready(
  tree: Tree,
  id: Id,
  direction: Direction,
  distance: Distance,
  before: [Amount],
  begun: [Amount],
) {
  require id < tree.nodes.size, can_move(tree, id, direction, distance), distance > 0

  spec members = tree.nodes[id].members

  require is_unmoved(tree, before, [id]), begun.size == before.size
  require every other in 0..before.size { other == id or begun[other] == before[other] }

  claim are_siblings(tree.nodes, members) and is_unmoved(tree, begun, members)
  claim members.is_empty() or can_share(tree, members, direction, distance)

  prove every other in 0..before.size {
    is_under(tree.nodes, other, members) == (other != id and is_inside(tree.nodes, other, id))
  } by {
    inside_is_under_members(tree, other, id)
  }
}

// Sorting some sliders changes neither what's under them nor their total.
proof fn same_sliders(tree: Tree, a: [Id], b: [Id]) {
  require is_permutation(b, a), are_siblings(tree.nodes, a)
  claim are_siblings(tree.nodes, b)
  claim every id: Int { is_under(tree.nodes, id, a) == is_under(tree.nodes, id, b) }
  claim every amounts: List<Amount> { total_of(a, amounts) == total_of(b, amounts) }
}

proof fn next_is_apart(tree: Tree, ids: [Id], at: Size) {
  require are_siblings(tree.nodes, ids), at < ids.size
  claim every id in 0..tree.nodes.size {
    not (is_under(tree.nodes, id, ids[..at]) and is_under(tree.nodes, id, [ids[at]]))
  } by {
    prove every i in 0..at {
      not (is_inside(tree.nodes, id, ids[i]) and is_inside(tree.nodes, id, ids[at]))
    }
  }
}

proof fn next_is_unmoved(
  tree: Tree,
  ids: [Id],
  at: Size,
  start: [Amount],
  now: [Amount],
  change: Int,
) {
  require are_siblings(tree.nodes, ids), at < ids.size, is_unmoved(tree, start, ids)
  require is_shared(tree, start, now, ids[..at], change)
  claim is_unmoved(tree, now, [ids[at]])

  next_is_apart(tree, ids, at)
}

proof fn next_has_moved(
  tree: Tree,
  ids: [Id],
  at: Size,
  start: [Amount],
  before: [Amount],
  after: [Amount],
  done: Int,
  part: Int,
) {
  require are_siblings(tree.nodes, ids), at < ids.size
  require (done >= 0 and part >= 0) or (done <= 0 and part <= 0)
  require is_shared(tree, start, before, ids[..at], done),
    is_shared(tree, before, after, [ids[at]], part)
  claim is_shared(tree, start, after, ids[..at + 1], done + part)

  next_is_apart(tree, ids, at)
  same_total(ids[..at], before, after)

  prove every id in 0..after.size {
    if is_under(tree.nodes, id, ids[..at]) { has_moved_well(tree, after, id, done) }
  } by {
    stays_well(tree, ids[..at], before, after, id, done)
  }
}

// Whatever is in play is inside either the held slider or one of the others, and never both.
proof fn two_sides(tree: Tree, group: Id, held: Id) {
  require held < tree.nodes.size, tree.nodes[held].group == group

  spec others = tree.other_ids(held)

  claim are_siblings(tree.nodes, others)
  claim every id in 0..tree.nodes.size {
    is_under(tree.nodes, id, others)
        == (is_in_play(tree, held, id) and not is_inside(tree.nodes, id, held))
      and if is_inside(tree.nodes, id, held) { is_in_play(tree, held, id) }
  } by {
    inside_is_under_members(tree, id, group)
    prove every other in others {
      not (is_inside(tree.nodes, id, other) and is_inside(tree.nodes, id, held))
    }
  }

  sorted_members(tree, group, held, others)
}

proof fn others_are_ready(
  tree: Tree,
  group: Id,
  held: Id,
  direction: Direction,
  distance: Distance,
  halfway: [Amount],
) {
  require held < tree.nodes.size, tree.nodes[held].group == group

  spec others = tree.other_ids(held)

  require can_reach(tree, held, direction, distance)
  require is_shared(tree, tree.amounts, halfway, [held], direction.sign * distance)

  claim are_siblings(tree.nodes, others) and is_unmoved(tree, halfway, others)
  claim can_share(tree, others, direction.opposite(), distance)

  two_sides(tree, group, held)
}

proof fn trade_is_fair(
  tree: Tree,
  group: Id,
  held: Id,
  change: Int,
  halfway: [Amount],
  after: [Amount],
) {
  require held < tree.nodes.size, tree.nodes[held].group == group

  spec others = tree.other_ids(held)

  require is_shared(tree, tree.amounts, halfway, [held], change),
    is_shared(tree, halfway, after, others, -change)

  claim is_fair_move(tree, held, after) and after[held] == tree.amounts[held] + change
  claim after[whole_id] == tree.amounts[whole_id]

  two_sides(tree, group, held)
  prove every id in 0..after.size {
    if is_inside(tree.nodes, id, held) { has_moved_well(tree, after, id, change) }
  } by {
    stays_well(tree, [held], halfway, after, id, change)
  }

  total_without(tree.nodes[group].members, held, after)
  prove allows(tree.nodes[group], after[group], after)
  prove every id in 0..after.size {
    if not is_inside(tree.nodes, id, group) { allows(tree.nodes[id], after[id], after) }
  } by {
    same_total(tree.nodes[id].members, tree.amounts, after)
  }
}

// So no amount overflows.
pub proof fn no_one_outgrows_the_group(
  tree: Tree,
  group: Id,
  held: Id,
  direction: Direction,
  distance: Distance,
) {
  require held < tree.nodes.size,
    tree.nodes[held].group == group,
    can_reach(tree, held, direction, distance)
  claim if direction is :up { tree.amounts[held] + distance <= tree.amounts[group] }
  claim if direction is :down {
    every other in tree.other_ids(held) { tree.amounts[other] + distance <= tree.amounts[group] }
  }

  gives_at_most_all(tree, tree.other_ids(held), distance)
}

proof fn total_is_fair(tree: Tree, change: Int, after: [Amount]) {
  require is_shared(tree, tree.amounts, after, [whole_id], change)
  claim is_fair_total(tree, after) and after[whole_id] == tree.amounts[whole_id] + change

  prove every id in 0..after.size { has_moved_well(tree, after, id, change) } by {
    is_inside_the_whole(tree, id)
  }
}
