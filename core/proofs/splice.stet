// Lemmas which show that putting sliders in, or taking them out, leaves a balanced tree.

part of tree

pub spec fn new_id(id: Int, first: Int, offset: Int) -> Int {
  if id < first { id } else { id + offset }
}

pub spec fn has_new_group(before: Node, first: Int, offset: Int, after: Node) -> Bool {
  (after.group else -1) == new_id(before.group else -1, first, offset)
}

pub spec fn are_renumbered(before: [Id], first: Int, offset: Int, after: [Id]) -> Bool {
  after.size == before.size and every at, id in before { after[at] == new_id(id, first, offset) }
}

pub spec fn has_inserted(before: [Id], at: Int, place: Int, count: Int, after: [Id]) -> Bool {
  0 <= at < after.size
    and after[at] == place
    and are_renumbered(before, place, count, after.without(at))
}

// The amounts keep every rule, but that the group's members are off by the change.
pub spec fn is_balanced_but_for(tree: Tree, group: Id, change: Int, amounts: [Amount]) -> Bool {
  group < tree.nodes.size
    and amounts.size == tree.nodes.size
    and amounts[group] == tree.amounts[group]
    and total_of(tree.nodes[group].members, amounts) == amounts[group] + change
    and every id, node in tree.nodes { id == group or allows(node, amounts[id], amounts) }
}

pub spec fn can_join(tree: Tree, group: Id, place: Id, newcomer: Tree, amounts: [Amount]) -> Bool {
  is_balanced_but_for(tree, group, -newcomer.amounts[whole_id], amounts)
    and group < place <= tree.nodes.size
    and (group_id(tree.nodes, place) == group or ends_at(tree.nodes, group, place))
    and every node in tree.nodes {
      every added in newcomer.nodes { node.name != added.name }
    }
}

// The nodes are those of the tree, with the newcomer's at the place.
pub spec fn is_joined(tree: Tree, group: Id, place: Id, newcomer: Tree, nodes: [Node]) -> Bool {
  count = newcomer.nodes.size
  nodes.size == tree.nodes.size + count
    and group < place <= tree.nodes.size
    and (any at in 0..nodes[group].members.size {
      has_inserted(tree.nodes[group].members, at, place, count, nodes[group].members)
    })
    and (every id, node in tree.nodes {
      now = nodes[new_id(id, place, count)]
      has_same_settings(node, now)
        and has_new_group(node, place, count, now)
        and (id == group or are_renumbered(node.members, place, count, now.members))
    })
    and every id, node in newcomer.nodes {
      now = nodes[place + id]
      has_same_settings(node, now)
        and (if id == whole_id { now.group == group } else { has_new_group(node, 0, place, now) })
        and are_renumbered(node.members, 0, place, now.members)
    }
}

proof fn same_parts(a: [Id], a_amounts: [Amount], b: [Id], b_amounts: [Amount]) {
  require a.size == b.size and every at, id in a { a_amounts.get(id) == b_amounts.get(b[at]) }
  claim total_of(a, a_amounts) == total_of(b, b_amounts)

  if not a.is_empty() {
    same_parts(a[..a.size - 1], a_amounts, b[..b.size - 1], b_amounts)
  }
}

// What is_tree says of one slider.
spec fn is_linked(nodes: [Node], id: Int) -> Bool {
  node = nodes.get(id) else return false
  (id == whole_id or (node.group is some(group) and group < id and nodes[group].members.has(id)))
    and (every member in node.members { id < member < nodes.size and nodes[member].group == id })
    and are_distinct(node.members)
}

proof fn old_slider_is_linked(
  tree: Tree,
  group: Id,
  place: Id,
  newcomer: Tree,
  nodes: [Node],
  id: Int,
) {
  require is_joined(tree, group, place, newcomer, nodes), 0 <= id < tree.nodes.size
  claim is_linked(nodes, new_id(id, place, newcomer.nodes.size))
}

proof fn new_slider_is_linked(
  tree: Tree,
  group: Id,
  place: Id,
  newcomer: Tree,
  nodes: [Node],
  id: Int,
) {
  require is_joined(tree, group, place, newcomer, nodes), 0 <= id < newcomer.nodes.size
  claim is_linked(nodes, place + id)
}

proof fn joining_keeps_the_order(tree: Tree, group: Id, place: Id, newcomer: Tree, nodes: [Node]) {
  require is_joined(tree, group, place, newcomer, nodes)
  require group_id(tree.nodes, place) == group or ends_at(tree.nodes, group, place)
  claim is_in_order(nodes)

  count = newcomer.nodes.size
  prove every id in 0..nodes.size {
    group_id(nodes, id)
      == if id < place {
        group_id(tree.nodes, id)
      } else if id == place {
        group
      } else if id < place + count {
        group_id(newcomer.nodes, id - place) + place
      } else {
        new_id(group_id(tree.nodes, id - count), place, count)
      }
  }

  // The place is directly in the group, and so doesn't split any of the group's members.
  prove every id in place..tree.nodes.size {
    group_id(tree.nodes, id) >= place or group_id(tree.nodes, id) <= group
  }
}

proof fn joining_keeps_the_balance(
  tree: Tree,
  group: Id,
  place: Id,
  newcomer: Tree,
  amounts: [Amount],
  nodes: [Node],
) {
  require can_join(tree, group, place, newcomer, amounts)
  require is_joined(tree, group, place, newcomer, nodes)
  claim is_balanced(nodes, amounts[..place] + newcomer.amounts + amounts[place..])

  count = newcomer.nodes.size
  after = amounts[..place] + newcomer.amounts + amounts[place..]
  prove every id, node in tree.nodes {
    if id != group { allows(nodes[new_id(id, place, count)], amounts[id], after) }
  } by {
    same_parts(node.members, amounts, nodes[new_id(id, place, count)].members, after)
  }

  prove every id, node in newcomer.nodes {
    allows(nodes[place + id], newcomer.amounts[id], after)
  } by {
    same_parts(node.members, newcomer.amounts, nodes[place + id].members, after)
  }

  members = nodes[group].members
  prove every at in 0..members.size {
    if has_inserted(tree.nodes[group].members, at, place, count, members) {
      total_of(members, after) == amounts[group]
    }
  } by {
    same_parts(tree.nodes[group].members, amounts, members.without(at), after)
  }
}

proof fn joining_keeps_the_rules(
  tree: Tree,
  group: Id,
  place: Id,
  newcomer: Tree,
  amounts: [Amount],
  nodes: [Node],
) {
  require can_join(tree, group, place, newcomer, amounts)
  require is_joined(tree, group, place, newcomer, nodes)
  claim is_tree(nodes) and is_in_order(nodes)
  claim is_balanced(nodes, amounts[..place] + newcomer.amounts + amounts[place..])
  claim has_unique_names(nodes)

  count = newcomer.nodes.size
  joining_keeps_the_order(tree, group, place, newcomer, nodes)
  joining_keeps_the_balance(tree, group, place, newcomer, amounts, nodes)
  prove every id in 0..nodes.size { is_linked(nodes, id) } by {
    if id < place {
      old_slider_is_linked(tree, group, place, newcomer, nodes, id)
    } else if id < place + count {
      new_slider_is_linked(tree, group, place, newcomer, nodes, id - place)
    } else {
      old_slider_is_linked(tree, group, place, newcomer, nodes, id - count)
    }
  }

  prove every id, node in nodes {
    node.name
      == if id < place {
        tree.nodes[id].name
      } else if id < place + count {
        newcomer.nodes[id - place].name
      } else {
        tree.nodes[id - count].name
      }
  }
}

pub spec fn can_leave(tree: Tree, group: Id, id: Id, amounts: [Amount]) -> Bool {
  id < tree.nodes.size
    and tree.nodes[id].group == group
    and is_balanced_but_for(tree, group, amounts.get(id) else 0, amounts)
}

// The nodes are those of the tree, without a member of the group and all that it contains.
pub spec fn is_cut(tree: Tree, group: Id, gone: Id, end: Int, nodes: [Node]) -> Bool {
  ends_at(tree.nodes, gone, end)
    and tree.nodes[gone].group == group
    and nodes.size == tree.nodes.size - (end - gone)
    and every id, node in tree.nodes {
      if not (gone <= id < end) {
        now = nodes[new_id(id, end, gone - end)]
        members = if id == group { tree.other_ids(gone) } else { node.members }
        has_same_settings(node, now)
          and has_new_group(node, end, gone - end, now)
          and are_renumbered(members, end, gone - end, now.members)
      }
    }
}

// No link crosses into the ids between a slider and its end, but that from its own group.
proof fn stands_apart(tree: Tree, outer: Id, end: Int) {
  require ends_at(tree.nodes, outer, end)
  claim every id in 0..tree.nodes.size {
    (outer <= group_id(tree.nodes, id) < end) == (outer < id < end)
  }
}

pub proof fn inside_is_before_the_end(tree: Tree, outer: Id, end: Int, id: Int) {
  require ends_at(tree.nodes, outer, end), 0 <= id < tree.nodes.size
  claim is_inside(tree.nodes, id, outer) == (outer <= id < end)
  decreases id

  if tree.nodes[id].group is some(group) { inside_is_before_the_end(tree, outer, end, group) }
}

proof fn stays_linked(tree: Tree, group: Id, gone: Id, end: Int, nodes: [Node], id: Int) {
  require is_cut(tree, group, gone, end, nodes), 0 <= id < tree.nodes.size, not (gone <= id < end)
  claim is_linked(nodes, new_id(id, end, gone - end))

  stands_apart(tree, gone, end)
  sorted_members(tree, group, gone, tree.other_ids(gone))
  members = if id == group { tree.other_ids(gone) } else { tree.nodes[id].members }
  prove every member in members {
    group_id(tree.nodes, member) == id and not (gone <= member < end)
  }
}

proof fn stays_allowed(
  tree: Tree,
  group: Id,
  gone: Id,
  end: Int,
  amounts: [Amount],
  nodes: [Node],
  id: Int,
) {
  require can_leave(tree, group, gone, amounts), is_cut(tree, group, gone, end, nodes)
  require 0 <= id < tree.nodes.size, not (gone <= id < end)
  claim allows(nodes[new_id(id, end, gone - end)], amounts[id], amounts[..gone] + amounts[end..])

  stands_apart(tree, gone, end)
  total_without(tree.nodes[group].members, gone, amounts)
  members = if id == group { tree.other_ids(gone) } else { tree.nodes[id].members }
  prove every member in members {
    group_id(tree.nodes, member) == id and not (gone <= member < end)
  }

  same_parts(
    members,
    amounts,
    nodes[new_id(id, end, gone - end)].members,
    amounts[..gone] + amounts[end..],
  )
}

proof fn cutting_keeps_the_order(tree: Tree, group: Id, gone: Id, end: Int, nodes: [Node]) {
  require is_cut(tree, group, gone, end, nodes)
  claim is_in_order(nodes)

  prove every id in 0..nodes.size {
    group_id(nodes, id)
      == new_id(group_id(tree.nodes, new_id(id, gone, end - gone)), end, gone - end)
  }
}

proof fn cutting_keeps_the_rules(
  tree: Tree,
  group: Id,
  gone: Id,
  end: Int,
  amounts: [Amount],
  nodes: [Node],
) {
  require can_leave(tree, group, gone, amounts), is_cut(tree, group, gone, end, nodes)
  claim is_tree(nodes) and is_in_order(nodes)
  claim is_balanced(nodes, amounts[..gone] + amounts[end..])
  claim has_unique_names(nodes)

  after = amounts[..gone] + amounts[end..]
  cutting_keeps_the_order(tree, group, gone, end, nodes)
  prove every id in 0..nodes.size { is_linked(nodes, id) } by {
    stays_linked(tree, group, gone, end, nodes, new_id(id, gone, end - gone))
  }

  prove every id, node in nodes { allows(node, after[id], after) } by {
    stays_allowed(tree, group, gone, end, amounts, nodes, new_id(id, gone, end - gone))
  }

  prove every id, node in nodes { node.name == tree.nodes[new_id(id, gone, end - gone)].name }
}
