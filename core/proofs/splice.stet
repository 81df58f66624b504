// Lemmas which show that putting sliders in, or taking them out, leaves a balanced tree.

part of tree

pub spec fn new_id(id: Int, first: Int, offset: Int) -> Int {
  if id < first { id } else { id + offset }
}

pub spec fn has_same_settings(a: Node, b: Node) -> Bool {
  identical(a, Node { ..b, group: a.group, members: a.members })
}

pub spec fn has_new_group(before: Node, first: Int, offset: Int, after: Node) -> Bool {
  (after.group else -1) == new_id(before.group else -1, first, offset)
}

pub spec fn are_renumbered(before: [Id], first: Int, offset: Int, after: [Id]) -> Bool {
  after.size == before.size and every at, id in before { after[at] == new_id(id, first, offset) }
}

pub spec fn has_inserted(before: [Id], at: Int, place: Int, count: Int, after: [Id]) -> Bool {
  0 <= at < after.size
    and after[at] == place
    and are_renumbered(before, place, count, after.without(at))
}

// The amounts keep every rule, but that the group's members are off by the change.
pub spec fn is_balanced_but_for(tree: Tree, group: Id, change: Int, amounts: [Amount]) -> Bool {
  group < tree.nodes.size
    and amounts.size == tree.nodes.size
    and amounts[group] == tree.amounts[group]
    and total_of(tree.nodes[group].members, amounts) == amounts[group] + change
    and every id, node in tree.nodes { id == group or allows(node, amounts[id], amounts) }
}

pub spec fn can_join(tree: Tree, group: Id, place: Id, newcomer: Tree, amounts: [Amount]) -> Bool {
  is_balanced_but_for(tree, group, -newcomer.amounts[whole_id], amounts)
    and group < place <= tree.nodes.size
    and (group_id(tree.nodes, place) == group or ends_at(tree.nodes, group, place))
    and every node in tree.nodes {
      every added in newcomer.nodes { node.name != added.name }
    }
}

// The nodes are those of the tree, with the newcomer's at the place.
pub spec fn is_joined(tree: Tree, group: Id, place: Id, newcomer: Tree, nodes: [Node]) -> Bool {
  count = newcomer.nodes.size
  nodes.size == tree.nodes.size + count
    and group < place <= tree.nodes.size
    and (any at in 0..nodes[group].members.size {
      has_inserted(tree.nodes[group].members, at, place, count, nodes[group].members)
    })
    and (every id, node in tree.nodes {
      now = nodes[new_id(id, place, count)]
      has_same_settings(node, now)
        and has_new_group(node, place, count, now)
        and (id == group or are_renumbered(node.members, place, count, now.members))
    })
    and every id, node in newcomer.nodes {
      now = nodes[place + id]
      has_same_settings(node, now)
        and (if id == whole_id { now.group == group } else { has_new_group(node, 0, place, now) })
        and are_renumbered(node.members, 0, place, now.members)
    }
}

proof fn same_parts(a: [Id], a_amounts: [Amount], b: [Id], b_amounts: [Amount]) {
  require a.size == b.size and every at, id in a { a_amounts.get(id) == b_amounts.get(b[at]) }
  claim total_of(a, a_amounts) == total_of(b, b_amounts)

  if not a.is_empty() {
    same_parts(a[..a.size - 1], a_amounts, b[..b.size - 1], b_amounts)
  }
}

// What is_tree says of one slider.
spec fn is_linked(nodes: [Node], id: Int) -> Bool {
  node = nodes.get(id) else return false
  (id == whole_id or (node.group is some(group) and group < id and nodes[group].members.has(id)))
    and (every member in node.members { id < member < nodes.size and nodes[member].group == id })
    and are_distinct(node.members)
}

proof fn old_slider_is_linked(
  tree: Tree,
  group: Id,
  place: Id,
  newcomer: Tree,
  nodes: [Node],
  id: Int,
) {
  require is_joined(tree, group, place, newcomer, nodes), 0 <= id < tree.nodes.size
  claim is_linked(nodes, new_id(id, place, newcomer.nodes.size))
}

proof fn new_slider_is_linked(
  tree: Tree,
  group: Id,
  place: Id,
  newcomer: Tree,
  nodes: [Node],
  id: Int,
) {
  require is_joined(tree, group, place, newcomer, nodes), 0 <= id < newcomer.nodes.size
  claim is_linked(nodes, place + id)
}

proof fn joining_keeps_the_order(tree: Tree, group: Id, place: Id, newcomer: Tree, nodes: [Node]) {
  require is_joined(tree, group, place, newcomer, nodes)
  require group_id(tree.nodes, place) == group or ends_at(tree.nodes, group, place)
  claim is_in_order(nodes)

  count = newcomer.nodes.size
  prove every id in 0..nodes.size {
    group_id(nodes, id)
      == if id < place {
        group_id(tree.nodes, id)
      } else if id == place {
        group
      } else if id < place + count {
        group_id(newcomer.nodes, id - place) + place
      } else {
        new_id(group_id(tree.nodes, id - count), place, count)
      }
  }

  prove every between in group + 1..place { group_id(tree.nodes, between) >= group }
  prove every id in place..tree.nodes.size {
    group_id(tree.nodes, id) >= place or group_id(tree.nodes, id) <= group
  }
}

proof fn joining_keeps_the_balance(
  tree: Tree,
  group: Id,
  place: Id,
  newcomer: Tree,
  amounts: [Amount],
  nodes: [Node],
) {
  require can_join(tree, group, place, newcomer, amounts)
  require is_joined(tree, group, place, newcomer, nodes)
  claim is_balanced(nodes, amounts[..place] + newcomer.amounts + amounts[place..])

  count = newcomer.nodes.size
  after = amounts[..place] + newcomer.amounts + amounts[place..]
  prove every id, node in tree.nodes {
    if id != group { allows(nodes[new_id(id, place, count)], amounts[id], after) }
  } by {
    same_parts(node.members, amounts, nodes[new_id(id, place, count)].members, after)
  }

  prove every id, node in newcomer.nodes {
    allows(nodes[place + id], newcomer.amounts[id], after)
  } by {
    same_parts(node.members, newcomer.amounts, nodes[place + id].members, after)
  }

  members = nodes[group].members
  prove every at in 0..members.size {
    if has_inserted(tree.nodes[group].members, at, place, count, members) {
      total_of(members, after) == amounts[group]
    }
  } by {
    same_parts(tree.nodes[group].members, amounts, members.without(at), after)
  }

  prove allows(nodes[group], amounts[group], after)
  prove every id, node in nodes { allows(node, after[id], after) } by {
    if id < place {
      prove new_id(id, place, count) == id and after[id] == amounts[id]
    } else if id < place + count {
      prove after[id] == newcomer.amounts[id - place]
    } else {
      prove new_id(id - count, place, count) == id and after[id] == amounts[id - count]
    }
  }
}

proof fn joining_keeps_the_rules(
  tree: Tree,
  group: Id,
  place: Id,
  newcomer: Tree,
  amounts: [Amount],
  nodes: [Node],
) {
  require can_join(tree, group, place, newcomer, amounts)
  require is_joined(tree, group, place, newcomer, nodes)
  claim is_tree(nodes) and is_in_order(nodes)
  claim is_balanced(nodes, amounts[..place] + newcomer.amounts + amounts[place..])
  claim every id, node in nodes {
    every earlier in 0..id { nodes[earlier].name != node.name }
  }

  count = newcomer.nodes.size
  joining_keeps_the_order(tree, group, place, newcomer, nodes)
  joining_keeps_the_balance(tree, group, place, newcomer, amounts, nodes)
  prove every id in 0..nodes.size { is_linked(nodes, id) } by {
    if id < place {
      old_slider_is_linked(tree, group, place, newcomer, nodes, id)
    } else if id < place + count {
      new_slider_is_linked(tree, group, place, newcomer, nodes, id - place)
    } else {
      old_slider_is_linked(tree, group, place, newcomer, nodes, id - count)
    }
  }

  prove every id, node in nodes {
    node.name
      == if id < place {
        tree.nodes[id].name
      } else if id < place + count {
        newcomer.nodes[id - place].name
      } else {
        tree.nodes[id - count].name
      }
  }
}
