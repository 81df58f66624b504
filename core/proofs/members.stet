// Lemmas which show that adding and removing keep the rules.

part of members

proof fn only_members_moved(tree: Tree, group: Id, ids: [Id], change: Int, amounts: [Amount]) {
  require group < tree.nodes.size, every id in ids { tree.nodes[group].members.has(id) }
  require is_fair_share(tree, ids, change, amounts)
  claim amounts[group] == tree.amounts[group] and amounts[whole_id] == tree.amounts[whole_id]
  claim every id, node in tree.nodes { id == group or allows(node, amounts[id], amounts) }

  prove every id, node in tree.nodes {
    if id != group and not is_under(tree.nodes, id, ids) { allows(node, amounts[id], amounts) }
  } by {
    prove every member in node.members { not is_under(tree.nodes, member, ids) }
  }
}

proof fn others_can_receive(tree: Tree, group: Id, gone: Id) {
  require gone < tree.nodes.size, tree.nodes[gone].group == group
  claim are_siblings(tree.nodes, tree.other_ids(gone))
  claim every id in tree.other_ids(gone) {
    tree.amounts[id] + tree.amounts[gone] <= tree.amounts[group]
  }
}

proof fn only_others_moved(tree: Tree, group: Id, gone: Id, amounts: [Amount]) {
  require gone < tree.nodes.size, tree.nodes[gone].group == group
  require is_fair_share(tree, tree.other_ids(gone), tree.amounts[gone], amounts)
  claim is_balanced_but_for(tree, group, amounts[gone], amounts)
  claim amounts[whole_id] == tree.amounts[whole_id]

  only_members_moved(tree, group, tree.other_ids(gone), tree.amounts[gone], amounts)
  total_without(tree.nodes[group].members, gone, amounts)
}

// Renumbering doesn't disturb a copy.
proof fn is_still_a_copy(
  tree: Tree,
  group: Id,
  place: Id,
  branch: Tree,
  nodes: [Node],
  id: Int,
  slider: Slider,
) {
  require is_joined(tree, group, place, branch, nodes), is_copy_of(branch.nodes, id, slider)
  claim is_copy_of(nodes, place + id, slider)
  decreases branch.nodes.size - id

  prove every at, member in slider.members {
    is_copy_of(nodes, place + branch.nodes[id].members[at], member)
  } by {
    is_still_a_copy(tree, group, place, branch, nodes, branch.nodes[id].members[at], member)
  }
}

proof fn addition_is_fair(
  tree: Tree,
  group: Id,
  place: Id,
  newcomer: Slider,
  branch: Tree,
  amounts: List<Amount>,
  after: Tree,
) {
  require is_joined(tree, group, place, branch, after.nodes)
  require can_join(tree, group, place, branch, amounts)
  require is_copy_of(branch.nodes, whole_id, newcomer)
  require every id, node in branch.nodes { branch.amounts[id] == node.origin }
  require is_fair_share(tree, tree.nodes[group].members, -newcomer.amount, amounts)
  require after.amounts == amounts[..place] + branch.amounts + amounts[place..]
  claim is_fair_addition(tree, group, newcomer, after)

  count = branch.nodes.size
  is_still_a_copy(tree, group, place, branch, after.nodes, whole_id, newcomer)
  prove every id in 0..tree.nodes.size { is_kept(tree, id, amounts[id], after) }

  prove ends_at(after.nodes, place, place + count)
  prove every id, node in after.nodes {
    if is_inside(after.nodes, id, place) {
      after.amounts[id] == node.origin
    } else {
      has_name(tree, node.name)
    }
  } by {
    inside_is_before_the_end(after, place, place + count, id)
    prove place <= id < place + count or node.name == tree.nodes[new_id(id, place, -count)].name
  }
}

proof fn removal_is_fair(
  tree: Tree,
  group: Id,
  gone: Id,
  end: Int,
  amounts: List<Amount>,
  after: Tree,
) {
  require is_cut(tree, group, gone, end, after.nodes)
  require is_fair_share(tree, tree.other_ids(gone), tree.amounts[gone], amounts)
  require after.amounts == amounts[..gone] + amounts[end..]
  claim is_fair_removal(tree, gone, after)

  prove every id in 0..tree.nodes.size {
    is_inside(tree.nodes, id, gone) == (gone <= id < end)
  } by {
    inside_is_before_the_end(tree, gone, end, id)
  }

  prove every id, node in after.nodes { node.name == tree.nodes[new_id(id, gone, end - gone)].name }
  prove every id in gone..end { not has_name(after, tree.nodes[id].name) }
  prove every id in 0..tree.nodes.size {
    if not (gone <= id < end) { is_kept(tree, id, amounts[id], after) }
  } by {
    prove after.amounts[new_id(id, end, gone - end)] == amounts[id]
  }
}
