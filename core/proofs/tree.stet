// Lemmas about the shape of a tree.

part of tree

pub proof fn total_without(ids: [Id], id: Id, amounts: [Amount]) {
  require are_distinct(ids)
  claim total_of(ids.filter(other => other != id), amounts)
    == total_of(ids, amounts) - if ids.has(id) { amounts.get(id) else 0 } else { 0 }

  if not ids.is_empty() { total_without(ids[..ids.size - 1], id, amounts) }
}

pub proof fn inside_is_under_members(tree: Tree, id: Int, group: Id) {
  require group < tree.nodes.size
  claim is_under(tree.nodes, id, tree.nodes[group].members)
    == (id != group and is_inside(tree.nodes, id, group))
  decreases max(id, 0)

  if tree.nodes.get(id)?.group is some(parent) { inside_is_under_members(tree, parent, group) }
}

pub proof fn is_inside_the_whole(tree: Tree, id: Id) {
  require id < tree.nodes.size
  claim is_inside(tree.nodes, id, whole_id)
  decreases id

  if tree.nodes[id].group is some(parent) { is_inside_the_whole(tree, parent) }
}

pub proof fn siblings_are_apart(tree: Tree, id: Int, a: Id, b: Id) {
  require a < tree.nodes.size, b < tree.nodes.size, tree.nodes[a].group == tree.nodes[b].group
  claim if is_inside(tree.nodes, id, a) and is_inside(tree.nodes, id, b) { a == b }
  decreases max(id, 0)

  if tree.nodes.get(id)?.group is some(parent) { siblings_are_apart(tree, parent, a, b) }
}

// However some of a group's members are sorted, they're the same siblings.
pub proof fn sorted_members(tree: Tree, group: Id, held: Id?, ids: [Id]) {
  require group < tree.nodes.size

  spec members = tree.nodes[group].members

  require is_permutation(ids, members.filter(id => id != held))

  claim are_siblings(tree.nodes, ids)
  claim every id: Id { ids.has(id) == (members.has(id) and id != held) }
}

pub proof fn same_total(ids: [Id], a: [Amount], b: [Amount]) {
  require every id in ids { a.get(id) == b.get(id) }
  claim total_of(ids, a) == total_of(ids, b)
}
