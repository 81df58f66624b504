// Lemmas which show that a move under looser limits is the one that the new limits call for.

part of limits

proof fn stays_inside(a: Tree, b: Tree, id: Int, outer: Int) {
  require a.nodes.size == b.nodes.size
  require every each, node in a.nodes { b.nodes[each].group == node.group }
  claim is_inside(a.nodes, id, outer) == is_inside(b.nodes, id, outer)
  decreases max(id, 0)

  if a.nodes.get(id)?.group is some(group) { stays_inside(a, b, group, outer) }
}

// The moves to within the new limits are those of the loose tree that end there.
proof fn same_moves(
  tree: Tree,
  loose: Tree,
  id: Id,
  loose_min: Amount,
  loose_max: Int?,
  min: Amount,
  max: Int?,
) {
  require id < tree.nodes.size, differs_in_limits(tree, loose, id, loose_min, loose_max)
  require loose_min <= min, loose_max is none or loose_max == max
  claim every amounts: List<Amount> {
    is_fair_within(tree, id, loose_min, loose_max, amounts) == is_fair_move(loose, id, amounts)
  }

  claim every amounts: List<Amount> {
    is_fair_within(tree, id, min, max, amounts)
      == (is_fair_move(loose, id, amounts) and min <= amounts[id] <= (max else amounts[id]))
  }

  prove every inner: Int, outer: Int {
    is_inside(tree.nodes, inner, outer) == is_inside(loose.nodes, inner, outer)
  } by {
    stays_inside(tree, loose, inner, outer)
  }
}
