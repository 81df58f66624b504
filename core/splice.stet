// Puts sliders into a tree, and takes them out. Ids follow the order of writing, so the later ones
// change.

part of tree

// The id that follows a slider and all that it contains.
pub fn Tree.end_of(self, id: Id) -> Id {
  require id < @nodes.size

  var end = id + 1
  while @nodes.get(end)?.group is some(group) and group >= id { end += 1 }
  end
}

// The newcomer's whole becomes a member of the group, and takes the id of the place. That's the id
// of another member, or the group's end. The amounts are for the sliders that are already here.
pub fn Tree.with_member(self, group: Id, place: Id, newcomer: Tree, amounts: [Amount]) -> Tree {
  var kept = @nodes.map(node => renumbered(node, place, newcomer.nodes.size))
  at = @nodes[group].members.find(place) else @nodes[group].members.size
  kept[group].members.insert(at, place)

  var added = newcomer.nodes.map(node => renumbered(node, 0, place))
  added[whole_id].group = group
  checked_tree(
    kept[..place] + added + kept[place..],
    amounts[..place] + newcomer.amounts + amounts[place..],
    @touches[..place] + newcomer.touches + @touches[place..],
  )
}

// A member of the group goes, with all that it contains. The amounts are by the ids of this tree.
pub fn Tree.without_member(self, group: Id, id: Id, amounts: [Amount]) -> Tree {
  end = @end_of(id)
  var kept = @nodes[..id] + @nodes[end..]
  kept[group].members.retain(member => member != id)
  checked_tree(
    kept.map(node => renumbered(node, end, id - end)),
    amounts[..id] + amounts[end..],
    @touches[..id] + @touches[end..],
  )
}

// Adds the offset to each id in a node that's at least the first.
fn renumbered(node: Node, first: Id, offset: Int) -> Node {
  Node {
    ..node,
    group: node.group.map(id => new_id(id, first, offset)),
    members: node.members.map(id => new_id(id, first, offset)),
  }
}

fn new_id(id: Id, first: Id, offset: Int) -> Id {
  if id < first { id } else { id + offset }
}
