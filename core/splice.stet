// Puts sliders into a tree, and takes them out. Ids follow the order of writing, so the later ones
// change.

part of tree

// The id that follows a slider and all that it contains.
pub fn Tree.end_of(self, id: Id) -> Id {
  require id < @nodes.size
  claim ends_at(@nodes, id, result)
  claim never panics

  var end = id + 1
  while @nodes.get(end)?.group is some(group) and group >= id {
    decreases @nodes.size - end

    end += 1
  }

  end
}

pub spec fn ends_at(nodes: [Node], id: Int, end: Int) -> Bool {
  0 <= id < end <= nodes.size
    and group_id(nodes, end) < id
    and every inner in id + 1..end { group_id(nodes, inner) >= id }
}

// The newcomer's whole becomes a member of the group, and takes the id of the place. That's the id
// of another member, or the group's end. The amounts are for the sliders that are already here.
pub fn Tree.with_member(self, group: Id, place: Id, newcomer: Tree, amounts: [Amount]) -> Tree {
  proved require can_join(self, group, place, newcomer, amounts)
  claim is_joined(self, group, place, newcomer, result.nodes)
  claim result.amounts == amounts[..place] + newcomer.amounts + amounts[place..]
  claim never panics

  var kept = @nodes.map(node => renumbered(node, place, newcomer.nodes.size))
  at = @nodes[group].members.find(place) else @nodes[group].members.size
  kept[group].members.insert(at, place)

  var added = newcomer.nodes.map(node => renumbered(node, 0, place))
  added[whole_id].group = group
  nodes = kept[..place] + added + kept[place..]
  prove has_inserted(@nodes[group].members, at, place, newcomer.nodes.size, nodes[group].members)
  prove is_joined(self, group, place, newcomer, nodes)
  proof joining_keeps_the_rules(self, group, place, newcomer, amounts, nodes)
  checked_tree(
    nodes,
    amounts[..place] + newcomer.amounts + amounts[place..],
    @touches[..place] + newcomer.touches + @touches[place..],
  )
}

// A member of the group goes, with all that it contains. The amounts are by the ids of this tree.
pub fn Tree.without_member(self, group: Id, id: Id, amounts: [Amount]) -> Tree {
  proved require can_leave(self, group, id, amounts)
  claim ends_at(@nodes, id, id + @nodes.size - result.nodes.size)
  claim is_cut(self, group, id, id + @nodes.size - result.nodes.size, result.nodes)
  claim result.amounts == amounts[..id] + amounts[id + @nodes.size - result.nodes.size..]
  claim never panics

  end = @end_of(id)
  var kept = @nodes[..id] + @nodes[end..]
  kept[group].members = @others(id)
  nodes = kept.map(node => renumbered(node, end, id - end))

  // The lemma needs only this description of the new nodes.
  prove is_cut(self, group, id, end, nodes)
  proof cutting_keeps_the_rules(self, group, id, end, amounts, nodes)
  checked_tree(nodes, amounts[..id] + amounts[end..], @touches[..id] + @touches[end..])
}

// Adds the offset to each id in a node that's at least the first.
fn renumbered(node: Node, first: Id, offset: Int) -> Node {
  // No list is longer than this, and an Id has room for the sum of two such numbers.
  spec most = Size.max_items()

  proved require 0 <= first + offset and offset <= most
  proved require (node.group else 0) <= most and every id in node.members { id <= most }

  claim has_same_settings(node, result) and has_new_group(node, first, offset, result)
  claim are_renumbered(node.members, first, offset, result.members)
  claim never panics

  Node {
    ..node,
    group: node.group.map(id => if id < first { id } else { id + offset }),
    members: node.members.map(id => if id < first { id } else { id + offset }),
  }
}
