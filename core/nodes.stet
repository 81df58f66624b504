// The shape of a board, as a flat list of nodes, and what it means for amounts to fit that list.

import ./description { Policy }
import ./sets/numbers { Step }

pub type Amount = Int where it >= 0

// A slider's position in a list of nodes. The whole is first, and each group is followed by all
// that it contains.
pub type Id = Size

pub const whole_id = 0

pub data Node {
  name: Text,
  min: Amount,
  max: Int?,
  step: Step,
  // The amount that the caller supplied, which steps are counted from.
  origin: Amount,
  is_locked: Bool,
  group: Id?,
  policy: Policy,
  members: List<Id> = [],
}

// Every slider but the whole is listed once, by the group that it names, and comes after that
// group.
pub spec fn is_tree(nodes: [Node]) -> Bool {
  nodes.size > 0 and nodes[whole_id].group is none and every id, node in nodes {
    (id == whole_id or (node.group is some(group) and group < id and nodes[group].members.has(id)))
      and (every member in node.members { id < member < nodes.size and nodes[member].group == id })
      and are_distinct(node.members)
  }
}

// Nothing comes between a group and its member but other things in that group.
pub spec fn is_in_order(nodes: [Node]) -> Bool {
  opaque

  every id in 0..nodes.size {
    every between in group_id(nodes, id) + 1..id { group_id(nodes, between) >= group_id(nodes, id) }
  }
}

pub spec fn group_id(nodes: [Node], id: Int) -> Int { nodes.get(id)?.group else -1 }

// The slider is the outer one itself, or is in it at any depth.
pub spec fn is_inside(nodes: [Node], id: Int, outer: Int) -> Bool {
  claim if result { outer <= id }
  decreases max(id, 0)

  id == outer
    or (nodes.get(id)?.group is some(group) and group < id and is_inside(nodes, group, outer))
}

// The slider is inside one of the outer ones.
pub spec fn is_under(nodes: [Node], id: Int, outers: [Id]) -> Bool {
  any outer in outers { is_inside(nodes, id, outer) }
}

// The nodes differ at most in the ids of their group and members.
pub spec fn has_same_settings(a: Node, b: Node) -> Bool {
  identical(a, Node { ..b, group: a.group, members: a.members })
}

pub spec fn are_distinct(ids: [Id]) -> Bool {
  every j in 0..ids.size {
    every i in 0..j { ids[i] != ids[j] }
  }
}

pub spec fn are_siblings(nodes: [Node], ids: [Id]) -> Bool {
  are_distinct(ids)
    and (every id in ids { id < nodes.size })
    and every id in ids { nodes[id].group == nodes[ids[0]].group }
}

pub spec fn has_unique_names(nodes: [Node]) -> Bool {
  every id, node in nodes {
    every earlier in 0..id { nodes[earlier].name != node.name }
  }
}

// Every slider is within its limits and on one of its steps, and every group adds up to its total.
pub spec fn is_balanced(nodes: [Node], amounts: [Amount]) -> Bool {
  nodes.size == amounts.size and every id, node in nodes { allows(node, amounts[id], amounts) }
}

pub spec fn allows(node: Node, amount: Int, amounts: [Amount]) -> Bool {
  amount >= node.min
    and (if node.max is some(most) { amount <= most })
    and (amount - node.origin) % node.step == 0
    and (node.members.is_empty() or total_of(node.members, amounts) == amount)
}

pub spec fn total_of(members: [Id], amounts: [Amount]) -> Int {
  members.sum(member => amounts.get(member) else 0)
}

// The first slider that breaks one of those rules.
pub fn find_unbalanced(nodes: [Node], amounts: [Amount]) -> Id? {
  require nodes.size == amounts.size
  proved require is_tree(nodes)
  claim (result is none) == is_balanced(nodes, amounts)
  claim never panics

  for id, node in nodes {
    amount = amounts[id]
    if amount < node.min or (node.max is some(most) and amount > most) { return id }
    if (amount - node.origin) % node.step != 0 { return id }
    if not node.members.is_empty() and add_up(node.members, amounts) != amount { return id }
  }

  none
}

fn add_up(members: [Id], amounts: [Amount]) -> i128 {
  claim result == total_of(members, amounts)

  var total: i128 = 0
  for member in members { total += amounts[member] }
  total
}
