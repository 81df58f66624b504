// Lays a caller's nested sliders out as a list of nodes.

import ./description { Slider }
import ./nodes { Id, Node, group_id, is_in_order, is_tree, whole_id }

// The numbers in a slider, and in all that it contains, are of the kinds that a Node holds.
pub spec fn fits_nodes(slider: Slider) -> Bool {
  slider.amount >= 0
    and slider.min >= 0
    and slider.step >= 1
    and every member in slider.members { fits_nodes(member) }
}

// The node has all that the caller wrote of a slider, and so do its members, in the same order.
pub spec fn is_copy_of(nodes: [Node], id: Int, slider: Slider) -> Bool {
  node = nodes.get(id) else return false
  has_fields_of(node, slider)
    and node.members.size == slider.members.size
    and every at, member in slider.members {
      node.members[at] > id and is_copy_of(nodes, node.members[at], member)
    }
}

spec fn has_fields_of(node: Node, slider: Slider) -> Bool {
  node.name == slider.name
    and node.origin == slider.amount
    and node.min == slider.min
    and node.max == slider.max
    and node.step == slider.step
    and node.is_locked == slider.is_locked
    and node.policy == slider.policy
}

pub fn nodes_of(whole: Slider) -> List<Node> {
  proved require fits_nodes(whole)
  claim is_tree(result) and is_in_order(result) and is_copy_of(result, whole_id, whole)

  var nodes = List<Node>()
  add_nodes(edit nodes, whole, none)
  nodes
}

// Adds a slider and all that it contains.
fn add_nodes(edit nodes: List<Node>, slider: Slider, group: Id?) {
  proved require fits_nodes(slider)
  proved require if group is some(parent) {
    is_tree(nodes) and parent < nodes.size
  } else {
    nodes.is_empty()
  }

  proved require is_in_order(nodes)
    and if group is some(parent) {
      every later in parent + 1..nodes.size { group_id(nodes, later) >= parent }
    }

  claim is_tree(nodes) and is_in_order(nodes) and nodes.size > (old nodes).size
  claim group_id(nodes, (old nodes).size) == (group else -1)
    and every later in (old nodes).size + 1..nodes.size {
      group_id(nodes, later) >= (old nodes).size
    }

  claim is_copy_of(nodes, (old nodes).size, slider)
  claim every at, node in old nodes {
    identical(node, Node { ..nodes[at], members: node.members })
      and nodes[at].members
        == if at == group { node.members + [(old nodes).size] } else { node.members }
  }

  Slider { name, amount, step, is_locked, policy, .. } = slider
  id = nodes.size
  nodes.push(Node {
    name,
    min: slider.min,
    max: slider.max,
    step,
    origin: amount,
    is_locked,
    group,
    policy,
  })

  if group is some(parent) { nodes[parent].members.push(id) }

  for at, member in slider.members {
    invariant is_tree(nodes) and nodes.size > id and has_fields_of(nodes[id], slider)
    invariant nodes[id].members.size == at

    // The members that have been added are still true copies.
    invariant every done in 0..at {
      is_copy_of(nodes, nodes[id].members[done], slider.members[done])
    }

    spec before = nodes
    add_nodes(edit nodes, member, id)
    prove every done in 0..at {
      is_copy_of(nodes, before[id].members[done], slider.members[done])
    } by {
      stays_a_copy(before, nodes, before[id].members[done], slider.members[done])
    }
  }
}

// Adding nodes, or changing earlier ones, doesn't disturb a copy.
proof fn stays_a_copy(before: [Node], after: [Node], id: Int, slider: Slider) {
  require is_copy_of(before, id, slider), before.size <= after.size
  require every at in id..before.size { identical(after[at], before[at]) }
  claim is_copy_of(after, id, slider)
  decreases before.size - id

  prove every at, member in slider.members {
    is_copy_of(after, before[id].members[at], member)
  } by {
    stays_a_copy(before, after, before[id].members[at], member)
  }
}
