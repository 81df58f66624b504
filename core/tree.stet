// The sliders, with their amounts, limits and touches. Only this module can make or change a Tree,
// so its claims hold whatever the rest of the package works out.

part splice, proofs/splice, proofs/tree

import ./description { Slider }
import ./nodes {
  Amount, Id, Node, allows, are_distinct, are_siblings, find_unbalanced, group_id,
  has_same_settings, has_unique_names, is_balanced, is_in_order, is_inside, is_tree, is_under,
  total_of, whole_id,
}
import ./sets/round/ladder { Ladder }
import ./setup { SetupError, checked_nodes }

pub type Tree {
  pub readonly nodes: List<Node>,
  pub readonly amounts: List<Amount>,
  // The number of each slider's last touch, counting from 1, or 0 if it has had none.
  pub readonly touches: List<Int>,
  // The sliders' steps, if each divides every larger one.
  pub readonly ladder: Ladder?,
}
  claim is_balanced(@nodes, @amounts)
  claim is_ladder_of(@ladder, @nodes)
  claim is_tree(@nodes) and is_in_order(@nodes) and @touches.size == @nodes.size
  claim has_unique_names(@nodes)

pub fn Tree.new(whole: Slider) -> Tree fails SetupError {
  nodes = checked_nodes(whole)
  amounts = nodes.map(node => node.origin)
  Tree { ladder: ladder_of(nodes), nodes, amounts, touches: List.filled(nodes.size, 0) }
}

spec fn is_ladder_of(ladder: Ladder?, nodes: [Node]) -> Bool {
  if ladder is some(steps) {
    every node in nodes { steps.has(node.step) }
  } else {
    true
  }
}

fn ladder_of(nodes: [Node]) -> Ladder? {
  claim is_ladder_of(result, nodes)
  claim never panics

  Ladder.of(nodes.map(node => node.step))
}

pub fn Tree.find(self, name: Str) -> Id? {
  claim (result is not none) == @nodes.any(node => node.name == name)
  claim if result is some(id) { id < @nodes.size and @nodes[id].name == name }

  @nodes.find_where(node => node.name == name)
}

// The other members of a slider's group.
pub fn Tree.others(self, id: Id) -> List<Id> {
  require id < @nodes.size
  claim result == @other_ids(id)

  group = @nodes[id].group else return []
  @nodes[group].members.filter(member => member != id)
}

pub spec fn Tree.other_ids(self, id: Id) -> [Id] {
  require id < @nodes.size

  group = @nodes[id].group else return []
  @nodes[group].members.filter(member => member != id)
}

// Callers prove that the new amounts keep the rules. They're checked here as well, so that a build
// that skips the proofs would panic and not break one.
pub fn Tree.with_amounts(self, take amounts: List<Amount>) -> Tree {
  require amounts.size == @amounts.size
  proved require is_balanced(@nodes, amounts)
  proved require every id, node in @nodes {
    if node.is_locked or id == whole_id { amounts[id] == @amounts[id] }
  }

  claim result.amounts == old amounts
  claim only_unlocked_moved(self, result) and result.touches == @touches
  claim never panics

  if amounts[whole_id] != @amounts[whole_id] { panic("a move leaves the whole alone") }
  @with_new_total(amounts)
}

// The same, but the whole may change too.
pub fn Tree.with_new_total(self, take amounts: List<Amount>) -> Tree {
  require amounts.size == @amounts.size
  proved require is_balanced(@nodes, amounts)
  proved require every id, node in @nodes {
    if node.is_locked { amounts[id] == @amounts[id] }
  }

  claim result.amounts == old amounts
  claim identical(result.nodes, @nodes) and result.touches == @touches
  claim never panics

  for id, node in @nodes {
    if node.is_locked and amounts[id] != @amounts[id] { panic("a move leaves locks alone") }
  }

  checked_tree(copy @nodes, amounts, copy @touches)
}

fn checked_tree(
  take nodes: List<Node>,
  take amounts: List<Amount>,
  take touches: List<Int>,
) -> Tree {
  proved require is_tree(nodes) and is_in_order(nodes)
  proved require is_balanced(nodes, amounts) and touches.size == nodes.size
  proved require has_unique_names(nodes)
  claim identical(result.nodes, old nodes)
  claim result.amounts == old amounts and result.touches == old touches
  claim never panics

  if find_unbalanced(nodes, amounts) is not none { panic("a change keeps the sliders balanced") }
  Tree { ladder: ladder_of(nodes), nodes, amounts, touches }
}

pub fn Tree.set_locked(edit self, id: Id, is_locked: Bool) {
  claim @amounts == old @amounts
  claim identical(@nodes, (old @nodes).with_item_at(id, Node { ..old @nodes[id], is_locked }))

  @nodes[id].is_locked = is_locked
}

// The slider has to be within its new limits already.
pub fn Tree.with_limits(self, id: Id, min: Amount, max: Int?) -> Tree {
  proved require id < @nodes.size
  proved require min <= @amounts[id] and if max is some(most) { @amounts[id] <= most }
  claim identical(result.nodes, nodes_with_limits(@nodes, id, min, max))
  claim result.amounts == @amounts and result.touches == @touches
  claim never panics

  var nodes = copy @nodes
  nodes[id].min = min
  nodes[id].max = max
  checked_tree(nodes, copy @amounts, copy @touches)
}

pub spec fn nodes_with_limits(nodes: [Node], id: Id, min: Amount, max: Int?) -> [Node] {
  require id < nodes.size

  nodes.with_item_at(id, Node { ..nodes[id], min, max })
}

// Touching a slider touches the groups around it too, so that work just done inside a group isn't
// the first to be disturbed. That makes the whole's last touch the latest of all.
pub fn Tree.touch(edit self, id: Id) {
  proved require id < @nodes.size
  claim never panics except [too_many_touches]

  now = @touches[whole_id].checked_add(1) else too_many_touches()
  var next: Id? = id

  // allow(may-not-terminate): each pass goes one level up the tree.
  while next is some(touched) {
    @touches[touched] = now
    next = @nodes[touched].group
  }
}

pub fn too_many_touches() -> never { panic("no board is touched 2^63 times") }

// The sliders have the same limits, steps and locks, and neither the whole nor a locked slider
// moved.
pub spec fn only_unlocked_moved(before: Tree, after: Tree) -> Bool {
  identical(after.nodes, before.nodes) and every id, node in before.nodes {
    if node.is_locked or id == whole_id { after.amounts.get(id) == before.amounts.get(id) }
  }
}
