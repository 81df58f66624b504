// Adds a member to a group, or removes one. The others make up its amount, so the group's total
// stays as it is.

import ./blockers { Blocker, explain_shortfall }
import ./distances { Distance }
import ./leeway { Direction, joint_leeway }
import ./rebalance { shared_out }
import ./setup { SetupError, Slider }
import ./tree { Amount, Id, Tree }

// A call that fails with one of these has changed nothing.
pub type MemberError =
  | no_members(Text)
  // The slider, and the group that it isn't directly in.
  | not_a_member(Text, Text)
  | is_the_whole(Text)
  | only_member(Text)
  // The locked slider, which is either the one to be removed or is inside it.
  | locked(Text)
  // The most that the others can give or receive, short of the amount, and what rules that out.
  | no_room(Int, List<Blocker>)

pub MemberError is Shown {
  fn text(self) -> Text {
    match self {
      :no_members(name) => "{name} has no members"
      :not_a_member(name, group) => "{name} isn't directly in {group}"
      :is_the_whole(name) => "{name} is the whole"
      :only_member(name) => "{name} is its group's only member"
      :locked(name) => "{name} is locked"
      :no_room(most, blockers) => {
        reasons = blockers.map(blocker => "{blocker}").join(", ")
        "the nearest that the others can make up is {most}: {reasons}"
      }
    }
  }
}

// The newcomer goes just before a member, or else last, and is touched.
pub fn added(tree: Tree, group: Id, before: Id?, newcomer: Slider) -> Tree
    fails MemberError | SetupError {
  node = tree.nodes[group]
  if node.members.is_empty() { fail MemberError.no_members(node.name) }
  if before is some(id) and tree.nodes[id].group != group {
    fail MemberError.not_a_member(tree.nodes[id].name, node.name)
  }

  branch = Tree.new(newcomer)
  if find_taken(tree, branch) is some(id) { fail SetupError.duplicate_name(branch.nodes[id].name) }

  place = before else tree.end_of(group)
  amounts = made_up(tree, group, node.members, place, :down, newcomer.amount)
  var grown = tree.with_member(group, place, branch, amounts)
  grown.touch(place)
  grown
}

// The slider goes, with all that it contains. Limits and steps in it don't hold it back.
pub fn removed(tree: Tree, id: Id) -> Tree fails MemberError {
  name = tree.nodes[id].name
  group = tree.nodes[id].group else fail :is_the_whole(name)
  others = tree.others(id)
  if others.is_empty() { fail :only_member(name) }
  for inner in id..tree.end_of(id) {
    if tree.nodes[inner].is_locked { fail :locked(tree.nodes[inner].name) }
  }

  tree.without_member(group, id, made_up(tree, group, others, id, :up, tree.amounts[id]))
}

// The first slider in the branch whose name is also in the tree.
fn find_taken(tree: Tree, branch: Tree) -> Id? {
  names = Set.of(tree.nodes.map(node => node.name))
  branch.nodes.find_where(node => names.has(node.name))
}

// Every amount, once some of a group's members have moved exactly this far between them.
fn made_up(
  tree: Tree,
  group: Id,
  others: [Id],
  place: Id,
  direction: Direction,
  distance: Distance,
) -> List<Amount> fails MemberError {
  most = joint_leeway(tree, others, direction, distance).farthest()
  if most < distance {
    fail :no_room(most, explain_shortfall(tree, group, others, direction, distance, most))
  }

  shared_out(tree, group, others, place, direction, distance)
}
