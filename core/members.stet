// Adds a member to a group, or removes one. The others make up its amount, so the group's total
// stays as it is.

part proofs/members

import ./blockers { Blocker, explain_shortfall, joint_room }
import ./build { is_copy_of }
import ./description { Slider }
import ./leeway {
  Direction, all_can_stay, can_share, fair_shares_are_reachable, joint_leeway,
  others_make_up_the_group,
}
import ./nodes {
  Amount, Id, Node, allows, are_siblings, group_id, is_inside, is_under, total_of, whole_id,
}
import ./rebalance { amounts_after_making_way }
import ./rules {
  can_make_up, has_name, has_place, is_free_to_go, is_fair_addition, is_fair_removal, is_fair_share,
  is_in_group, is_kept,
}
import ./sets/numbers { Distance }
import ./setup { SetupError }
import ./tree {
  Tree, can_join, ends_at, inside_is_before_the_end, inside_is_under_members, is_balanced_but_for,
  is_cut, is_joined, new_id, same_total, sorted_members, too_many_touches, total_without,
}

// A call that fails with one of these has changed nothing.
pub type MemberError =
  | no_members(Text)
  // The slider, and the group that it isn't directly in.
  | not_a_member(Text, Text)
  | is_the_whole(Text)
  | only_member(Text)
  // The locked slider, which is either the one to be removed or is inside it.
  | locked(Text)
  // The most that the others can give or receive, short of the amount, and what rules that out.
  | no_room(Int, List<Blocker>)

pub MemberError is Shown {
  fn text(self) -> Text {
    match self {
      :no_members(name) => "{name} has no members"
      :not_a_member(name, group) => "{name} isn't directly in {group}"
      :is_the_whole(name) => "{name} is the whole"
      :only_member(name) => "{name} is its group's only member"
      :locked(name) => "{name} is locked"
      :no_room(most, blockers) => {
        reasons = blockers.map(blocker => "{blocker}").join(", ")
        "the nearest that the others can make up is {most}: {reasons}"
      }
    }
  }
}

// The sliders can move the most between them, but no more than that, as far as the distance.
pub spec fn falls_short(
  tree: Tree,
  ids: [Id],
  direction: Direction,
  distance: Int,
  most: Int,
) -> Bool {
  most < distance
    and can_share(tree, ids, direction, most)
    and every more in most + 1..=distance { not can_make_up(tree, ids, direction.sign * more) }
}

// The newcomer goes just before a member, or else last, and is touched.
pub fn added(tree: Tree, group: Id, before: Id?, newcomer: Slider) -> Tree
    fails MemberError | SetupError {
  proved require group < tree.nodes.size and (before else 0) < tree.nodes.size

  spec members = tree.nodes[group].members

  claim if succeeds { is_fair_addition(tree, group, newcomer, result) }
  claim if succeeds { result.amounts[whole_id] == tree.amounts[whole_id] }
  claim if fails MemberError.no_room(most, _) {
    falls_short(tree, members, :down, newcomer.amount, most)
  }

  claim if has_place(tree, group, before) {
    succeeds or fails SetupError or fails MemberError.no_room(_, _)
  } else {
    fails MemberError
  }

  claim never panics except ["deep recursion", joint_room, too_many_touches]

  node = tree.nodes[group]
  if node.members.is_empty() { fail MemberError.no_members(node.name) }
  if before is some(id) and tree.nodes[id].group != group {
    fail MemberError.not_a_member(tree.nodes[id].name, node.name)
  }

  branch = Tree.new(newcomer)
  if find_taken(tree, branch) is some(id) { fail SetupError.duplicate_name(branch.nodes[id].name) }

  place = before else tree.end_of(group)
  amounts = make_way_or_refuse(tree, group, node.members, place, :down, newcomer.amount)
  proof only_members_moved(tree, group, node.members, -newcomer.amount, amounts)
  var grown = tree.with_member(group, place, branch, amounts)
  grown.touch(place)
  proof addition_is_fair(tree, group, place, newcomer, branch, amounts, grown)
  grown
}

// The slider goes, with all that it contains. Limits and steps in it don't hold it back.
pub fn removed(tree: Tree, id: Id) -> Tree fails MemberError {
  proved require id < tree.nodes.size
  claim succeeds
    == (is_free_to_go(tree, id) and can_make_up(tree, tree.other_ids(id), tree.amounts[id]))
  claim if succeeds { is_fair_removal(tree, id, result) }
  claim if succeeds { result.amounts[whole_id] == tree.amounts[whole_id] }
  claim if fails :no_room(most, _) {
    falls_short(tree, tree.other_ids(id), :up, tree.amounts[id], most)
  }

  claim never panics except ["deep recursion", joint_room]

  name = tree.nodes[id].name
  group = tree.nodes[id].group else fail :is_the_whole(name)
  others = tree.others(id)
  if others.is_empty() { fail :only_member(name) }
  end = tree.end_of(id)

  // The ids up to the end are just those inside the slider.
  prove every inner in 0..tree.nodes.size {
    is_inside(tree.nodes, inner, id) == (id <= inner < end)
  }

  for inner in id..end {
    if tree.nodes[inner].is_locked { fail :locked(tree.nodes[inner].name) }
  }

  proof others_can_receive(tree, group, id)
  amounts = make_way_or_refuse(tree, group, others, id, :up, tree.amounts[id])
  proof only_others_moved(tree, group, id, amounts)
  shrunk = tree.without_member(group, id, amounts)
  proof removal_is_fair(tree, group, id, end, amounts, shrunk)
  shrunk
}

// The first slider in the branch whose name is also in the tree.
fn find_taken(tree: Tree, branch: Tree) -> Id? {
  claim (result is none) == every node in branch.nodes { not has_name(tree, node.name) }
  claim if result is some(id) { id < branch.nodes.size }

  names = Set.of(tree.nodes.map(node => node.name))
  branch.nodes.find_where(node => names.has(node.name))
}

// Every amount, once some of a group's members have moved exactly this far between them.
fn make_way_or_refuse(
  tree: Tree,
  group: Id,
  others: [Id],
  place: Id,
  direction: Direction,
  distance: Distance,
) -> List<Amount> fails MemberError {
  proved require group < tree.nodes.size and are_siblings(tree.nodes, others)
  proved require direction is :down
    or every id in others { tree.amounts[id] + distance <= Int.max_value() }
  claim if succeeds {
    is_fair_share(tree, others, direction.sign * distance, result)
  }

  claim if fails {
    fails :no_room(most, _) and falls_short(tree, others, direction, distance, most)
  }

  claim never panics except ["deep recursion", joint_room]

  proof all_can_stay(tree, others, direction)
  prove every more in 0..=distance {
    if can_make_up(tree, others, direction.sign * more) { can_share(tree, others, direction, more) }
  } by {
    fair_shares_are_reachable(tree, others, direction, more)
  }

  most = joint_leeway(tree, others, direction, distance).farthest()
  if most < distance {
    fail :no_room(most, explain_shortfall(tree, group, others, direction, distance, most))
  }

  amounts_after_making_way(tree, group, others, place, direction, distance)
}
