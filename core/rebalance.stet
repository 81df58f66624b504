// Moves one slider, and has the others in its group make up the difference exactly. The same
// sharing serves a change of the total, and a slider that comes or goes.
//
// A move first settles how far to go. Then two functions take turns to carry it down the tree:
// move_with_members moves one slider, and divide_among splits a distance between several.

part proofs/rebalance

import ./leeway {
  Direction, can_move, can_reach, can_share, can_stay, distance_to_extreme, leeway,
  fair_moves_are_reachable, fair_totals_are_reachable, first_and_rest, gives_at_most_all, is_leeway,
  leeway_after_each, moved_by, order_is_ignored, reachable,
}
import ./nodes { Amount, Id, allows, are_siblings, is_inside, is_under, total_of, whole_id }
import ./policy { ids_of, sharers, wishes }
import ./rules {
  gap, goes_with, is_fair_move, is_fair_share, is_fair_total, is_in_play, is_nearest_move,
  is_nearest_total,
}
import ./sets/choices { Choices }
import ./sets/numbers { Distance }
import ./tree {
  Tree, inside_is_under_members, is_inside_the_whole, only_unlocked_moved, same_total,
  sorted_members, total_without,
}

// Moves a slider to the reachable amount that's nearest the target. Of two that are as near, it
// takes the shorter move.
pub fn with_slider_moved(tree: Tree, id: Id, target: Int) -> Tree {
  require id < tree.nodes.size
  claim is_nearest_move(tree, id, target, result.amounts)
  claim every direction: Direction, to: Int {
    if can_reach(tree, id, direction, moved_by(direction, tree.amounts[id], to)) {
      gap(result.amounts[id], target) <= gap(to, target)
    }
  }

  claim only_unlocked_moved(tree, result) and result.touches == tree.touches
  claim if target == tree.amounts[id] { identical(result, tree) }
  claim never panics except ["deep recursion"]

  proof fair_moves_are_reachable(tree, id)
  start = tree.amounts[id]
  if target == start { return tree }
  group = tree.nodes[id].group else return tree

  (direction, wanted) = heading(start, target)
  distance =
    reachable(tree, id, direction).nearest(wanted) else panic("a slider can always stay put")

  proof no_one_outgrows_the_group(tree, group, id, direction, distance)
  var amounts = copy tree.amounts
  move_with_members(tree, id, direction, distance, edit amounts)
  spec halfway = amounts
  proof others_are_ready(tree, group, id, direction, distance, halfway)
  divide_among(tree, group, tree.others(id), id, direction.opposite(), distance, edit amounts)
  proof trade_is_fair(tree, group, id, direction.sign * distance, halfway, amounts)
  tree.with_amounts(amounts)
}

// Moves the whole to the amount nearest the target that its members can make up. Of two that are as
// near, it takes the shorter move.
pub fn with_total_moved(tree: Tree, target: Int) -> Tree {
  claim is_nearest_total(tree, target, result.amounts)
  claim every direction: Direction, to: Int {
    if can_move(tree, whole_id, direction, moved_by(direction, tree.amounts[whole_id], to)) {
      gap(result.amounts[whole_id], target) <= gap(to, target)
    }
  }

  claim identical(result.nodes, tree.nodes) and result.touches == tree.touches
  claim never panics except ["deep recursion"]

  proof fair_totals_are_reachable(tree)
  (direction, wanted) = heading(tree.amounts[whole_id], target)

  // Staying put is nearer than going more than twice as far, so the search can end there.
  limit = Int(min(2 * i128(wanted), distance_to_extreme(tree, direction)))
  distance = Choices.among(leeway(tree, whole_id, direction, limit)).nearest(wanted)
    else panic("the whole can always stay put")

  var amounts = copy tree.amounts
  move_with_members(tree, whole_id, direction, distance, edit amounts)
  proof total_is_fair(tree, direction.sign * distance, amounts)
  tree.with_new_total(amounts)
}

// Which way a target lies, and how far. No amount is negative, so the nearest to a negative target
// is the nearest to 0.
fn heading(start: Amount, target: Int) -> (Direction, Distance) {
  if target > start { (:up, target - start) } else { (:down, start - max(target, 0)) }
}

// Every amount, once some of a group's members have made way for a slider at the place. Their joint
// leeway has to include the distance.
pub fn amounts_after_making_way(
  tree: Tree,
  group: Id,
  ids: [Id],
  place: Id,
  direction: Direction,
  distance: Distance,
) -> List<Amount> {
  proved require group < tree.nodes.size and are_siblings(tree.nodes, ids)
  proved require can_share(tree, ids, direction, distance)
  proved require direction is :down
    or every id in ids { tree.amounts[id] + distance <= Int.max_value() }
  claim is_fair_share(tree, ids, direction.sign * distance, result)
  claim never panics except ["deep recursion"]

  var amounts = copy tree.amounts
  divide_among(tree, group, ids, place, direction, distance, edit amounts)
  amounts
}

// Moves a slider, along with its members, by a distance that's in its leeway.
fn move_with_members(
  tree: Tree,
  id: Id,
  direction: Direction,
  distance: Distance,
  edit amounts: [Amount],
) {
  proved require id < tree.nodes.size and is_unmoved(tree, amounts, [id])
  proved require can_move(tree, id, direction, distance)
  proved require direction is :down or tree.amounts[id] + distance <= Int.max_value()
  claim is_shared(tree, old amounts, amounts, [id], direction.sign * distance)
  claim never panics except ["deep recursion"]

  proof nothing_is_shared(tree, amounts, [id])
  if distance == 0 { return }
  amounts[id] += direction.sign * distance
  spec begun = amounts
  members = tree.nodes[id].members
  proof members_are_ready(tree, id, direction, distance, old amounts, begun)
  if members.is_empty() { return }

  // allow(may-not-terminate): each call goes one level down the tree.
  divide_among(tree, id, members, none, direction, distance, edit amounts)
}

// Divides a distance among some of a group's members, whose joint leeway has to include it. If
// they're making way for another slider, the place is its id.
//
// Each in turn gets the part nearest its wish that leaves a remainder which the later ones can make
// up exactly. Under the two ordered policies, each wishes for everything, so this search decides.
// Proportional wishes already add up, so it finds them unchanged. But that's only tested, and it's
// the search that proves the parts keep the rules, whatever a policy wishes.
fn divide_among(
  tree: Tree,
  group: Id,
  members: [Id],
  place: Id?,
  direction: Direction,
  distance: Distance,
  edit amounts: [Amount],
) {
  proved require group < tree.nodes.size and are_siblings(tree.nodes, members)
  proved require is_unmoved(tree, amounts, members)
    and can_share(tree, members, direction, distance)
  proved require direction is :down
    or every id in members { tree.amounts[id] + distance <= Int.max_value() }
  claim is_shared(tree, old amounts, amounts, members, direction.sign * distance)
  claim never panics except ["deep recursion"]

  among = sharers(tree, group, members, place, direction, distance)
  spec ids = ids_of(among)
  proof order_is_ignored(tree, members, ids, direction, distance)
  proof same_sliders(tree, members, ids)
  prove every sharer in among { sharer.id < tree.nodes.size and sharer.leeway.has(0) } by {
    can_stay(tree, sharer.id, direction)
  }

  later = leeway_after_each(tree, among.map(sharer => sharer.id), direction, distance)
  wished = wishes(tree, tree.nodes[group].policy, among, direction, distance)
  var left = distance
  for at, sharer in among {
    invariant left <= distance and can_share(tree, ids[at..], direction, left)
    invariant is_shared(tree, old amounts, amounts, ids[..at], direction.sign * (distance - left))

    // What's left is in the joint leeway of this sharer and the later ones, so some part fits.
    proof first_and_rest(tree, ids[at..], direction)
    possible = Choices.parts_of(left, sharer.leeway, later[at])
    part = possible.nearest(wished[at]) else panic("the distance is in the sliders' joint leeway")
    spec before = amounts
    proof next_is_unmoved(tree, ids, at, old amounts, before, direction.sign * (distance - left))
    move_with_members(tree, sharer.id, direction, part, edit amounts)
    proof next_has_moved(
      tree,
      ids,
      at,
      old amounts,
      before,
      amounts,
      direction.sign * (distance - left),
      direction.sign * part,
    )
    left -= part
  }
}
