// Moves one slider, and has the others in its group make up the difference exactly.

import ./distances { Distance, Distances }
import ./leeway { Direction, leeway_terms, reachable }
import ./policy { Sharer, sharers }
import ./tree { Amount, Id, Tree, only_unlocked_moved }

// Moves a slider to the reachable amount that's nearest the target. Of two that are as near, it
// takes the shorter move.
pub fn moved(tree: Tree, id: Id, target: Int) -> Tree {
  claim only_unlocked_moved(tree, result)
  claim if target == tree.amounts[id] { identical(result, tree) }

  start = tree.amounts[id]
  if target == start { return tree }
  group = tree.nodes[id].group else return tree

  // No amount is negative, so the nearest to a negative target is the nearest to 0.
  wanted = (max(target, 0) - start).abs()
  direction: Direction = if target > start { :up } else { :down }
  distance =
    reachable(tree, id, direction).nearest(wanted) else panic("a slider can always stay put")

  var amounts = copy tree.amounts
  shift(tree, id, direction, distance, edit amounts)
  others = sharers(tree, group, id, direction.opposite(), distance)
  share(tree, others, direction.opposite(), distance, edit amounts)
  tree.with_amounts(amounts)
}

// Moves a slider, along with its members, by a distance that's in its leeway.
fn shift(tree: Tree, id: Id, direction: Direction, distance: Distance, edit amounts: [Amount]) {
  if distance == 0 { return }
  amounts[id] += direction.sign * distance
  members = sharers(tree, id, none, direction, distance)

  // allow(may-not-terminate): each call goes one level down the tree.
  share(tree, members, direction, distance, edit amounts)
}

// Divides a distance among some sliders, whose joint leeway has to include it. Each in turn gets
// the part nearest its wish that leaves a remainder which the later ones can make up exactly.
fn share(
  tree: Tree,
  among: [Sharer],
  direction: Direction,
  distance: Distance,
  edit amounts: [Amount],
) {
  // For each sharer, the joint leeway of those after it.
  var later = List.filled(among.size, Distances.only_zero())
  for at in reverse 1..among.size {
    terms = leeway_terms(tree, [among[at].id], direction, distance)
    later[at - 1] = later[at].plus_all(terms, distance)
  }

  var left = distance
  for at, sharer in among {
    possible = sharer.leeway.intersection(later[at].subtracted_from(left))
    part = possible.nearest(sharer.wish) else panic("the distance is in the sliders' joint leeway")
    shift(tree, sharer.id, direction, part, edit amounts)
    left -= part
  }
}
