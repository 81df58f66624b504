// Moves one slider, and decides who gives way.

import ./distances { Distance, Distances }
import ./leeway { Direction, leeway, reachable }
import ./tree { Amount, Id, Tree, only_unlocked_moved }

// Moves a slider to the reachable amount that's nearest the target. Of two that are as near, it
// takes the shorter move.
pub fn moved(tree: Tree, id: Id, target: Int) -> Tree {
  claim only_unlocked_moved(tree, result)
  claim if target == tree.amounts[id] { identical(result, tree) }

  start = tree.amounts[id]
  if target == start { return tree }

  // No amount is negative, so the nearest to a negative target is the nearest to 0.
  wanted = (max(target, 0) - start).abs()
  direction: Direction = if target > start { :up } else { :down }
  distance =
    reachable(tree, id, direction).nearest(wanted) else panic("a slider can always stay put")

  var amounts = copy tree.amounts
  shift(tree, id, direction, distance, edit amounts)
  share(tree, neighbors(tree, id), direction.opposite(), distance, edit amounts)
  tree.with_amounts(amounts)
}

// The others in a slider's group: those after it and then those before it, nearest first.
fn neighbors(tree: Tree, id: Id) -> List<Id> {
  tree.others(id).sorted_by(other => (other < id, (other - id).abs()))
}

// Moves a slider, along with its members, by a distance that's in its leeway.
fn shift(tree: Tree, id: Id, direction: Direction, distance: Distance, edit amounts: [Amount]) {
  if distance == 0 { return }
  match direction {
    :down => amounts[id] -= distance
    :up => amounts[id] += distance
  }

  // allow(may-not-terminate): each call goes one level down the tree.
  share(tree, tree.nodes[id].members, direction, distance, edit amounts)
}

// A slider that takes part of a move. Its wish is the part that it would ideally take.
type Sharer { id: Id, leeway: Distances, wish: Distance }

// Divides a distance among some sliders, whose joint leeway has to include it. Each in turn gets
// the part nearest its wish that leaves a remainder which the later ones can make up exactly.
fn share(tree: Tree, ids: [Id], direction: Direction, distance: Distance, edit amounts: [Amount]) {
  sharers =
    ids.map(id => Sharer { id, leeway: leeway(tree, id, direction, distance), wish: distance })

  var later = List.filled(sharers.size, Distances.only_zero())
  for at in reverse 1..sharers.size { later[at - 1] = later[at].plus(sharers[at].leeway, distance) }

  var left = distance
  for at, sharer in sharers {
    possible = sharer.leeway.intersection(later[at].subtracted_from(left))
    part = possible.nearest(sharer.wish) else panic("the distance is in the sliders' joint leeway")
    shift(tree, sharer.id, direction, part, edit amounts)
    left -= part
  }
}
