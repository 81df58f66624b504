// The ends of each slider's reachable range.

import ./blockers { Blocker, Room, explain, member_rooms }
import ./distances { Distance, Distances }
import ./leeway { Direction, leeway, leeway_terms, reachable }
import ./tree { Id, Tree, whole_id }

// The farthest that a slider can go one way, and what keeps it from going farther. There's always
// at least one blocker.
pub data Stop { amount: Int, blockers: List<Blocker> }

pub fn stop_of(tree: Tree, id: Id, direction: Direction) -> Stop {
  group = tree.nodes[id].group else {
    amount = tree.amounts[id]
    return Stop { amount, blockers: [:total(tree.nodes[id].name, amount)] }
  }

  distance = reachable(tree, id, direction).farthest()
  stop_at(tree, id, direction, distance, member_rooms(tree, group, direction.opposite()))
}

// The same as stop_of for every slider, but the members of a group share most of the work.
pub fn all_stops(tree: Tree, direction: Direction) -> List<Stop> {
  var stops = List.filled(tree.nodes.size, stop_of(tree, whole_id, direction))
  for group, node in tree.nodes {
    own = node.members.map(id => leeway(tree, id, direction, tree.amounts[group]))
    limit = own.map(distances => distances.farthest()).max() else continue
    rooms = member_rooms(tree, group, direction.opposite())
    giving = node.members.map(id => leeway_terms(tree, [id], direction.opposite(), limit))
    for at, others in sums_without_each(giving, Distances.only_zero(), limit) {
      id = node.members[at]
      distance = own[at].intersection(others).farthest()
      stops[id] = stop_at(tree, id, direction, distance, rooms)
    }
  }

  stops
}

fn stop_at(
  tree: Tree,
  id: Id,
  direction: Direction,
  distance: Distance,
  rooms: Map<Id, Room>,
) -> Stop {
  amount = tree.amounts[id] + direction.sign * distance
  Stop { amount, blockers: explain(tree, id, direction, distance, rooms) }
}

// For each member, returns the sum of the base and all the other members' terms. Halving the list
// takes about n log n additions, where starting afresh for each member would take n².
fn sums_without_each(
  terms: [List<Distances>],
  base: Distances,
  limit: Distance,
) -> List<Distances> {
  decreases terms.size

  if terms.size <= 1 { return List.filled(terms.size, base) }

  (left, right) = (terms[..terms.size / 2], terms[terms.size / 2..])
  sums_without_each(left, base.plus_all(right.flatten(), limit), limit)
    + sums_without_each(right, base.plus_all(left.flatten(), limit), limit)
}
