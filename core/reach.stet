// The ends of each slider's reachable range.

import ./blockers { Blocker, Room, explain, member_rooms }
import ./distances { Distance, Distances }
import ./leeway { Direction, leeway, reachable }
import ./tree { Id, Tree, whole_id }

// The farthest that a slider can go one way, and what keeps it from going farther. There's always
// at least one blocker.
pub data Stop { amount: Int, blockers: List<Blocker> }

pub fn stop_of(tree: Tree, id: Id, direction: Direction) -> Stop {
  group = tree.nodes[id].group else {
    amount = tree.amounts[id]
    return Stop { amount, blockers: [:total(tree.nodes[id].name, amount)] }
  }

  distance = reachable(tree, id, direction).farthest()
  stop_at(tree, id, direction, distance, member_rooms(tree, group, direction.opposite()))
}

// The same as stop_of for every slider, but the members of a group share most of the work.
pub fn all_stops(tree: Tree, direction: Direction) -> List<Stop> {
  var stops = List.filled(tree.nodes.size, stop_of(tree, whole_id, direction))
  for group, node in tree.nodes {
    total = tree.amounts[group]
    rooms = member_rooms(tree, group, direction.opposite())
    giving = node.members.map(id => leeway(tree, id, direction.opposite(), total))
    for at, others in sums_without_each(giving, Distances.only_zero(), total) {
      id = node.members[at]
      distance = leeway(tree, id, direction, total).intersection(others).farthest()
      stops[id] = stop_at(tree, id, direction, distance, rooms)
    }
  }

  stops
}

fn stop_at(
  tree: Tree,
  id: Id,
  direction: Direction,
  distance: Distance,
  rooms: Map<Id, Room>,
) -> Stop {
  amount = tree.amounts[id] + direction.sign * distance
  Stop { amount, blockers: explain(tree, id, direction, distance, rooms) }
}

// For each set, returns the sum of the base and all the other sets. Halving the list takes about
// n log n additions, where starting afresh for each set would take n².
fn sums_without_each(sets: [Distances], base: Distances, limit: Distance) -> List<Distances> {
  decreases sets.size

  if sets.size <= 1 { return List.filled(sets.size, base) }

  (left, right) = (sets[..sets.size / 2], sets[sets.size / 2..])
  sums_without_each(left, base.plus_all(right, limit), limit)
    + sums_without_each(right, base.plus_all(left, limit), limit)
}
