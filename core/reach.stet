// The ends of each slider's reachable range.

part proofs/reach

import ./blockers { Blocker, Room, explain, explain_total, member_rooms }
import ./leeway {
  Direction, can_move, can_reach, can_share, distance_to_extreme, fair_moves_are_reachable,
  fair_totals_are_reachable, is_leeway, leeway, leeway_terms, moved_by, reachable, shares_join,
  stays_in_group,
}
import ./nodes { Id, whole_id }
import ./sets/choices { Choices }
import ./sets/distances { Distances, are_on, is_sum_of_all, is_sum_with_all }
import ./sets/numbers { Distance }
import ./tree { Tree }

// The farthest that a slider can go one way, and what keeps it from going farther. There's always
// at least one blocker.
pub data Stop { amount: Int, blockers: List<Blocker> }

// The slider can reach this amount, and none beyond it.
pub spec fn is_end(tree: Tree, id: Id, direction: Direction, amount: Int) -> Bool {
  require id < tree.nodes.size

  farthest = moved_by(direction, tree.amounts[id], amount)
  can_reach(tree, id, direction, farthest) and every distance: Int {
    if can_reach(tree, id, direction, distance) { distance <= farthest }
  }
}

pub fn stop_of(tree: Tree, id: Id, direction: Direction) -> Stop {
  require id < tree.nodes.size
  claim is_end(tree, id, direction, result.amount)

  proof fair_moves_are_reachable(tree, id)
  group = tree.nodes[id].group else {
    amount = tree.amounts[id]
    return Stop { amount, blockers: [:total(tree.nodes[id].name, amount)] }
  }

  distance = reachable(tree, id, direction).farthest()
  stop_at(tree, id, direction, distance, member_rooms(tree, group, direction.opposite()))
}

// The total can be changed to this amount, and to no Int beyond it.
pub spec fn is_end_of_total(tree: Tree, direction: Direction, amount: Int) -> Bool {
  start = tree.amounts[whole_id]
  can_move(tree, whole_id, direction, moved_by(direction, start, amount)) and every to: Int {
    if can_move(tree, whole_id, direction, moved_by(direction, start, to)) {
      moved_by(direction, amount, to) <= 0
    }
  }
}

// How far the whole can go when the total is changed. No edit or drag moves it at all.
pub fn stop_of_total(tree: Tree, direction: Direction) -> Stop {
  claim is_end_of_total(tree, direction, result.amount)

  proof fair_totals_are_reachable(tree)
  distance = leeway(tree, whole_id, direction, distance_to_extreme(tree, direction)).farthest()
  amount = tree.amounts[whole_id] + direction.sign * distance
  Stop { amount, blockers: explain_total(tree, direction, distance) }
}

// The same as stop_of for every slider, but the members of a group share most of the work.
pub fn all_stops(tree: Tree, direction: Direction) -> List<Stop> {
  claim result.size == tree.nodes.size
  claim every id, stop in result { is_end(tree, id, direction, stop.amount) }

  var stops = List.filled(tree.nodes.size, stop_of(tree, whole_id, direction))
  for group, node in tree.nodes {
    own = node.members.map(id => leeway(tree, id, direction, tree.amounts[group]))
    limit = own.map(distances => distances.farthest()).max() else continue
    rooms = member_rooms(tree, group, direction.opposite())
    giving = node.members.map(id => leeway_terms(tree, [id], direction.opposite(), limit))
    prove every at, id in node.members {
      is_leeway(own[at], tree, id, direction, tree.amounts[group])
    }

    prove every set in own {
      every n: Int {
        if set.has(n) { n <= limit }
      }
    }

    for at, others in sums_without_each(giving, Distances.only_zero(tree.ladder), limit) {
      invariant every id, stop in stops {
        if (tree.nodes[id].group else -1) < group or node.members[..at].has(id) {
          is_end(tree, id, direction, stop.amount)
        }
      }

      proof all_but_one(giving, tree, group, at, direction.opposite(), limit)
      proof stays_in_group(tree, node.members[at], direction)
      proof fair_moves_are_reachable(tree, node.members[at])
      prove every n in 0..=limit {
        others.has(n) == is_sum_of_all(joined(giving.without(at)), n)
      }

      prove every n: Int {
        (own[at].has(n) and others.has(n)) == can_reach(tree, node.members[at], direction, n)
      }

      id = node.members[at]
      distance = Choices.in_both(own[at], others).farthest()
      stops[id] = stop_at(tree, id, direction, distance, rooms)
    }
  }

  stops
}

pub fn stop_at(
  tree: Tree,
  id: Id,
  direction: Direction,
  distance: Distance,
  rooms: Map<Id, Room>,
) -> Stop {
  amount = tree.amounts[id] + direction.sign * distance
  Stop { amount, blockers: explain(tree, id, direction, distance, rooms) }
}

// For each member, returns the sum of the base and all the other members' terms. Halving the list
// takes about n log n additions, where starting afresh for each member would take n².
fn sums_without_each(
  terms: [List<Distances>],
  base: Distances,
  limit: Distance,
) -> List<Distances> {
  proved require every sets in terms { are_on(sets, base.ladder()) }
  claim result.size == terms.size and are_on(result, base.ladder())
  claim every at, sums in result { are_sums(sums, base, joined(terms.without(at)), limit) }
  decreases terms.size

  if terms.size <= 1 { return List.filled(terms.size, base) }

  (left, right) = (terms[..terms.size / 2], terms[terms.size / 2..])
  with_right = base.plus_all(right.flatten(), limit)
  with_left = base.plus_all(left.flatten(), limit)
  of_left = sums_without_each(left, with_right, limit)
  of_right = sums_without_each(right, with_left, limit)
  prove every at, sums in of_left { are_sums(sums, base, joined(terms.without(at)), limit) } by {
    adds_in_either_order(base, with_right, sums, right, left.without(at), limit)
  }

  prove every at, sums in of_right {
    are_sums(sums, base, joined(terms.without(left.size + at)), limit)
  } by {
    adds_in_either_order(base, with_left, sums, left, right.without(at), limit)
  }

  of_left + of_right
}
