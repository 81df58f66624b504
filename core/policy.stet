// Who gives way in a group, and by how much they ideally would.

import ./distances { Distance, Distances }
import ./divisors { divides_exactly }
import ./leeway { Direction, can_stay, is_leeway, leeway }
import ./proportion { Party, apportion }
import ./tree { Id, Tree }

// A slider that takes part of a move. It gets the part that it wishes for, if the steps allow.
pub data Sharer { id: Id, leeway: Distances, wish: Distance }

pub spec fn ids_of(among: [Sharer]) -> [Id] { among.map(sharer => sharer.id) }

// Lists the members that share a distance, in the order that their wishes are served. The member
// that's being held, if any, is left out.
pub fn sharers(
  tree: Tree,
  group: Id,
  held: Id?,
  direction: Direction,
  distance: Distance,
) -> List<Sharer> {
  require group < tree.nodes.size
  claim is_permutation(ids_of(result), tree.nodes[group].members.filter(id => id != held))
  claim every sharer in result {
    is_leeway(sharer.leeway, tree, sharer.id, direction, distance)
  }

  claim never panics except ["deep recursion"]

  var members = tree.nodes[group].members.filter(id => id != held).map(id => {
    Sharer { id, leeway: leeway(tree, id, direction, distance), wish: distance }
  })

  spec listed = members
  prove ids_of(listed) == tree.nodes[group].members.filter(id => id != held)
  prove every sharer in listed {
    is_leeway(sharer.leeway, tree, sharer.id, direction, distance)
  }

  prove every sharer in listed { sharer.id < tree.nodes.size and sharer.leeway.has(0) } by {
    can_stay(tree, sharer.id, direction)
  }

  match tree.nodes[group].policy {
    :proportional => wish_in_proportion(tree, distance, edit members)
    :next_neighbor => if held is some(id) {
      members.sort_by(member => (member.id < id, (member.id - id).abs()))
    }
    :least_recent => members.sort_by_int(member => tree.touches[member.id])
  }

  members
}

fn wish_in_proportion(tree: Tree, distance: Distance, edit members: [Sharer]) {
  proved require every member in members { member.id < tree.nodes.size and member.leeway.has(0) }
  claim is_permutation(ids_of(members), ids_of(old members))
  claim every member in members {
    any listed in old members {
      listed.id == member.id and identical(listed.leeway, member.leeway)
    }
  }

  claim never panics

  prove every member in members { member.leeway.farthest() % member.leeway.grain() == 0 } by {
    divides_exactly(member.leeway.grain(), member.leeway.farthest())
  }

  parties = members.map(member => Party {
    weight: tree.amounts[member.id],
    step: member.leeway.grain(),
    capacity: member.leeway.farthest(),
  })

  // A group's leeway can have gaps. One whose share falls in a gap settles for the nearest part
  // that it can take, and the rest is apportioned again. They settle one at a time, or like groups
  // would all round the same way, and leave the others to bear the difference.
  var unsettled = List.filled_by(members.size, at => at), left = distance
  loop {
    invariant only_wishes_differ(members, old members)
    invariant every at in unsettled { 0 <= at < members.size }
    decreases unsettled.size

    parts = apportion(unsettled.map(at => parties[at]), left)
    var misfit: Size? = none
    for place, at in unsettled {
      invariant only_wishes_differ(members, old members)

      edit member = members[at]
      member.wish = member.leeway.nearest(parts[place]) else panic("a slider can always stay put")
      if member.wish != parts[place] {
        misfit = place
        break
      }
    }

    settled = unsettled.remove(misfit else break)
    left -= min(members[settled].wish, left)
  }

  // The finest steps go last, since they can best absorb what rounding leaves over.
  spec unsorted = members
  prove ids_of(unsorted) == ids_of(old members)
  members.sort_by_int(member => -member.leeway.grain())
  proof permutation_map(members, unsorted, sharer => sharer.id)
}

spec fn only_wishes_differ(a: [Sharer], b: [Sharer]) -> Bool {
  a.size == b.size and every at in 0..a.size {
    a[at].id == b[at].id and identical(a[at].leeway, b[at].leeway)
  }
}
