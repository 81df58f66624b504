// Who gives way in a group, and by how much they ideally would.

import ./distances { Distance, Distances }
import ./leeway { Direction, leeway }
import ./proportion { Party, apportion }
import ./tree { Id, Tree }

// A slider that takes part of a move. It gets the part that it wishes for, if the steps allow.
pub data Sharer { id: Id, leeway: Distances, wish: Distance }

// Lists the members that share a distance, in the order that their wishes are served. The member
// that's being held, if any, is left out.
pub fn sharers(
  tree: Tree,
  group: Id,
  held: Id?,
  direction: Direction,
  distance: Distance,
) -> List<Sharer> {
  var members = tree.nodes[group].members.filter(id => id != held).map(id => {
    Sharer { id, leeway: leeway(tree, id, direction, distance), wish: distance }
  })

  match tree.nodes[group].policy {
    :proportional => wish_in_proportion(tree, distance, edit members)
    :next_neighbor => if held is some(id) {
      members.sort_by(member => (member.id < id, (member.id - id).abs()))
    }
    :least_recent => members.sort_by_int(member => tree.touches[member.id])
  }

  members
}

fn wish_in_proportion(tree: Tree, distance: Distance, edit members: [Sharer]) {
  parties = members.map(member => Party {
    weight: tree.amounts[member.id],
    step: member.leeway.grain(),
    capacity: member.leeway.farthest(),
  })

  // A group's leeway can have gaps. One whose share falls in a gap settles for the nearest part
  // that it can take, and the rest is apportioned again, so that no one member bears the
  // difference.
  var unsettled = List.filled_by(members.size, at => at), left = distance
  loop {
    decreases unsettled.size

    parts = apportion(unsettled.map(at => parties[at]), left)
    var content = List<Size>()
    for place, at in unsettled {
      edit member = members[at]
      member.wish = member.leeway.nearest(parts[place]) else panic("a slider can always stay put")
      if member.wish == parts[place] { content.push(at) } else { left -= min(member.wish, left) }
    }

    if content.size == unsettled.size { break }
    unsettled = content
  }

  // The finest steps go last, since they can best absorb what rounding leaves over.
  members.sort_by_int(member => -member.leeway.grain())
}
