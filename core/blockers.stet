// Explains why a slider or the total can't go any farther, or why an amount can't be made up.

import ./leeway { Direction, distance_to_extreme, distance_to_limit }
import ./nodes { Id, Node, whole_id }
import ./sets/numbers { Distance }
import ./tree { Tree }

// Each case holds a slider's name, and then the number that's in the way.
pub type Blocker =
  | locked(Text)
  | minimum(Text, Int)
  | maximum(Text, Int)
  | step(Text, Int)
  | total(Text, Int)

pub Blocker is Shown {
  fn text(self) -> Text {
    match self {
      :locked(name) => "{name} is locked"
      :minimum(name, least) => "{name} can't go below {least}"
      :maximum(name, most) => "{name} can't go above {most}"
      :step(name, step) => "{name} moves in steps of {step}"
      :total(name, total) => "{name} has to add up to {total}"
    }
  }
}

// A distance that can't be passed, or none if there's no end to it, and the reasons why. Unlike a
// leeway, it doesn't ask whether different steps add up.
pub type Room { size: i128?, blockers: List<Blocker> = [] }

// The room of each member of a group, for moving one way.
pub fn member_rooms(tree: Tree, group: Id, direction: Direction) -> Map<Id, Room> {
  require group < tree.nodes.size

  Map.of(tree.nodes[group].members, id => (id, room_of(tree, id, direction)))
}

// The room of the slider that's being asked about.
pub fn own_room(tree: Tree, id: Id, direction: Direction) -> Room {
  var room = room_of(tree, id, direction, names_zero: true)

  // A lock is named first, unless a minimum of zero is named too.
  if tree.nodes[id].is_locked {
    room.blockers.sort_by(blocker => blocker is not :minimum(_, 0))
  }

  room
}

fn room_of(tree: Tree, id: Id, direction: Direction, names_zero: Bool = false) -> Room {
  require id < tree.nodes.size

  node = tree.nodes[id]

  // Each room is rounded before they're compared, since different sizes may end on the same step.
  var room = room_to_limit(tree, id, direction, names_zero).in_steps_of(node)
  if not node.members.is_empty() {
    // allow(may-not-terminate): each call goes one level down the tree.
    inside = joint_room(member_rooms(tree, id, direction), except: none)
    room = tighter(room, inside.in_steps_of(node))
  }

  room.with_lock_of(node)
}

// The room that a slider's own limit leaves it. It goes without saying that an empty neighbor has
// nothing to give, so a minimum of zero is named only for the slider that's being asked about. A
// whole with no maximum still can't pass the largest possible amount.
fn room_to_limit(tree: Tree, id: Id, direction: Direction, names_zero: Bool = false) -> Room {
  node = tree.nodes[id]
  extreme = if id == whole_id { distance_to_extreme(tree, direction) } else { none }
  size = (distance_to_limit(tree, id, direction) else extreme) else return Room { size: none }
  limit = tree.amounts[id] + direction.sign * size
  match direction {
    :down if limit == 0 and not names_zero => Room { size }
    :down => Room { size, blockers: [:minimum(node.name, limit)] }
    :up => Room { size, blockers: [:maximum(node.name, limit)] }
  }
}

// The sum could only overflow with 2^64 sliders. That isn't proved, so claims on panics list this.
pub fn joint_room(rooms: Map<Id, Room>, except: Id?) -> Room {
  var size: i128 = 0, blockers = List<Blocker>()
  for id, room in rooms {
    if id == except { continue }
    size += room.size else return Room { size: none }
    blockers.extend(room.blockers)
  }

  Room { size, blockers }
}

// If two are as tight, both are to blame.
fn tighter(take a: Room, take b: Room) -> Room {
  a_size = a.size else return b
  b_size = b.size else return a
  if a_size == b_size {
    return Room { size: a_size, blockers: Set.of(a.blockers + b.blockers).keys() }
  }

  if a_size < b_size { a } else { b }
}

fn Room.with_lock_of(take self, node: Node) -> Room {
  if not node.is_locked { return self }
  tighter(Room { size: 0, blockers: [:locked(node.name)] }, self)
}

// A slider's step is to blame if it leaves some of the room unused.
fn Room.in_steps_of(take self, node: Node) -> Room {
  if @size is some(size) and size % node.step != 0 {
    @size = size - size % node.step
    @blockers.push(:step(node.name, node.step))
  }

  self
}

// Says why a member of a group can move only so far. The rooms are those of the group's members,
// for moving the opposite way.
pub fn explain(
  tree: Tree,
  id: Id,
  direction: Direction,
  farthest: Distance,
  rooms: Map<Id, Room>,
) -> List<Blocker> {
  node = tree.nodes[id]
  group = node.group else panic("the slider is a member")
  var others = joint_room(rooms, except: id)
  others.blockers.push(:total(tree.nodes[group].name, tree.amounts[group]))
  room = tighter(own_room(tree, id, direction), others.in_steps_of(node))
  size = room.size else panic("one side moves down, and nothing goes below zero")
  blame(tree, farthest, size, take room.blockers, () => {
    [(id, direction)] + tree.others(id).map(other => (other, direction.opposite()))
  })
}

// Says why the total can move only so far.
pub fn explain_total(tree: Tree, direction: Direction, farthest: Distance) -> List<Blocker> {
  room = own_room(tree, whole_id, direction)
  size = room.size else panic("the whole has a limit both ways")
  blame(tree, farthest, size, take room.blockers, () => [(whole_id, direction)])
}

// Says why some members of a group can make up only so much of a distance.
pub fn explain_shortfall(
  tree: Tree,
  group: Id,
  others: [Id],
  direction: Direction,
  distance: Distance,
  most: Distance,
) -> List<Blocker> {
  proved require group < tree.nodes.size and every id in others { id < tree.nodes.size }
  claim never panics except ["deep recursion", joint_room]

  room = joint_room(Map.of(others, id => (id, room_of(tree, id, direction))), except: none)
  size = min(room.size else distance, distance)

  // Limits that leave room for all of the distance aren't to blame.
  var causes = if size < distance { take room.blockers } else { [] }
  if distance > tree.amounts[group] {
    causes.push(:total(tree.nodes[group].name, tree.amounts[group]))
  }

  blame(tree, most, size, causes, () => others.map(other => (other, direction)))
}

// Says why a move goes only so far in a room of this size. If it fills the room, what makes the
// room that size is all there is to say. Otherwise there's room, but no steps add up to it, so all
// that bears on the moving sliders comes first. They're only listed then, as a group may be wide.
fn blame(
  tree: Tree,
  farthest: Distance,
  size: i128,
  take causes: List<Blocker>,
  moving: fn() -> List<(Id, Direction)>,
) -> List<Blocker> {
  if size == farthest { return causes }

  var blockers = Set<Blocker>()
  for (id, direction) in moving() { add_constraints(tree, id, direction, size, edit blockers) }
  blockers.extend(causes)
  blockers.keys()
}

// Adds every step, lock and limit in a slider that could rule out a move of at most the distance.
fn add_constraints(
  tree: Tree,
  id: Id,
  direction: Direction,
  distance: i128,
  edit blockers: Set<Blocker>,
) {
  require id < tree.nodes.size

  node = tree.nodes[id]
  room = room_to_limit(tree, id, direction).with_lock_of(node)
  if room.size is some(size) and size < distance { blockers.extend(room.blockers) }
  if room.size == 0 { return }

  if node.step > 1 { blockers.add(:step(node.name, node.step)) }

  // allow(may-not-terminate): each call goes one level down the tree.
  for member in node.members {
    add_constraints(tree, member, direction, distance, edit blockers)
  }
}
