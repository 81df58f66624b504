// Who gives way in a group, and by how much they ideally would.

import ./description { Policy }
import ./exact_shares { exact_share }
import ./leeway {
  Direction, can_share, is_joint_leeway, is_leeway, joint_leeway, leeway, leeway_after_each,
  shares_join,
}
import ./nodes { Id }
import ./proportion { Party, apportion }
import ./sets/choices { Choices }
import ./sets/distances { Distances }
import ./sets/numbers { Distance, Halves, is_as_near }
import ./tree { Tree }

// A slider that takes part of a move.
pub data Sharer { id: Id, leeway: Distances }

pub spec fn ids_of(among: [Sharer]) -> [Id] { among.map(sharer => sharer.id) }

// Puts the members that share a distance in the order that their wishes are served. If they're
// making way for another slider, the place is its id, or the id that it's about to get.
pub fn sharers(
  tree: Tree,
  group: Id,
  ids: [Id],
  place: Id?,
  direction: Direction,
  distance: Distance,
) -> List<Sharer> {
  require group < tree.nodes.size
  proved require every id in ids { id < tree.nodes.size }
  claim is_permutation(ids_of(result), ids)
  claim every sharer in result {
    is_leeway(sharer.leeway, tree, sharer.id, direction, distance)
  }

  claim never panics except ["deep recursion"]

  var members = ids.map(id => Sharer { id, leeway: leeway(tree, id, direction, distance) })

  spec listed = members
  prove ids_of(listed) == ids

  match tree.nodes[group].policy {
    // Finer steps go later, since they can best absorb what rounding leaves over.
    :proportional => members.sort_by(member => (tree.amounts[member.id] == 0, member.fineness()))
    :next_neighbor => if place is some(id) {
      members.sort_by(member => (member.id < id, (member.id - id).abs()))
    }
    :least_recent => members.sort_by_int(member => tree.touches[member.id])
  }

  members
}

fn Sharer.fineness(self) -> (Int, Bool) { (-@leeway.grain(), not @leeway.has_gaps()) }

// The part that each sharer gets, if the steps allow. They have to be in the order of `sharers`.
pub fn wishes(
  tree: Tree,
  policy: Policy,
  among: [Sharer],
  direction: Direction,
  distance: Distance,
) -> List<Distance> {
  proved require can_all_stay(tree, among) and can_share(tree, ids_of(among), direction, distance)
  claim result.size == among.size
  claim never panics except ["deep recursion"]

  if policy is not :proportional { return List.filled(among.size, distance) }

  first_empty = among.find_where(sharer => tree.amounts[sharer.id] == 0)
    else return coarsest_first(tree, among, direction, distance)

  // Sliders at zero receive only what the others can't take.
  (others, empty) = (among[..first_empty], among[first_empty..])
  spare = joint_leeway(tree, empty.map(sharer => sharer.id), direction, distance)
  taken = nearest_total(tree, among, first_empty, spare, direction, distance, 2 * i128(distance))
  coarsest_first(tree, others, direction, taken)
    + coarsest_first(tree, empty, direction, distance - taken)
}

pub spec fn can_all_stay(tree: Tree, among: [Sharer]) -> Bool {
  every sharer in among { sharer.id < tree.nodes.size and sharer.leeway.has(0) }
}

// Proportional parts that add up to the distance. Each tier in turn takes the total nearest its
// exact share of what's left, so none has its part decided by how the finer ones round.
fn coarsest_first(
  tree: Tree,
  among: [Sharer],
  direction: Direction,
  distance: Distance,
) -> List<Distance> {
  proved require can_all_stay(tree, among) and can_share(tree, ids_of(among), direction, distance)
  claim result.size == among.size
  claim never panics except ["deep recursion"]

  // Sliders at zero only ever share with each other, and count as equals.
  parties = among.map(sharer => Party {
    weight: max(tree.amounts[sharer.id], 1),
    capacity: sharer.leeway.farthest(),
  })

  later = leeway_after_each(tree, among.map(sharer => sharer.id), direction, distance)
  var parts = List<Distance>(), left = distance
  while parts.size < among.size {
    invariant parts.size <= among.size
    invariant left <= distance and can_share(tree, ids_of(among[parts.size..]), direction, left)
    decreases among.size - parts.size

    start = parts.size
    count = first_tier_size(among[start..])
    end = start + count
    step = among[start].leeway.grain()

    // The last tier has to take all that's left, which saves a search.
    if end == among.size { return parts + apportion(parties[start..], step, left) }

    share = exact_share(parties[start..], count, left)
    total = nearest_total(tree, among[start..], count, later[end - 1], direction, left, share)
    parts.append(apportion(parties[start..end], step, total))
    left -= total
  }

  parts
}

// The total nearest the wish that the first few sharers can take, given the joint leeway of the
// rest. Of two that are as near, it's the smaller.
fn nearest_total(
  tree: Tree,
  among: [Sharer],
  count: Size,
  rest: Distances,
  direction: Direction,
  distance: Distance,
  wish: Halves,
) -> Distance {
  proved require can_all_stay(tree, among) and can_share(tree, ids_of(among), direction, distance)
  proved require count <= among.size
    and is_joint_leeway(rest, tree, ids_of(among[count..]), direction, distance)
  claim can_share(tree, ids_of(among[..count]), direction, result)
  claim can_share(tree, ids_of(among[count..]), direction, distance - result)
  claim every total: Int {
    if can_share(tree, ids_of(among[..count]), direction, total)
        and can_share(tree, ids_of(among[count..]), direction, distance - total) {
      is_as_near(2 * result, 2 * total, wish)
    }
  }

  claim never panics except ["deep recursion"]

  proof shares_join(tree, ids_of(among[..count]), ids_of(among[count..]), direction, distance)
  own = joint_leeway(tree, among[..count].map(sharer => sharer.id), direction, distance)
  possible = Choices.parts_of(distance, own, rest)
  possible.nearest_halves(wish) else panic("the distance is in the sliders' joint leeway")
}

// A tier is the sharers that can trade single steps with each other. A group whose leeway has gaps
// can't, so it's a tier by itself.
fn first_tier_size(among: [Sharer]) -> Size {
  proved require not among.is_empty()
  claim 1 <= result <= among.size
  claim never panics

  if among[0].leeway.has_gaps() { return 1 }
  fineness = among[0].fineness()
  among.find_where(sharer => sharer.fineness() != fineness) else among.size
}
