// Who gives way in a group, and by how much they ideally would.

import ./distances { Distance, Distances }
import ./leeway {
  Direction, can_share, is_joint_leeway, is_leeway, joint_leeway, leeway, leeway_after_each,
  shares_join,
}
import ./proportion { Party, apportion }
import ./setup { Policy }
import ./tree { Id, Tree }

// A slider that takes part of a move.
pub data Sharer { id: Id, leeway: Distances }

pub spec fn ids_of(among: [Sharer]) -> [Id] { among.map(sharer => sharer.id) }

// Lists the members that share a distance, in the order that their wishes are served. The member
// that's being held, if any, is left out.
pub fn sharers(
  tree: Tree,
  group: Id,
  held: Id?,
  direction: Direction,
  distance: Distance,
) -> List<Sharer> {
  require group < tree.nodes.size
  claim is_permutation(ids_of(result), tree.nodes[group].members.filter(id => id != held))
  claim every sharer in result {
    is_leeway(sharer.leeway, tree, sharer.id, direction, distance)
  }

  claim never panics except ["deep recursion"]

  var members = tree.nodes[group].members
    .filter(id => id != held)
    .map(id => Sharer { id, leeway: leeway(tree, id, direction, distance) })

  spec listed = members
  prove ids_of(listed) == tree.nodes[group].members.filter(id => id != held)

  match tree.nodes[group].policy {
    // Finer steps go later, since they can best absorb what rounding leaves over.
    :proportional => members.sort_by(member => (tree.amounts[member.id] == 0, member.fineness()))
    :next_neighbor => if held is some(id) {
      members.sort_by(member => (member.id < id, (member.id - id).abs()))
    }
    :least_recent => members.sort_by_int(member => tree.touches[member.id])
  }

  members
}

fn Sharer.fineness(self) -> (Int, Bool) { (-@leeway.grain(), not @leeway.has_gaps()) }

// The part that each sharer gets, if the steps allow. They have to be in the order of `sharers`.
pub fn wishes(
  tree: Tree,
  policy: Policy,
  among: [Sharer],
  direction: Direction,
  distance: Distance,
) -> List<Distance> {
  proved require can_all_stay(tree, among) and can_share(tree, ids_of(among), direction, distance)
  claim result.size == among.size
  claim never panics except ["deep recursion"]

  if policy is not :proportional { return List.filled(among.size, distance) }

  first_empty = among.find_where(sharer => tree.amounts[sharer.id] == 0)
    else return exact_shares(tree, among, direction, distance)

  // Sliders at zero receive only what the others can't take.
  (others, empty) = (among[..first_empty], among[first_empty..])
  spare = joint_leeway(tree, empty.map(sharer => sharer.id), direction, distance)
  taken = nearest_total(tree, among, first_empty, spare, direction, distance, wish: distance)
  exact_shares(tree, others, direction, taken)
    + exact_shares(tree, empty, direction, distance - taken)
}

pub spec fn can_all_stay(tree: Tree, among: [Sharer]) -> Bool {
  every sharer in among { sharer.id < tree.nodes.size and sharer.leeway.has(0) }
}

// Proportional shares that add up to the distance.
fn exact_shares(
  tree: Tree,
  among: [Sharer],
  direction: Direction,
  distance: Distance,
) -> List<Distance> {
  proved require can_all_stay(tree, among) and can_share(tree, ids_of(among), direction, distance)
  claim result.size == among.size
  claim never panics except ["deep recursion"]

  var shares = rounded_shares(tree, among, distance)
  if add_up(shares) == distance { return shares }

  // Each tier in turn takes the total nearest its shares that lets the rest add up. Any difference
  // is spread in proportion, both within the tier and among the rest.
  later = leeway_after_each(tree, among.map(sharer => sharer.id), direction, distance)
  var start = 0, left = distance
  while start < among.size {
    invariant shares.size == among.size and 0 <= start <= among.size
    invariant left <= distance and can_share(tree, ids_of(among[start..]), direction, left)
    decreases among.size - start

    end = start + first_tier_size(among[start..])
    wished = add_up(shares[start..end])
    wish = Int(min(wished, left))
    total = nearest_total(tree, among[start..], end - start, later[end - 1], direction, left, wish)
    left -= total
    if total != wished {
      shares = shares[..start]
        + rounded_shares(tree, among[start..end], total)
        + rounded_shares(tree, among[end..], left)
    }

    start = end
  }

  shares
}

// The total nearest the wish that the first few sharers can take, given the joint leeway of the
// rest.
fn nearest_total(
  tree: Tree,
  among: [Sharer],
  count: Size,
  rest: Distances,
  direction: Direction,
  distance: Distance,
  wish: Distance,
) -> Distance {
  proved require can_all_stay(tree, among) and can_share(tree, ids_of(among), direction, distance)
  proved require count <= among.size
    and is_joint_leeway(rest, tree, ids_of(among[count..]), direction, distance)
  claim can_share(tree, ids_of(among[..count]), direction, result)
  claim can_share(tree, ids_of(among[count..]), direction, distance - result)
  claim never panics except ["deep recursion"]

  proof shares_join(tree, ids_of(among[..count]), ids_of(among[count..]), direction, distance)
  own = joint_leeway(tree, among[..count].map(sharer => sharer.id), direction, distance)
  possible = own.intersection(rest.subtracted_from(distance))
  possible.nearest(wish) else panic("the distance is in the sliders' joint leeway")
}

// A tier is the sharers that can trade single steps with each other. A group whose leeway has gaps
// can't, so it's a tier by itself.
fn first_tier_size(among: [Sharer]) -> Size {
  proved require not among.is_empty()
  claim 1 <= result <= among.size
  claim never panics

  if among[0].leeway.has_gaps() { return 1 }
  fineness = among[0].fineness()
  among.find_where(sharer => sharer.fineness() != fineness) else among.size
}

fn add_up(parts: [Distance]) -> i128 {
  claim result >= 0
  claim never panics

  var total: i128 = 0
  for part in parts { total += part }
  total
}

// Each sharer's proportional share, rounded to a part that it can take. They may not add up.
fn rounded_shares(tree: Tree, among: [Sharer], distance: Distance) -> List<Distance> {
  proved require can_all_stay(tree, among)
  claim result.size == among.size
  claim never panics

  parties = among.map(sharer => Party {
    weight: tree.amounts[sharer.id],
    step: sharer.leeway.grain(),
    capacity: sharer.leeway.farthest(),
  })

  // These are in the order that they were written, so that a tie moves the earlier slider.
  var unsettled = List.filled_by(among.size, at => at).sorted_by(at => among[at].id)
  var shares = List<Distance>.filled(among.size, 0), left = distance

  // A group's leeway can have gaps. One whose share falls in a gap settles for the nearest part
  // that it can take, and the rest is apportioned again. They settle one at a time, or like groups
  // would all round the same way, and leave the others to bear the difference.
  loop {
    invariant shares.size == among.size and every at in unsettled { 0 <= at < among.size }
    decreases unsettled.size

    parts = apportion(unsettled.map(at => parties[at]), left)
    var misfit: Size? = none
    for place, at in unsettled {
      shares[at] = among[at].leeway.nearest(parts[place]) else panic("a slider can always stay put")
      if shares[at] != parts[place] {
        misfit = place
        break
      }
    }

    settled = unsettled.remove(misfit else return shares)
    left -= min(shares[settled], left)
  }
}
