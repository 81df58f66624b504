// A plain model of which blockers are named, written from the rules in NOTES.md. It calls none of
// the package's code. In each function, the sign says which way the slider moves.

import sliders { Blocker, Slider }
import ./plain_board { distances, group_of, named, others_of, reachable }

// This stands for no limit, since it's far more than any board in these tests holds.
const endless = 1_000_000

// Every blocker at one end of a slider's range.
pub fn blockers_at_end(whole: Slider, name: Str, sign: Int) -> Set<Blocker> {
  group = group_of(whole, name) else return Set.of([Blocker.total(name, whole.amount)])
  (held, others) = (named(whole, name), others_of(whole, name))
  (own, theirs) = (room(held, sign), joint_room(others, -sign))
  size = min(own, in_steps(held, theirs))

  var blockers = List<Blocker>()
  if own == size { blockers.extend(own_causes(held, sign)) }

  if in_steps(held, theirs) == size {
    blockers.extend(others.flat_map(other => causes(other, -sign)))
    blockers.push(:total(group.name, group.amount))
    if theirs > size { blockers.push(:step(name, held.step)) }
  }

  if not reachable(whole, name).has(held.amount + sign * size) {
    blockers.extend(bearing_on(held, sign, size))
    blockers.extend(others.flat_map(other => bearing_on(other, -sign, size)))
  }

  Set.of(blockers)
}

// Every blocker at one end of the total's range. Something has to limit it that way.
pub fn blockers_of_total(whole: Slider, sign: Int) -> Set<Blocker> {
  size = room(whole, sign)
  var blockers = own_causes(whole, sign)
  if not distances([whole], sign, size).has(size) { blockers.extend(bearing_on(whole, sign, size)) }
  Set.of(blockers)
}

// Every blocker of an amount that some of a group's members can't make up.
pub fn blockers_of_amount(group: Slider, others: [Slider], sign: Int, amount: Int) -> Set<Blocker> {
  size = min(joint_room(others, sign), amount)
  var blockers = List<Blocker>()
  if size < amount {
    blockers.extend(others.flat_map(other => causes(other, sign)))
  }

  if amount > group.amount { blockers.push(:total(group.name, group.amount)) }
  if not distances(others, sign, size).has(size) {
    blockers.extend(others.flat_map(other => bearing_on(other, sign, size)))
  }

  Set.of(blockers)
}

// The slider that's being asked about has its minimum named even if that's zero.
fn own_causes(held: Slider, sign: Int) -> List<Blocker> {
  is_emptied = sign < 0 and held.min == 0 and in_steps(held, held.amount) == room(held, sign)
  causes(held, sign) + if is_emptied { [Blocker.minimum(held.name, 0)] } else { [] }
}

// How far a slider could go, if steps of different sizes always added up.
fn room(slider: Slider, sign: Int) -> Int {
  if slider.is_locked { return 0 }
  inside = if slider.members.is_empty() { endless } else { joint_room(slider.members, sign) }
  in_steps(slider, min(to_limit(slider, sign), inside))
}

fn joint_room(sliders: [Slider], sign: Int) -> Int {
  min(sliders.sum(slider => room(slider, sign)), endless)
}

fn to_limit(slider: Slider, sign: Int) -> Int {
  if sign < 0 { return slider.amount - slider.min }
  slider.max.map(most => most - slider.amount) else endless
}

fn in_steps(slider: Slider, distance: Int) -> Int {
  if distance == endless { endless } else { distance - distance % slider.step }
}

fn limit_of(slider: Slider, sign: Int) -> List<Blocker> {
  if sign < 0 and slider.min > 0 { return [:minimum(slider.name, slider.min)] }
  if sign > 0 and slider.max is some(most) { return [:maximum(slider.name, most)] }
  []
}

// Each of a slider's lock, limit and members that would by itself leave it just the room it has.
fn causes(slider: Slider, sign: Int) -> List<Blocker> {
  size = room(slider, sign)
  var blockers = List<Blocker>()
  if slider.is_locked { blockers.push(:locked(slider.name)) }

  limit = to_limit(slider, sign)
  if in_steps(slider, limit) == size {
    blockers.extend(limit_of(slider, sign))
    if limit > size { blockers.push(:step(slider.name, slider.step)) }
  }

  inside = joint_room(slider.members, sign)
  if not slider.members.is_empty() and in_steps(slider, inside) == size {
    blockers.extend(slider.members.flat_map(member => causes(member, sign)))
    if inside > size { blockers.push(:step(slider.name, slider.step)) }
  }

  blockers
}

// Every step, lock and limit in a slider that could rule out a move of at most the distance.
fn bearing_on(slider: Slider, sign: Int, distance: Int) -> List<Blocker> {
  limit = to_limit(slider, sign)
  var blockers = List<Blocker>()
  if slider.is_locked { blockers.push(:locked(slider.name)) }
  if limit == 0 or (limit < distance and not slider.is_locked) {
    blockers.extend(limit_of(slider, sign))
  }

  // Nothing more matters in a slider that can't move at all.
  if limit == 0 or slider.is_locked { return blockers }

  if slider.step > 1 { blockers.push(:step(slider.name, slider.step)) }
  blockers + slider.members.flat_map(member => bearing_on(member, sign, distance))
}
