// A plain model of who gives way, written from the rules in README.md and NOTES.md. It calls none
// of the package's code.

import sliders { Slider }
import ./plain_board { distances, flattened, group_of, named }

// The names of the sliders that have been touched, with the latest last.
pub data Touches { names: List<Text> = [] }

pub fn Touches.add(edit self, whole: Slider, name: Str) {
  @names.retain(each => each != name)
  @names.push(name)
  if group_of(whole, name) is some(group) { @add(whole, group.name) }
}

// Every amount, once a slider has moved to an amount that it can reach.
pub fn amounts_after(start: Slider, touches: Touches, name: Str, to: Int) -> Map<Text, Int> {
  var amounts = Map.of(flattened(start), slider => (slider.name, slider.amount))
  group = group_of(start, name) else return amounts
  held = named(start, name)
  change = to - held.amount
  amounts[name] = to
  pass_on(held, none, change, touches, edit amounts)
  pass_on(group, group.members.find(held), -change, touches, edit amounts)
  amounts
}

// Every amount, once the total has changed to an amount that it can reach.
pub fn amounts_with_total(start: Slider, touches: Touches, total: Int) -> Map<Text, Int> {
  var amounts = Map.of(flattened(start), slider => (slider.name, slider.amount))
  amounts[start.name] = total
  pass_on(start, none, total - start.amount, touches, edit amounts)
  amounts
}

// Divides a change among a group's members, apart from the one at the held position. Each in turn
// gets as near its wish as it can, if the rest are still to add up.
fn pass_on(group: Slider, held: Int?, change: Int, touches: Touches, edit amounts: Map<Text, Int>) {
  if change == 0 or group.members.is_empty() { return }
  sign = change.sign()
  var left = change.abs()
  queue = in_turn(group, held, sign, left, touches)
  for at, (member, wish) in queue {
    rest = distances(queue[at + 1..].map(later => later.0), sign, left)
    possible = distances([member], sign, left).keys().filter(part => rest.has(left - part))
    part = nearest(possible, wish)
    amounts[member.name] = member.amount + sign * part
    pass_on(member, none, sign * part, touches, edit amounts)
    left -= part
  }
}

// The wish may be a fraction.
fn nearest(parts: [Int], wish: Int, denominator: Int = 1) -> Int {
  parts.min_by(part => ((part * denominator - wish).abs(), part))
    else panic("some part is possible")
}

// The members in the order that they're served, each with the part that it wishes for.
fn in_turn(
  group: Slider,
  held: Int?,
  sign: Int,
  distance: Int,
  touches: Touches,
) -> List<(Slider, Int)> {
  (before, after) = if held is some(at) {
    (group.members[..at], group.members[at + 1..])
  } else {
    (group.members[..0], group.members[..])
  }

  match group.policy {
    :next_neighbor => (after + before.reversed()).map(member => (member, distance))
    :least_recent => {
      members = before + after
      untouched = members.filter(member => not touches.names.has(member.name))
      touched = touches.names.flat_map(name => members.filter(member => member.name == name))
      (untouched + touched).map(member => (member, distance))
    }
    :proportional => in_proportion(before + after, sign, distance)
  }
}

// A member of a proportional group, with the parts that it could take and the step between them.
data Share { member: Slider, parts: List<Int>, step: Int }

fn in_proportion(members: [Slider], sign: Int, distance: Int) -> List<(Slider, Int)> {
  shares = members.map(member => {
    parts = distances([member], sign, distance).keys().sorted()
    steps = List.filled_by(parts.max() else 0, n => n + 1)
    Share { member, parts, step: steps.last_where(step => parts.all(n => n % step == 0)) else 1 }
  })

  others = shares.filter(share => share.member.amount > 0)
  empty = shares.filter(share => share.member.amount == 0)
  taken = nearest(totals(others, empty, sign, distance), distance)
  coarsest_first(others, sign, taken) + coarsest_first(empty, sign, distance - taken)
}

// Every part of the distance that some members can take, if the rest are to make it up.
fn totals(first: [Share], rest: [Share], sign: Int, distance: Int) -> List<Int> {
  later = distances(rest.map(share => share.member), sign, distance)
  own = distances(first.map(share => share.member), sign, distance)
  own.keys().filter(part => later.has(distance - part))
}

fn coarsest_first(shares: [Share], sign: Int, distance: Int) -> List<(Slider, Int)> {
  coarsest = shares.min_by(share => (-share.step, not share.has_gaps())) else return []
  tier = shares.filter(share => share.trades_with(coarsest))
  rest = shares.filter(share => not share.trades_with(coarsest))
  (numerator, denominator) = exact_share(tier, shares, distance)
  total = nearest(totals(tier, rest, sign, distance), numerator, denominator)
  hand_out_steps(tier, total) + coarsest_first(rest, sign, distance - total)
}

// The tier's unrounded part of a distance that some members share, as a fraction.
fn exact_share(tier: [Share], among: [Share], distance: Int) -> (Int, Int) {
  weight = among.sum(share => share.weight())
  full = among.first_where(share => distance * share.weight() > share.most() * weight)
    else return (
      distance * among.filter(share => tier.has(share)).sum(share => share.weight()),
      weight,
    )

  (numerator, denominator) =
    exact_share(tier, among.filter(share => share != full), distance - full.most())
  (numerator + if tier.has(full) { full.most() * denominator } else { 0 }, denominator)
}

// Members at zero count as equals.
fn Share.weight(self) -> Int { max(@member.amount, 1) }

fn Share.most(self) -> Int { @parts.max() else panic("a member can stay put") }

fn Share.has_gaps(self) -> Bool {
  @parts.any(part => part > 0 and not @parts.has(part - @step))
}

fn Share.trades_with(self, other: Share) -> Bool {
  self == other or (@step == other.step and not @has_gaps() and not other.has_gaps())
}

// The Sainte-Laguë method, a step at a time.
fn hand_out_steps(tier: [Share], total: Int) -> List<(Slider, Int)> {
  var parts = List.filled(tier.size, 0)
  while parts.sum() < total {
    able = List.filled_by(tier.size, at => at).filter(at => parts[at] < tier[at].most())
    next = able.min_by(at => (F64(parts[at]) + F64(tier[at].step) / 2.0) / F64(tier[at].weight()))
      else panic("the tier can take its total")
    parts[next] += tier[next].step
  }

  List.filled_by(tier.size, at => (tier[at].member, parts[at]))
}
