// Unrounded shares of a distance, in proportion to weights. No share exceeds its party's capacity,
// and any excess goes to the others in the same way.

import ./proportion { Party }
import ./sets/numbers { Distance, Halves }

// Each party's share is its weight times this fraction, or its capacity if that's less.
data Rate { distance: Distance, weight: i128 } where weight >= 1

// The sum of the first few parties' shares, rounded up to a half. That can't change which of two
// totals is nearer, if a tie goes to the smaller, since their midpoint is a whole number of halves.
pub fn exact_share(parties: [Party], count: Size, distance: Distance) -> Halves {
  proved require count <= parties.size

  spec exact = rate_of(parties, distance)
  spec twice_share = 2 * scaled_share(parties[..count], exact)

  claim (result - 1) * exact.weight < twice_share <= result * exact.weight
  claim never panics

  rate = rate_of(parties, distance)
  Tally { full_capacity, open_weight } = tally(parties[..count], rate)
  prove scaled_share(parties[..count], rate) <= distance * rate.weight
  open_share = (2 * i128(rate.distance)).mul_div(open_weight, rate.weight, :ceiling) else never
  prove open_share <= 2 * (distance - full_capacity)
  2 * full_capacity + open_share
}

// The sum of some parties' shares, times the rate's weight so that it's whole.
spec fn scaled_share(parties: [Party], rate: Rate) -> Int {
  parties.sum(party => min(party.capacity * rate.weight, party.weight * rate.distance))
}

// The rate at which the shares add up to the distance, if the parties have room for it.
fn rate_of(parties: [Party], distance: Distance) -> Rate {
  claim scaled_share(parties, result) <= distance * result.weight
  claim scaled_share(parties, result) == distance * result.weight
    or every party in parties { is_filled(party, result) }
  claim open_weight_of(parties, result) <= result.weight
  claim never panics

  var rate = Rate { distance: 0, weight: 1 }

  // allow(may-not-terminate): the rate only rises, and each round but the last two fills a party.
  loop {
    invariant scaled_share(parties, rate) <= distance * rate.weight

    Tally { full_capacity, open_weight } = tally(parties, rate)
    if open_weight == 0 { return rate }
    next = Rate { distance: Int(distance - full_capacity), weight: open_weight }
    if next == rate { return rate }
    proof tally_is_an_upper_bound(parties, rate, next)
    rate = next
  }
}

// The capacity of the parties that are full at some rate, and the weight of the others.
data Tally { full_capacity: i128, open_weight: i128 }

fn tally(parties: [Party], rate: Rate) -> Tally {
  claim result.full_capacity == full_capacity_of(parties, rate)
  claim result.open_weight == open_weight_of(parties, rate)
  claim result.full_capacity >= 0 and result.open_weight >= 0
  claim scaled_share(parties, rate)
    == result.full_capacity * rate.weight + result.open_weight * rate.distance
  claim never panics

  var full_capacity: i128 = 0, open_weight: i128 = 0
  for party in parties {
    if is_full(party, rate) { full_capacity += party.capacity } else { open_weight += party.weight }
  }

  Tally { full_capacity, open_weight }
}

fn is_full(party: Party, rate: Rate) -> Bool {
  claim result == is_filled(party, rate)
  claim never panics

  // A product that's too large for an i128 is larger than that of any two Ints.
  room = rate.weight.checked_mul(party.capacity) else return false
  room <= i128(rate.distance) * party.weight
}

spec fn is_filled(party: Party, rate: Rate) -> Bool {
  party.capacity * rate.weight <= party.weight * rate.distance
}

spec fn full_capacity_of(parties: [Party], rate: Rate) -> Int {
  parties.sum(party => if is_filled(party, rate) { party.capacity } else { 0 })
}

spec fn open_weight_of(parties: [Party], rate: Rate) -> Int {
  parties.sum(party => if is_filled(party, rate) { 0 } else { party.weight })
}

// A tally that was taken at one rate can only overstate the shares at another.
proof fn tally_is_an_upper_bound(parties: [Party], rate: Rate, other: Rate) {
  claim scaled_share(parties, other)
    <= full_capacity_of(parties, rate) * other.weight
      + open_weight_of(parties, rate) * other.distance

  if not parties.is_empty() {
    tally_is_an_upper_bound(parties[..parties.size - 1], rate, other)
  }
}
