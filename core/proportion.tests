type Small = Int where 0 <= it <= 40
type SmallWeight = Int where 1 <= it <= 40
type SmallStep = Int where 1 <= it <= 7

// Hands out one step at a time, to the party whose next step's midpoint is lowest for its weight.
fn step_by_step(parties: [Party], step: Int, distance: Int) -> List<Distance> {
  var parts = List<Distance>.filled(parties.size, 0)
  while parts.sum() + step <= distance {
    able = List.filled_by(parties.size, at => at).filter(at => parts[at] < parties[at].capacity)
    next = able.min_by(at => (F64(parts[at]) + F64(step) / 2.0) / F64(parties[at].weight))
      else return parts
    parts[next] += step
  }

  parts
}

test "it agrees with handing out single steps" (drawn: [(SmallWeight, Small); 4], step: SmallStep) {
  parties = drawn.map(((weight, count)) => Party { weight, capacity: step * count })
  for distance in 0..80 {
    expect apportion(parties, step, distance) == step_by_step(parties, step, distance)
  }
}

test "no part shrinks as the distance grows" (drawn: [(SmallWeight, Small); 5], step: SmallStep) {
  parties = drawn.map(((weight, count)) => Party { weight, capacity: step * count })
  for count in 0..60 {
    longer = apportion(parties, step, (count + 1) * step)
    for at, part in apportion(parties, step, count * step) { expect part <= longer[at] }
  }
}

test "the largest numbers are divided exactly" {
  most = Int.max_value()
  heavy = Party { weight: most, capacity: most }
  expect apportion([heavy, heavy], 1, most) == [most / 2 + 1, most / 2]

  lopsided = [Party { ..heavy, capacity: 7 }, Party { ..heavy, weight: 1 }]
  expect apportion(lopsided, 1, most) == [7, most - 7]
  expect apportion([heavy, heavy], most, most) == [most, 0]
}
