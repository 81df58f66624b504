type Small = Int where 0 <= it <= 40
type SmallStep = Int where 1 <= it <= 7

// Hands out one step at a time, to the party whose next step's midpoint is lowest for its weight.
fn step_by_step(parties: [Party], distance: Int) -> List<Distance> {
  var parts = List<Distance>.filled(parties.size, 0)
  loop {
    able = List.filled_by(parties.size, at => at).filter(at => {
      parts[at] < parties[at].capacity and parts.sum() + parties[at].step <= distance
    })

    next = able.min_by(at => {
      midpoint = F64(parts[at]) + F64(parties[at].step) / 2.0
      (parties[at].weight == 0, midpoint / F64(max(parties[at].weight, 1)))
    }) else return parts

    parts[next] += parties[next].step
  }
}

test "it agrees with handing out single steps" (drawn: [(Small, SmallStep, Small); 4]) {
  parties = drawn.map(((weight, step, count)) => Party { weight, step, capacity: step * count })
  for distance in 0..80 {
    expect apportion(parties, distance) == step_by_step(parties, distance)
  }
}

test "with equal steps, no part shrinks as the distance grows" (
  drawn: [(Small, Small); 5],
  step: SmallStep,
) {
  parties = drawn.map(((weight, count)) => Party { weight, step, capacity: step * count })
  for count in 0..60 {
    longer = apportion(parties, (count + 1) * step)
    for at, part in apportion(parties, count * step) { expect part <= longer[at] }
  }
}

test "the largest numbers are divided exactly" {
  most = Int.max_value()
  heavy = Party { weight: most, step: 1, capacity: most }
  expect apportion([heavy, heavy], most) == [most / 2 + 1, most / 2]

  lopsided = [Party { ..heavy, capacity: 7 }, Party { ..heavy, weight: 1 }]
  expect apportion(lopsided, most) == [7, most - 7]
  expect apportion([Party { ..heavy, step: most }; 2], most) == [most, 0]
}
