import random
import ../../../tests/helpers { quickly }
import ./samples { Sample, any_sample, ladder_of }

test "a set holds the same numbers as a plain list" (seed: u64) {
  set_time_limit(120s)
  var rng = random.new(seed)
  for _ in 0..20 {
    Sample { set, list } = any_sample(edit rng, 3)
    all = List.filled_by(set.limit + 1, n => Int(n))
    expect all.filter(n => set.purses.any(purse => purse.pays(n))) == list
    expect set.farthest() == list.last()
    expect set.grain()
      == (all[1..].last_where(step => list.size > 1 and list.all(n => n % step == 0)) else 1)
    expect set.has_gaps() == (list != List.filled_by(list.size, at => at * set.grain()))
  }
}

test "groups whose limits cut them in two don't double the purses" {
  (ladder, far) = (ladder_of([1_000_000]), Int.max_value())
  var sums = RoundSet.multiples(ladder, 1, 0)
  for at in 0..40 {
    fine = RoundSet.multiples(ladder, 1, 100 + at)
    sums = sums.plus(fine.plus(RoundSet.multiples(ladder, 1_000_000, far), 1_000_000_050), far)
  }

  expect sums.purses.size == 41 and sums.farthest() == 40 * 1_000_000_050
}

test "hundreds of purses that don't cover each other aren't all compared" {
  quickly(() => {
    (ladder, far) = (ladder_of([1_000_000]), Int.max_value())
    both =
      RoundSet.multiples(ladder, 1, 10).plus(RoundSet.multiples(ladder, 1_000_000, far), 1_000_005)
    var sums = both
    for _ in 1..300 { sums = sums.plus(both, far) }
    expect sums.purses.size == 300 + 1
  })
}
