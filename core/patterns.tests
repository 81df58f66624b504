import random
import ./samples { any_sample, ladder_of, most }

fn expect_agreement(set: Patterns, list: [Int]) {
  for target in 0..=most + 1 {
    expect set.nearest(target) == list.min_by(n => (n - target).abs())
    expect set.first_from(target) == list.first_where(n => n >= target)
  }
}

test "searches agree with a plain list" (seed: u64) {
  set_time_limit(120s)
  var rng = random.new(seed)
  (a, b) = (any_sample(edit rng, 3), any_sample(edit rng, 3))
  (ours, theirs) = (Patterns.of(a.set), Patterns.of(b.set))
  expect_agreement(ours, a.list)
  expect_agreement(ours.intersection(theirs), a.list.filter(n => b.list.has(n)))
  for _ in 0..4 {
    total = rng.below(most + 1)
    parts = a.list.filter(n => b.list.has(total - n))
    expect_agreement(ours.intersection(theirs.subtracted_from(total)), parts)
  }
}

test "sets that take turns, as far as an Int goes, are seen not to meet" {
  (ladder, far) = (ladder_of([1000]), Int.max_value())
  set = Patterns.of(Purses.multiples(ladder, 1, 300).plus(Purses.multiples(ladder, 1000, far), far))
  expect set.intersection(set.subtracted_from(far)).nearest(far / 2) is none
  expect set.intersection(set.subtracted_from(far - 207)).nearest(far) == far - 507
  expect set.first_from(far - 506) is none
}
