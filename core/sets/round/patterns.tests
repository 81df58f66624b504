import random
import ./samples { any_sample, ladder_of, most }

fn expect_agreement(set: Overlap, list: [Int]) {
  for target in 0..=most + 1 {
    expect set.nearest(target) == list.min_by(n => (n - target).abs())
    expect set.first_from(target) == list.first_where(n => n >= target)
  }
}

test "searches agree with a plain list" (seed: u64) {
  set_time_limit(120s)
  var rng = random.new(seed)
  (a, b) = (any_sample(edit rng, 3), any_sample(edit rng, 3))
  expect_agreement(Overlap.all_of(a.set), a.list)
  expect_agreement(Overlap.of(a.set, a.set), a.list)
  expect_agreement(Overlap.of(a.set, b.set), a.list.filter(n => b.list.has(n)))
  for _ in 0..4 {
    total = rng.below(most + 1)
    parts = a.list.filter(n => b.list.has(total - n))
    expect_agreement(Overlap.parts_of(total, a.set, b.set), parts)
  }
}

test "sets that take turns, as far as an Int goes, are seen not to meet" {
  (ladder, far) = (ladder_of([1000]), Int.max_value())
  set = RoundSet.multiples(ladder, 1, 300).plus(RoundSet.multiples(ladder, 1000, far), far)
  expect Overlap.parts_of(far, set, set).nearest(far / 2) is none
  expect Overlap.parts_of(far - 207, set, set).nearest(far) == far - 507
  expect Overlap.of(set, set).first_from(far - 506) is none
}
