import random

const steps = [1, 3, 12, 24, 120]
const most = 400

// A set, and the same numbers in a plain list.
pub data Sample { set: Purses, list: List<Int> }

fn ladder_of(sizes: [Int]) -> Ladder {
  Ladder.of(sizes.map(size => Stride(size))) else panic("the steps are round")
}

// What a slider could move, or a group of them that's at most this deep.
pub fn any_sample(edit rng: random.Rng, depth: Int) -> Sample {
  step = steps[rng.below(steps.size)]
  if depth == 0 or rng.below(4) == 0 {
    limit = min(rng.below(5 * step), most)
    list = List.filled_by(limit / step + 1, n => n * step)
    return Sample { set: Purses.multiples(ladder_of(steps), step, limit), list }
  }

  (a, b) = (any_sample(edit rng, depth - 1), any_sample(edit rng, depth - 1))
  limit = rng.below(most + 1)
  sums =
    Set.of(a.list.flat_map(x => b.list.map(y => x + y))).keys().filter(n => n <= limit).sorted()
  set = a.set.plus(b.set, limit)
  if rng.below(4) > 0 { return Sample { set, list: sums } }

  end = rng.below(most + 1)
  Sample { set: set.in_steps_of(step, end), list: sums.filter(n => n % step == 0 and n <= end) }
}

test "a set holds the same numbers as a plain list" (seed: u64) {
  set_time_limit(120s)
  var rng = random.new(seed)
  for _ in 0..20 {
    Sample { set, list } = any_sample(edit rng, 3)
    all = List.filled_by(set.limit + 1, n => Int(n))
    expect all.filter(n => set.purses.any(purse => purse.pays(n))) == list
    expect set.farthest() == list.last()
    expect set.grain()
      == (all[1..].last_where(step => list.size > 1 and list.all(n => n % step == 0)) else 1)
    expect set.has_gaps() == (list != List.filled_by(list.size, at => at * set.grain()))
  }
}

test "groups whose limits cut them in two don't double the purses" {
  (ladder, far) = (ladder_of([1_000_000]), Int.max_value())
  var sums = Purses.multiples(ladder, 1, 0)
  for at in 0..40 {
    fine = Purses.multiples(ladder, 1, 100 + at)
    sums = sums.plus(fine.plus(Purses.multiples(ladder, 1_000_000, far), 1_000_000_050), far)
  }

  expect sums.purses.size == 41 and sums.farthest() == 40 * 1_000_000_050
}
