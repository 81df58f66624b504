const small_limit = 60

type Small = Int where 0 <= it <= small_limit
type SmallStep = Int where 1 <= it <= 13

// A way to build a set. Each is tried on the real thing and on a plain list of numbers.
type Recipe =
  | multiples(SmallStep, Small)
  | plus(Recipe, Recipe, Small)
  | intersection(Recipe, Recipe)
  | subtracted_from(Recipe, Small)

fn built(recipe: Recipe) -> Runs {
  match recipe {
    :multiples(step, limit) => Runs.multiples(step, limit)
    :plus(a, b, limit) => built(a).plus(built(b), limit)
    :intersection(a, b) => built(a).intersection(built(b))
    :subtracted_from(a, total) => built(a).subtracted_from(total)
  }
}

fn listed(recipe: Recipe) -> List<Int> {
  all = List.filled_by(small_limit + 1, n => Int(n))
  match recipe {
    :multiples(step, limit) => all.filter(n => n % step == 0 and n <= limit)
    :plus(a, b, limit) => {
      (left, right) = (listed(a), Set.of(listed(b)))
      all.filter(n => n <= limit and left.any(part => right.has(n - part)))
    }
    :intersection(a, b) => {
      right = listed(b)
      listed(a).filter(n => right.has(n))
    }
    :subtracted_from(a, total) => listed(a).reversed().map(n => total - n).filter(n => n >= 0)
  }
}

fn expect_agreement(recipe: Recipe) {
  (set, list) = (built(recipe), listed(recipe))
  for target in 0..=2 * small_limit {
    expect set.nearest(target) == list.min_by(n => (n - target).abs())
    expect set.first_from(target) == list.first_where(n => n >= target)
  }

  farthest = list.last() else return
  expect set.farthest() == farthest
  steps = List.filled_by(farthest, n => n + 1)
  expect set.grain() == (steps.last_where(step => list.all(n => n % step == 0)) else 1)
  expect set.has_gaps() == (list != List.filled_by(list.size, at => at * set.grain()))
}

test "a set holds the same numbers as a plain list" (recipe: Recipe) { expect_agreement(recipe) }

fn sum_recipe(parts: [(SmallStep, SmallStep)]) -> Recipe {
  var recipe = Recipe.multiples(1, 0)
  for (step, count) in parts {
    recipe = :plus(recipe, :multiples(step, min(step * count, small_limit)), small_limit)
  }

  recipe
}

test "so do sets with many gaps" (a: [(SmallStep, SmallStep); 2], b: [(SmallStep, SmallStep); 3]) {
  (left, right) = (sum_recipe(a), sum_recipe(b))
  expect_agreement(:plus(left, right, small_limit))
  expect_agreement(:intersection(left, :subtracted_from(right, small_limit)))
}

test "huge sets stay small, whichever comes first" {
  most = Int.max_value()
  (fine, coarse) = (Runs.multiples(1, 5), Runs.multiples(1000, most))
  sums = if each(true, false) { fine.plus(coarse, most) } else { coarse.plus(fine, most) }
  expect sums.runs.size == 6
  expect sums.nearest(7_000_000_000_400) == 7_000_000_000_005
  expect sums.plus(Runs.multiples(1, most), most).runs.size == 1
}

test "strides whose common multiple overflows still meet" {
  most = Int.max_value()
  (a, b) = (4_000_000_007, 5_000_000_029)
  rest = Runs.multiples(b, most).subtracted_from(3 * a + 900 * b)
  expect Runs.multiples(a, most).intersection(rest).runs == [Run { first: 3 * a, last: 3 * a }]
}
