import ./samples { ladder_of }

const steps = [1, 3, 12, 24, 120]

type Rung = Int where 0 <= it < 5
type Count = Int where 0 <= it <= 4
type Limit = Int where 0 <= it <= 300
type Coins = [(Rung, Count); 4]

// Only proofs look at a purse's ladder.
fn roll_of(step: Int, limit: Int) -> Purse { Purse.of(proof_only(ladder_of(steps)), step, limit) }

fn purse_of(coins: Coins) -> Purse {
  var purse = roll_of(1, 0)
  for (rung, count) in coins {
    purse = purse.plus(roll_of(steps[rung], steps[rung] * count))
  }

  purse
}

// Tries every handful of the coins.
fn sums_of(coins: [(Rung, Count)]) -> List<Int> {
  var sums: List<Int> = [0]
  for (rung, count) in coins {
    sums =
      Set.of(sums.flat_map(sum => List.filled_by(count + 1, n => sum + n * steps[rung]))).keys()
  }

  sums.sorted()
}

fn paid_by(purses: [Purse]) -> List<Int> {
  most = purses.map(purse => Int(purse.value())).max() else 0
  List.filled_by(most + 2, n => Int(n)).filter(n => purses.any(purse => purse.pays(n)))
}

test "two purses together pay every sum of their coins" (a: Coins, b: Coins) {
  expect paid_by([purse_of(a).plus(purse_of(b))]) == sums_of([a[..], b[..]].flat_map(each => each))
}

test "a purse in steps pays just the multiples" (coins: Coins, rung: Rung) {
  step = steps[rung]
  expect paid_by([purse_of(coins).in_steps_of(step)]) == sums_of(coins).filter(n => n % step == 0)
}

test "a purse's pieces pay what it does, up to the limit" (coins: Coins, limit: Limit) {
  purse = purse_of(coins)
  expect paid_by(purse.cut_at(limit)) == sums_of(coins).filter(n => n <= limit)
  expect purse.cut_at(limit).size <= max(purse.rolls.size, 1)
}

test "a purse covers another just if it pays all that the other does" (a: Coins, b: Coins) {
  expect purse_of(a).covers(purse_of(b), Int.max_value())
    == Set.of(sums_of(a)).has_all(Set.of(sums_of(b)))
}

test "coins that are worth more than an Int holds" {
  most = Int.max_value()
  purse = roll_of(1000, most).plus(roll_of(1000, most)).plus(roll_of(1, 900))
  expect purse.rolls.size == 2 and purse.pays(most) and not purse.pays(most - 808)
}
