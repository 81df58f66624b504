import ./proportion { Weight }

fn party(weight: Weight, capacity: Distance) -> Party { Party { weight, capacity } }

test "a share is rounded up to a half" {
  parties = [party(1, 99), party(2, 99), party(3, 99)]
  expect exact_share(parties, 1, 6) == 2
  expect exact_share(parties, 1, 7) == 3
  expect exact_share(parties, 1, 9) == 3
  expect exact_share(parties, 2, 9) == 9
}

test "one party's excess can fill another" {
  parties = [party(1, 99), party(1, 11), party(1, 2)]
  expect exact_share(parties, 1, 30) == 2 * 17
  expect exact_share(parties, 2, 30) == 2 * 28
}

test "shares of the largest numbers are exact" {
  most = Int.max_value()
  parties = [party(most, most), party(most, most), party(most, 2)]
  expect exact_share(parties, 1, most) == most - 2
  expect exact_share(parties, 3, most) == 2 * i128(most)
}
