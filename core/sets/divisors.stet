// What the proofs need to know about multiples. Nothing here runs.

// The proofs go by the lemmas below, which is much quicker than working with remainders.
pub spec fn divides(divisor: Int, n: Int) -> Bool {
  opaque

  divisor > 0 and n % divisor == 0
}

pub proof fn divides_exactly(divisor: Int, n: Int) {
  require divisor > 0
  claim divides(divisor, n) == (n % divisor == 0)
  claim if divides(divisor, n) { n == n / divisor * divisor }
}

pub proof fn divides_product(divisor: Int, factor: Int) {
  require divisor > 0
  claim divides(divisor, factor * divisor)
}

pub proof fn divides_multiple(divisor: Int, n: Int, factor: Int) {
  require divisor > 0, divides(divisor, n)
  claim divides(divisor, n * factor)
}

pub proof fn divides_through(small: Int, large: Int, n: Int) {
  require small > 0, large > 0
  claim if divides(small, large) and divides(large, n) { divides(small, n) }
}

pub proof fn rounds_down(divisor: Int, n: Int) {
  require divisor > 0, n >= 0
  claim 0 <= n % divisor < divisor and n % divisor <= n
  claim divides(divisor, n - n % divisor) and n / divisor * divisor == n - n % divisor
}

pub proof fn divides_sum(divisor: Int, a: Int, b: Int) {
  require divisor > 0, divides(divisor, a), divides(divisor, b)
  claim divides(divisor, a + b) and divides(divisor, a - b)
}

proof fn simple_multiples(divisor: Int, n: Int) {
  about divides(divisor, n)
  claim if divisor > 0 and (n == 0 or n == divisor or divisor == 1) { divides(divisor, n) }
  claim if divides(divisor, n) { divisor > 0 and (n == 0 or n >= divisor or n <= -divisor) }
}

proof fn multiples_are_apart(divisor: Int, a: Int, b: Int) {
  about divides(divisor, a), divides(divisor, b)
  claim if divides(divisor, a) and divides(divisor, b) and a < b { a + divisor <= b }
  claim if divides(divisor, a) and (b == -a or b == a + divisor or b == a - divisor) {
    divides(divisor, b)
  }
}

proof fn two_multiples_make_a_third(divisor: Int, a: Int, b: Int, c: Int) {
  about divides(divisor, a), divides(divisor, b), divides(divisor, c)
  claim if divides(divisor, a) and divides(divisor, b) and (c == a + b or c == a - b) {
    divides(divisor, c)
  }
}

// What's left over, which unlike `%` is never negative.
pub spec fn floor_remainder(n: Int, divisor: Int) -> Int {
  opaque

  require divisor > 0
  claim 0 <= result < divisor
  claim divides(divisor, n - result) by {
    divides_product(divisor, n / divisor)
    divides_product(divisor, n / divisor - 1)
  }

  if n % divisor < 0 { n % divisor + divisor } else { n % divisor }
}

pub proof fn remainders_repeat(a: Int, b: Int, small: Int, large: Int) {
  require small > 0, large > 0
  claim if divides(small, large) and divides(large, a - b) {
    floor_remainder(a, small) == floor_remainder(b, small)
  }

  if divides(small, a - b) { divides_sum(small, a - b, b - floor_remainder(b, small)) }
}

pub spec fn are_coprime(a: Int, b: Int) -> Bool {
  every divisor: Int {
    if divides(divisor, a) and divides(divisor, b) { divisor == 1 }
  }
}
