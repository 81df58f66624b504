// The kinds of number that the sets are made of and searched by.

pub type Distance = Int where it >= 0
pub type Step = Int where it >= 1

// A distance that's counted in half units.
pub type Halves = i128 where 0 <= it <= 2 * i128(Int.max_value())

// The first number is closer to the target than the second, or is as close and no larger.
pub spec fn is_as_near(a: Int, b: Int, target: Int) -> Bool {
  (a_gap, b_gap) = (max(a - target, target - a), max(b - target, target - b))
  a_gap < b_gap or (a_gap == b_gap and a <= b)
}
