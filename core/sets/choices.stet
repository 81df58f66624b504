// The distances that a move can be chosen from, once other sliders have had their say. Unlike
// Distances, these are only searched, and never added to each other.

import ./distances { Distances }
import ./numbers { Distance, Halves, is_as_near }
import ./round/patterns { Overlap }
import ./runs { Runs }

pub type Choices = runs(Runs) | overlap(Overlap)

pub spec fn Choices.has(self, n: Int) -> Bool {
  match self {
    :runs(set) => set.has(n)
    :overlap(set) => set.has(n)
  }
}

pub fn Choices.among(set: Distances) -> Choices {
  claim every n: Int { result.has(n) == set.has(n) }
  claim never panics

  match set {
    :runs(runs) => :runs(runs)
    :round(round) => :overlap(Overlap.all_of(round))
  }
}

pub fn Choices.in_both(a: Distances, b: Distances) -> Choices {
  proved require a.ladder() == b.ladder()
  claim every n: Int { result.has(n) == (a.has(n) and b.has(n)) }
  claim never panics

  match (a, b) {
    (:runs(ours), :runs(theirs)) => :runs(ours.intersection(theirs))
    (:round(ours), :round(theirs)) => :overlap(Overlap.of(ours, theirs))
    else => panic("a board keeps all its sets one way")
  }
}

// The numbers in one set that leave a remainder of the total which is in the other.
pub fn Choices.parts_of(total: Distance, own: Distances, rest: Distances) -> Choices {
  proved require own.ladder() == rest.ladder()
  claim every n: Int { result.has(n) == (own.has(n) and rest.has(total - n)) }
  claim never panics

  match (own, rest) {
    (:runs(ours), :runs(theirs)) => :runs(ours.intersection(theirs.subtracted_from(total)))
    (:round(ours), :round(theirs)) => :overlap(Overlap.parts_of(total, ours, theirs))
    else => panic("a board keeps all its sets one way")
  }
}

// Returns the number that's closest to the target, or the smaller if two are as close. Returns none
// if the set is empty.
pub fn Choices.nearest(self, target: Distance) -> Distance? {
  claim if result is some(found) { @has(found) }
  claim every n: Int {
    if @has(n) { result is some(found) and is_as_near(found, n, target) }
  }

  claim never panics

  match self {
    :runs(set) => set.nearest(target)
    :overlap(set) => set.nearest(target)
  }
}

// The same, for a target that may be halfway between two whole numbers.
pub fn Choices.nearest_halves(self, target: Halves) -> Distance? {
  claim if result is some(found) { @has(found) }
  claim every n: Int {
    if @has(n) {
      result is some(found) and is_as_near(2 * found, 2 * n, target)
    }
  }

  claim never panics

  lower = try @nearest(Int(target / 2))
  upper = try @nearest(Int((target + 1) / 2))
  if i128(lower) + upper < target { upper } else { lower }
}

// Returns the smallest number that's at least the target, or none if they all fall short of it.
pub fn Choices.first_from(self, target: Distance) -> Distance? {
  claim if result is some(found) { @has(found) and found >= target }
  claim every n: Int {
    if @has(n) and n >= target { result is some(found) and found <= n }
  }

  claim never panics

  match self {
    :runs(set) => set.first_from(target)
    :overlap(set) => set.first_from(target)
  }
}

// The largest number, in a set that isn't empty.
pub fn Choices.farthest(self) -> Distance {
  proved require any n: Int { @has(n) }
  claim @has(result) and every n: Int {
    if @has(n) { n <= result }
  }

  claim never panics

  @nearest(Int.max_value()) else panic("the set isn't empty")
}
