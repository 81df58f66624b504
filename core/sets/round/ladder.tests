type SmallStep = Int where 1 <= it <= 12

test "steps make a ladder just if each divides every larger one" (steps: [SmallStep; 3]) {
  is_round = steps.all(a => steps.all(b => a > b or b % a == 0))
  expect (Ladder.of(steps.map(step => Step(step))) is not none) == is_round
}

expect Ladder.of([4096, 1 << 20, 1, 1 << 30, 4096]) is not none
expect Ladder.of([100, 20, 50]) is none
