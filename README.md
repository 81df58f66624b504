# sliders
A Stet package for nested groups of sliders that share one total, as in a budget, a recipe or a traffic split. Move one, and the others in its group give way, within their locks, limits and steps. It tells you every amount, how far each slider can go, and what stops it there. It draws nothing and uses no ports.

Add it with `stet add PATH/TO/sliders local/sliders`, and then:

```stet
import local/sliders { Board, Slider }

fn main() {
  var board = Board.new(Slider {
    name: "budget",
    amount: 1000,
    members: [
      Slider { name: "rent", amount: 400, is_locked: true },
      Slider { name: "food", amount: 300, min: 150 },
      Slider { name: "fun", amount: 100 },
      Slider { name: "savings", amount: 200, step: 50 },
    ],
  })

  board.begin_drag("savings")
  board.drag_to(310)  // This snaps to 300, and leaves food at 225 and fun at 75.
  for each in board.readings() {
    Console.print("{each.name}: {each.amount} ({each.lowest.amount} to {each.highest.amount})")
  }

  // Prints "rent is locked", "food can't go below 150" and "budget has to add up to 1000".
  for blocker in board.reading("savings").highest.blockers { Console.print("{blocker}") }

  board.drag_to(200)  // Every amount is back as it was.
  board.end_drag()
}
```

demo/main.stet is a longer program, which draws a nested budget as it's dragged.

## Sliders
| Field | Meaning | Default |
|-|-|-|
| `name` | Unique on the whole board | |
| `amount` | Whole units, from 0 to the largest Int | |
| `min`, `max` | Its limits | 0 and none |
| `step` | It moves by multiples of this, counted from `amount` | 1 |
| `is_locked` | It doesn't move. A locked group's members can still trade | false |
| `members` | These make it a group, and have to add up to `amount` | none |
| `policy` | Which of its members give way | `:proportional` |

The outermost slider is the whole, and never moves. Any other group is a slider too, and passes each change on to its members by its own policy. A slider trades only within its group, and the others only move the opposite way.

| Policy | Who gives or receives |
|-|-|
| `:proportional` | All the others, in proportion to their amounts when the drag or edit began |
| `:next_neighbor` | Those after the slider and then those before it, nearest first |
| `:least_recent` | The one touched longest ago, and then the next longest |

An exact total comes before the policy. To give 11, neighbors with steps of 5 and 3 give 5 and 6, even though the first could have given 10.

### Rounding in proportion
One rule holds for giving and receiving, at every depth.
1. A slider's exact share is its unrounded part of the move. No share exceeds the largest part of that move that the slider's lock, limits, steps and members let it take, and any excess goes to the others in the same way.
2. The sliders with the coarsest step go first. Together they take the total nearest the sum of their exact shares, among those that they can take and that leave the rest something they can make up exactly. Of two that are as near, they take the smaller.
3. They divide that total by the Sainte-Laguë method.
4. What's left is shared out afresh among the rest, by the same rule.

Sometimes only the small sliders can make up a move. If a dough's flour moves in steps of 25, then 20 more water has to come from its salt and yeast, even if that leaves none. A minimum or a lock protects such a slider, and the water then lands on the nearest amount that the others can make up.

## Calls
| Call | What it does |
|-|-|
| `Board.new(whole)` | Fails with a `SetupError` that names the slider, if one is wrong. |
| `set(name, target)` | A typed edit. Moves to the reachable amount nearest the target, and returns it. |
| `begin_drag(name)`, `drag_to(target)` | The same, but every position is worked out from the drag's start. |
| `end_drag()`, `cancel_drag()` | Let go, and keep or undo the drag. |
| `set_locked(name, is_locked)` | Locks or unlocks a slider. |
| `amount(name)`, `amounts()`, `dragged()` | One amount, all of them by name, and the held slider's name. |
| `reading(name)`, `readings()` | The amount, group and lock, and the `lowest` and `highest` stops. |

A stop has an `amount` that the slider can reach, and the `blockers` that keep it from going farther. Print those, or match on `:locked(name)`, `:minimum(name, n)`, `:maximum(name, n)`, `:step(name, n)` and `:total(group, n)`.

An unknown name fails with a `UsageError`. So does `drag_to` outside a drag, and `set`, `set_locked` or `begin_drag` during one.

## Speed
With everyday steps such as 1, 5, 25 and 100, the size of the amounts hardly matters. A move and `readings()` together take about a millisecond for 50 sliders. For 1,000 in one group, a move takes 2 ms and `readings()` 70 ms. `readings()` grows with the square of a group's size, and up to the cube of the nesting depth: 200 levels that each have a limit take 150 ms. A move grows with the square of the number of groups that give way in proportion, if their members' steps differ.

Large steps with no common factor cost more, since making them add up exactly is the subset-sum problem, and the search has no limit on its time or memory. A dozen steps like 999 and 1,499 take 30 to 500 ms. Eight like 52,345 take over a second, and eight like 5,234,511 take 20 seconds. Sliders that give all or nothing are the worst, since each one can double the cost: 20 of them in the millions take half a second and 100 MB, and 26 in the hundreds of millions take over 5 GB. So limit the steps on a board that comes from someone you don't trust.

## What's proved
These hold for every board, whatever its size, steps and policies.
- A new board has exactly the names, amounts, limits, steps, locks, policies and members that you wrote.
- After every event, every group adds up exactly to its total, and the whole hasn't changed.
- Locked sliders never move. No slider leaves its limits or lands between its steps.
- When a slider moves, what's inside it moves only the same way, the others in its group move only the opposite way, and nothing else moves.
- An edit or a drag lands on the amount nearest its target, of all that the rules above allow. Of two that are as near, it takes the shorter move. core/rules.stet has the exact words.
- A slider can reach both ends of the range that it shows, and can go no farther. The amounts, locks, groups and held slider that you read are the board's own.
- Wherever a drag goes, returning to its starting point restores every amount. So does canceling it. An edit or a lock never starts or ends a drag, and with nothing held, letting go moves nothing.
- An event is refused only for the reasons above, and then changes nothing.
- No event changes a limit, a step or a group's members. Only `set_locked` changes a lock, and it moves nothing.
- `Board.new`, `amount` and `amounts` don't panic, and nor does any edit, drag or lock, unless groups are nested so deep that the stack runs out, or the board has been touched 2^63 times.

The proofs rely on what Stet's standard library says of itself. They don't say that a call ends, or how much time or memory it takes. Totals, locks, limits and steps are also checked on every move, and that check is proved to pass.

## What's only tested
- That `Board.new` accepts a valid `Slider`, and names what's wrong with any other.
- That `amounts()` and `readings()` are in the order that the sliders were written, and which `UsageError` a refused call gets.
- Who gives way and by how much, under each policy, and what counts as a touch. Two pieces of the rounding rule are proved: the arithmetic of exact shares, and the choice of the nearest total that adds up. Which sliders go first, how they divide their total, and that the board ends up with those parts are only tested.
- Which blockers are named, and that they're enough to stop the slider.
- That `reading` and `readings` don't panic.

tests/model.tests plays random events on random boards of up to 14 sliders, with steps of up to 7, or up to 40 on smaller boards. It compares amounts, ranges and blockers with the plain models in tests/plain_*.tests. Those follow the same rules as the code, so tests/fairness.tests checks proportional shares without them, including that those that go first take the nearest total. Boards with 40 sliders, huge amounts or huge steps are too much for those models, so there it checks that moves keep the rules and reach the ends of their ranges.
