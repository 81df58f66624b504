# sliders
A Stet package for nested groups of sliders that share one total, as in a budget, a recipe or a traffic split. Move one, and the others in its group give way, within their locks, limits and steps. It tells you every amount, how far each slider can go, and what stops it there. It draws nothing and uses no ports.

Add it with `stet add PATH/TO/sliders local/sliders`, and then:

```stet
import local/sliders { Board, Slider }

fn main() {
  var board = Board.new(Slider {
    name: "budget",
    amount: 1000,
    members: [
      Slider { name: "rent", amount: 400, is_locked: true },
      Slider { name: "food", amount: 300, min: 150 },
      Slider { name: "fun", amount: 100 },
      Slider { name: "savings", amount: 200, step: 50 },
    ],
  })

  board.begin_drag("savings")
  board.drag_to(310)  // This snaps to 300, and leaves food at 225 and fun at 75.
  for each in board.readings() {
    Console.print("{each.name}: {each.amount} ({each.lowest.amount} to {each.highest.amount})")
  }

  // Prints "rent is locked", "food can't go below 150" and "budget has to add up to 1000".
  for blocker in board.reading("savings").highest.blockers { Console.print("{blocker}") }

  board.drag_to(200)  // Every amount is back as it was.
  board.end_drag()

  // Income rises. Now food is 450, fun 150 and savings 300.
  board.set_total(1300)
  Console.print("The total can't go below {board.lowest_total().amount}")  // That's 550.

  // The others give 150, which leaves food at 375, fun at 125 and savings at 250.
  board.add("budget", Slider { name: "insurance", amount: 150, is_locked: true }, before: "fun")

  // The others receive its 375, which takes fun to 250 and savings to 500.
  board.remove("food")

  // Fun is capped. Savings can only receive in fifties, so fun drops to 200.
  board.set_limits("fun", 0, 220)
}
```

demo/main.stet is a longer program, which draws a nested budget as it's dragged.

## Sliders
| Field | Meaning | Default |
|-|-|-|
| `name` | Unique on the whole board | |
| `amount` | Whole units, from 0 to the largest Int | |
| `min`, `max` | Its limits | 0 and none |
| `step` | It moves by multiples of this, counted from `amount` | 1 |
| `is_locked` | It doesn't move. A locked group's members can still trade | false |
| `members` | These make it a group, and have to add up to `amount` | none |
| `policy` | Which of its members give way | `:proportional` |

The outermost slider is the whole, and only `set_total` moves it. Any other group is a slider too, and passes each change on to its members by its own policy. A slider trades only within its group, and the others only move the opposite way.

| Policy | Who gives or receives |
|-|-|
| `:proportional` | All the others, in proportion to their amounts when the drag or edit began |
| `:next_neighbor` | Those after the slider and then those before it, nearest first |
| `:least_recent` | The one touched longest ago, and then the next longest |

An exact total comes before the policy. To give 11, neighbors with steps of 5 and 3 give 5 and 6, even though the first could have given 10.

### Rounding in proportion
One rule holds for giving and receiving, at every depth.
1. A slider's exact share is its unrounded part of the move. No share exceeds the largest part of that move that the slider's lock, limits, steps and members let it take, and any excess goes to the others in the same way.
2. The sliders with the coarsest step go first. Together they take the total nearest the sum of their exact shares, among those that they can take and that leave the rest something they can make up exactly. Of two that are as near, they take the smaller.
3. They divide that total by the Sainte-Laguë method.
4. What's left is shared out afresh among the rest, by the same rule.

Sometimes only the small sliders can make up a move. If a dough's flour moves in steps of 25, then 20 more water has to come from its salt and yeast, even if that leaves none. A minimum or a lock protects such a slider, and the water then lands on the nearest amount that the others can make up.

### What to watch for
- **Inside a group, a small slider can be emptied, or one at zero can receive,** though sliders outside could have made up the move. That's because the group's part is settled first. A minimum, a maximum of zero or a lock protects it.
- **Lowering the total and raising it again can lose the mix.** To preview totals, work each from a copy of the board, as in `var preview = copy board`.
- **A run of small typed edits goes mostly to the largest neighbor,** since each is rounded by itself. Make a run of arrow keys one drag.

## Calls
| Call | What it does |
|-|-|
| `Board.new(whole)` | Fails with a `SetupError` that names the slider, if one is wrong. |
| `set(name, target)` | A typed edit. Moves to the reachable amount nearest the target, and returns it. |
| `begin_drag(name)`, `drag_to(target)` | The same, but every position is worked out from the drag's start. |
| `end_drag()`, `cancel_drag()` | Let go, and keep or undo the drag. |
| `set_locked(name, is_locked)` | Locks or unlocks a slider. |
| `set_limits(name, min, max)` | Replaces both of a slider's or group's limits, and returns its amount. `max` may be `none`. If it's outside them, it moves just far enough to be within them, and the others make up the difference as in a typed edit. |
| `set_total(target)` | Moves the whole to the nearest amount that its members can make up, within its own lock, limits and step, and returns it. |
| `lowest_total()`, `highest_total()` | The stops of `set_total`. During a drag, they're as if it ended now. With no maximum, the whole's is the largest Int. |
| `add(group, newcomer, before: name)` | Adds a slider or a whole group, just before that member, or last if `before` is left out. The others in the group give exactly its amount, as if it had been raised from zero there. |
| `remove(name)` | Removes a slider with everything in it. The others in its group receive exactly its amount, as if it had been lowered to zero. |
| `amount(name)`, `amounts()`, `dragged()` | One amount, all of them by name, and the held slider's name. |
| `reading(name)`, `readings()` | The amount, group and lock, and the `lowest` and `highest` stops. |

A stop has an `amount` that the slider can reach, and the `blockers` that keep it from going farther. Print those, or match on `:locked(name)`, `:minimum(name, n)`, `:maximum(name, n)`, `:step(name, n)` and `:total(group, n)`.

An unknown name fails with a `UsageError`. So does `drag_to` outside a drag, and `set`, `set_locked`, `set_limits`, `begin_drag`, `set_total`, `add` or `remove` during one. A call that fails changes nothing.

Adding and removing keep the group's total, so they work inside a locked group. A newcomer's own limits, step and lock bind only once it's there, and limits and steps don't hold back what's being removed. Adding is a touch, while removing and changing the total aren't. `add` fails with a `SetupError` if the newcomer is wrongly written or uses a name that's taken. Any other refusal is a `MemberError`:

| Case | Why |
|-|-|
| `:no_members(name)` | Nothing can be added to a slider that isn't a group. |
| `:not_a_member(name, group)` | The slider to go before isn't directly in that group. |
| `:is_the_whole(name)`, `:only_member(name)` | Neither can be removed. |
| `:locked(name)` | What's to be removed is this locked slider, or holds it. |
| `:no_room(most, blockers)` | The others can't give or receive exactly the amount. This has the most that they can, short of it, and what rules it out. |

When a slider is given new limits, its old ones don't hold it back, but its lock, step and members do. It isn't a touch. The whole takes only limits that it's already within, so call `set_total` first. A refusal leaves the old limits standing, and is a `LimitError`:

| Case | Why |
|-|-|
| `:negative_minimum(name)` | The minimum is below 0. |
| `:minimum_above_maximum(name)` | No amount is within the limits. |
| `:out_of_reach(farthest, blockers)` | The slider can't be brought within them. This has the farthest amount that it can get to, short of them, and what blocks it there. |

## Speed
Steps are *round* if each one on the board divides every larger one, as with 1, 5, 25 and 100, or with 1, 4 KiB, 1 MiB and 1 GiB. Then the size of the steps, amounts and limits hardly matters, and nor does the sliders' order. On 250,000 random boards of up to a dozen such sliders, flat and nested, no call took 5 ms.

With round steps, a move and `readings()` together take about a millisecond for 50 sliders. For 1,000 in one group, a move takes 2 ms and `readings()` 70 ms. `readings()` grows with the square of a group's size, and up to the cube of the nesting depth: 200 levels that each have a limit take 150 ms. A move grows with the square of the number of groups that give way in proportion, if their members' steps differ. Changing the total, finding either of its stops, adding and removing each take about as long as a move, or less. New limits take up to twice as long.

Two kinds of board can be slow. Neither is refused, and their answers are still exact.

**Round steps, in dozens of groups with limits of their own.** This costs most where the small sliders, even all together, can't fill a large step. Say that each group holds a GiB, a few MiB and a few bytes, in those three steps, and has a minimum of 1. With 30 such groups, a move takes 7 ms and `readings()` 30 ms. With 100, they take 0.4 s and 4 s, and with 200, 6 s and 70 s, in up to 440 MB. Without the groups' minimums, each takes under 3 ms. So on such a board, put limits on the sliders and not on their groups.

**Large steps that aren't all round.** One step that doesn't fit is enough, anywhere on the board, even if it's locked or shares a factor with the others. Take 100 GiB with a step of 1 GiB, beside 100 MiB with a maximum of 500 MiB. Add a slider that can rise by one step of 1,000, and `highest_total()` takes 53 s and 20 GB. With a step of 1,024, it takes under a millisecond. So choose steps that divide each other, such as 50,000 and not 250,000 beside 100,000, or else count in a larger unit so that the steps are small.

Large steps with no common factor are costly even by themselves, since making them add up exactly is the subset-sum problem, and the search has no limit on its time or memory. A dozen steps like 999 and 1,499 take 30 to 500 ms. Eight like 52,345 take over a second, and eight like 5,234,511 take 20 seconds. Sliders that give all or nothing are the worst, since each one can double the cost: 20 of them in the millions take half a second and 100 MB, and 26 in the hundreds of millions take over 5 GB. Raising the total is the same search, and `highest_total()` takes it as far as the whole's maximum, however small the amounts are. With no maximum, two steps like 999,983 take half a second. So limit the steps on a board that comes from someone you don't trust.

## What's proved
These hold for every board, whatever its size, steps and policies. In a drag, a move is measured from where the drag began, and not from its last position. So as you drag a slider up, a neighbor that has given way can jump back up, when one with a coarser step takes over.
- A new board has exactly the names, amounts, limits, steps, locks, policies and members that you wrote.
- After every call, every group adds up exactly to its total, and only `set_total` changes the whole.
- Locked sliders never move, and are never removed. No slider leaves its limits or lands between its steps.
- When a slider moves, what's inside it moves only the same way, the others in its group move only the opposite way, and nothing else moves.
- An edit or a drag lands on the amount nearest its target, of all that the rules above allow. Of two that are as near, it takes the shorter move. core/rules.stet has the exact words.
- A slider can reach both ends of the range that it shows, and can go no farther. The amounts, locks, groups and held slider that you read are the board's own.
- Wherever a drag goes, returning to its starting point restores every amount. So does canceling it. An edit or a lock never starts or ends a drag, and with nothing held, letting go moves nothing.
- `set_total` lands on the nearest total in the same way, and every slider moves with it or stays. The total can reach both ends of the range that's shown, and can go no farther.
- A newcomer joins its group exactly as you wrote it, and a slider that's removed goes with everything in it. The others in that group make up exactly its amount, all moving one way. Nothing outside the group moves, and nothing else comes or goes.
- Adding or removing is refused for room only if the others really can't make up the amount, and the refusal has the most that they can make up, short of that amount.
- `set_limits` gives the slider exactly the limits that you gave. If it's already within them, nothing moves. Otherwise it makes the shortest move into them that the rules above allow, ignoring its old limits. It isn't a touch.
- New limits are refused as out of reach only if no such move exists, and the refusal has the farthest amount that the slider can get to, short of them.
- A refused call changes nothing. A change is refused only for the reasons under Calls, except that it's only tested that a valid newcomer never gets a `SetupError`.
- No call changes a slider's step, policy or group. Only `set_limits` changes limits, and just those of the slider that you name. Only `set_locked` changes a lock, and it moves nothing.
- `Board.new`, `amount` and `amounts` don't panic, and nor does any edit, drag, lock, change of the total or of limits, addition or removal, unless groups are nested so deep that the stack runs out, or the board has been touched 2^63 times. This leaves out the code that explains a `:no_room` or `:out_of_reach` refusal.

The proofs rely on what Stet's standard library says of itself. They don't say that a call ends, or how much time or memory it takes, and with large steps that aren't round it can take minutes, even on a small board. Totals, locks, limits and steps are also checked on every move, and that check is proved to pass.

## What's only tested
- That `Board.new` and `add` accept a valid `Slider`, and name what's wrong with any other.
- That `amounts()` and `readings()` are in the order that the sliders were written, that a newcomer goes just before the member that you named, and which `UsageError` or `MemberError` a refused call gets.
- Who gives way and by how much, under each policy, what counts as a touch, and that touches last through adding and removing. Two pieces of the rounding rule are proved: the arithmetic of exact shares, and the choice of the nearest total that adds up. Which sliders go first, how they divide their total, and that the board ends up with those parts are only tested.
- That calls are quick with round steps. tests/round_steps.tests and tests/round_boards.tests hold them to a tenth of a second and 100 MB.
- Which blockers are named, and that they're enough to stop the slider.
- That `reading`, `readings`, `lowest_total` and `highest_total` don't panic, and nor does explaining a `:no_room` or `:out_of_reach` refusal.

tests/model.tests plays random events on random boards of up to 14 sliders, with steps of up to 7, or on smaller boards with steps of up to 40 or round ones. It compares amounts, ranges and blockers with the plain models in tests/plain_*.tests, and tests/changes.tests does the same for changing the total, new limits, adding and removing. The models follow the same rules as the code, so tests/fairness.tests checks proportional shares without them, including that those that go first take the nearest total. Boards with 40 sliders, huge amounts or huge steps are too much for those models, so there it checks that moves keep the rules and reach the ends of their ranges.
