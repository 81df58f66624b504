# sliders
This Stet package keeps sliders adding up to one total, as in a budget, a recipe or a traffic split. When you move one, the others give way, within their locks, limits and steps. It works out the numbers, and leaves the drawing to you.

Add it to your program with `stet add PATH/TO/sliders local/sliders`, and then run this:

```stet
import local/sliders { Board, Slider }

fn main() {
  var board = Board.new(Slider {
    name: "budget",
    amount: 1000,
    members: [
      Slider { name: "rent", amount: 400, is_locked: true },
      Slider { name: "food", amount: 300, min: 150 },
      Slider { name: "fun", amount: 100 },
      Slider { name: "savings", amount: 200, step: 50 },
    ],
  })

  board.set("savings", 300)
  for name, amount in board.amounts() { Console.print("{name}: {amount}") }
}
```

It prints:

```text
budget: 1000
rent: 400
food: 225
fun: 75
savings: 300
```

A `Board` holds the sliders, and `set` moves one of them. Savings rose by 100, and rent is locked, so food and fun gave that 100 in proportion to their amounts.

## Describing your sliders
Each `Slider` needs a name and an amount, and the other fields have defaults. If one is wrong, `Board.new` fails with a `SetupError` that names it.

| Field | Meaning | Default |
|-|-|-|
| `name` | No other slider on the board may have this name. | |
| `amount` | This is in whole units, from 0 to the largest Int. | |
| `min`, `max` | It stays within these limits, which needn't be on a step. | 0 and none |
| `step` | It moves by multiples of this, counted from the `amount` that you wrote. | 1 |
| `is_locked` | A locked slider doesn't move, but a locked group's members can still trade. | false |
| `members` | These make it a group, and have to add up to its `amount`. | none |
| `policy` | This says which of its members give way. | `:proportional` |

The outermost slider is *the whole*, and its amount is the total. Groups can hold other groups. A slider trades only with the others in its own group, so it can't outgrow that group. A group is a slider too, and passes each change of its amount on to its members.

## Moving a slider
For a typed edit, call `set(name, target)`. It moves the slider to the amount nearest the target that it can reach, and returns that amount.

For a drag, call `begin_drag` when the user takes hold, `drag_to` for each position, and `end_drag` when they let go. Every position is worked out from where the drag began, so going back there restores every amount. `cancel_drag()` undoes the drag, and `dragged()` returns the held slider's name. These lines continue the example:

```stet
board.begin_drag("savings")
board.drag_to(420)  // This snaps to 400, and leaves food at 150 and fun at 50.
board.drag_to(300)  // Every amount is back as it was.
board.end_drag()
```

To draw the board, call `amounts()` or `readings()`, which list the sliders in the order that you wrote them. For just one, call `amount(name)` or `reading(name)`. A reading has the slider's amount, group and lock, and the `lowest` and `highest` stops of its range. Each stop has an `amount` that the slider can reach, and the `blockers` that keep it from going farther:

```stet
highest = board.reading("savings").highest
Console.print("Savings can reach {highest.amount}.")
for blocker in highest.blockers { Console.print("{blocker}") }
```

```text
Savings can reach 450.
rent is locked
food can't go below 150
budget has to add up to 1000
```

To word a blocker yourself, match on `:locked(name)`, `:minimum(name, n)`, `:maximum(name, n)`, `:step(name, n)` and `:total(group, n)`. For a longer program, see demo/main.stet, which draws a nested budget as it's dragged.

## Who gives way
When a slider moves, the others in its group move only the opposite way. The group's policy chooses among them.

| Policy | Who gives or receives |
|-|-|
| `:proportional` | All the others do, in proportion to their amounts when the drag or edit began. |
| `:next_neighbor` | Those after the slider do, and then those before it, nearest first. |
| `:least_recent` | The one that was touched longest ago does, and then the next longest. Editing, dragging or adding a slider touches it. |

An exact total comes before the policy. To give 11, neighbors with steps of 5 and 3 give 5 and 6, even though the first could have given 10.

### Rounding in proportion
One rule holds for giving and receiving, at every depth. NOTES.md has its finer points.
1. A slider's exact share is its unrounded part of the move. No share exceeds the largest part of that move that the slider's lock, limits, steps and members let it take, and any excess goes to the others in the same way.
2. The sliders with the coarsest step go first. Together they take the total nearest the sum of their exact shares, among those that they can take and that leave the rest something they can make up exactly. Of two that are as near, they take the smaller.
3. They divide that total by the Sainte-Laguë method.
4. What's left is shared out afresh among the rest, by the same rule.

So as you drag a slider up, a neighbor that has given way can jump back up, when one with a coarser step takes over.

### What to watch for
- **Sometimes only the small sliders can make up a move.** If a dough's flour moves in steps of 25, then 20 more water has to come from its salt and yeast, even if that leaves none. A minimum or a lock protects such a slider, and the water then lands on the nearest amount that the others can make up.
- **Inside a group, a small slider can be emptied, or one at zero can receive,** though sliders outside could have made up the move. That's because the group's part is settled first, without regard to who inside it gives or receives. A minimum, a maximum of zero or a lock protects it.
- **Lowering the total and raising it again can lose the mix.** To preview totals, work each from a copy of the board, as in `var preview = copy board`.
- **A run of small typed edits goes mostly to the largest neighbor,** since each is rounded by itself. Make a run of arrow keys one drag.

## Changing the board
| Call | What it does |
|-|-|
| `set_locked(name, is_locked)` | It locks or unlocks a slider. |
| `set_limits(name, min, max)` | It replaces both of a slider's limits, and returns its amount. `max` may be `none`. If the slider is outside them, it moves just far enough to be within them, and the others make up the difference as in a typed edit. |
| `set_total(target)` | It moves the whole to the nearest amount that its members can make up, within its own lock, limits and step, and returns that amount. No other call moves the whole. |
| `lowest_total()`, `highest_total()` | They return the stops of `set_total`. During a drag, they answer as if it ended now. A whole with no maximum has the largest Int as its maximum. |
| `add(group, newcomer, before: name)` | It adds a slider or a whole group, just before that member, or last if `before` is left out. The others in the group give exactly its amount, as if it had been raised from zero there. |
| `remove(name)` | It removes a slider with everything in it. The others in its group receive exactly its amount, as if it had been lowered to zero. |

When a slider is given new limits, its old ones don't hold it back, but its lock, step and members do. The whole takes only limits that it's already within, so call `set_total` first.

Adding and removing keep the group's total, so they work inside a locked group. A newcomer's own limits, step and lock bind only once it's there, and limits and steps don't hold back what's being removed.

## When a call is refused
A call that fails changes nothing, and its failure can be printed. An unknown name fails with a `UsageError`. So does `drag_to` outside a drag, and `set`, `set_locked`, `set_limits`, `begin_drag`, `set_total`, `add` or `remove` during one.

`add` fails with a `SetupError` if the newcomer is wrongly written or uses a name that's taken. Any other refusal to add or remove is a `MemberError`:

| Case | Why |
|-|-|
| `:no_members(name)` | Nothing can be added to a slider that isn't a group. |
| `:not_a_member(name, group)` | The slider to go before isn't directly in that group. |
| `:is_the_whole(name)`, `:only_member(name)` | Neither can be removed. |
| `:locked(name)` | What's to be removed is this locked slider, or holds it. |
| `:no_room(most, blockers)` | The others can't give or receive exactly the amount. This has the most that they can, short of it, and what rules it out. |

A refusal of new limits is a `LimitError`:

| Case | Why |
|-|-|
| `:negative_minimum(name)` | The minimum is below 0. |
| `:minimum_above_maximum(name)` | No amount is within the limits. |
| `:out_of_reach(farthest, blockers)` | The slider can't be brought within them. This has the farthest amount that it can get to, short of them, and what blocks it there. |

## Speed
Steps are *round* if each one on the board divides every larger one, as with 1, 5, 25 and 100, or with 1, 4 KiB, 1 MiB and 1 GiB. Then the size of the steps, amounts and limits hardly matters. For 1,000 such sliders in one group, a move takes 2 ms and `readings()` takes 70 ms.

Two kinds of board can be slow. No board is refused for being hard to work out, and the answers are still exact.

**Dozens of groups with limits of their own can be slow, even with round steps.** This costs most where the small sliders, even all together, can't fill a large step. With 100 groups that each have a minimum, and hold a GiB, a few MiB and a few bytes in those three steps, a move takes 0.4 s and `readings()` takes 4 s. On such a board, put the limits on the sliders and not on their groups.

**Large steps that aren't all round can be slow, even on a small board.** Making them add up exactly is the subset-sum problem, and the search has no limit on its time or memory. Eight steps like 5,234,511 take 20 seconds. One step that doesn't fit is enough, anywhere on the board, even if it's locked or shares a factor with the others. Beside 100 GiB with a step of 1 GiB, and 100 MiB with a maximum of 500 MiB, a slider that can rise by one step of 1,000 makes `highest_total()` take 53 s and 20 GB. So choose steps that divide each other, such as 1,024 there, or count in a larger unit so that the steps are small. If a board comes from someone you don't trust, limit its steps.

## What's proved
The compiler proves that these hold for every board, whatever its size, steps and policies. In a drag, a move is measured from where the drag began, and not from its last position.
- A new board has exactly the names, amounts, limits, steps, locks, policies and members that you wrote.
- After every call, every group adds up exactly to its total, and only `set_total` changes the whole.
- Locked sliders never move, and are never removed. No slider leaves its limits or lands between its steps.
- When a slider moves, what's inside it moves only the same way, the others in its group move only the opposite way, and nothing else moves.
- An edit or a drag lands on the amount nearest its target, of all that the rules above allow. Of two that are as near, it takes the shorter move. core/rules.stet has the exact words.
- A slider can reach both ends of the range that it shows, and can go no farther. The amounts, locks, groups and held slider that you read are the board's own.
- Wherever a drag goes, returning to its starting point restores every amount. So does canceling it. An edit or a lock never starts or ends a drag, and with nothing held, letting go moves nothing.
- `set_total` lands on the nearest total in the same way, and every slider moves with it or stays. The total can reach both ends of the range that's shown, and can go no farther.
- A newcomer joins its group exactly as you wrote it, and a slider that's removed goes with everything in it. The others in that group make up exactly its amount, all moving one way. Nothing outside the group moves, and nothing else comes or goes.
- Adding or removing is refused for room only if the others really can't make up the amount, and the refusal has the most that they can make up, short of that amount.
- `set_limits` gives the slider exactly the limits that you gave. If it's already within them, nothing moves. Otherwise it makes the shortest move into them that the rules above allow, ignoring its old limits. It isn't a touch.
- New limits are refused as out of reach only if no such move exists, and the refusal has the farthest amount that the slider can get to, short of them.
- A refused call changes nothing. A change is refused only for the reasons given above, except that it's only tested that a valid newcomer never gets a `SetupError`.
- No call changes a slider's step, policy or group. Only `set_limits` changes limits, and just those of the slider that you name. Only `set_locked` changes a lock, and it moves nothing.
- `Board.new`, `amount` and `amounts` don't panic, and nor does any edit, drag, lock, change of the total or of limits, addition or removal, unless groups are nested so deep that the stack runs out, or the board has been touched 2^63 times. This leaves out the code that explains a `:no_room` or `:out_of_reach` refusal.

The proofs rely on what Stet's standard library says of itself. They don't say that a call ends, or how much time or memory it takes, and with large steps that aren't round it can take minutes, even on a small board. Totals, locks, limits and steps are also checked on every move, and that check is proved to pass.

## What's only tested
- Tests check that `Board.new` and `add` accept a valid `Slider`, and name what's wrong with any other.
- They check that `amounts()` and `readings()` are in the order that the sliders were written, that a newcomer goes just before the member that you named, and which `UsageError` or `MemberError` a refused call gets.
- They check who gives way under each policy and by how much, what counts as a touch, and that touches last through adding and removing. Two pieces of the rounding rule are proved: the arithmetic of exact shares, and the choice of the nearest total that adds up. Which sliders go first, how they divide their total, and that the board ends up with those parts are only tested.
- They check which blockers are named, and that those are enough to stop the slider.
- They check that `reading`, `readings`, `lowest_total` and `highest_total` don't panic, and nor does explaining a `:no_room` or `:out_of_reach` refusal.
- They hold calls on small boards with round steps to a tenth of a second and 100 MB, in tests/speed_examples.tests and tests/speed_random.tests.

Besides worked examples, tests/model.tests and tests/changes.tests make random calls on small random boards, and compare the amounts, ranges and blockers with the plain models in tests/plain_*.tests. The models follow the same rules as the code, so tests/fairness.tests checks proportional shares without them. Boards with 40 sliders, huge amounts or huge steps are too much for the models, so there the tests check that moves keep the rules and reach the ends of their ranges.
