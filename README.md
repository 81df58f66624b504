# sliders
A Stet package for nested groups of sliders that share one total, as in a budget, a recipe or a traffic split. Move one, and the others in its group give way, within their locks, limits and steps. It tells you every amount, how far each slider can go, and what stops it there. It draws nothing and uses no ports.

Add it with `stet add PATH/TO/sliders local/sliders`, and then:

```stet
import local/sliders { Board, Slider }

fn main() {
  var board = Board.new(Slider {
    name: "budget",
    amount: 1000,
    members: [
      Slider { name: "rent", amount: 400, is_locked: true },
      Slider { name: "food", amount: 300, min: 150 },
      Slider { name: "fun", amount: 100 },
      Slider { name: "savings", amount: 200, step: 50 },
    ],
  })

  board.begin_drag("savings")
  board.drag_to(310)  // This snaps to 300, and leaves food at 225 and fun at 75.
  for each in board.readings() {
    Console.print("{each.name}: {each.amount} ({each.lowest.amount} to {each.highest.amount})")
  }

  // Prints "rent is locked", "food can't go below 150" and "budget has to add up to 1000".
  for blocker in board.reading("savings").highest.blockers { Console.print("{blocker}") }

  board.drag_to(200)  // Every amount is back as it was.
  board.end_drag()
}
```

demo/main.stet is a longer program, which draws a nested budget as it's dragged.

## Sliders
| Field | Meaning | Default |
|-|-|-|
| `name` | Unique on the whole board | |
| `amount` | Whole units, from 0 to the largest Int | |
| `min`, `max` | Its limits | 0 and none |
| `step` | It moves by multiples of this, counted from `amount` | 1 |
| `is_locked` | It doesn't move. A locked group's members can still trade | false |
| `members` | These make it a group, and have to add up to `amount` | none |
| `policy` | Which of its members give way | `:proportional` |

The outermost slider is the whole, and never moves. Any other group is a slider too, and passes each change on to its members by its own policy. A slider trades only within its group, and the others only move the opposite way.

| Policy | Who gives or receives |
|-|-|
| `:proportional` | All the others, in proportion to their amounts when the drag or edit began |
| `:next_neighbor` | Those after the slider and then those before it, nearest first |
| `:least_recent` | The one touched longest ago, and then the next longest |

An exact total comes before the policy. To give 11, neighbors with steps of 5 and 3 give 5 and 6, even though the first could have given 10.

## Calls
| Call | What it does |
|-|-|
| `Board.new(whole)` | Fails with a `SetupError` that names the slider, if one is wrong. |
| `set(name, target)` | A typed edit. Moves to the reachable amount nearest the target, and returns it. |
| `begin_drag(name)`, `drag_to(target)` | The same, but every position is worked out from the drag's start. |
| `end_drag()`, `cancel_drag()` | Let go, and keep or undo the drag. |
| `set_locked(name, is_locked)` | Locks or unlocks a slider. |
| `amount(name)`, `amounts()`, `dragged()` | One amount, all of them by name, and the held slider's name. |
| `reading(name)`, `readings()` | The amount, group and lock, and the `lowest` and `highest` stops. |

A stop has an `amount` that the slider can reach, and the `blockers` that keep it from going farther. Print those, or match on `:locked(name)`, `:minimum(name, n)`, `:maximum(name, n)`, `:step(name, n)` and `:total(group, n)`.

An unknown name fails with a `UsageError`. So does `drag_to` outside a drag, and `set`, `set_locked` or `begin_drag` during one.

## Speed
With everyday steps such as 1, 5, 25 and 100, the size of the amounts hardly matters. A move and `readings()` together take about a millisecond for 50 sliders. For 1,000 in one group, a move takes 2 ms and `readings()` 70 ms.

Large steps with no common factor cost more, since making them add up exactly is the subset-sum problem, and the search has no limit on its time or memory. A dozen steps like 999 and 1,499 take 30 to 500 ms. Eight like 52,345 take over a second, and eight like 5,234,511 take 20 seconds.

## What's proved
- Wherever a drag goes, returning to its starting point restores every amount. So does canceling it.
- An event is refused only for the reasons above, and then changes nothing.
- No event changes a limit, a step or a group's members.

These rules are checked on every move, and it's proved that no event gets around the check. A bug in the package would panic instead of breaking one.
- Every group adds up exactly to its total, and the whole never changes.
- Locked sliders never move.
- No slider leaves its limits or lands between its steps.

The rest is only tested: that a new board matches your `Slider`s, that moves don't panic and land on the nearest reachable amount, who gives way, that ranges are exact, and that the blockers named are enough to stop the slider. tests/model.tests compares random boards and events with a plain model.
