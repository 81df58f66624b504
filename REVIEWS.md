# Reviews

## 2027-01-08, at 1833a28
I found one bug, which is in speed. I found no wrong amount, range or blocker, and no panic.

### What I tried
All of it went through a caller that isn't committed.
- About 350,000 random events on 23,000 nested boards, against a model of my own of the rules in README.md and NOTES.md: edits, drags, locks, totals, new limits, adding and removing, under all three policies, with many ties and zeros. Every amount, range and refusal for room or reach agreed. Each blocker was true of its slider, and those named were still enough once every other lock, limit and step was taken off.
- 25,000 boards with amounts, limits, steps and targets at the ends of Int, for panics.
- The time of moves, totals and readings on 200,000 boards with round steps, on 10,000 sliders in one group, and on groups 2,000 deep. With steps of 1, 5, 25 and 100, no call on a random board took half a second, with amounts of up to 10^13.

### Bug: one edit takes over four minutes on eight sliders with a single round step
**Input.** A budget in cents. Each of two departments has $100 million that moves by $1,000, and a little petty cash.

```stet
fn department(name: Str, petty: Int) -> Slider {
  Slider {
    name,
    amount: 10_000_000_000 + petty,
    min: 1_000_000_000,
    members: [
      Slider { name: "{name} projects", amount: 10_000_000_000, step: 100_000 },
      Slider { name: "{name} petty", amount: petty },
    ],
  }
}

fn main() {
  var board = Board.new(Slider {
    name: "all",
    amount: 30_000_110_000,
    members: [
      department("a", 60_000),
      department("b", 50_000),
      Slider { name: "reserve", amount: 10_000_000_000 },
    ],
  })

  Console.print("{board.set("reserve", 10_000_100_000)}")
}
```

**The right answer** is 10,000,100,000, soon enough for a slider. The move is $1,000, and comes nowhere near a minimum. It takes 0.08 s without the two minimums, and under 0.01 s with a step of 100, or with a maximum on the reserve just above the target. README.md warns of several large steps with no common factor, but here every step is 1 or 100,000.

**What it did.** It gave that answer after 261 s, in an optimized build. On a fresh board, `readings()` took 255 s.

Boards like it are slow too:
- With $10 million in each of the three large sliders, minimums of $1 million, and petty cash of $300 and $200, a $1,000 edit takes 5 s.
- Without the minimums, doubling the reserve above takes 22 s.
- In bytes, with 100 GiB in each large slider, a step of 1 MiB, small sliders of 300,000 and 200,000, and no limits, doubling the reserve takes 40 s.

### For the owner to decide
Each of these follows the written rules, but could hurt a user.
1. **Within a drag, a neighbor can jump the same way as the held slider.** In README.md's budget, drag fun to 162, and food is 238. Drag on to 163, and food rises to 287, as savings gives its first 50. The rounding rule calls for that. So rule 5 in NOTES.md ("no other in its group rises") holds from the drag's start, and not from one position to the next. Is that what it means?
2. **Lowering the total and raising it again loses the mix.** In the same budget, `set_total(0)` and then `set_total(1000)` leaves food at 600, and fun and savings at 0. A caller that ties a slider or a text box to `set_total` would do this in passing, since the total has no drag to restore it. Should it have one, or should README.md warn of this?

These two I tried again, and you've already ruled that they stay: 20 more water empties a dough's salt and yeast when flour moves by 25, and the search has no limit (23 all-or-nothing sliders in the hundreds of millions took 4.5 s). The open question in NOTES.md behaves as it says: a maximum of 900 on the budget is refused, and nothing changes.
