# Reviews

## 2027-01-08, at 1833a28
I found one bug, which is in speed. I found no wrong amount, range or blocker, and no panic.

### What I tried
All of it went through a caller that isn't committed.
- About 350,000 random events on 23,000 nested boards, against a model of my own of the rules in README.md and NOTES.md: edits, drags, locks, totals, new limits, adding and removing, under all three policies, with many ties and zeros. Every amount, range and refusal for room or reach agreed. Each blocker was true of its slider, and those named were still enough once every other lock, limit and step was taken off.
- 25,000 boards with amounts, limits, steps and targets at the ends of Int, for panics.
- The time of moves, totals and readings on 200,000 boards with round steps, on 10,000 sliders in one group, and on groups 2,000 deep. With steps of 1, 5, 25 and 100, no call on a random board took half a second, with amounts of up to 10^13.

### Bug: one edit takes over four minutes on eight sliders with a single round step
**Input.** A budget in cents. Each of two departments has $100 million that moves by $1,000, and a little petty cash.

```stet
fn department(name: Str, petty: Int) -> Slider {
  Slider {
    name,
    amount: 10_000_000_000 + petty,
    min: 1_000_000_000,
    members: [
      Slider { name: "{name} projects", amount: 10_000_000_000, step: 100_000 },
      Slider { name: "{name} petty", amount: petty },
    ],
  }
}

fn main() {
  var board = Board.new(Slider {
    name: "all",
    amount: 30_000_110_000,
    members: [
      department("a", 60_000),
      department("b", 50_000),
      Slider { name: "reserve", amount: 10_000_000_000 },
    ],
  })

  Console.print("{board.set("reserve", 10_000_100_000)}")
}
```

**The right answer** is 10,000,100,000, soon enough for a slider. The move is $1,000, and comes nowhere near a minimum. It takes 0.08 s without the two minimums, and under 0.01 s with a step of 100, or with a maximum on the reserve just above the target. README.md warns of several large steps with no common factor, but here every step is 1 or 100,000.

**What it did.** It gave that answer after 261 s, in an optimized build. On a fresh board, `readings()` took 255 s.

Boards like it are slow too:
- With $10 million in each of the three large sliders, minimums of $1 million, and petty cash of $300 and $200, a $1,000 edit takes 5 s.
- Without the minimums, doubling the reserve above takes 22 s.
- In bytes, with 100 GiB in each large slider, a step of 1 MiB, small sliders of 300,000 and 200,000, and no limits, doubling the reserve takes 40 s.

### For the owner to decide
Each of these follows the written rules, but could hurt a user.
1. **Within a drag, a neighbor can jump the same way as the held slider.** In README.md's budget, drag fun to 162, and food is 238. Drag on to 163, and food rises to 287, as savings gives its first 50. The rounding rule calls for that. So rule 5 in NOTES.md ("no other in its group rises") holds from the drag's start, and not from one position to the next. Is that what it means?
2. **Lowering the total and raising it again loses the mix.** In the same budget, `set_total(0)` and then `set_total(1000)` leaves food at 600, and fun and savings at 0. A caller that ties a slider or a text box to `set_total` would do this in passing, since the total has no drag to restore it. Should it have one, or should README.md warn of this?

These two I tried again, and you've already ruled that they stay: 20 more water empties a dough's salt and yeast when flour moves by 25, and the search has no limit (23 all-or-nothing sliders in the hundreds of millions took 4.5 s). The open question in NOTES.md behaves as it says: a maximum of 900 on the budget is refused, and nothing changes.

## 2027-01-08, at 1fe77d8
I found two more bugs, in memory and speed. Unlike the one above, they're on boards with no inner groups. I found no wrong amount.

### What I tried
All of it went through an optimized caller that isn't committed, and that got the package by `stet add`.
- The time and memory of readings, edits, totals, new limits, adding and removing, on 3,000 flat boards of up to eight sliders, in bytes, cents and seconds. In each, every step divides the next. On 170 of them, a call took over a second.
- 30,000 proportional moves among sliders with one step, with amounts of up to 10^18 and many ties. Each split was Sainte-Laguë's, by exact fractions.
- Calls that should agree, on 8,000 nested boards with amounts of up to 10^15: adding against raising from zero, removing against lowering to zero, `set_total` against an edit of the same group inside another, and `reading` against `readings`. All agreed, and no reading's list of blockers was empty or had a repeat.
- README.md's example, the demo, 3,000 groups side by side, 10,000 sliders with limits, and groups 20,000 deep.

README.md warns of large steps with no common factor, and of how far `highest_total()` searches with them. Neither board below has such steps. In both, `mib` is 1,048,576 and `gib` is 1,073,741,824.

### Bug 1: `highest_total()` takes over 16 GB on two sliders
**Input.** A disk, in bytes.

```stet
board = Board.new(Slider {
  name: "disk",
  amount: 100 * gib + 100 * mib,
  members: [
    Slider { name: "data", amount: 100 * gib, step: gib },
    Slider { name: "log", amount: 100 * mib, max: 500 * mib },
  ],
})

Console.print("{board.highest_total().amount}")
```

**The right answer** is 9,223,372,036,305,321,984, at once. That's a full log, and as many whole GiB as fit in an Int. `readings()`, `lowest_total()` and `set_total(200 * gib)` each take under a millisecond here.

**What it did.** It had taken 16 GB after 20 s, when I killed it. With a maximum of 200 MiB on the log, it answers rightly after 10 s and 5 GB. So a program that just shows the total's range can run out of memory.
- With a maximum of 1 TiB on the disk, it takes under a millisecond.
- With a third slider that has no step or limit, it takes under a millisecond if that's written last. Written first, it passed 6 GB.

### Bug 2: changing the total takes a minute and a half on five sliders, depending on their order
**Input.** A disk of under 10 GiB, with no limits or locks.

```stet
var board = Board.new(Slider {
  name: "disk",
  amount: 10_398_728_704,
  members: [
    Slider { name: "swap", amount: 200 * mib, step: 4096 },
    Slider { name: "media", amount: 500 * mib, step: mib },
    Slider { name: "header", amount: 512 },
    Slider { name: "data", amount: 9 * gib, step: gib },
    Slider { name: "logs", amount: mib, step: 4096 },
  ],
})

Console.print("{board.set_total(5 * gib)}")
```

**The right answer** is 5,368,709,120, soon enough for a slider. Written as header, swap, logs, media and data, the same sliders take 0.05 s. Without the header, they take under a millisecond.

**What it did.** It gave that answer after 96 s. On a fresh board each time, `lowest_total()` took 97 s to answer 0, adding a slider of 1 GiB took 7 s, and `set("data", 10 * gib)` took 7 s to move nothing.

The first review's bug reaches the total too. Take two groups with a maximum of 10^11 each. Each holds 10^10 with a step of 100,000, and petty cash of 20,000, with a maximum of 60,000 in one and 50,000 in the other. `highest_total()` takes 35 s.

### For the owner to decide
Each of these follows the written rules, but could hurt a user. Every group is proportional.
1. **Inside a group, small sliders still pay for a coarse slider's rounding.** Take water 600, milk 1,000, and a group of flour 1,000 (step 25) and salt 24. Setting water to 648 takes all the salt and no flour, and leaves milk at 976. Without the group, it leaves flour 975, salt 23 and milk 978. The group's part is settled without regard to who inside it pays. README.md warns of this only where nothing else can make up the move, and here the flour and milk could. Should the rule change, or the warning?
2. **Likewise, a slider at zero inside a group receives when it needn't.** Take w 100, z 100, and a group of x 100 (step 50) and y 0. Setting w to 20 takes y to 40, and leaves x at 100. Without the group, y stays at 0, with x 150 and z 130. In a traffic split, a drained server would get traffic. Does "as little as the limits and steps allow", in NOTES.md, mean only once its group's part is settled?
3. **Small typed edits all go to the largest neighbor.** Take a 300, b 400 and c 300. Lowering a to 0 in one edit gives b 571 and c 429. Lowering it by 1 at a time, as an arrow key or a spin box would, gives b 700 and c 300. A caller can avoid that by making the run of keys one drag. Should README.md say so?
