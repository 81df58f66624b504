# Notes

## Open questions about the spec
- **If sliders at zero must receive part of a move, what are the others' exact shares a part of?** Here of what the others take between them. If one at zero must get 2 of 47, the others share 45, and not 47.
- **When what's left is shared out afresh, is the cap on a share worked out again?** Here it isn't. Like a group's step, it's reckoned once, from the whole move. A slider with a step of 20 has a cap of 80 in a move of 89, even when only 39 is left. Lowering it to 20 would now and then pass more to a coarser slider.

## Rules that must always hold
1. Every group adds up exactly to its total after every event, and the whole never changes.
2. A locked slider never moves.
3. No slider leaves its limits, or lands between its steps.
4. Returning to the starting point within one drag restores all the original amounts, including those squeezed to zero.
5. When I raise a slider, no other in its group rises, and nothing outside that group moves. Likewise when I lower one.
6. A slider can reach both ends of the range that I'm shown, and can go no farther.
7. What I'm told is blocking a slider is enough to stop it there.
8. In a proportional group, the sliders that go first take the total nearest their exact share, of all those that add up and give sliders at zero no more.

## Other rules
- A member can't outgrow its group. A group's total changes only when the group itself is moved, or gives way, or takes part of a change in a group around it.
- Steps bind the sliders that give way, and not just the one that's held.
- A board is never refused for being too hard to work out.
- A target that's halfway between two reachable amounts takes the shorter move.
- Sainte-Laguë gives each step to the slider that's furthest behind its share, and a tie moves the earlier slider.
- A slider's step, for rounding, is the largest number that divides every part of the move that it could take. So a group's comes from its members too. A group whose members' steps leave gaps is taken by itself, ahead of gapless sliders with its step, and such groups go in the order written.
- In a proportional group, sliders at zero receive as little as the limits and steps allow, and share it as if they were equal, by the same rule as the others.
- When a next-neighbor group's own total changes, its members take the change from first to last.
- A typed edit or a finished drag is a touch, even if nothing moved, and touches the groups around the slider too. Canceling, locking and giving way aren't touches.
- Sliders that were never touched count as touched longest ago, in the order they were written.
- If two things stop a slider at the same place, both are named.
- If there's room but no steps add up to it, every step, lock and limit that bears on that room is named.
- Otherwise, a limit with room to spare isn't named, and a step is named only if it leaves some room unused.
- If a slider reaches its limit, that's named, and steps aren't blamed for what lies beyond it.
- An empty neighbor isn't named as a blocker, so another slider's minimum of zero is never named. If a slider stops at 6 and not 7 because one neighbor gives fives and the other has just 1, only the fives and its own limit are named.
