# Notes

## Open questions about the spec
None.

## Rules that must always hold
1. Every group adds up exactly to its total after every call, and only changing the total changes the whole.
2. A locked slider never moves, and is never removed.
3. No slider leaves its limits, or lands between its steps.
4. Returning to the starting point within one drag restores all the original amounts, including those squeezed to zero.
5. When I raise a slider, no other in its group rises, and nothing outside that group moves. Likewise when I lower one. In a drag, that's measured from the drag's start.
6. A slider can reach both ends of the range that I'm shown, and can go no farther. So can the total.
7. What I'm told is blocking a slider is enough to stop it there.
8. In a proportional group, the sliders that go first take the total nearest their exact share, of all those that add up and give sliders at zero no more.
9. Adding or removing moves nothing outside that group, and is refused for room only if the others really can't make up the amount.
10. Once a slider is given new limits, it has exactly those, and has moved no farther than it had to.
11. When new limits are refused, nothing changes, and the old limits still stand.

## Other rules
- A member can't outgrow its group. A group's total changes only when the group itself is moved, or gives way, or takes part of a change in a group around it. The whole's changes only when the total is changed.
- Steps bind the sliders that give way, and not just the one that's held.
- A board is never refused for being too hard to work out.
- A target that's halfway between two reachable amounts takes the shorter move.
- Sainte-Laguë gives each step to the slider that's furthest behind its share, and a tie moves the earlier slider.
- A slider's step, for rounding, is the largest number that divides every part of the move that it could take. So a group's comes from its members too. A group whose members' steps leave gaps is taken by itself, ahead of gapless sliders with its step, and such groups go in the order written.
- An inner group's part of a move is settled first, without regard to who inside it gives or receives. Sliders at zero receive as little as they can of that part.
- In a proportional group, sliders at zero receive as little as the limits and steps allow, and share it as if they were equal, by the same rule as the others.
- If sliders at zero must receive part of a move, the others' exact shares are of what's left. If one at zero must get 2 of 47, the others share 45.
- The cap on a share is reckoned once, from the whole move, like a group's step. A slider with a step of 20 has a cap of 80 in a move of 89, even when only 39 is left.
- When a next-neighbor group's own total changes, its members take the change from first to last.
- A typed edit or a finished drag is a touch, even if nothing moved, and touches the groups around the slider too. So is adding a slider, though its own members start untouched. Canceling, locking, giving way, changing the total, removing and giving new limits aren't touches.
- Sliders that were never touched count as touched longest ago, in the order they were written.
- A newcomer's place counts as where it was written, for ties, neighbors and the order of readings.
- Adding or removing leaves every other slider its lock, limits, touches and the amount that its steps count from.
- If two things stop a slider at the same place, both are named.
- If there's room but no steps add up to it, every step, lock and limit that bears on that room is named.
- Otherwise, a limit with room to spare isn't named, and a step is named only if it leaves some room unused.
- If a slider reaches its limit, that's named, and steps aren't blamed for what lies beyond it.
- An empty neighbor isn't named as a blocker, so another slider's minimum of zero is never named. If a slider stops at 6 and not 7 because one neighbor gives fives and the other has just 1, only the fives and its own limit are named.
- The ends of the total's range name blockers by these same rules. A whole with no maximum has the largest Int as its maximum.
- When adding or removing is refused for room, the refusal names what keeps the others from making up more of the amount, by these same rules, but no limit that leaves room for all of it.
- That refusal names the group's total only if the newcomer is larger than that total.
- When a slider can't be brought within new limits, the refusal names what the end of its range would, so its group's total may be among them. Its old limits are never named, but the far one of the new limits can be: at 200 with a step of 50, the limits 210 and 240 are blocked by that step and the maximum of 240.
- New limits never change the total, so the whole takes only limits that it's already within. Others are refused, with its own total as the blocker.
- New limits don't change the amount that a slider's steps count from, and needn't be on a step.
- A locked slider takes new limits only if it's already within them.
- A call with several faults is refused for the first of these: a drag, an unknown name, the place (no members, not a member, the whole, an only member), how the newcomer is written, a name that's taken, a lock, and room. For new limits, it's a drag, an unknown name, a negative minimum, a minimum above the maximum, and being out of reach.
- If what's to be removed holds several locked sliders, the refusal names the one that was written first.
