# Notes

## Rules that must always hold
1. Every group adds up exactly to its total after every call, and only changing the total changes the whole.
2. A locked slider never moves, and is never removed.
3. No slider leaves its limits, or lands between its steps.
4. Returning to the starting point within one drag restores all the original amounts, including those squeezed to zero.
5. When I raise a slider, no other in its group rises, and nothing outside that group moves. Likewise when I lower one. In a drag, that's measured from the drag's start.
6. A slider can reach both ends of the range that I'm shown, and can go no farther. So can the total.
7. What I'm told is blocking a slider is enough to stop it there.
8. In a proportional group, the sliders that go first take the total nearest their exact share, of all those that add up and give sliders at zero no more.
9. Adding or removing moves nothing outside that group, and is refused for room only if the others really can't make up the amount.
10. Once a slider is given new limits, it has exactly those, and has moved no farther than it had to.
11. When new limits are refused, nothing changes, and the old limits still stand.

## Other rules
### Who gives way
- Sainte-Laguë gives each step to the slider that's furthest behind its share, and a tie moves the earlier slider.
- For rounding, a slider's step and the cap on its share are reckoned once, from the whole move. Its step is the largest number that divides every part of the move that it could take, so a group's comes from its members too. With a step of 20, its cap is 80 in a move of 89, even when only 39 is left.
- A group whose members' steps leave gaps is taken by itself, ahead of gapless sliders with its step, and such groups go in the order written.
- In a proportional group, sliders at zero receive as little of that group's part as the limits and steps allow, and share it as equals, by the same rule as the others. The others' exact shares are of what's left, so if one at zero must get 2 of 47, the others share 45.
- When a next-neighbor group's own total changes, its members take the change from first to last.
- The only touches are a typed edit, a finished drag and adding a slider, even if nothing moved. Each touches the slider and the groups around it, but not its members. Sliders that were never touched count as touched longest ago, in the order they were written.
- A newcomer's place counts as where it was written, for ties, neighbors and the order of readings.

### Which blockers are named
- At the end of a slider's range or the total's, everything that stops it at that place is named. A limit with room to spare isn't, and a step is named only if it leaves some room unused, so it's never blamed for what lies beyond a limit that's reached.
- But if there's room and no steps add up to it, every step, lock and limit that bears on that room is named.
- A minimum of zero is named only for the slider that's being asked about. If a slider stops at 6 and not 7 because one neighbor gives fives and the other has just 1, only the fives and its own limit are named.
- When adding or removing is refused for room, the same rules name what keeps the others from making up more of the amount. A limit that leaves room for all of it isn't named, and the group's total is named only if the newcomer is larger than that total.
- When a slider can't be brought within new limits, the refusal names what the end of its range would, so its group's total may be among them, and the whole's only blocker is its own total. Its old limits are never named, but the far one of the new limits can be: at 200 with a step of 50, the limits 210 and 240 are blocked by that step and the maximum of 240.

### Which refusal is given
- A call with several faults is refused for the first of these: a drag, an unknown name, the place (no members, not a member, the whole, an only member), how the newcomer is written, a name that's taken, a lock, and room. For new limits, it's a drag, an unknown name, a negative minimum, a minimum above the maximum, and being out of reach.
- If what's to be removed holds several locked sliders, the refusal names the one that was written first.
