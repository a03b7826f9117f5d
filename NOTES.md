# Notes

## Open questions
- **What does the console look like?** SPEC.md doesn't say. Here it has a map of 32 by 30 tiles and then 32 palette colors, at a byte each. The pictures of the tiles are in ROM. The default budget and cycle costs are invented too, and a game can give its own.
- **May a small group jump ahead of a large one that doesn't fit?** Here it may not. A frame takes groups from the front of the queue, so small writes can't starve a large group, at the price of some idle cycles.
- **What if a write supersedes only part of a group?** Dropping that part would show the rest of the group without it. So the two become one group if that fits in a pause, and otherwise both are kept whole.
- **When is a group "too large ever to fit"?** Here, when it has more cells than the queue holds, or the commands chosen for it alone are over the budget. Those aren't always the cheapest possible, so a tangled group just over the budget is refused even if a full search could have squeezed it in.
- **Should a patience of 1 be allowed?** It warns as soon as a frame carries anything over, even from one burst, so rule 6 only holds in full from 2 up. Here it's allowed, as a game that asks for it wants to hear of every carry-over.

## Rules that must always hold
1. A frame's commands never take more cycles than the budget.
2. Writes that I group together appear in the same frame. The player never sees half of a group.
3. A group that could never fit is refused, and a refusal changes nothing that was waiting.
4. Once the queue is drained, video memory is what it would be if I had made every accepted write in order.
5. The queue never gets stuck. Every frame sends at least the group at the front, and later writes never push mine back in line. They can make a group ahead of mine larger, and so delay mine, but I wait at most one frame for each group that was in line once mine was accepted, counting mine.
6. I'm warned when the backlog keeps growing, however slowly or unevenly, and not for one burst that's draining.
7. The queue takes a few hundred bytes, and never uses the heap.

## Other rules
- An empty group is accepted, and does nothing.
- A cell that a group writes twice counts once, with its last value.
- The queue doesn't know what video memory holds. So it sends a write that changes nothing, and never joins two runs over a gap.
