# Notes

## Open questions
- **What does the console look like?** SPEC.md doesn't say. Here it has a map of 32 by 30 tiles and then 32 palette colors, at a byte each. The pictures of the tiles are in ROM. The default budget and cycle costs are invented too, and a game can give its own.
- **May a small group jump ahead of a large one that doesn't fit?** Here it may not. A frame takes groups from the front of the queue, so small writes can't starve a large group, at the price of some idle cycles.
- **What if a write supersedes only part of a group?** Dropping that part would show the rest of the group without it. So the two become one group if that fits in a pause, and otherwise both are kept whole.
- **When is a group "too large ever to fit"?** Here, when it has more cells than the queue holds, or the commands chosen for it alone are over the budget. Those aren't always the cheapest possible, even for plain shapes. A 7 by 7 block of vertical stripes takes 434 cycles and a 10-letter label takes 104, but as one group they're priced at 664 and refused, though 538 would fit. Choosing an axis for each separate shape would accept that one, and make every frame slower to plan.
- **Must a superseded write always be dropped?** Here it's kept if it's ahead of a group that the new one overlaps but can't merge with. So a game that redraws two overlapping runs of 40 cells in every frame is shown old versions, and gets `:full` by the third frame. Dropping the old versions would break rule 5, since one of the two runs would never be sent.
- **Should the warning cover writes that the game is holding back?** The queue only sees its own backlog and its refusals. A screen of 960 different tiles, retried after each `:full`, warns from the fourth frame, though to the game it's one burst. A game whose accepted writes all fit in each pause is never warned, however many are refused as `:full`, since nothing is carried over.
- **Should a patience of 1 be allowed?** It warns as soon as a frame carries anything over, even from one burst, so rule 6 only holds in full from 2 up. Here it's allowed, as a game that asks for it wants to hear of every carry-over.

## Rules that must always hold
1. A frame's commands never take more cycles than the budget.
2. Writes that I group together appear in the same frame. The player never sees half of a group.
3. A group that could never fit is refused, and a refusal changes nothing that was waiting.
4. Once the queue is drained, video memory is what it would be if I had made every accepted write in order.
5. The queue never gets stuck. Every frame sends at least the group at the front, and later writes never push mine back in line. They can make a group ahead of mine larger, and so delay mine, but I wait at most one frame for each group that was in line once mine was accepted, counting mine.
6. I'm warned when the backlog keeps growing, however slowly or unevenly, and not for one burst that's draining.
7. The queue takes a few hundred bytes, and never uses the heap.

## Other rules
- An empty group is accepted, and does nothing.
- A cell that a group writes twice counts once, with its last value.
- A group that's refused as `:full` keeps no place in line, so later writes can take the room that it's waiting for.
- The queue doesn't know what video memory holds. So it sends a write that changes nothing, and never joins two runs over a gap.
