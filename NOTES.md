# Notes

## Open questions
None.

## Rules that must always hold
1. A frame's commands never take more cycles than the budget that's in force when it's planned.
2. Writes that I group together appear in the same frame: a group is never split between frames. A later write or redraw may cover part of it, even in the frame that sends it.
3. A group that could never fit in the budget that's in force is refused, and a refusal changes nothing that was waiting.
4. Once the queue is drained, video memory is what it would be if I had made every accepted write and redraw in order. A redraw counts as single writes, all made when it's accepted.
5. The queue never gets stuck. Every frame sends at least the group at the front, and later writes never push mine back in line. They can make a group ahead of mine larger, and so delay mine, but I wait at most one frame for each group that was in line once mine was accepted, counting mine.
6. I'm warned when the backlog keeps growing, however slowly or unevenly. I'm also warned while at least as many stalled frames count as the patience, or as many restarts. So if I keep restarting a redraw before it finishes, I'm warned, however seldom I restart it. With a patience of 2 and up, I'm not warned for one burst that's draining.
7. The queue takes at most 700 bytes, and never uses the heap.
8. Shapes that don't touch never cost more together than apart, with any table of costs.
9. No set of cells costs more than it would all by rows, all by columns, or with each cell along its longer line. For choosing that line, a horizontal one stops at the end of its row.
10. A redraw never holds up my other writes. Each is accepted or refused, and leaves the queue, just when it would with the same budgets and no redraw.
11. A redraw never gets stuck. A frame that starts with no writes waiting sends at least one of its cells, so long as I lend any picture that it needs. A frame that isn't lent the picture sends my other writes and none of that redraw, and can be stalled.
12. Changing the budget changes nothing else. It sends nothing, and what's waiting keeps its place in line and isn't merged afresh. The costs, the patience, the redraw and the counts toward the warning all carry on.
13. No command for one cell costs more than the cheapest kind would, in any layout and with any table of costs.

## Other rules
- The console has a map of 32 by 30 tiles and then 32 palette colors, at a byte each, and the pictures of the tiles are in ROM. Its budget and costs are those in README.md, unless a game gives its own.
- A small group never jumps ahead of a large one that doesn't fit. So small writes can't starve a large group, at the price of some idle cycles.
- A group that's partly superseded merges with the new one if that fits in a pause, and otherwise both are kept whole.
- Once a merge would be too large, a superseded write further ahead is kept, and shown. Never starving a group (rule 5) matters more than dropping it.
- The warning goes only by the queue's own backlog, refused writes, stalled frames and restarts, and doesn't guess at writes that the game holds back. So a large area that's fed in by hand and retried after each `:full` can warn, and refusals never warn if every frame empties the queue.
- A patience of 1 is allowed. It warns as soon as a frame carries anything over, even from a single burst, is stalled, or is a restart that leaves cells of the redraw.
- A group is "too large ever to fit" if it has more cells than the queue holds, or the commands chosen for it alone are over the budget.
- If several kinds of command are the cheapest for one cell, it may get any of them.
- An empty group is accepted, and does nothing.
- A cell that a group writes twice counts once, with its last value.
- A group that's refused as `:full` keeps no place in line, so later writes can take the room that it's waiting for.
- The queue doesn't know what video memory holds. So it sends a write that changes nothing, and never joins two runs over a gap.
- A rectangle is empty if its width or height is 0. Its corner still has to be on the map, and its other side has to fit.
- An empty redraw leaves a waiting one as it is, and is accepted with any budget.
- Replacing a redraw doesn't clear the count of stalled frames, and a new queue's first frame is compared with a backlog of 0.
- If my writes take the last cells out of a redraw, the next redraw replaces nothing. The restarts so far still count, until a frame leaves no cells of a redraw.
- A picture's tiles are read when they're sent, from whichever picture I lend. A picture that's lent when none is needed is ignored.
- A budget that's too low for something that's waiting is refused, and isn't put off until later. The refusal changes nothing, and tells me the lowest budget that would be accepted.
- A new budget is judged by what each waiting group costs alone, even if the groups would cost less together, since later writes can take that saving away.
- A waiting redraw only stands in the way of a budget that's too low for any write at all.
