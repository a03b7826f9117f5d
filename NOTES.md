# Notes

## Open questions
None.

## Rules that must always hold
1. A frame's commands never take more cycles than the budget that's in force when it's planned.
2. Writes that I group together appear in the same frame: a group is never split between frames. A later write or redraw may cover part of it, even in the frame that sends it.
3. A group that could never fit in the budget that's in force is refused, and a refusal changes nothing that was waiting.
4. Once the queue is drained, video memory is what it would be if I had made every accepted write and redraw in order. A redraw counts as single writes, all made when it's accepted.
5. The queue never gets stuck. Every frame sends at least the group at the front, and later writes never push mine back in line. They can make a group ahead of mine larger, and so delay mine, but I wait at most one frame for each group that was in line once mine was accepted, counting mine.
6. I'm warned when the backlog keeps growing, however slowly or unevenly. I'm also warned while at least as many stalled frames count as the patience, or as many restarts. So if I keep restarting a redraw before it finishes, I'm warned, however seldom I restart it. With a patience of 2 and up, I'm not warned for one burst that's draining.
7. The queue takes at most 700 bytes, and never uses the heap.
8. Shapes that don't touch never cost more together than apart, with any table of costs.
9. No set of cells costs more than it would all by rows, all by columns, or with each cell along its longer line. For choosing that line, a horizontal one stops at the end of its row.
10. A redraw never holds up my other writes. Each is accepted or refused, and leaves the queue, just when it would with the same budgets and no redraw.
11. A redraw never gets stuck. A frame that starts with no writes waiting sends at least one of its cells, so long as I lend any picture that it needs. A frame that isn't lent the picture sends my other writes and none of that redraw, and can be stalled.
12. Changing the budget changes nothing else. It sends nothing, and what's waiting keeps its place in line and isn't merged afresh. The costs, the patience, the redraw and the counts toward the warning all carry on.
13. No command for one cell costs more than the cheapest kind would, in any layout and with any table of costs.

## Other rules
- The pictures of the tiles are in ROM, so the queue only writes the map and the palette.
- An empty group is accepted, and does nothing. A cell that a group writes twice counts once, with its last value.
- A group that's refused as `:full` keeps no place in line, so later writes can take the room that it's waiting for.
- The queue doesn't know what video memory holds. So it sends a write that changes nothing.
- If several kinds of command are the cheapest for one cell, it may get any of them.
- A rectangle is empty if its width or height is 0. Its corner still has to be on the map, and its other side has to fit. An empty redraw is accepted with any budget.
- A picture's tiles are read when they're sent, from whichever picture I lend. A picture that's lent when none is needed is ignored.
- The warning doesn't guess at writes that I hold back, so a large area that I feed in by hand, and retry after each `:full`, can warn.
- A patience of 1 is allowed, and warns even of a single burst. A new queue's first frame is compared with a backlog of 0.
- If my writes take the last cells out of a redraw, the next redraw replaces nothing, and so isn't a restart.
