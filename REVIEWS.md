# Reviews

## 2027-01-08, after `set_budget` (bedba35)

**No bug found.**

### What I tried
- A separate caller, checked against a model written from README.md: 10,000 random games and 800,000 frames, with 130,000 changes of budget. They had budgets from 0 to the largest, costs from 0 to 65,535, many equal tiles, the palette's edge, replaced redraws and frames with no picture. Every refusal, price, frame and warning agreed, and so did the drained memory. No frame wrote a cell twice.
- A budget of exactly what's waiting needs, one less, and the one in force.
- About 120,000 repeating games that run at 300 cycles with no warning or refusal. Started at 600, each could be lowered to 300 while it kept writing.
- The README's three examples, its `claim never panics` advice, arguments just out of range, and a group of a million writes to 60 cells.
- The builds before and after `set_budget`: the demo prints the same, and the benchmark's times match within the noise.

### For the owner to decide
Each follows the written rules, but could hurt a game. The options are the defaults unless given.

1. **Lowering the budget can be refused for as long as a game keeps writing.** Before each frame, write four groups of differing tiles, to addresses 0–19, 19–38, 128–147 and 147–166. Each costs 184, and at 600 the game runs with no warning or refused write. But the pairs merge, and one pair is always waiting, so `set_budget(300)` was refused as `:over_budget(336)` after each of 1,000 frames. Lowering to 336 in the meantime, as the README advises, didn't help. One frame without writes did. This game couldn't keep up at 300, but it can't even start a short sound. Should a game be able to stop the merging while it waits? This bears on the open question in NOTES.md.
2. **A redraw that's asked for again in every frame never gets past its first cells, and never warns.** Call `redraw(whole_map, :picture)` before each frame, as a scrolling game might, with each tile its column plus its row. In 1,000 frames only addresses 0–71 were ever drawn. Should that warn?
3. **Writes can be refused in every frame with no warning.** At a budget of 1000, write addresses 0–149 singly before each frame. In 100 frames, 3,000 writes were refused as `:full` and no frame warned, since each emptied the queue. NOTES.md allows this, but a loading screen's higher budget now makes it easier to reach.
4. **A redraw can show half of a group.** Write addresses 70 and 900 as a group, and then clear the whole map. The next frame shows the group's tile at 900 and the cleared tile at 70. That's in order (rule 4), but rule 2 says that the player never sees half of a group.
5. **A group that would fit can be refused.** The README's striped block with its label attached is refused at 640 cycles, though 538 would do. A fill of addresses 0–127 would take 542, and is refused as `:over_capacity(128)`.
6. **Superseded writes can fill the queue.** Write addresses 0–39 and 39–78 as two groups of differing tiles before each frame. They're too large to merge, so old versions are sent, and a write is refused as `:full` before the third frame.
7. **A large group can be refused as `:full` forever.** Before each frame, write four separate 30-cell runs and then retry a 70-cell group. It wasn't accepted in 200 frames, though frames did warn.

A smaller thing: a refusal's `cycles` is an `Int` and `set_budget` takes a `u32`, so passing one to the other needs `u32(cycles)`.
