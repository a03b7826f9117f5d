# Reviews

## 2027-01-08, after `set_budget` (bedba35)

**No bug found.**

### What I tried
- A separate caller, checked against a model written from README.md: 10,000 random games and 800,000 frames, with 130,000 changes of budget. They had budgets from 0 to the largest, costs from 0 to 65,535, many equal tiles, the palette's edge, replaced redraws and frames with no picture. Every refusal, price, frame and warning agreed, and so did the drained memory. No frame wrote a cell twice.
- A budget of exactly what's waiting needs, one less, and the one in force.
- About 120,000 repeating games that run at 300 cycles with no warning or refusal. Started at 600, each could be lowered to 300 while it kept writing.
- The README's three examples, its `claim never panics` advice, arguments just out of range, and a group of a million writes to 60 cells.
- The builds before and after `set_budget`: the demo prints the same, and the benchmark's times match within the noise.

### For the owner to decide
Each follows the written rules, but could hurt a game. The options are the defaults unless given.

1. **Lowering the budget can be refused for as long as a game keeps writing.** Before each frame, write four groups of differing tiles, to addresses 0–19, 19–38, 128–147 and 147–166. Each costs 184, and at 600 the game runs with no warning or refused write. But the pairs merge, and one pair is always waiting, so `set_budget(300)` was refused as `:over_budget(336)` after each of 1,000 frames. Lowering to 336 in the meantime, as the README advises, didn't help. One frame without writes did. This game couldn't keep up at 300, but it can't even start a short sound. Should a game be able to stop the merging while it waits? This bears on the open question in NOTES.md.
2. **A redraw that's asked for again in every frame never gets past its first cells, and never warns.** Call `redraw(whole_map, :picture)` before each frame, as a scrolling game might, with each tile its column plus its row. In 1,000 frames only addresses 0–71 were ever drawn. Should that warn?
3. **Writes can be refused in every frame with no warning.** At a budget of 1000, write addresses 0–149 singly before each frame. In 100 frames, 3,000 writes were refused as `:full` and no frame warned, since each emptied the queue. NOTES.md allows this, but a loading screen's higher budget now makes it easier to reach.
4. **A redraw can show half of a group.** Write addresses 70 and 900 as a group, and then clear the whole map. The next frame shows the group's tile at 900 and the cleared tile at 70. That's in order (rule 4), but rule 2 says that the player never sees half of a group.
5. **A group that would fit can be refused.** The README's striped block with its label attached is refused at 640 cycles, though 538 would do. A fill of addresses 0–127 would take 542, and is refused as `:over_capacity(128)`.
6. **Superseded writes can fill the queue.** Write addresses 0–39 and 39–78 as two groups of differing tiles before each frame. They're too large to merge, so old versions are sent, and a write is refused as `:full` before the third frame.
7. **A large group can be refused as `:full` forever.** Before each frame, write four separate 30-cell runs and then retry a 70-cell group. It wasn't accepted in 200 frames, though frames did warn.

A smaller thing: a refusal's `cycles` is an `Int` and `set_budget` takes a `u32`, so passing one to the other needs `u32(cycles)`.

## 2027-01-08, a second look (7d3c1c9)

**No bug found.** I looked where the review above didn't.

### What I tried
- Prices against brute force, for 7,500 small sets of cells in mid-map, across a row's end and at the palette. None cost more than the three layouts allow (but see 12). One in seven cost more than its cheapest commands, by up to 25%.
- Five builds of a program that adds the package: development, plain, `--min`, `--no-avx512` and a release. They gave the same bytes as a Python host over 400 games and 41,000 frames. Those kept to the budget and drained to the right memory, and a saved copy of a queue replayed the same frames.
- Getting around the types from an importer: changing `options`, forging a list or a reader, editing a `Write` or a `Rectangle` out of range, and using private modules. Each is refused, or panics in the caller.
- The stack, from C builds. The compiler's largest estimate for a call is 15,520 bytes, as the README says. The package also releases, and builds as freestanding C.
- Frames against the longest front of the queue that would fit. 13 of 2,196 stopped short, by at most 7 writes, which the README allows.
- A patience from 60 to 255, with a backlog that grows by one a frame. Each first warned in just that frame.
- A group that merges with 60 others. It took 0.3 ms, far more than any call that the README times.

I built for JavaScript and Wasm, but didn't run either.

### For the owner to decide
As above, each could hurt a game, and the options are the defaults unless given.

8. **Fading in at `redraw_left == 0`, as the README's example does, can show the old level.** Redraw the whole map with tile 7, and run 7 frames. Write addresses 840–899 and 900–959 as two groups of differing tiles. The next frame has a `redraw_left` of 0 and a backlog of 60, and 60 cells still show what was there before the redraw. Should a game wait for `is_drained()` instead?
9. **A screen clear doesn't drop the writes that it supersedes.** Write addresses 0, 7, 14 and so on singly, 120 in all, and then clear the whole map. A palette write is still refused as `:full`. Six frames draw only tiles that the clear will wipe out, so it ends in the 15th frame, not the 8th. Nothing lets a game discard waiting writes or cancel a redraw at a change of scene, short of a new queue.
10. **A later write can overtake the blackout that was meant to hide it.** Write address 500, then 40 single writes 7 apart from address 0, then a palette color, and then address 500 again. The second tile at 500 shows in the first frame, and the color only in the third. The game has to group the two, or wait for the color.
11. **A plain window border can be refused, though it fits.** Group the 90 border cells of a box that's 23 wide and 24 high, with one tile for the corners, one for the top and bottom, and one for the sides. It's refused as `:over_budget(616)`, though four fills and four corners take 600. A border of 3 by 30 costs 500, where 388 would do. This is the limit in 5, on a much more ordinary shape.
12. **Does a cell's "longer line" in rule 9 carry on past the end of a row?** Commands and shapes do, but lines don't, and neither README.md nor NOTES.md says so. Tile 1 at addresses 62–66, 95 and 127 costs 114, and is refused at a budget of 100. Moved 8 addresses lower, the same shape costs 92. A test expects lines to end with the row, so I took it as meant. If they should carry on, this breaks rule 9.
13. **The warning can stay on for a game that keeps up.** Make 19 single writes, 7 addresses apart, before each of four frames, and 18 before each frame after that, never to a waiting cell. The backlog stays at 4 and nothing is refused, but 997 of 1,000 frames warned.
